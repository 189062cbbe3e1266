import ./testing/random_studies { random_study }
import ./testing/sketches { id, sketch }

test "a study reads back as it was" {
  has_selections = each(false, true)
  for seed in 0..100 {
    study = random_study(seed, has_selections)
    expect decode(encode(study)) == study
  }

  expect decode(encode(Study.new())) == Study.new()
}

test "any name that's accepted reads back" (name: Text) {
  var study = sketch("A>X")
  study.rename(id(study, "A"), name) catch _ { return }
  expect decode(encode(study)) == study
}

fn reason(arrows: Str, rest: Str = "", b: Str = `"column":1`) -> Text {
  variables = `"variables":[{"name":"A","column":0,"row":0},{"name":"B","row":0,` + b + `}]`
  _ = decode("\{{variables},\"arrows\":[{arrows}]{rest}}") catch e { return e.reason }
  "accepted"
}

test "a file can't hold what the screen would refuse" {
  expect reason(`{"from":"A","to":"B"}`) == "accepted"
  expect reason(`{"from":"A","to":"B"},{"from":"B","to":"A"}`).contains("cycle: B → A → B")
  expect reason(`{"from":"A","to":"C"}`) == "There's no variable called C."
  expect reason("", `,"cause":"A","outcome":"A"`).contains("the same variable")
  expect reason("", `,"cause":"B"`, b: `"column":1,"status":"held"`).contains("can't be held")
  expect reason("", b: `"column":0`) == "A is already in that spot."
  expect reason("", b: `"column":40`).contains("column")
}

test "other JSON isn't taken for a study" {
  expect decode(each(`{}`, `[]`, `{"variables":[],"arrows":[],"notes":"keep me"}`)) fails _
}

test "a selection is saved as a status, which the cause and the outcome can't have" {
  expect encode(sketch("A", selected: "A")).contains(`"status": "selected"`)
  selected = `"column":1,"status":"selected"`
  expect reason("", `,"cause":"A"`, b: selected) == "accepted"
  expect reason("", each(`,"cause":"B"`, `,"outcome":"B"`), b: selected)
    == "B is part of the question, so it can't be selected on."
}
