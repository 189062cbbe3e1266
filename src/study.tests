import ./testing/sketches { id, sketch }

const free_spot = Spot { column: 5, row: 5 }

test "a name is trimmed, and has to be printable and new" {
  var study = sketch("Age>X")
  added = study.add("  Café visits ", free_spot)
  expect study.name(added) == "Café visits"
  expect study.rename(added, " ") fails :blank_name
  expect study.rename(added, "a\x1b[2J") fails :unprintable_name
  expect study.rename(added, "AGE") fails :name_taken("Age")
  study.rename(added, "CAFÉ visits")
  expect study.name(added) == "CAFÉ visits"
}

test "no two variables share a spot" {
  var study = sketch("")
  (x, y) = (id(study, "X"), id(study, "Y"))
  (x_spot, y_spot) = (study.variables[x].spot, study.variables[y].spot)
  expect study.add("Z", x_spot) fails :spot_taken(_)
  study.move(x, y_spot)
  expect study.at(y_spot) == x and study.at(x_spot) == y
}

test "a cycle is refused" {
  expect sketch("X>M>Y>X") fails :cycle(_)
  expect sketch("X>X") fails :cycle(_)
}

test "removing a variable takes its arrows and its part in the question" {
  var study = sketch("A>X>Y A>Y")
  study.remove(id(study, each("X", "Y")))
  expect study.arrows.all.size == 1 and study.question() is none
}

test "only a measured variable outside the question is held" {
  var study = sketch("A B U", held: "A B", unmeasured: "U")
  expect study.set_status(id(study, "U"), :held) fails :not_measured(_)
  expect study.set_status(id(study, each("X", "Y")), :held) fails :in_question(_)
  study.set_cause(id(study, "A"))
  study.set_outcome(id(study, "B"))
  expect study.held().is_empty()
}

test "an unmeasured variable stays so when it becomes part of the question" {
  var study = sketch("U", unmeasured: "U")
  if each(true, false) {
    study.set_cause(id(study, "U"))
  } else {
    study.set_outcome(id(study, "U"))
  }

  expect not study.is_measured(id(study, "U"))
}

test "choosing one end of the question as the other turns it around" {
  var study = sketch("")
  (x, y) = (id(study, "X"), id(study, "Y"))
  if each(true, false) { study.set_cause(y) } else { study.set_outcome(x) }
  expect study.question() == Question { cause: y, outcome: x }
}

test "any variable outside the question can be selected on, and then only made measured" {
  var study = sketch("A H U S", held: "H", unmeasured: "U", selected: "S")
  chosen = id(study, each("A", "H", "U"))
  study.set_status(chosen, :selected)
  expect study.selections() == [chosen, id(study, "S")] and not study.is_held(chosen)

  before = copy study
  expect study.set_status(chosen, :held) fails :selected(_)
  expect study.set_status(chosen, :unmeasured) fails :selected(_)
  expect study.set_cause(chosen) fails :selected(_)
  expect study.set_outcome(chosen) fails :selected(_)
  expect study.set_status(id(study, each("X", "Y")), :selected) fails :selecting_question(_)
  expect study == before

  study.set_status(chosen, :measured)
  expect study.variables[chosen].status is :measured
}

test "holding just one set releases the others, and leaves every selection" {
  var study = sketch("A B S T", held: "A", selected: "S T")
  study.hold_only([id(study, "B")])
  expect study == sketch("A B S T", held: "B", selected: "S T")
}
