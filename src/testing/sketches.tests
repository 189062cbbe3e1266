// Studies that are written out by hand, and ways to ask about one.
import ../analysis { Analysis }
import ../arrows { Arrow, Id }
import ../study { Question, Spot, Status, Study }

// Finds a variable that's in the study.
pub fn id(study: Study, name: Str) -> Id { study.named(name) else panic("there's no {name}") }

fn find_or_add(edit study: Study, name: Str) -> Id {
  count = study.variables.size
  study.named(name) else study.add(name, Spot { column: count % 10, row: count / 10 })
}

// Builds a study from chains of arrows, such as "X>M>Y U>X U>Y". It asks whether X causes Y.
pub fn sketch(chains: Str, held: Str = "", unmeasured: Str = "", selected: Str = "") -> Study {
  var study = Study.new()
  cause = find_or_add(edit study, "X")
  outcome = find_or_add(edit study, "Y")
  study.set_cause(cause)
  study.set_outcome(outcome)
  for chain in chains.words() {
    ids = chain.split('>').map(name => find_or_add(edit study, name))
    for i in 1..ids.size { study.connect(Arrow { from: ids[i - 1], to: ids[i] }) }
  }

  for name in held.words() { study.set_status(id(study, name), :held) }
  for name in unmeasured.words() { study.set_status(id(study, name), :unmeasured) }
  for name in selected.words() { study.set_status(id(study, name), :selected) }
  study
}

// Returns the names of these variables, with spaces between them.
pub fn names(study: Study, ids: [Id]) -> Text {
  ids.map(each_id => "{study.name(each_id)}").join(" ")
}

pub fn question_of(study: Study) -> Question { study.question() else panic("no question") }

pub fn analyzed(study: Study) -> Analysis { analysis.analyze(study) else panic("no question") }

// Each pair is a variable's name and its new one.
pub fn renamed(take study: Study, names: [(Str, Str)]) -> Study {
  for (short, long) in names { study.rename(id(study, short), long) }
  study
}

// The example's file.
pub const coffee: [u8] = embed "../../examples/coffee.json"

// From left to right, it has Exercise, Dementia, Volunteer, Education and Family history.
pub fn volunteers(
  more: Str = "",
  held: Str = "",
  unmeasured: Str = "",
  selected: Str = "",
) -> Study {
  study = sketch(
    "Volunteer Education>X>Y Education>Volunteer F>Volunteer F>Y {more}",
    held,
    unmeasured,
    selected,
  )
  renamed(study, [("X", "Exercise"), ("Y", "Dementia"), ("F", "Family history")])
}

// Returns chains that lead from `first` to `last` by 2^count routes, through a row of diamonds.
pub fn diamonds(first: Str, last: Str, count: Int) -> Text {
  var chains = "{first}>J0 J{count}>{last}"
  for at in 0..count { chains.add(" J{at}>L{at}>J{at + 1} J{at}>R{at}>J{at + 1}") }
  chains
}

// Returns chains for `count` misleading paths with two variables on each, so that there are 2^count
// sets to suggest.
pub fn two_way_paths(count: Int) -> Text {
  List.filled_by(count, at => "A{at}>X A{at}>B{at}>Y").join(" ")
}

// A study with open paths, two cautions, and names that are too long for the diagram.
pub fn long_named() -> Study {
  renamed(sketch("X>Y A>X A>Y B>X B>Y C>X C>Y X>D>Y", held: "D", unmeasured: "Y"), [
    ("X", "Antihypertensive treatment"),
    ("Y", "Systolic blood pressure at follow-up"),
    ("A", "Socioeconomic status in early childhood"),
    ("B", "Family history of cardiovascular disease"),
    ("C", "Body mass index at the first clinic visit"),
    ("D", "Years of adherence to the diet that was prescribed at the first visit"),
  ])
}

// The first name is a common cause of Drug and Stroke, and the second is a step between them.
pub fn before_and_after(first: Str, second: Str) -> Study {
  renamed(sketch("A>X>B>Y A>Y"), [("X", "Drug"), ("Y", "Stroke"), ("A", first), ("B", second)])
}

// The two names in each pair would look the same if they were cut short.
pub const twins: List<(Text, Text)> = [
  ("Systolic blood pressure at baseline", "Systolic blood\u{a0}pressure at follow-up"),
  ("Systolic blood pressure at baseline", "Systolic Blood Pressure at follow-up"),
  ("Systolic blood pressure at baseline", "Systolic  blood pressure at follow-up"),
  ("Température corporelle moyenne le matin", "Tempe\u{301}rature corporelle moyenne le soir"),
]

// X causes Y, and their common causes are in rows above them.
pub fn confounded(count: Int) -> Study {
  var study = sketch("X>Y {List.filled_by(count, at => "C{at}>X C{at}>Y").join(" ")}")
  below = count.ceil_div(7) + 1
  study.move(id(study, "X"), Spot { column: 2, row: below })
  study.move(id(study, "Y"), Spot { column: 4, row: below })
  for at in 0..count {
    study.move(id(study, "C{at}"), Spot { column: at % 7, row: at / 7 })
  }

  study
}

// Says whether the caption is this variable's name, or a start of it that no other name has.
pub fn singles_out(study: Study, caption: Str, variable: Id) -> Bool {
  shown = caption.trim().trim_prefix("● ").trim_prefix("◎ ")
  shown == study.name(variable)
    or (shown.ends_with("…")
      and study.variables.keys()
          .filter(other => study.name(other).starts_with(shown.trim_suffix("…")))
        == [variable])
}
