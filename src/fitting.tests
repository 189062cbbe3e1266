// What becomes of names and passages that are too long for their place on the screen.
import random
import ./arrows { Arrow }
import ./study { Spot }
import ./testing/pages { exported }
import ./testing/screens { inside_suggestions, panel_rows, words_outside_sheet }
import ./testing/sketches { id, sketch }
import ./testing/trial { Trial }

fn study_with(name: Str) -> Study {
  var study = sketch("A")
  study.rename(id(study, "A"), name)
  study
}

test "a passage that doesn't fit stops before a name or after it" {
  (study, text) =
    (study_with("Blood pressure at rest"), "Hold Blood pressure at rest fixed for now.")
  expect excerpt(study, text, 42, 1) == text and excerpt(study, text, 21, 3) == text
  expect excerpt(study, text, 41, 1) == "Hold Blood pressure at rest fixed for …"
  expect excerpt(study, text, 29, 1) == "Hold Blood pressure at rest …"
  expect excerpt(study, text, each(6..29), 1) == "Hold …"
  expect excerpt(study, text, each(0..6), 1) == "…"
}

test "an excerpt fits its rows, and has all of a name or none of it" {
  name = each("Blood pressure at rest", "安静時 血圧 の 平均")
  text = "So {name} acts on X, and ({name}) on Y."
  for columns in 4..60 {
    for rows in 1..4 {
      shown = excerpt(study_with(name), text, columns, rows)
      expect row_count(shown, columns) <= rows and text.starts_with(shown.trim_suffix("…"))
      expect shown.count(name.cut(' ').0) == shown.count(name)
    }
  }
}

const long_question =
  "Does ● Antihypertensive treatment cause ◎ Systolic blood pressure at follow-up?"

test "the question is the panel's title if it just fits, and otherwise is inside the panel" {
  var fits = Trial.new(sketches.long_named(), (each(83, 120), 24))
  expect fits.press("").contains("╭ {long_question} ")
  var narrow = Trial.new(sketches.long_named(), (82, 24))
  expect narrow.press("").contains("╭ Your question")
}

test "a long name is cut short on the sheet, but nowhere else on the screen" {
  study = sketches.long_named()
  diet = "Years of adherence to the diet that was prescribed at the first visit"
  var trial = Trial.new(study, (each(80, 81, 97, 120, 129, 130, 200), 24))
  expect trial.press("").contains("‹● Antihypertensive treatm…›")
  for (keys, expected) in [
    ("", long_question),
    ("", "3 misleading paths are open. Suggested (press s): Hold only Socioeconomic status"),
    ("", "Holding {diet} fixed can bias the result, as Antihypertensive treatment affects it."),
    ("", "Systolic blood pressure at follow-up isn't measured, so the effect can't be estimated."),
    ("\t", "Socioeconomic status in early childhood is a common cause"),
    ("\t→→→→→m", "Moving {diet}. Choose its new spot."),
    ("\ra", "Drawing an arrow from {diet}. Move to what it causes."),
    ("←←←←←\r", "cycle: {diet} → Antihypertensive treatment → {diet}"),
  ] {
    shown = words_outside_sheet(trial.press(keys))
    expect shown.contains(expected)
    for _, variable in study.variables {
      for end in 1..variable.name.size {
        start = variable.name[..end]
        expect not shown.contains(" {start}…") and not shown.contains(" {start} …")
      }
    }
  }
}

test "two long names whose starts only look alike are whole on the sheet, until one is deleted" {
  (first, second) = each(sketches.twins)
  var trial = Trial.new(sketches.before_and_after(first, second), (200, 40))
  screen = trial.press("")
  expect screen.contains("‹{first}›") and screen.contains("‹{second}›")
  alone = if first.starts_with("S") {
    "Systolic blood pressure…"
  } else {
    "Température corporelle …"
  }

  expect trial.press("→→→d").contains("‹{alone}›")
}

test "a suggestion or an explanation that the panel shortens is given in full by its key" {
  var trial = Trial.new(sketches.long_named())
  expect trial.press("").contains("cardiovascular disease and …")
  screen = trial.press("s")
  expect screen.contains("and Body mass index at the first clinic")
    and screen.contains("│ visit fixed")
  _ = trial.press("\x1b")
  expect trial.press("\t").contains("To close it, hold …")
  expect trial.press("\r").contains("childhood fixed.")
}

test "the panel grows to name each distorting selection, and keeps the rest if it runs out of room" {
  count = each(1, 12, 40)
  steps = List.filled_by(count, at => "M{at}")
  var study = sketch("X>{steps.join(">")}>Y", selected: steps.join(" "))
  for step in steps {
    study.rename(id(study, step), "Blood pressure at visit {step}_")
  }

  var trial = Trial.new(study, (each(80, 140), 24))
  shown = words_outside_sheet(trial.press(""))
  expect steps.all(step => shown.contains("Blood pressure at visit {step}_")) == (count <= 12)
  expect shown.contains("_, … Holding") == (count > 12)
  for words in ["people like those", "No set is suggested", "can't repair it.", "causal, closed"] {
    expect shown.contains(words)
  }
}

// Smoking is a common cause of Coffee and Heart disease, and the variables with these names are
// held.
fn smoking_with_held(names: [Text], point_to_outcome: Bool) -> Study {
  var study = sketch("Smoking>X>Y Smoking>Y")
  for at, name in names {
    held = study.add(name, Spot { column: at % 10, row: 1 + at / 10 })
    study.set_status(held, :held)
    if point_to_outcome { study.connect(Arrow { from: held, to: id(study, "Y") }) }
  }

  study.rename(id(study, "X"), "Coffee")
  study.rename(id(study, "Y"), "Heart disease")
  study
}

test "a panel with rows to spare has all of a suggestion" {
  (size, first_names, last) = each(
    ((160, 45), "Age, Sex, Education, Household income", "Ethnicity"),
    (
      (80, 24),
      "Age at baseline, Sex, Ethnicity, Years of education, Household income, Body mass index",
      "Alcohol intake",
    ),
  )
  names = "{first_names}, {last}".split(',').map(name => "{name.trim()}")
  var trial = Trial.new(smoking_with_held(names, point_to_outcome: true), size)
  expect words_outside_sheet(trial.press(""))
    .contains("Keep {first_names} and {last} fixed, and also hold Smoking.")
}

test "a suggestion that keeps 200 variables still says what it adds" {
  names = List.filled_by(200, at => "Baseline measure {at + 1}")
  study = smoking_with_held(names, point_to_outcome: false)
  var trial = Trial.new(study)
  panel = words_outside_sheet(trial.press(""))
  expect panel.contains("1 misleading path is open. Suggested (press s): Keep Baseline measure 1,")
  expect panel.contains(
    ", … fixed, and also hold Smoking. misleading, open Coffee ← Smoking → Heart disease"
  )

  expect inside_suggestions(trial.press("s")).contains(", … fixed, and also hold Smoking")
  shown = trial.read_on(70).replace(",", " ")
  expect every number in 1..=200 { shown.contains(" {number} ") }
  expect exported(study).contains(
    "Keep {names[..199].join(", ")} and Baseline measure 200 fixed, and also hold Smoking"
  )
}

// Returns each way to show the first suggestion, from the whole of it to the shortest.
fn wordings(kept: [Text], added: [Text]) -> List<Text> {
  start = if kept.is_empty() { "Hold only" } else { "Keep … fixed, and also hold" }
  var ways = List<Text>()
  if kept.is_empty() {
    ways.push("{start} {listed(added)} fixed.")
  } else {
    ways.push("Keep {listed(kept)} fixed, and also hold {listed(added)}.")
    for count in reverse 0..kept.size {
      names = kept[..count].map(name => "{name}, ").join("")
      ways.push("Keep {names}… fixed, and also hold {listed(added)}.")
    }
  }

  if kept.is_empty() { ways.push("{start} {listed(added)} …") }
  if added.size > 1 {
    all_but_last = added[..added.size - 1].join(", ")
    ways.append(["{start} {all_but_last} and …", "{start} {all_but_last} …"])
  }

  for count in reverse 0..added.size - 1 {
    ways.push("{start} {added[..count].map(name => "{name}, ").join("")}…")
  }

  if added.size == 1 { ways.push("{start} …") }
  ways.map(words => "Suggested (press s): {words}")
}

fn listed(names: [Text]) -> Text {
  if names.size == 1 { return names[0] }
  "{names[..names.size - 1].join(", ")} and {names[names.size - 1]}"
}

fn drawn_names(edit rng: random.Rng, initial: Str, count: Int) -> List<Text> {
  List.filled_by(count, at => "{initial}{at}{" of age".repeat(rng.below(4))}")
}

test "a suggestion is cut only in a full panel, as little as it can be, and its news last of all" {
  var whole_count = 0, cut_count = 0
  for seed in 0..120 {
    var rng = random.new(u64(seed))
    kept = drawn_names(edit rng, "K", [0, 1, 3, 8, 20, 70][rng.below(6)])
    added = drawn_names(edit rng, "A", [1, 1, 2, 3, 6, 12][rng.below(6)])
    steps = List.filled_by(rng.below(8), at => "{"M".repeat(1 + rng.below(9))}{at}>").join("")
    var study = sketch(
      "X>{steps}Y S",
      unmeasured: ["", "Y", "X Y"][rng.below(3)],
      selected: ["", "S"][rng.below(2)],
    )
    for at, name in kept + added {
      variable = study.add(name, Spot { column: at % 10, row: 1 + at / 10 })
      if at < kept.size {
        study.set_status(variable, :held)
      } else {
        for effect in ["X", "Y"] {
          study.connect(Arrow { from: variable, to: id(study, effect) })
        }
      }
    }

    size = (60 + rng.below(110), 20 + rng.below(30))
    var trial = Trial.new(study, size)
    rows = panel_rows(trial.press(if seed % 3 == 0 { "\t↓↓↓↓↓↓↓↓\x1b" } else { "" }))
    first = rows.find_where(row => row.starts_with("Suggested")) else panic("none is suggested")
    ways = wordings(kept, added)
    text = rows[first..].join(" ")
    choice = ways.find_where(words => text.starts_with(words)) else panic("it reads {text}")
    columns = if size.0 >= 130 { 48 } else { size.0 - 4 }
    height = row_count(ways[choice], columns)

    // It takes no row from the paths, beyond the two that it always has.
    if height > 2 {
      expect text.count(", open") == added.size + 1 and text.trim().trim_suffix(")").ends_with("Y")
    }

    if choice == 0 {
      whole_count += 1
      continue
    }

    cut_count += 1
    expect not rows.has("")
    expect ways[..choice].all(words => row_count(words, columns) > height)
  }

  expect whole_count > 20 and cut_count > 20
}
