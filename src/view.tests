import random
import ./analysis
import ./arrows { Arrow }
import ./explain
import ./layout
import ./saved
import ./study { Spot, Study }
import ./testing/pages { exported }
import ./testing/random_studies { crowded_study, random_study }
import ./testing/screens {
  about_sample, footer_words, inside_dialog, inside_suggestions, panel_rows, words_outside_sheet,
}
import ./testing/sketches { coffee, id, sketch }
import ./testing/textbook
import ./testing/trial { Trial }

test "two variables are placed and joined" {
  var trial = Trial.new(Study.new())
  expect trial.press("nCoffee\r→nSleep\r←a→\r").contains("‹Coffee›───────▶‹Sleep›")
}

test "a name that's refused stays to be corrected, and its letters aren't taken for commands" {
  var trial = Trial.new(Study.new())
  expect trial.press("nquad\r→nQuad\r").contains("There's already a variable called quad.")
  expect trial.press("s\r").contains("‹Quads›") and not trial.session.has_quit()
  expect trial.press("\r\x7f\x7f\r").contains("‹ Qua ›")
}

test "the reason that a name is refused stays after Alt and a key, and goes with Esc" {
  var trial = Trial.new(sketch("X>Y"))
  refused = trial.press("↓nX\r")
  expect refused.contains("already a variable") and trial.press("\x1bd") == refused
  expect not trial.press("\x1b").contains("already a variable") and trial.app.mode is :browsing
}

test "an arrow that would make a cycle is refused, with the cycle" {
  var trial = Trial.new(sketch("X>Y>Z"))
  expect trial.press("→→a←←\r").contains("would make a cycle: Z → X → Y → Z")
  expect trial.app.study.arrows.all.size == 2 and trial.app.mode is :browsing
  expect not trial.press("→").contains("cycle")
}

test "drawing an arrow again erases it" {
  var trial = Trial.new(sketch("X>Y"))
  expect trial.press("a→\r").contains("Erased the arrow from X to Y.")
  expect trial.app.study.arrows.all.is_empty()
}

test "erasing an arrow leaves the others" {
  var trial = Trial.new(sketch("X>Y X>M>Y"))
  _ = trial.press("a→\r")
  expect trial.app.study.value == sketch("X>M>Y")
}

test "moving and deleting can be undone and redone" {
  study = sketch("X>Y")
  var trial = Trial.new(study)
  _ = trial.press("m↓\r")
  expect trial.app.study.at(Spot { column: 0, row: 1 }) == id(study, "X")
  expect not trial.press("d↑").contains("X")
  expect trial.press("uuu").contains("nothing to undo") and trial.app.study.value == study
  expect trial.press("rrr").contains("nothing to redo") and trial.app.study.variables.size == 1
}

test "the sheet scrolls to its far corner, and says what's out of sight" {
  var trial = Trial.new(sketch("X>Y"))
  screen = trial.press("{"→↓".repeat(50)}nFar\r")
  expect screen.contains("‹ Far ›") and screen.contains("more: 2 ←  2 ↑")
  expect trial.app.cursor == Spot { column: 39, row: 39 }
}

test "it asks for a cause and an outcome, and then shows the paths" {
  var trial = Trial.new(Study.new())
  expect trial.press("nAge\r↓nTea\r→nSleep\r←↑a↓\r↑a↓→\r").contains("press c")
  expect trial.press("←c").contains("press o")
  screen = trial.press("→o")
  expect screen.contains("Does ● Tea cause ◎ Sleep?")
    and screen.contains("1 misleading path is open.")
  expect screen.contains("Tea ← Age → Sleep") and screen.contains("Hold only Age fixed")
}

test "until there's a question, the panel says what to do next" {
  var trial = Trial.new(Study.new())
  for (keys, step) in [
    ("", "Place the things in your study"),
    ("nTea\r", "Place the things in your study"),
    ("→nSleep\r", "Draw the causes that you believe in"),
    ("←a→\r", "Ask your question"),
  ] {
    from_title = trial.press(keys).cut_text("╭ Next ").1 else panic("it has another title")
    expect from_title.lines()[1].starts_with("│ {step}")
  }
}

test "holding a shared effect opens its path, in red, and releasing it closes it" {
  var trial = Trial.new(sketch("X>C Y>C"), each((80, 24), (140, 30)))
  expect trial.press("").contains("Every misleading path is closed.") and trial.red_wires() == 0
  expect trial.press("→→h").contains("1 misleading path is open.") and trial.red_wires() > 0
  expect trial.press("h").contains("Every misleading path is closed.") and trial.red_wires() == 0
}

test "an unmeasured variable can't be held, and is no longer suggested" {
  var trial = Trial.new(sketch("U>X U>Y"))
  screen = trial.press("→→xh")
  expect screen.contains("U isn't measured, so it can't be held") and screen.contains("No set")
}

test "the selected path is explained, and is the only one in color" {
  var trial = Trial.new(sketch("X>Y A>X A>Y"))
  expect trial.press("\t").contains("A is a common cause")
  screen = trial.press("↓")
  expect screen.contains("X acts on Y directly.") and trial.red_wires() == 0
  expect trial.press("\r").contains("X acts on Y directly.") and trial.app.mode is :reading
  _ = trial.press("\x1b")
  expect not trial.press("\x1b").contains("X acts on Y") and trial.red_wires() > 0
}

test "taking a suggestion holds just that set, and can be undone" {
  study = sketch("X>Y A>X A>B>Y X>C Y>C", held: "C")
  var trial = Trial.new(study)
  screen = trial.press("s")
  expect screen.contains("Hold only A fixed") and screen.contains("Hold only B fixed")
  expect trial.press("↓\r").contains("Every misleading path is closed.")
  expect trial.app.study.held() == [id(study, "B")]
  expect trial.press("u").contains("2 misleading paths are open.")
}

test "it says why there's nothing to suggest" {
  var unasked = Trial.new(Study.new()), hopeless = Trial.new(sketch("Y>X"))
  expect unasked.press("s").contains("Choose a cause")
  expect hopeless.press("s").count("No set") == 2 and hopeless.app.mode is :browsing
}

test "the help fits on the screen, and closes" {
  var trial = Trial.new(Study.new())
  screen = trial.press("?")
  expect screen.contains("Keys") and screen.contains("Esc close")
  expect not trial.press("\x1b").contains("Esc close")
}

test "whatever is pressed, on any screen, what's shown is for the study as it is now" (seed: u64) {
  var rng = random.new(seed)
  size = [(80, 24), (140, 40), (20, 6), (1, 1)][rng.below(4)]
  var trial = Trial.new(sketch("A>X>Y A>Y X>C Y>C"), size)
  keys = "←←←↑↑→→↓aa\r\r\r\x1b\x1b\tnmdcohhxisur?".char_list()
  for _ in 0..40 { _ = trial.press("{keys[rng.below(keys.size)]}") }

  study = trial.app.study.value
  expect trial.app.analysis.value == analysis.analyze(study)
  expect trial.app.layout.value == layout.Layout.new(study)
  expect saved.encode(saved.decode(saved.encode(study))) == saved.encode(study)
}

const long_question =
  "Does ● Antihypertensive treatment cause ◎ Systolic blood pressure at follow-up?"

test "the question is the panel's title if it just fits, and otherwise is inside the panel" {
  var fits = Trial.new(sketches.long_named(), (each(83, 120), 24))
  expect fits.press("").contains("╭ {long_question} ")
  var narrow = Trial.new(sketches.long_named(), (82, 24))
  expect narrow.press("").contains("╭ Your question")
}

test "a long name is cut short on the sheet, but nowhere else on the screen" {
  study = sketches.long_named()
  diet = "Years of adherence to the diet that was prescribed at the first visit"
  var trial = Trial.new(study, (each(80, 81, 97, 120, 129, 130, 200), 24))
  expect trial.press("").contains("‹● Antihypertensive treatm…›")
  for (keys, expected) in [
    ("", long_question),
    ("", "3 misleading paths are open. Suggested (press s): Hold only Socioeconomic status"),
    ("", "Holding {diet} fixed can bias the result, as Antihypertensive treatment affects it."),
    ("", "Systolic blood pressure at follow-up isn't measured, so the effect can't be estimated."),
    ("\t", "Socioeconomic status in early childhood is a common cause"),
    ("\t→→→→→m", "Moving {diet}. Choose its new spot."),
    ("\ra", "Drawing an arrow from {diet}. Move to what it causes."),
    ("←←←←←\r", "cycle: {diet} → Antihypertensive treatment → {diet}"),
  ] {
    shown = words_outside_sheet(trial.press(keys))
    expect shown.contains(expected)
    for _, variable in study.variables {
      for end in 1..variable.name.size {
        start = variable.name[..end]
        expect not shown.contains(" {start}…") and not shown.contains(" {start} …")
      }
    }
  }
}

test "two long names whose starts only look alike are whole on the sheet, until one is deleted" {
  (first, second) = each(sketches.twins)
  var trial = Trial.new(sketches.before_and_after(first, second), (200, 40))
  screen = trial.press("")
  expect screen.contains("‹{first}›") and screen.contains("‹{second}›")
  alone = if first.starts_with("S") {
    "Systolic blood pressure…"
  } else {
    "Température corporelle …"
  }

  expect trial.press("→→→d").contains("‹{alone}›")
}

test "a suggestion or an explanation that the panel shortens is given in full by its key" {
  var trial = Trial.new(sketches.long_named())
  expect trial.press("").contains("cardiovascular disease and …")
  screen = trial.press("s")
  expect screen.contains("and Body mass index at the first clinic")
    and screen.contains("│ visit fixed")
  _ = trial.press("\x1b")
  expect trial.press("\t").contains("To close it, hold …")
  expect trial.press("\r").contains("childhood fixed.")
}

test "the verdict and its color are the textbook's, with the note on the sample if it's selected" {
  has_selections = each(false, true)
  columns = each(80, 140)
  for seed in 0..60 {
    study = random_study(seed, has_selections)
    var trial = Trial.new(study, (columns, 24))
    screen = trial.press("")
    (words, color) = match textbook.verdict(study) {
      "misled" => (" open.", tui.Color.red)
      "distorted" => ("The selection distorts the effect.", tui.Color.red)
      "holds_consequence" => ("A consequence of X is held fixed.", tui.Color.yellow)
      else => ("Every misleading path is closed.", tui.Color.green)
    }

    expect trial.color_of(words) == color
    shown = words_outside_sheet(screen)
    for text in [screen, shown] {
      expect text.contains("Every misleading") == (color is :green)
    }

    expect shown.contains("can't repair it") == not textbook.distorting(study).is_empty()
    for text in [shown, words_outside_sheet(trial.press("\t"))] {
      expect text.contains(about_sample) == has_selections
    }
  }
}

test "each path is listed with its kind" {
  var trial = Trial.new(sketch("X>Y A>X A>Y X>M>Y X>C Y>C", held: "M"), (each(80, 140), 30))
  for (kind, path, color) in [
    ("misleading, open", "X ← A → Y", tui.Color.red),
    ("causal, closed", "X → [M] → Y", :cyan),
    ("causal, open", "X → Y", :green),
    ("misleading, closed", "X → C ← Y", :cyan),
  ] {
    expect words_outside_sheet(trial.press("")).contains("{kind} {path}")
    expect trial.color_of(kind) == color
  }
}

test "a caution is shown even when every misleading path is closed" {
  var trial = Trial.new(sketch("X>Y", unmeasured: "Y"))
  expect words_outside_sheet(trial.press("")).contains("is closed. Y isn't measured")
}

test "the panel gives the verdict, why there's no set and each caution, and then the paths" {
  no_set = "No set is suggested while the effect is distorted. The selection is the obstacle."
  passages: List<Text> = [
    "2 misleading paths are open.",
    "The result is for people like those in the sample.",
    no_set,
    "Selecting on In hospital distorts the effect.",
    "Holding others fixed can't repair it.",
    "Holding Blood pressure fixed can bias the result, as Coffee affects it.",
    "Heart disease isn't measured, so the effect can't be estimated.",
  ]
  var trial = Trial.new(saved.decode(coffee))
  rows = panel_rows(trial.press("→h↓i↑→x"))
  expect rows[..rows.size - 2].join(" ") == passages.join(" ")
  expect rows.last_items(2).all(row => row.starts_with("misleading, open"))

  expect footer_words(trial.press("s")) == no_set and trial.app.mode is :browsing
}

test "the panel is below the sheet up to 129 columns, and then beside it with each path on two rows" {
  path = "Coffee ← (Stress) → Smoking → Heart disease"
  var narrow = Trial.new(saved.decode(coffee), (129, 24))
  expect narrow.press("").lines().any(line => line.starts_with("╭ Does"))
  expect panel_rows(narrow.press("")).has("misleading, open    {path}")

  var wide = Trial.new(saved.decode(coffee), (130, 24))
  expect wide.press("").lines()[0].cut_text("╭ Does").0.char_count() == 78
  expect panel_rows(wide.press("")).join("\n").contains("\nmisleading, open\n{path}\n")
}

test "Enter on a path opens a box with its kind, the path and all of its explanation" {
  var trial = Trial.new(saved.decode(coffee), (each(129, 130), 24))
  box = inside_dialog(trial.press("\t\r"), "Path 1: misleading, open").replace("│", "")
  expect box.words()
    .list()
    .join(" ")
    .contains(
      "╮ Coffee ← (Stress) → Smoking → Heart disease Stress is a common cause, which can link Coffee and Heart disease even if Coffee has no effect. To close it, hold Smoking fixed."
    )
}

test "the suggestions say when there may be others" {
  // Each pair doubles the number of sets, and 50 are shown.
  pairs = each(5, 6)
  var trial = Trial.new(sketch(sketches.two_way_paths(pairs)))
  expect trial.press("s").contains("There may be other sets") == (pairs == 6)
}

test "the variable at the cursor is highlighted" {
  var trial = Trial.new(sketch("X>Y"))
  _ = trial.press("→")
  expect ui.highlighted_text(trial.frame()).contains("◎ Y")
  expect not ui.highlighted_text(trial.frame()).contains("● X")
}

test "undo and redo step through every version of the study, whatever is pressed" (seed: u64) {
  var rng = random.new(seed)
  var trial = Trial.new(sketch("A>X>Y A>Y X>C Y>C"))
  var versions: List<Study> = [trial.app.study.value], at = 0
  commands = [
    "→", "→", "←", "c", "o", "h", "x", "i", "d", "m→\r", "a←\r", "a→\r", "u", "u", "r", "r",
  ]
  for _ in 0..40 {
    command = commands[rng.below(commands.size)]
    _ = trial.press(command)
    _ = trial.press("\x1b")
    if command == "u" {
      if at > 0 { at -= 1 }
    } else if command == "r" {
      if at < versions.size - 1 { at += 1 }
    } else if trial.app.study.value != versions[at] {
      at += 1
      versions.truncate(at)
      versions.push(trial.app.study.value)
    }

    expect trial.app.study.value == versions[at]
  }
}

test "after a change, the first path and the first set are selected again" {
  var trial = Trial.new(sketch("X>Y A>X A>B>Y"))
  _ = trial.press("\t↓\ts↓\r")
  expect trial.app.study.held() == [id(trial.app.study.value, "B")]
  expect trial.app.selected_path == 0
  _ = trial.press("s\r")
  expect trial.app.study.held() == [id(trial.app.study.value, "B")]
  _ = trial.press("s↓\r")
  expect trial.app.study.held() == [id(trial.app.study.value, "A")]
}

test "wherever wires join on the sheet, the screen says so, with or without a question" {
  for seed in 0..4 {
    var study = crowded_study(seed, 25 * (seed + 1))
    if seed % 2 == 1 { study.remove(id(study, "X")) }
    var trial = Trial.new(study, (200, 40))
    screen = trial.press("")
    has_join = screen.char_list().any(char => "├┤┬┴┼╠╣╦╩╬┣┫┳┻╋".char_list().has(char))
    expect screen.contains("arrows run together") == has_join
  }
}

// Each common cause has a numbered name of about 40 characters, as has one that can stand in for
// the first of them.
fn long_set_study(count: Int) -> Study {
  var study = sketch("X>Y C0>X C0>C{count}>Y")
  for at in 1..count {
    common = study.add("C{at}", Spot { column: at % 10, row: 1 + at / 10 })
    for effect in ["X", "Y"] { study.connect(Arrow { from: common, to: id(study, effect) }) }
  }

  for at in 0..=count {
    study.rename(id(study, "C{at}"), "Family history of disease number_{at}_")
  }

  study
}

test "the end of a suggestion of 20 long names can be read" {
  var trial = Trial.new(long_set_study(20))
  _ = trial.press("s")
  expect trial.read_on(10).contains("number_19_ fixed")
}

test "all of a set can be read before it's taken, however large it is" {
  count = each(1, 6, 9, 18, 30)
  var trial = Trial.new(long_set_study(count), each((80, 24), (140, 30)))
  _ = trial.press(each("s", "s↓"))
  shown = trial.read_on(count / 2)
  _ = trial.press("\r")
  study = trial.app.study.value
  expect study.held().size == count
  for held in study.held() {
    expect shown.contains(study.name(held).cut_last(' ').1 else "?")
  }
}

test "Tab doesn't lose an arrow that's being drawn" {
  var trial = Trial.new(sketch("A>X A>Y"))
  expect trial.press("a→\t").contains("Enter draw it")
  _ = trial.press("\r")
  expect trial.app.study.value == sketch("A>X A>Y X>Y")
}

test "whatever is pressed while drawing or moving, Enter and Esc then do what the footer says" {
  (begin, finish) = (each("a", "m"), each("\r", "\x1b"))
  for stray in ["\t", "\x1b[Z", "\x1b[3~", "\x1b[6~", "\x1b[H"]
      + "namcohxidsur?q".chars.map(char => "{char}") {
    var plain = Trial.new(sketch("A>X A>Y")), interrupted = Trial.new(sketch("A>X A>Y"))
    _ = plain.press("{begin}→")
    _ = interrupted.press("{begin}{stray}→")
    expect interrupted.press(finish) == plain.press(finish)
    expect interrupted.app.study.value == plain.app.study.value
      and interrupted.app.mode is :browsing
  }
}

test "i selects on a variable of any status, and then makes it measured" {
  var trial = Trial.new(sketch("A>X"))
  before = trial.press(each("→→", "→→h", "→→x"))
  expect trial.press("i").contains(`{  A  }`) and trial.color_of(`{  A  }`) == :blue
  expect trial.press("u") == before and trial.press("r").contains(`{  A  }`)
  _ = trial.press("i")
  expect trial.app.study.value == sketch("A>X")
}

test "the hints and the help explain selection, and all of them fit in 80 by 24" {
  var trial = Trial.new(sketch("X>Y"))
  expect trial.press("").lines().last_items(2).map(line => "{line.trim_end()}") == [
    "a arrow  c cause  o outcome  h hold fixed  x unmeasured  i selected on  m move",
    "d delete  Tab paths  s suggestions  e export  u undo  r redo  ? help  q quit",
  ]

  screen = trial.press("?")
  for words in [
    "i      mark it selected on, or measured",
    `{Age}  selected on: it decides`,
    "who is in the sample",
    "has no effect.",
    "Esc close",
  ] {
    expect screen.contains(words)
  }
}

test "taking any suggestion closes every misleading path, and leaves every selection" {
  for seed in 0..100 {
    study = random_study(seed, has_selections: true)
    for at in 0..textbook.offered_sets(study).size {
      var trial = Trial.new(study)
      expect trial.press("s").contains("Together with the selection, each of these closes")
      expect trial.press("{"↓".repeat(at)}\r").contains("Every misleading path is closed.")
      after = trial.app.study.value
      expect textbook.selected(after) == textbook.selected(study)
        and textbook.verdict(after) == "clear"
    }
  }
}

test "the panel grows to name each distorting selection, and keeps the rest if it runs out of room" {
  count = each(1, 12, 40)
  steps = List.filled_by(count, at => "M{at}")
  var study = sketch("X>{steps.join(">")}>Y", selected: steps.join(" "))
  for step in steps {
    study.rename(id(study, step), "Blood pressure at visit {step}_")
  }

  var trial = Trial.new(study, (each(80, 140), 24))
  shown = words_outside_sheet(trial.press(""))
  expect steps.all(step => shown.contains("Blood pressure at visit {step}_")) == (count <= 12)
  expect shown.contains("_, … Holding") == (count > 12)
  for words in ["people like those", "No set is suggested", "can't repair it.", "causal, closed"] {
    expect shown.contains(words)
  }
}

test "what the first set says to keep is still held after it's taken, and one u undoes that" {
  var kept_count = 0
  for seed in 0..300 {
    study = random_study(seed, has_selections: seed % 2 == 0)
    if study.held().is_empty() or textbook.suggested_sets(study).is_empty() { continue }
    var trial = Trial.new(study)
    panel = words_outside_sheet(trial.press(""))
    list = inside_suggestions(trial.press("s"))
    _ = trial.press("\r")
    after = trial.app.study.value
    expect textbook.verdict(after) == "clear"
    if textbook.keeping_set(study) is some(set) {
      kept_count += 1
      words = "Keep {explain.name_list(study, study.held())} fixed, and"
      expect list.contains(words) and list.contains("apart from what it says to keep.")
      expect panel.contains("Suggested (press s): {words}") == (textbook.verdict(study) != "clear")
      expect after.held() == set and study.held().all(held => after.is_held(held))
    } else {
      expect not list.contains("Keep") and not panel.contains("Keep")
    }

    expect trial.press("u").contains("nothing to undo") == (after == study)
    expect trial.app.study.value == study
  }

  expect kept_count > 20
}

test "all of a set that keeps many long names can be read" {
  var study = long_set_study(20)
  study.hold_only(study.variables.keys()[4..])
  var trial = Trial.new(study, each((80, 24), (140, 30)))
  expect trial.press("").contains("Suggested (press s): Keep")
  _ = trial.press("s")
  shown = trial.read_on(10)
  expect shown.contains("also hold") and every at in 0..20 { shown.contains("number_{at}_") }
}

// Smoking is a common cause of Coffee and Heart disease, and the variables with these names are
// held.
fn smoking_with_held(names: [Text], point_to_outcome: Bool) -> Study {
  var study = sketch("Smoking>X>Y Smoking>Y")
  for at, name in names {
    held = study.add(name, Spot { column: at % 10, row: 1 + at / 10 })
    study.set_status(held, :held)
    if point_to_outcome { study.connect(Arrow { from: held, to: id(study, "Y") }) }
  }

  study.rename(id(study, "X"), "Coffee")
  study.rename(id(study, "Y"), "Heart disease")
  study
}

test "a panel with rows to spare has all of a suggestion" {
  (size, first_names, last) = each(
    ((160, 45), "Age, Sex, Education, Household income", "Ethnicity"),
    (
      (80, 24),
      "Age at baseline, Sex, Ethnicity, Years of education, Household income, Body mass index",
      "Alcohol intake",
    ),
  )
  names = "{first_names}, {last}".split(',').map(name => "{name.trim()}")
  var trial = Trial.new(smoking_with_held(names, point_to_outcome: true), size)
  expect words_outside_sheet(trial.press(""))
    .contains("Keep {first_names} and {last} fixed, and also hold Smoking.")
}

test "a suggestion that keeps 200 variables still says what it adds" {
  names = List.filled_by(200, at => "Baseline measure {at + 1}")
  study = smoking_with_held(names, point_to_outcome: false)
  var trial = Trial.new(study)
  panel = words_outside_sheet(trial.press(""))
  expect panel.contains("1 misleading path is open. Suggested (press s): Keep Baseline measure 1,")
  expect panel.contains(
    ", … fixed, and also hold Smoking. misleading, open Coffee ← Smoking → Heart disease"
  )

  expect inside_suggestions(trial.press("s")).contains(", … fixed, and also hold Smoking")
  shown = trial.read_on(70).replace(",", " ")
  expect every number in 1..=200 { shown.contains(" {number} ") }
  expect exported(study).contains(
    "Keep {names[..199].join(", ")} and Baseline measure 200 fixed, and also hold Smoking"
  )
}

// Returns each way to show the first suggestion, from the whole of it to the shortest.
fn wordings(kept: [Text], added: [Text]) -> List<Text> {
  start = if kept.is_empty() { "Hold only" } else { "Keep … fixed, and also hold" }
  var ways = List<Text>()
  if kept.is_empty() {
    ways.push("{start} {listed(added)} fixed.")
  } else {
    ways.push("Keep {listed(kept)} fixed, and also hold {listed(added)}.")
    for count in reverse 0..kept.size {
      names = kept[..count].map(name => "{name}, ").join("")
      ways.push("Keep {names}… fixed, and also hold {listed(added)}.")
    }
  }

  if kept.is_empty() { ways.push("{start} {listed(added)} …") }
  if added.size > 1 {
    all_but_last = added[..added.size - 1].join(", ")
    ways.append(["{start} {all_but_last} and …", "{start} {all_but_last} …"])
  }

  for count in reverse 0..added.size - 1 {
    ways.push("{start} {added[..count].map(name => "{name}, ").join("")}…")
  }

  if added.size == 1 { ways.push("{start} …") }
  ways.map(words => "Suggested (press s): {words}")
}

fn listed(names: [Text]) -> Text {
  if names.size == 1 { return names[0] }
  "{names[..names.size - 1].join(", ")} and {names[names.size - 1]}"
}

fn drawn_names(edit rng: random.Rng, initial: Str, count: Int) -> List<Text> {
  List.filled_by(count, at => "{initial}{at}{" of age".repeat(rng.below(4))}")
}

test "a suggestion is cut only in a full panel, as little as it can be, and its news last of all" {
  var whole_count = 0, cut_count = 0
  for seed in 0..120 {
    var rng = random.new(u64(seed))
    kept = drawn_names(edit rng, "K", [0, 1, 3, 8, 20, 70][rng.below(6)])
    added = drawn_names(edit rng, "A", [1, 1, 2, 3, 6, 12][rng.below(6)])
    steps = List.filled_by(rng.below(8), at => "{"M".repeat(1 + rng.below(9))}{at}>").join("")
    var study = sketch(
      "X>{steps}Y S",
      unmeasured: ["", "Y", "X Y"][rng.below(3)],
      selected: ["", "S"][rng.below(2)],
    )
    for at, name in kept + added {
      variable = study.add(name, Spot { column: at % 10, row: 1 + at / 10 })
      if at < kept.size {
        study.set_status(variable, :held)
      } else {
        for effect in ["X", "Y"] {
          study.connect(Arrow { from: variable, to: id(study, effect) })
        }
      }
    }

    size = (60 + rng.below(110), 20 + rng.below(30))
    var trial = Trial.new(study, size)
    rows = panel_rows(trial.press(if seed % 3 == 0 { "\t↓↓↓↓↓↓↓↓\x1b" } else { "" }))
    first = rows.find_where(row => row.starts_with("Suggested")) else panic("none is suggested")
    ways = wordings(kept, added)
    text = rows[first..].join(" ")
    choice = ways.find_where(words => text.starts_with(words)) else panic("it reads {text}")
    columns = if size.0 >= 130 { 48 } else { size.0 - 4 }
    height = row_count(ways[choice], columns)

    // It takes no row from the paths, beyond the two that it always has.
    if height > 2 {
      expect text.count(", open") == added.size + 1 and text.trim().trim_suffix(")").ends_with("Y")
    }

    if choice == 0 {
      whole_count += 1
      continue
    }

    cut_count += 1
    expect not rows.has("")
    expect ways[..choice].all(words => row_count(words, columns) > height)
  }

  expect whole_count > 20 and cut_count > 20
}
