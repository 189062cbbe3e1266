// Reading a path's explanation, and reading and taking the suggested sets.
import ./arrows { Arrow }
import ./saved
import ./study { Spot, Study }
import ./testing/random_studies { random_study }
import ./testing/screens { inside_dialog, inside_suggestions, words_outside_sheet }
import ./testing/sketches { coffee, id, sketch }
import ./testing/textbook
import ./testing/trial { Trial }

test "Enter on a path opens a box with its kind, the path and all of its explanation" {
  var trial = Trial.new(saved.decode(coffee), (each(129, 130), 24))
  box = inside_dialog(trial.press("\t\r"), "Path 1: misleading, open").replace("│", "")
  expect box.words()
    .list()
    .join(" ")
    .contains(
      "╮ Coffee ← (Stress) → Smoking → Heart disease Stress is a common cause, which can link Coffee and Heart disease even if Coffee has no effect. To close it, hold Smoking fixed."
    )
}

test "it says why there's nothing to suggest" {
  var unasked = Trial.new(Study.new()), hopeless = Trial.new(sketch("Y>X"))
  expect unasked.press("s").contains("Choose a cause")
  expect hopeless.press("s").count("No set") == 2 and hopeless.app.mode is :browsing
}

test "the suggestions say when there may be others" {
  // Each pair doubles the number of sets, and 50 are shown.
  pairs = each(5, 6)
  var trial = Trial.new(sketch(sketches.two_way_paths(pairs)))
  expect trial.press("s").contains("There may be other sets") == (pairs == 6)
}

test "taking a suggestion holds just that set, and can be undone" {
  study = sketch("X>Y A>X A>B>Y X>C Y>C", held: "C")
  var trial = Trial.new(study)
  screen = trial.press("s")
  expect screen.contains("Hold only A fixed") and screen.contains("Hold only B fixed")
  expect trial.press("↓\r").contains("Every misleading path is closed.")
  expect trial.app.study.held() == [id(study, "B")]
  expect trial.press("u").contains("2 misleading paths are open.")
}

test "taking any suggestion closes every misleading path, and leaves every selection" {
  for seed in 0..100 {
    study = random_study(seed, has_selections: true)
    for at in 0..textbook.suggestions(study).size {
      var trial = Trial.new(study)
      expect trial.press("s").contains("Together with the selection, each of these closes")
      expect trial.press("{"↓".repeat(at)}\r").contains("Every misleading path is closed.")
      after = trial.app.study.value
      expect textbook.selected(after) == textbook.selected(study)
        and textbook.verdict(after) == "clear"
    }
  }
}

test "what the first set says to keep is still held after it's taken, and one u undoes that" {
  var kept_count = 0
  for seed in 0..300 {
    study = random_study(seed, has_selections: seed % 2 == 0)
    if study.held().is_empty() or textbook.hold_only_sets(study).is_empty() { continue }
    var trial = Trial.new(study)
    panel = words_outside_sheet(trial.press(""))
    list = inside_suggestions(trial.press("s"))
    _ = trial.press("\r")
    after = trial.app.study.value
    expect textbook.verdict(after) == "clear"
    if textbook.keep_set(study) is some(set) {
      kept_count += 1
      words = "Keep {explain.name_list(study, study.held())} fixed, and"
      expect list.contains(words) and list.contains("apart from what it says to keep.")
      expect panel.contains("Suggested (press s): {words}") == (textbook.verdict(study) != "clear")
      expect after.held() == set and study.held().all(held => after.is_held(held))
    } else {
      expect not list.contains("Keep") and not panel.contains("Keep")
    }

    expect trial.press("u").contains("nothing to undo") == (after == study)
    expect trial.app.study.value == study
  }

  expect kept_count > 20
}

test "after a change, the first path and the first set are highlighted again" {
  var trial = Trial.new(sketch("X>Y A>X A>B>Y"))
  _ = trial.press("\t↓\ts↓\r")
  expect trial.app.study.held() == [id(trial.app.study.value, "B")]
  expect trial.app.highlighted_path == 0
  _ = trial.press("s\r")
  expect trial.app.study.held() == [id(trial.app.study.value, "B")]
  _ = trial.press("s↓\r")
  expect trial.app.study.held() == [id(trial.app.study.value, "A")]
}

// Each common cause has a numbered name of about 40 characters, as has one that can stand in for
// the first of them.
fn long_set_study(count: Int) -> Study {
  var study = sketch("X>Y C0>X C0>C{count}>Y")
  for at in 1..count {
    common = study.add("C{at}", Spot { column: at % 10, row: 1 + at / 10 })
    for effect in ["X", "Y"] { study.connect(Arrow { from: common, to: id(study, effect) }) }
  }

  for at in 0..=count {
    study.rename(id(study, "C{at}"), "Family history of disease number_{at}_")
  }

  study
}

test "the end of a suggestion of 20 long names can be read" {
  var trial = Trial.new(long_set_study(20))
  _ = trial.press("s")
  expect trial.read_on(10).contains("number_19_ fixed")
}

test "all of a set can be read before it's taken, however large it is" {
  count = each(1, 6, 9, 18, 30)
  var trial = Trial.new(long_set_study(count), each((80, 24), (140, 30)))
  _ = trial.press(each("s", "s↓"))
  shown = trial.read_on(count / 2)
  _ = trial.press("\r")
  study = trial.app.study.value
  expect study.held().size == count
  for held in study.held() {
    expect shown.contains(study.name(held).cut_last(' ').1 else "?")
  }
}

test "all of a set that keeps many long names can be read" {
  var study = long_set_study(20)
  study.hold_only(study.variables.keys()[4..])
  var trial = Trial.new(study, each((80, 24), (140, 30)))
  expect trial.press("").contains("Suggested (press s): Keep")
  _ = trial.press("s")
  shown = trial.read_on(10)
  expect shown.contains("also hold") and every at in 0..20 { shown.contains("number_{at}_") }
}
