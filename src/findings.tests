// What the panel says, and where it is. fitting.tests has how it cuts a long passage.
import ./saved
import ./testing/random_studies { random_study }
import ./testing/screens { about_sample, footer_words, panel_rows, words_outside_sheet }
import ./testing/sketches { coffee, sketch }
import ./testing/textbook
import ./testing/trial { Trial }

test "until there's a question, the panel says what to do next" {
  var trial = Trial.new(Study.new())
  for (keys, step) in [
    ("", "Place the things in your study"),
    ("nTea\r", "Place the things in your study"),
    ("→nSleep\r", "Draw the causes that you believe in"),
    ("←a→\r", "Ask your question"),
  ] {
    from_title = trial.press(keys).cut_text("╭ Next ").1 else panic("it has another title")
    expect from_title.lines()[1].starts_with("│ {step}")
  }
}

test "it asks for a cause and an outcome, and then shows the paths" {
  var trial = Trial.new(Study.new())
  expect trial.press("nAge\r↓nTea\r→nSleep\r←↑a↓\r↑a↓→\r").contains("press c")
  expect trial.press("←c").contains("press o")
  screen = trial.press("→o")
  expect screen.contains("Does ● Tea cause ◎ Sleep?")
    and screen.contains("1 misleading path is open.")
  expect screen.contains("Tea ← Age → Sleep") and screen.contains("Hold only Age fixed")
}

test "the panel is below the sheet up to 129 columns, and then beside it with each path on two rows" {
  path = "Coffee ← (Stress) → Smoking → Heart disease"
  var narrow = Trial.new(saved.decode(coffee), (129, 24))
  expect narrow.press("").lines().any(line => line.starts_with("╭ Does"))
  expect panel_rows(narrow.press("")).has("misleading, open    {path}")

  var wide = Trial.new(saved.decode(coffee), (130, 24))
  expect wide.press("").lines()[0].cut_text("╭ Does").0.char_count() == 78
  expect panel_rows(wide.press("")).join("\n").contains("\nmisleading, open\n{path}\n")
}

test "the verdict and its color are the textbook's, with the note on the sample if it's selected" {
  has_selections = each(false, true)
  columns = each(80, 140)
  for seed in 0..60 {
    study = random_study(seed, has_selections)
    var trial = Trial.new(study, (columns, 24))
    screen = trial.press("")
    (words, color) = match textbook.verdict(study) {
      "misled" => (" open.", tui.Color.red)
      "distorted" => ("The selection distorts the effect.", tui.Color.red)
      "holds_consequence" => ("A consequence of X is held fixed.", tui.Color.yellow)
      else => ("Every misleading path is closed.", tui.Color.green)
    }

    expect trial.color_of(words) == color
    shown = words_outside_sheet(screen)
    for text in [screen, shown] {
      expect text.contains("Every misleading") == (color is :green)
    }

    expect shown.contains("can't repair it") == not textbook.distorting(study).is_empty()
    for text in [shown, words_outside_sheet(trial.press("\t"))] {
      expect text.contains(about_sample) == has_selections
    }
  }
}

test "a caution is shown even when every misleading path is closed" {
  var trial = Trial.new(sketch("X>Y", unmeasured: "Y"))
  expect words_outside_sheet(trial.press("")).contains("is closed. Y isn't measured")
}

test "the panel gives the verdict, why there's no set and each caution, and then the paths" {
  no_set = "No set is suggested while the effect is distorted. The selection is the obstacle."
  passages: List<Text> = [
    "2 misleading paths are open.",
    "The result is for people like those in the sample.",
    no_set,
    "Selecting on In hospital distorts the effect.",
    "Holding others fixed can't repair it.",
    "Holding Blood pressure fixed can bias the result, as Coffee affects it.",
    "Heart disease isn't measured, so the effect can't be estimated.",
  ]
  var trial = Trial.new(saved.decode(coffee))
  rows = panel_rows(trial.press("→h↓i↑→x"))
  expect rows[..rows.size - 2].join(" ") == passages.join(" ")
  expect rows.last_items(2).all(row => row.starts_with("misleading, open"))

  expect footer_words(trial.press("s")) == no_set and trial.app.mode is :browsing
}

test "each path is listed with its kind" {
  var trial = Trial.new(sketch("X>Y A>X A>Y X>M>Y X>C Y>C", held: "M"), (each(80, 140), 30))
  for (kind, path, color) in [
    ("misleading, open", "X ← A → Y", tui.Color.red),
    ("causal, closed", "X → [M] → Y", :cyan),
    ("causal, open", "X → Y", :green),
    ("misleading, closed", "X → C ← Y", :cyan),
  ] {
    expect words_outside_sheet(trial.press("")).contains("{kind} {path}")
    expect trial.color_of(kind) == color
  }
}

test "the highlighted path is explained, and is the only one in color" {
  var trial = Trial.new(sketch("X>Y A>X A>Y"))
  expect trial.press("\t").contains("A is a common cause")
  screen = trial.press("↓")
  expect screen.contains("X acts on Y directly.") and trial.red_wires() == 0
  expect trial.press("\r").contains("X acts on Y directly.") and trial.app.mode is :reading
  _ = trial.press("\x1b")
  expect not trial.press("\x1b").contains("X acts on Y") and trial.red_wires() > 0
}
