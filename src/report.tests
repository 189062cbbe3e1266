// What the exported page says, from top to bottom, and then how a browser would show its names and
// place its picture. picture.tests has what's in the picture.
import html
import ./arrows { Arrow, Id }
import ./saved
import ./study { Spot }
import ./testing/browser { Span, Window }
import ./testing/pages { exported, sections }
import ./testing/random_studies { random_study }
import ./testing/sketches { analyzed, coffee, diamonds, id, sketch }
import ./testing/textbook

fn without_isolates(text: Str) -> Text { text.replace("<bdi>", "").replace("</bdi>", "") }

// Returns what's under a heading.
fn section(study: Study, heading: Str) -> List<Text> {
  blocks =
    sections(exported(study)).first_where(blocks => blocks[0] == heading) else panic("no {heading}")
  blocks[1..]
}

// Returns the verdict and the cautions.
fn summary(study: Study) -> List<Text> { section(study, "Does X cause Y?") }

test "a whole page, as it's read" {
  expect sections(exported(sketch("X>M>Y U>X U>A>Y", held: "M", unmeasured: "U"))) == [
    [
      "Does X cause Y?",
      "1 misleading path is open. Held fixed: M.",
      "Holding M fixed can bias the result, as X affects it.",
    ],
    [
      "Paths",
      method,
      "X ← (U) → A → Y (misleading, open)\nU is a common cause, which can link X and Y even if X has no effect. To close it, hold A fixed.",
      "X → [M] → Y (causal, closed)\nX acts on Y through M. Holding M fixed hides this part of the effect.",
    ],
    [
      "Suggested sets",
      "Each of these closes every misleading path, and has nothing to spare.",
      "Hold only A fixed",
    ],
    ["The arrows that were assumed", "X → [M]", "[M] → Y", "(U) → X", "(U) → A", "A → Y"],
  ]
}

test "it has every variable and arrow, and explains every path that's listed" {
  for seed in 0..40 {
    study = random_study(seed)
    found = analyzed(study)
    text = without_isolates(exported(study)).replace("&#39;", "'")
    expect is_report(text)
    expect text.count("<rect") == study.variables.size
    expect text.count("<polygon") == study.arrows.all.size
    expect text.count("<li><strong") == found.listing.trails.size
    for trail in found.listing.trails {
      heading =
        "{explain.path_text(study, trail.ids)}</strong> <em>({explain.kind_title(trail.kind)})</em>"
      expect text.contains(">{heading}<br>{explain.path(study, found, trail)}</li>")
    }

    for words in explain.suggested_sets(study, found.suggestions) {
      expect text.contains("<li>{words}</li>")
    }
  }
}

test "the page opens with the verdict, what's held and each caution" {
  expect summary(sketch("A>X A>Y B>X B>Y")) == ["2 misleading paths are open. Held fixed: nothing."]
  expect summary(sketch("A>X A>Y B>X B>Y", held: "A B"))
    == ["Every misleading path is closed. Held fixed: A and B."]
  expect summary(sketch("X>M>Y>D", held: "M D", unmeasured: "X Y")) == [
    "A consequence of X is held fixed. Held fixed: M and D.",
    "Holding M and D fixed can bias the result, as X affects them.",
    "X isn't measured, so the effect can't be estimated.",
    "Y isn't measured, so the effect can't be estimated.",
  ]
}

test "the page lists selections apart from what's held, and names those that distort" {
  expect summary(sketch("X>M>Y>D A>X A>Y X>Stayed", held: "A", selected: "M D Stayed")) == [
    "The selection distorts the effect. Held fixed: A. Selected on: M, D and Stayed. The result is for people like those in the sample.",
    "Selecting on M and D distorts the effect.",
    "Holding others fixed can't repair it.",
  ]
}

test "the page says that all is well just when the textbook does" {
  has_selections = each(false, true)
  for seed in 0..100 {
    study = random_study(seed, has_selections)
    text = exported(study)
    expect text.contains("Every misleading path is closed") == (textbook.verdict(study) == "clear")
    expect text.contains("distorts the effect") == not textbook.distorting(study).is_empty()

    holds_consequence = study.held().any(held => textbook.is_consequence(study, held))
    expect text.contains("can bias the result") == holds_consequence
    expect summary(study).any(block => block.contains("can bias the result")) == holds_consequence
  }
}

test "the page explains selection and speaks of the sample just when something is selected" {
  selected = each("", "A")
  text = exported(sketch("A>X>Y", selected: selected))
  for words in [
    `in {braces} are selected on`,
    "striped border is selected on",
    `<bdi>{A}</bdi>`,
    "people like those",
  ] {
    expect text.contains(words) == (selected == "A")
  }
}

test "a path's heading has the color of its kind" {
  text = without_isolates(exported(sketch("X>Y A>X A>Y X>M>Y X>C Y>C", held: "M")))
  for (kind, heading, color) in [
    ("misleading_open", "X ← A → Y", "#cf222e"),
    ("causal_open", "X → Y", "#1a7f37"),
    ("causal_closed", "X → [M] → Y", "#1f7f95"),
    ("misleading_closed", "X → C ← Y", "#1f7f95"),
  ] {
    expect text.contains("<strong class=\"{kind}\">{heading}</strong>")
    expect text.lines().any(line => line.contains(".{kind}") and line.contains("color: {color}"))
  }
}

test "the page says when there are no paths or sets, and when there may be more" {
  expect section(sketch("A>X"), "Paths").last() == "No path joins the cause and the outcome."
  expect section(sketch("Y>X"), "Suggested sets")
    == ["No set of variables that may be held closes every misleading path."]

  // There are 128 paths, and 100 are listed.
  many_paths = sketch("{diamonds("A", "Y", 7)} A>X")
  expect section(many_paths, "Paths").count(block => block.contains("(misleading, open)")) == 100
  expect summary(many_paths)[0].starts_with("At least 100 misleading paths are open.")
  expect summary(many_paths)[1..]
    == ["There are too many paths to show, so only the shortest are listed and colored."]

  // There are 64 sets, and 50 are listed.
  many_sets = sketch(sketches.two_way_paths(6))
  expect section(many_sets, "Suggested sets")[51..]
    == ["There may be other sets, including smaller ones."]
}

test "the page says why no set is suggested, and whether the selection is the obstacle" {
  none_closes = "No set of variables that may be held closes every misleading path."
  distorted = "No set is suggested while the effect is distorted."
  for (chains, expected) in [
    ("X>Y X>S U>S U>Y", "{none_closes} The selection is the obstacle."),
    ("X>Y X>S U>X U>Y", none_closes),
    ("X>S>Y U", "{distorted} The selection is the obstacle."),
    ("X>S>Y U>X U>Y", distorted),
  ] {
    expect section(sketch(chains, unmeasured: "U", selected: "S"), "Suggested sets") == [expected]
  }
}

fn marked(study: Study, variable: Id) -> Text {
  name = study.name(variable)
  if study.is_held(variable) {
    "[{name}]"
  } else if study.is_measured(variable) {
    name
  } else {
    "({name})"
  }
}

test "the arrows that were assumed are the study's, each the right way around" {
  for seed in 0..40 {
    study = random_study(seed)
    expect section(study, "The arrows that were assumed")
      == study.arrows.all.map(arrow => "{marked(study, arrow.from)} → {marked(study, arrow.to)}")
  }
}

test "a name can't add markup" {
  var study = sketch("A>X A>Y")
  study.rename(id(study, each("A", "X")), "<script>")
  expect not exported(study).contains("<script") and exported(study).contains("&lt;script&gt;")
}

test "a long name is cut short in the picture, but nowhere else on the page" {
  study = sketches.long_named()
  (before, some(rest)) = exported(study).cut_text("<svg") else panic("there's no picture")
  (drawn, some(after)) = rest.cut_text("</svg>") else panic("the picture doesn't end")
  expect drawn.contains("● Antihypertensive treatm…")
  expect before.count("Does Antihypertensive treatment cause Systolic blood pressure at follow-up?")
    == 2
  expect not before.contains("…") and not after.contains("…")
  expect study.variables.all((_, variable) => after.contains(variable.name))
}

// A browser lays out right-to-left words, and any signs between them, from the right. It doesn't
// turn an arrow around as it does so. This returns each line that has an arrow, without the words
// that are kept apart from their neighbors.
fn bare_arrow_lines(study: Study) -> List<Text> {
  var text = "", is_isolated = false
  for token in html.tokens(exported(study)) {
    match token {
      :start(tag) => if tag.name == "bdi" {
        is_isolated = true
      } else if tag.name == "br" {
        text.add("\n")
      }
      :end(name) => if name == "bdi" { is_isolated = false }
      :text(words) => if not is_isolated { text.add(words) }
      :comment(_) => {}
    }
  }

  text.lines().filter(line => line.contains("→") or line.contains("←")).map(line => "{line}")
}

test "an arrow between two Hebrew names doesn't point the wrong way" {
  var study = sketch("X>Y")
  study.rename(id(study, "X"), "עישון")
  study.rename(id(study, "Y"), "סרטן")
  lines = bare_arrow_lines(study)
  expect lines.size == 2 and not lines.any(line => line.contains("עישון → סרטן"))
}

test "no right-to-left name can move an arrow, anywhere on the page" {
  words = ["עישון", "تدخين", "2 سال", "Age גיל", "Age"]
  for seed in 0..30 {
    var study = random_study(seed)
    for at, variable in study.variables.keys() {
      study.rename(variable, "{words[(seed + at * at) % words.size]} {at}")
    }

    lines = bare_arrow_lines(study)
    expect lines.size == study.arrows.all.size + analyzed(study).listing.trails.size
    expect not lines.any(line => line.char_list().any(char => 0x590 <= Int(char) <= 0x8ff))
  }
}

test "a browser shows both spaces of a name that has two, and one of a name that has one" {
  var study = saved.decode(coffee)
  doubled = study.add("Blood  pressure", Spot { column: 0, row: 2 })
  for effect in ["Coffee", "Heart disease"] {
    study.connect(Arrow { from: doubled, to: id(study, effect) })
  }

  blocks = browser.shown_blocks(exported(study))
  for (element, words) in [
    ("text", "Blood  pressure"),
    ("text", "Blood pressure"),
    ("li", "Coffee ← Blood  pressure → Heart disease (misleading, open)\nBlood  pressure is a"),
    ("li", "Coffee → Blood pressure → Heart disease (causal, open)\nCoffee acts"),
    ("li", "Hold only Smoking and Blood  pressure fixed"),
    ("li", "Blood  pressure → Coffee"),
    ("li", "Coffee → Blood pressure"),
  ] {
    expect blocks.any(block => block.0 == element and block.1.starts_with(words))
  }
}

fn with_names_around(take study: Study, gap: Str) -> Study {
  for variable in study.variables.keys() {
    study.rename(variable, "{study.name(variable)}{gap}too")
  }

  study
}

test "wherever the page shows a name it has all its spaces, and no blank line comes of that" {
  for seed in 0..60 {
    study = random_study(seed, has_selections: seed % 2 == 0)
    count = 1 + seed % 5

    // No browser drops an underscore.
    spaced = browser.shown_blocks(exported(with_names_around(study, " ".repeat(count))))
    filled = browser.shown_blocks(exported(with_names_around(study, "_".repeat(count))))
    expect spaced.size == filled.size
    for at, (_, words) in spaced {
      expect words == filled[at].1.replace("_", " ")
      expect not words.contains("\n\n") and words == words.trim()
    }
  }
}

// Each wave has a column of three variables, and each of those points to its like in the next.
fn waves(count: Int) -> Study {
  var study = Study.new()
  for wave in 1..=count {
    for row, name in ["Depression", "Exercise", "Sleep"] {
      to = study.add("{name} at wave {wave}", Spot { column: wave - 1, row })
      if wave > 1 {
        study.connect(Arrow { from: id(study, "{name} at wave {wave - 1}"), to })
      }
    }
  }

  study.set_cause(id(study, "Exercise at wave 1"))
  study.set_outcome(id(study, "Exercise at wave {count}"))
  study
}

test "a picture of eight waves scrolls in a small window, and is whole in a large one and in print" {
  text = exported(waves(8))
  small = browser.placed(text, Window { width: 1280 })
  expect small.full_width > 2200.0 and small.name_size >= 12.0 and small.column.width == 850.0
  expect small.frame_scrolls and small.picture.width > small.frame.width
  expect 0.0 < small.frame.left and small.frame.right() < 1263.0

  large = browser.placed(text, Window { width: 2560 })
  expect large.name_size == 15.0 and large.picture == large.frame and large.column.width == 850.0
  expect 0.0 < large.frame.left and large.frame.right() < 2543.0

  printed = browser.placed(text, Window { width: 720, scroll_bar: 0, medium: "print" })
  expect printed.picture == Span { left: 17.0, width: 686.0 }
}

test "the example's picture is at its full size, at the left of the text's column" {
  shown = browser.placed(exported(saved.decode(coffee)), Window { width: 1297 })
  expect shown.column == Span { left: 215.0, width: 850.0 }
  expect shown.picture == Span { left: 215.0, width: 580.0 }
}

test "any picture can be read in any window, and only the picture scrolls or leaves the column" {
  text = exported(waves(each(2, 3, 4, 5, 8, 12, 40)))
  scroll_bar = each(0, 17)
  for width in 320..4000 by 80 {
    shown = browser.placed(text, Window { width, scroll_bar })
    (column, frame, room) = (shown.column, shown.frame, F64(width - scroll_bar))
    expect column.width == min(850.0, room - 34.0) and column.left == room - column.right()
    expect 12.0 <= shown.name_size <= 15.0
    expect 17.0 <= frame.left and frame.right() <= room - 17.0
    expect shown.picture.left == frame.left
    if shown.full_width <= column.width { expect frame == column and shown.name_size == 15.0 }

    // It's shrunk only if the window is too narrow for it, and scrolls only if that isn't enough.
    if shown.name_size < 15.0 { expect frame.width >= room - 51.0 }
    if shown.picture.width > frame.width { expect shown.frame_scrolls and shown.name_size < 12.1 }

    printed = browser.placed(text, Window { width, scroll_bar, medium: "print" })
    expect printed.picture == Span { left: column.left, width: min(shown.full_width, column.width) }
  }
}
