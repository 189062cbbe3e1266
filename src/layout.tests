import random
import ./testing/random_studies { crowded_study, random_study }
import ./testing/sketches { id, sketch }

test "each arrow has an unbroken wire between its own labels, which goes through no other" {
  for seed in 0..40 {
    study = random_study(seed)
    layout = Layout.new(study)
    expect Set.of(layout.wires.map(wire => wire.arrow)) == Set.of(study.arrows.all)
    for wire in layout.wires {
      cells = wire.cells
      expect layout.labels[wire.arrow.from].has(cells[0])
      expect layout.labels[wire.arrow.to].has(cells[cells.size - 1])
      expect every at in 1..cells.size {
        (cells[at].x - cells[at - 1].x).abs() + (cells[at].y - cells[at - 1].y).abs() == 1
      }

      expect not cells[1..cells.size - 1].any(
        cell => layout.labels.any((_, label) => label.has(cell))
      )
    }
  }
}

test "a wide name makes room for itself, up to a point" {
  var study = sketch("X>Y")
  study.rename(id(study, "X"), "喫煙".repeat(each(3, 300)))
  labels = Layout.new(study).labels.values()
  expect 16 <= labels[0].width <= 28 and labels[0].x + labels[0].width + 6 <= labels[1].x
}

test "a layout is kept when a variable is held, but not when one is moved" {
  before = sketch("A>X")
  var moved = copy before
  moved.move(id(moved, "A"), Spot { column: 2, row: 1 })
  expect Layout.new(before).suits(before, sketch("A>X", held: "A"))
  expect not Layout.new(before).suits(before, moved)
  expect not Layout.new(before).suits(before, sketch("X>A"))
}

test "the cursor can bring into view the wires that go around the top and the left" {
  layout = Layout.new(each(sketch("X>Y"), crowded_study(0, 80)))
  expect layout.surroundings(Spot { column: 0, row: 0 }).0 == Cell { x: 0, y: 0 }
}

const gaps: List<Text> = [
  "",
  " ",
  " ",
  " ",
  "  ",
  "    ",
  "\u{a0}",
  "\u{202f}",
  "\u{3000}",
  "\u{200b}",
  "\u{feff}",
]

// Each word of a name can be written in any of these ways.
const spellings: List<List<Text>> = [
  ["température", "Température", "tempe\u{301}rature", "TEMPE\u{301}RATURE"],
  ["strasse", "Straße", "STRASSE"],
  ["μέσος", "ΜΈΣΟΣ", "με\u{301}σος"],
  ["혈압", "\u{1112}\u{1167}\u{11af}\u{110b}\u{1161}\u{11b8}"],
  ["…"],
]

// Returns the letters that a reader sees.
fn reading(text: Str) -> Text {
  unicode.nfc(unicode.upper(text))
    .char_list()
    .map(char => "{char}")
    .filter(letter => not gaps.has(letter))
    .join("")
}

// Gives six variables names that begin with the same words, each spelled in its own way.
fn respelled(seed: u64) -> Study {
  var study = sketch("A B C D"), rng = random.new(seed)
  words = List.filled_by(5, _ => rng.below(spellings.size))
  for variable in study.variables.keys() {
    var name = ""
    for word in words[..2 + rng.below(4)] + [rng.below(spellings.size)] {
      for ways in [spellings[word], gaps] { name.add(ways[rng.below(ways.size)]) }
    }

    study.rename(variable, name) catch :name_taken(_) {}
  }

  study
}

test "a label that's cut short never reads as another label does, or as the start of another name" {
  var cut_count = 0
  for seed in 0..400 {
    study = respelled(u64(seed))
    captions = captions_of(study)
    labels = Map.of(study.variables.keys(), variable => {
      (variable, "{captions[variable].trim_prefix("● ").trim_prefix("◎ ")}")
    })

    for variable, label in labels {
      if label == study.name(variable) { continue }
      cut_count += 1
      start = label.strip_suffix("…") else panic("{label} has no ellipsis")
      expect study.name(variable).starts_with(start)
      for other, other_label in labels {
        if other == variable { continue }
        expect reading(other_label) != reading(label)
        expect not reading(study.name(other)).starts_with(reading(start))
      }
    }
  }

  expect cut_count > 50
}
