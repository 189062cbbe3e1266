import ./sketches { id, sketch }
import ./textbook

test "each arrow has an unbroken wire between its own labels, which goes through no other" {
  for seed in 0..40 {
    study = textbook.random_study(u64(seed))
    layout = Layout.new(study)
    expect Set.of(layout.wires.map(wire => wire.arrow)) == Set.of(study.arrows.all)
    for wire in layout.wires {
      cells = wire.cells
      expect layout.labels[wire.arrow.from].has(cells[0])
      expect layout.labels[wire.arrow.to].has(cells[cells.size - 1])
      expect every at in 1..cells.size {
        (cells[at].x - cells[at - 1].x).abs() + (cells[at].y - cells[at - 1].y).abs() == 1
      }

      expect not cells[1..cells.size - 1].any(
        cell => layout.labels.any((_, label) => label.has(cell))
      )
    }
  }
}

test "a wide name makes room for itself, up to a point" {
  var study = sketch("X>Y")
  study.rename(id(study, "X"), "喫煙".repeat(each(3, 300)))
  labels = Layout.new(study).labels.values()
  expect 16 <= labels[0].width <= 28 and labels[0].x + labels[0].width + 6 <= labels[1].x
}

test "a layout is kept when a variable is held, but not when one is moved" {
  before = sketch("A>X")
  var moved = copy before
  moved.move(id(moved, "A"), Spot { column: 2, row: 1 })
  expect Layout.new(before).suits(before, sketch("A>X", held: "A"))
  expect not Layout.new(before).suits(before, moved)
  expect not Layout.new(before).suits(before, sketch("X>A"))
}

test "the cursor can bring into view the wires that go around the top and the left" {
  layout = Layout.new(each(sketch("X>Y"), textbook.crowded_study(0, 80)))
  expect layout.surroundings(Spot { column: 0, row: 0 }).0 == Cell { x: 0, y: 0 }
}
