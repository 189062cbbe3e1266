import ./study { Spot }
import ./testing/random_studies { alike_named, scattered_study }
import ./testing/sketches { analyzed, id, sketch }
import ./testing/textbook { Role }

// Draws a triangle, with Z above X and Y.
fn picture(chains: Str, held: Str = "", unmeasured: Str = "", selected: Str = "") -> Text {
  var study = sketch(chains, held, unmeasured, selected)
  for (name, column, row) in [("Z", 1, 0), ("X", 0, 1), ("Y", 2, 1)] {
    study.move(id(study, name), Spot { column, row })
  }

  found = analyzed(study)
  layout = Layout.new(study)
  origin = Cell { x: 3, y: 2 }
  var frame = Frame.new((40, 5))
  draw_wires(edit frame, origin, layout, inks(study, found.listing.trails, :plain))
  draw_labels(edit frame, origin, study, layout, none)
  frame.text().lines().map(line => "{line.trim_end()}").join("\n")
}

test "an open misleading path is heavy, and a causal one is double" {
  expect picture("Z>X>Y Z>Y") == """
       ┏━━━━━━━━━━━‹  Z  ›━━━━━━━━━━━┓
       ┃                             ┃
       ┃                             ┃
       ▼                             ▼
    ‹ ● X ›══════════════════════▶‹ ◎ Y ›
    """
}

test "a closed path is dotted, and a held variable is boxed" {
  expect picture("Z>X>Y Z>Y", held: "Z").starts_with("   ╭┄┄┄┄┄┄┄┄┄┄┄[  Z  ]┄┄┄┄┄┄┄┄┄┄┄╮")
}

test "holding a shared effect turns its path heavy" {
  expect not picture("X>Z Y>Z").contains("━") and not picture("X>Z Y>Z", held: "Z").contains("┄")
}

test "an arrow on several paths shows the one that matters most" {
  study = sketch("A>X>M>Y A>M B>A")
  found = analyzed(study)
  expect inks(study, found.listing.trails, :plain).values()
    == [:misleading, :causal, :misleading, :misleading, :plain]
}

test "an unmeasured variable is in parentheses" {
  expect picture("Z>X", unmeasured: "Z").contains("(  Z  )")
}

test "a selected variable is in braces" { expect picture("Z>X", selected: "Z").contains(`{  Z  }`) }

test "a causal path that's closed is dotted too" {
  expect picture("X>Z>Y", held: "Z").contains("┄") and not picture("X>Z>Y", held: "Z").contains("═")
}

table help_color(role: Role) -> tui.Color {
  :on_no_path         => :usual
  :on_closed_paths    => :cyan
  :on_open_causal     => :green
  :on_open_misleading => :red
}

// Returns the character and the color of each cell, by row.
fn cells_of(frame: Frame) -> List<List<(Char, tui.Color)>> {
  frame.runs()
    .map(row => row.flat_map(run => run.text.char_list().map(char => (char, run.style.color))))
}

test "each wire has the color of its paths, and a head that points at its effect" {
  var heads = Set<Char>()
  for seed in 0..60 {
    study = scattered_study(seed)
    found = analyzed(study)
    listed = found.listing.trails.map(trail => trail.ids)
    layout = Layout.new(study)
    var frame = Frame.new((layout.width, layout.height))
    draw_wires(edit frame, Cell { x: 0, y: 0 }, layout, inks(study, found.listing.trails, :plain))
    shown = cells_of(frame)
    var top_roles = Map<Cell, Role>()
    for wire in layout.wires {
      role = textbook.role(study, listed, wire.arrow)
      for cell in wire.cells[1..wire.cells.size - 1] {
        if Int(role) >= Int(top_roles.get(cell) else role) { top_roles[cell] = role }
      }
    }

    for wire in layout.wires {
      head = wire.cells[wire.cells.size - 2]
      glyph = shown[head.y][head.x].0
      heads.add(glyph)
      expect layout.labels[wire.arrow.to].has(match glyph {
        '▲' => Cell { ..head, y: head.y - 1 }
        '▼' => Cell { ..head, y: head.y + 1 }
        '◀' => Cell { ..head, x: head.x - 1 }
        '▶' => Cell { ..head, x: head.x + 1 }
        else => panic("there's no head")
      })

      // A head is drawn over any line that shares its cell, so it keeps its own color.
      top_roles[head] = layout.wires
          .filter(other => other.cells[other.cells.size - 2] == head)
          .map(other => textbook.role(study, listed, other.arrow))
          .max_by(role => Int(role))
        else panic("it has its own head")
    }

    for cell, role in top_roles { expect shown[cell.y][cell.x].1 == help_color(role) }
  }

  expect heads.size == 4
}

test "wires that cross don't seem to join" {
  var study = sketch("X>Y A>B")
  for (name, column, row) in [("X", 0, 2), ("Y", 6, 2), ("A", 3, 0), ("B", 3, 4)] {
    study.move(id(study, name), Spot { column, row })
  }

  layout = Layout.new(study)
  var frame = Frame.new((layout.width, layout.height))
  draw_wires(edit frame, Cell { x: 0, y: 0 }, layout, inks(study, [], :plain))
  expect layout.wires[0].cells.any(cell => layout.wires[1].cells.has(cell))
  expect not frame.text().contains("┼")
}

test "with many common causes, each arrow still has a line and a head of its own" {
  study = sketches.confounded(each(14, 24))
  layout = Layout.new(study)
  var frame = Frame.new((layout.width, layout.height))
  draw_wires(edit frame, Cell { x: 0, y: 0 }, layout, inks(study, [], :plain))
  chars = frame.text().char_list()
  expect chars.count(char => char is '├' | '┤' | '┬' | '┴' | '┼') == 0
  expect chars.count(char => char is '▲' | '▼' | '◀' | '▶') == study.arrows.all.size
}

test "whatever the names, each label says which variable it is" {
  for seed in 0..100 {
    study = alike_named(seed)
    layout = Layout.new(study)
    var frame = Frame.new((layout.width, layout.height))
    draw_labels(edit frame, Cell { x: 0, y: 0 }, study, layout, none)
    labels = frame.text().split_text("‹")
    for column in 0..study.variables.size {
      variable = study.at(Spot { column, row: 0 }) else panic("they're in one row")
      expect sketches.singles_out(study, labels[column + 1].cut_text("›").0, variable)
    }
  }
}
