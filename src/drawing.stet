// Draws a study's sheet on the terminal.
import extra/tui { Frame, Style }
import ./arrows { Arrow, Id }
import ./layout { Layout, captions_of }
import ./listing { Trail }
import ./routing { Cell, Heading }
import ./separation { Kind }
import ./study { Spot, Study, sheet_size }

// How an arrow is drawn. Each has its own lines as well as its own color, and where two arrows
// meet, the later one here is on top. The lines are indexed by the sides of the cell that they
// join.
pub table Ink | style: Style                      | lines: Str {
  faint       | Style { dim: true }               | "   ╰ │╭├ ╯─┴╮┤┬┼"
  plain       | Style {}                          | "   ╰ │╭├ ╯─┴╮┤┬┼"
  closed      | Style { color: :cyan }            | "   ╰ ┆╭├ ╯┄┴╮┤┬┼"
  causal      | Style { color: :green }           | "   ╚ ║╔╠ ╝═╩╗╣╦╬"
  misleading  | Style { color: :red, bold: true } | "   ┗ ┃┏┣ ┛━┻┓┫┳╋"
}

pub const held_style = Style { color: :yellow, bold: true }
pub const unmeasured_style = Style { color: :magenta, italic: true }
pub const selected_style = Style { color: :blue, bold: true }

pub table ink_of(kind: Kind) -> Ink {
  :misleading_open                     => :misleading
  :causal_open                         => :causal
  :misleading_closed or :causal_closed => :closed
}

table arrowhead(heading: Heading) -> Str {
  :up    => "▲"
  :right => "▶"
  :down  => "▼"
  :left  => "◀"
}

// Gives each arrow the topmost ink of the paths that it's on, or `other` if it's on none.
pub fn inks(study: Study, trails: [Trail], other: Ink) -> Map<Arrow, Ink> {
  var chosen = Map.of(study.arrows.all, arrow => (arrow, other))
  for trail in trails {
    ink = ink_of(trail.kind)
    for at in 1..trail.ids.size {
      (a, b) = (trail.ids[at - 1], trail.ids[at])
      arrow = if chosen.has(Arrow { from: a, to: b }) {
        Arrow { from: a, to: b }
      } else {
        Arrow { from: b, to: a }
      }

      if Int(ink) > Int(chosen[arrow]) { chosen[arrow] = ink }
    }
  }

  chosen
}

// Marks the spots where a variable can go. Here and below, `origin` is the sheet's cell that's in
// the frame's top left corner.
pub fn draw_spots(edit frame: Frame, origin: Cell, layout: Layout) {
  for column in 0..sheet_size {
    for row in 0..sheet_size {
      cell = layout.middle(Spot { column, row })
      frame.put(cell.x - origin.x, cell.y - origin.y, "·", Ink.faint.style)
    }
  }
}

// Says how many variables are out of sight, if any are.
pub fn draw_hidden_count(edit frame: Frame, origin: Cell, layout: Layout) {
  labels = layout.labels.values()
  counts = [
    ("←", labels.count(label => label.x < origin.x)),
    ("↑", labels.count(label => label.y < origin.y)),
    ("↓", labels.count(label => label.y >= origin.y + frame.rows)),
    ("→", labels.count(label => label.x + label.width > origin.x + frame.columns)),
  ]
  parts = counts.filter(((_, count)) => count > 0).map(((sign, count)) => "{count} {sign}")
  if parts.is_empty() { return }
  text = " more: {parts.join("  ")} "
  frame.put(frame.columns - tui.display_width(text), 0, text, Style { dim: true, reverse: true })
}

pub fn draw_wires(edit frame: Frame, origin: Cell, layout: Layout, chosen: Map<Arrow, Ink>) {
  wires = layout.wires.sorted_by(wire => Int(chosen[wire.arrow]))
  var drawn = Map<Cell, u8>()
  for wire in wires {
    ink = chosen[wire.arrow]
    lines = ink.lines.char_list()
    for at in 1..wire.cells.size - 1 {
      cell = wire.cells[at]
      (column, row) = (cell.x - origin.x, cell.y - origin.y)
      if not (0 <= column < frame.columns and 0 <= row < frame.rows) { continue }

      // At a crossing, one wire passes over the other, so that they don't seem to join.
      sides = routing.sides(wire.cells, at)
      edit shown = drawn.get_or_insert(cell, 0)
      shown = if routing.is_crossing(shown, sides) { sides } else { shown | sides }
      frame.put(column, row, "{lines[shown]}", ink.style)
    }
  }

  for wire in wires {
    [.., head, end] = wire.cells else panic("a wire has two ends")
    glyph = arrowhead(head.heading_to(end))
    frame.put(head.x - origin.x, head.y - origin.y, glyph, chosen[wire.arrow].style)
  }
}

pub fn draw_labels(
  edit frame: Frame,
  origin: Cell,
  study: Study,
  layout: Layout,
  highlighted: Id?,
) {
  captions = captions_of(study)
  for id, label in layout.labels {
    if not 0 <= label.y - origin.y < frame.rows { continue }
    (open, close, style) = match study.variables[id].status {
      :measured => ("‹", "›", Style { bold: study.is_in_question(id) })
      :held => ("[", "]", held_style)
      :unmeasured => ("(", ")", unmeasured_style)
      :selected => ("\{", "}", selected_style)
    }

    caption = captions[id]
    spare = label.width - 2 - tui.display_width(caption)
    text = "{open}{" ".repeat(spare / 2)}{caption}{" ".repeat(spare - spare / 2)}{close}"
    frame.put(label.x - origin.x, label.y - origin.y, text, Style {
      ..style,
      reverse: highlighted == id,
    })
  }
}
