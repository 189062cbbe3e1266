// Draws the sheet as SVG, with the same layout as on the terminal.
import markup
import ./drawing { Ink }
import ./layout { Layout, Wire, captions_of }
import ./listing { Trail }
import ./routing { Cell, Label }
import ./study { Status, Study }

// A cell's size in pixels.
const cell_width = 10
const cell_height = 22

// A name's size in pixels, and the least that it may be shrunk to on a screen.
const font_size = 15
const min_font_size = 12

const head_length = 11
const head_half_width = 5

// The lines differ in more than color, for a reader who prints in black and white.
data Pen { color: Text, width: Int, dashes: Text = "none" }

table pen(ink: Ink) -> Pen {
  :faint or :plain => Pen { color: "#777777", width: 1 }
  :closed          => Pen { color: "#1f7f95", width: 2, dashes: "3 4" }
  :causal          => Pen { color: "#1a7f37", width: 2 }
  :misleading      => Pen { color: "#cf222e", width: 4 }
}

fn center(cell: Cell) -> (Int, Int) {
  (cell.x * cell_width + cell_width / 2, cell.y * cell_height + cell_height / 2)
}

fn points(corners: [(Int, Int)]) -> Text { corners.map(((x, y)) => "{x},{y}").join(" ") }

fn wire_shape(wire: Wire, ink: Ink) -> Html {
  [.., head, end] = wire.cells else panic("a wire has two ends")
  heading = head.heading_to(end)
  (x, y) = center(head)
  tip = (x + heading.dx * cell_width / 2, y + heading.dy * cell_height / 2)
  base = (tip.0 - heading.dx * head_length, tip.1 - heading.dy * head_length)
  (across_x, across_y) = (heading.dy * head_half_width, heading.dx * head_half_width)
  triangle = [tip, (base.0 + across_x, base.1 + across_y), (base.0 - across_x, base.1 - across_y)]

  var corners: List<(Int, Int)> = [center(wire.cells[0])]
  for at in 1..wire.cells.size - 2 {
    sides = routing.sides(wire.cells, at)
    if sides != routing.vertical and sides != routing.horizontal {
      corners.push(center(wire.cells[at]))
    }
  }

  corners.push(base)

  // The white line under it leaves a gap in any wire that it crosses.
  (line, used) = (points(corners), pen(ink))
  """
    <polyline points="{line}" fill="none" stroke="white" stroke-width="9"/>
    <polyline points="{line}" fill="none" stroke="{used.color}" stroke-width="{used.width}" stroke-dasharray="{used.dashes}" stroke-linejoin="round"/>
    <polygon points="{points(triangle)}" fill="{used.color}"/>

    """
}

data Outline { fill: Text, width: Int, radius: Int, dashes: Text = "none" }

table outline(status: Status) -> Outline {
  :measured   => Outline { fill: "#f1f3f5", width: 1, radius: 7 }
  :held       => Outline { fill: "#ffe58f", width: 3, radius: 0 }
  :unmeasured => Outline { fill: "white", width: 1, radius: 11, dashes: "4 3" }
  :selected   => Outline { fill: "#9ec5fe", width: 5, radius: 0, dashes: "2 2" }
}

fn label_shape(label: Label, caption: Str, status: Status) -> Html {
  (x, y, width) = (label.x * cell_width, label.y * cell_height, label.width * cell_width)
  used = outline(status)
  """
    <rect x="{x}" y="{y}" width="{width}" height="{cell_height}" rx="{used.radius}" fill="{used.fill}" stroke="#333333" stroke-width="{used.width}" stroke-dasharray="{used.dashes}"/>
    <text x="{x + width / 2}" y="{y + 16}" text-anchor="middle" xml:space="preserve">{caption}</text>

    """
}

pub data Picture { svg: Html, width: Int }

// The extra pixel allows for a browser's rounding.
pub fn Picture.min_width(self) -> Int { @width * min_font_size / font_size + 1 }

pub fn draw(study: Study, layout: Layout, trails: [Trail]) -> Picture {
  inks = drawing.inks(study, trails, :plain)
  wires = layout.wires
    .sorted_by(wire => Int(inks[wire.arrow]))
    .map(wire => wire_shape(wire, inks[wire.arrow]))
  captions = captions_of(study)
  labels =
    layout.labels.map((id, label) => label_shape(label, captions[id], study.variables[id].status))

  // The empty part of the sheet, above and to the left, is left out.
  cells = layout.wires.flat_map(wire => wire.cells)
    + layout.labels.map((_, label) => Cell { x: label.x, y: label.y })
  left = ((cells.map(cell => cell.x).min() else 0) - 1) * cell_width
  top = ((cells.map(cell => cell.y).min() else 0) - 1) * cell_height
  (width, height) = (layout.width * cell_width - left, layout.height * cell_height - top)
  svg: Html = """
    <svg xmlns="http://www.w3.org/2000/svg" viewBox="{left} {top} {width} {height}" width="{width}" height="{height}" font-family="monospace" font-size="{font_size}" role="img" aria-label="The causal diagram">
    {wires}{labels}</svg>
    """
  Picture { svg, width }
}
