// Where each variable's label and each arrow's wire go, in character cells.
import extra/tui
import ./arrows { Arrow, Id }
import ./routing { Board, Cell, Label }
import ./study { Spot, Study, sheet_size }

// A longer name is cut short on the sheet, though not in the paths and their explanations.
const max_name_width = 24

// A label has to have room around it for its arrows, however short its name is.
const min_label_width = 7
const min_column_width = 9

// This leaves room for a wire to go around the outside.
const margin = 2

type Spacing { column_gap: Int, row_pitch: Int }

const compact = Spacing { column_gap: 6, row_pitch: 4 }
const roomy = Spacing { column_gap: 10, row_pitch: 7 }

pub const cause_mark = "●"
pub const outcome_mark = "◎"

pub data Wire { arrow: Arrow, cells: List<Cell> }

pub type Layout {
  pub readonly labels: Map<Id, Label>,
  pub readonly wires: List<Wire> = [],
  // The cells that the labels and wires may use.
  pub readonly width: Int,
  pub readonly height: Int,
  column_widths: List<Int>,
  column_middles: List<Int>,
  spacing: Spacing,
}

// Returns what a variable's label says.
pub fn caption_of(study: Study, id: Id) -> Text {
  name = tui.truncate(study.name(id), max_name_width)
  if study.cause == id { return "{cause_mark} {name}" }
  if study.outcome == id { "{outcome_mark} {name}" } else { name }
}

// This includes a bracket at each end. It doesn't depend on the status, so that the wires stay
// where they are as variables are held and released.
fn label_width(study: Study, id: Id) -> Int {
  max(tui.display_width(caption_of(study, id)) + 2, min_label_width)
}

// Places the labels, with no wires yet. Each column is as wide as its widest label.
fn place(study: Study, spacing: Spacing) -> Layout {
  var widths = List<Int>.filled(sheet_size, min_column_width)
  for id, variable in study.variables {
    widths[variable.spot.column] = max(widths[variable.spot.column], label_width(study, id))
  }

  var layout = Layout {
    labels: Map(),
    width: 0,
    height: 0,
    column_widths: widths,
    column_middles: [],
    spacing,
  }

  var x = margin
  for width in widths {
    layout.column_middles.push(x + width / 2)
    x += width + spacing.column_gap
  }

  for id, variable in study.variables {
    (middle, width) = (layout.middle(variable.spot), label_width(study, id))
    label = Label { x: middle.x - width / 2, y: middle.y, width }
    layout.labels[id] = label
    layout.width = max(layout.width, label.x + width + margin)
    layout.height = max(layout.height, label.y + 1 + margin)
  }

  layout
}

pub fn Layout.middle(self, spot: Spot) -> Cell {
  Cell { x: @column_middles[spot.column], y: margin + spot.row * @spacing.row_pitch }
}

// Returns the top left and bottom right corners of a spot, with a margin all around.
pub fn Layout.surroundings(self, spot: Spot) -> (Cell, Cell) {
  (middle, reach) = (@middle(spot), @column_widths[spot.column] / 2 + margin)
  (
    Cell { x: middle.x - reach, y: middle.y - margin },
    Cell { x: middle.x + reach, y: middle.y + margin },
  )
}

fn Layout.span(self, arrow: Arrow) -> Int {
  (from, to) = (@labels[arrow.from], @labels[arrow.to])
  (from.middle() - to.middle()).abs() + 2 * (from.y - to.y).abs()
}

// Short arrows go first, since they have the fewest good ways. If `may_overlap` is false, this
// returns none as soon as two wires do.
fn wired(study: Study, spacing: Spacing, may_overlap: Bool) -> Layout? {
  var layout = place(study, spacing)
  var board = Board.new(layout.width, layout.height, layout.labels.values())
  for arrow in study.arrows.all.sorted_by(each_arrow => layout.span(each_arrow)) {
    cells = board.connect(layout.labels[arrow.from], layout.labels[arrow.to])
    if board.has_overlap and not may_overlap { return none }
    layout.wires.push(Wire { arrow, cells })
  }

  layout
}

// A diagram is spread out if its arrows can't otherwise be told apart.
pub fn Layout.new(study: Study) -> Layout {
  wired(study, compact, may_overlap: false)
    else wired(study, roomy, may_overlap: true)
    else panic("overlaps were allowed")
}

// Says whether this layout, which was made for `before`, suits `after` too. Routing is slow in a
// large diagram, so it's worth asking.
pub fn Layout.suits(self, before: Study, after: Study) -> Bool {
  before.arrows.all == after.arrows.all and place(after, @spacing).labels == @labels
}
