// Where each variable's label and each arrow's wire go, in character cells.
import unicode
import extra/tui
import ./arrows { Arrow, Id }
import ./routing { Board, Cell, Label }
import ./study { Spot, Study, sheet_size }

// A longer name is cut short on the sheet, though not in the paths and their explanations.
const max_name_width = 24

// A label has to have room around it for its arrows, however short its name is.
const min_label_width = 7
const min_column_width = 9

type Spacing {
  column_gap: Int,
  row_pitch: Int,
  margin: Int,         // This leaves room for wires to go around the outside.
  max_hub_width: Int,  // A label with many arrows is widened for them, up to this.
}

const compact = Spacing { column_gap: 6, row_pitch: 4, margin: 2, max_hub_width: 0 }
const roomy = Spacing { column_gap: 10, row_pitch: 7, margin: 5, max_hub_width: 48 }

pub const cause_mark = "●"
pub const outcome_mark = "◎"

pub data Wire { arrow: Arrow, cells: List<Cell> }

pub type Layout {
  pub readonly labels: Map<Id, Label>,
  pub readonly wires: List<Wire> = [],
  // Some wires run together, so a reader can't be sure where each goes.
  pub readonly is_tangled: Bool = false,
  // The cells that the labels and wires may use.
  pub readonly width: Int,
  pub readonly height: Int,
  column_widths: List<Int>,
  column_middles: List<Int>,
  spacing: Spacing,
}

// Two texts have the same likeness if they differ only in case, in how an accent is encoded, or in
// their spaces, even those of no width.
fn likeness(text: Str) -> Text {
  unicode
    .split_where(unicode.name_key(text), char => char.is_space() or char is '\u{200b}' | '\u{feff}')
    .join("")
}

// A name is left whole if another seems to begin as its short form does. `likenesses` are those of
// all the names, in order, so any that begin alike are side by side.
fn shown_name(name: Str, likenesses: [Text]) -> Text {
  short = tui.truncate(name, max_name_width)
  if short == name { return short }
  start = likeness(short.trim_suffix("…"))
  nearest = likenesses[likenesses.partition_point(other => other < start)..].first_items(2)
  if nearest.count(other => other.starts_with(start)) > 1 { name } else { short }
}

// Returns what each variable's label says.
pub fn captions_of(study: Study) -> Map<Id, Text> {
  likenesses = study.variables.map((_, variable) => likeness(variable.name)).sorted()
  Map.of(study.variables.keys(), id => {
    name = shown_name(study.name(id), likenesses)
    if study.cause == id { return (id, "{cause_mark} {name}") }
    (id, if study.outcome == id { "{outcome_mark} {name}" } else { name })
  })
}

// These include a bracket at each end. They don't depend on the status, so that the wires stay
// where they are as variables are held and released.
fn label_widths(study: Study, spacing: Spacing) -> Map<Id, Int> {
  var arrow_counts = Map<Id, Int>()
  for arrow in study.arrows.all {
    arrow_counts.increment(arrow.from)
    arrow_counts.increment(arrow.to)
  }

  captions = captions_of(study)
  Map.of(study.variables.keys(), id => {
    for_arrows = min((arrow_counts.get(id) else 0) * 3 / 2, spacing.max_hub_width)
    (id, max(max(tui.display_width(captions[id]) + 2, for_arrows), min_label_width))
  })
}

// Places the labels, with no wires yet. Each column is as wide as its widest label.
fn place(study: Study, spacing: Spacing) -> Layout {
  widths = label_widths(study, spacing)
  var column_widths = List<Int>.filled(sheet_size, min_column_width)
  for id, variable in study.variables {
    column_widths[variable.spot.column] = max(column_widths[variable.spot.column], widths[id])
  }

  var layout = Layout {
    labels: Map(),
    width: 0,
    height: 0,
    column_widths,
    column_middles: [],
    spacing,
  }

  var x = spacing.margin
  for width in column_widths {
    layout.column_middles.push(x + width / 2)
    x += width + spacing.column_gap
  }

  for id, variable in study.variables {
    (middle, width) = (layout.middle(variable.spot), widths[id])
    label = Label { x: middle.x - width / 2, y: middle.y, width }
    layout.labels[id] = label
    layout.width = max(layout.width, label.x + width + spacing.margin)
    layout.height = max(layout.height, label.y + 1 + spacing.margin)
  }

  layout
}

pub fn Layout.middle(self, spot: Spot) -> Cell {
  Cell { x: @column_middles[spot.column], y: @spacing.margin + spot.row * @spacing.row_pitch }
}

// Returns the top left and bottom right corners of a spot, with a margin all around.
pub fn Layout.surroundings(self, spot: Spot) -> (Cell, Cell) {
  margin = @spacing.margin
  (middle, reach) = (@middle(spot), @column_widths[spot.column] / 2 + margin)
  (
    Cell { x: middle.x - reach, y: middle.y - margin },
    Cell { x: middle.x + reach, y: middle.y + margin },
  )
}

fn Layout.span(self, arrow: Arrow) -> Int {
  (from, to) = (@labels[arrow.from], @labels[arrow.to])
  (from.middle() - to.middle()).abs() + 2 * (from.y - to.y).abs()
}

// Short arrows go first, since they have the fewest good ways. If `may_overlap` is false, this
// returns none as soon as two wires do. Otherwise it tries harder to keep them apart.
fn wired(study: Study, spacing: Spacing, may_overlap: Bool) -> Layout? {
  var layout = place(study, spacing)
  var board =
    Board.new(layout.width, layout.height, layout.labels.values(), takes_any_detour: may_overlap)
  for arrow in study.arrows.all.sorted_by(each_arrow => layout.span(each_arrow)) {
    cells = board.connect(layout.labels[arrow.from], layout.labels[arrow.to])
    if board.has_overlap and not may_overlap { return none }
    layout.wires.push(Wire { arrow, cells })
  }

  layout.is_tangled = board.has_overlap
  layout
}

// A diagram is spread out if its arrows can't otherwise be told apart.
pub fn Layout.new(study: Study) -> Layout {
  wired(study, compact, may_overlap: false)
    else wired(study, roomy, may_overlap: true)
    else panic("overlaps were allowed")
}

// Says whether this layout, which was made for `before`, suits `after` too. Routing is slow in a
// large diagram, so it's worth asking.
pub fn Layout.suits(self, before: Study, after: Study) -> Bool {
  before.arrows.all == after.arrows.all and place(after, @spacing).labels == @labels
}
