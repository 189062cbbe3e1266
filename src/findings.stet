// The panel that gives the verdict and the advice, and lists the paths. `plan` shares out its rows.
import extra/term_ui as ui
import extra/tui { Style }
import ./analysis { Analysis, Verdict }
import ./app { App }
import ./drawing
import ./explain
import ./fitting { excerpt, row_count, suggestion_excerpt }
import ./layout { cause_mark, outcome_mark }
import ./listing { Trail }
import ./study { Study }
import ./styles { caution_style, problem_style }

table verdict_style(verdict: Verdict) -> Style {
  :misled or :distorted => problem_style
  :holds_consequence    => Style { color: :yellow, bold: true }
  :clear                => Style { color: :green, bold: true }
}

// Beside the sheet the panel is narrow, so each path goes on the row below its kind.
pub table Place | path_indent: Size | explanation_rows: Size {
  beside_sheet  | 2                 | 12
  below_sheet   | 20                | 3
}

// The part of the screen that the panel shares with the sheet, and the panel's place in it.
pub data Space { place: Place, columns: Size, rows: Size }

const width_beside_sheet = 52

// Long names can make a panel that's below the sheet taller, but the sheet keeps this many rows.
const min_sheet_rows = 5

// The panel's border and padding take this much.
const edge_columns = 4
const edge_rows = 2

// A list sets this aside even when it has nothing to scroll.
const scroll_bar_columns = 1

// Only a very long name, or a great many, makes the question, the verdict or a caution need more.
const max_passage_rows = 4
const min_suggestion_rows = 2
const min_list_rows = 2

fn Space.panel_width(self) -> Size {
  if @place is :beside_sheet { width_beside_sheet } else { @columns }
}

fn Space.text_columns(self) -> Size { max(@panel_width() - edge_columns, 1) }

fn Space.max_height(self) -> Int {
  if @place is :beside_sheet { @rows } else { @rows - min_sheet_rows }
}

// Only a panel below the sheet asks how many rows it needs.
fn Space.panel_height(self, needed: fn() -> Int) -> Size {
  if @place is :beside_sheet { return @rows }
  usual = max(@rows * 2 / 5, 9)
  min(max(usual, min(needed(), @max_height())), @rows)
}

data Passage { text: Text, style: Style = Style {}, max_rows: Size = max_passage_rows }

// A passage that's cut before a long name can then take fewer rows than it did.
fn Passage.cut(self, study: Study, columns: Size) -> Passage {
  Passage { text: excerpt(study, @text, columns, @max_rows), style: @style, max_rows: @max_rows }
}

fn height_of(passages: [Passage], columns: Size) -> Int {
  passages.sum(passage => min(row_count(passage.text, columns), passage.max_rows))
}

// The question is the panel's title if it fits there, and otherwise it comes before the verdict.
fn heading(study: Study, found: Analysis, columns: Size) -> (Text, List<Passage>) {
  (cause, outcome) = (study.name(found.question.cause), study.name(found.question.outcome))
  question = "Does {cause_mark} {cause} cause {outcome_mark} {outcome}?"
  var verdict: List<Passage> = [
    Passage { text: explain.verdict(study, found), style: verdict_style(found.verdict) },
  ]
  if not study.selections().is_empty() { verdict.push(Passage { text: explain.about_sample }) }
  if tui.display_width(question) <= columns { return (question, verdict) }
  ("Your question", [Passage { text: question, style: Style { bold: true } }] + verdict)
}

// The advice is a suggestion, if there is one, and then these.
data Warnings { no_suggestion: Passage?, distortion: Passage?, other_cautions: List<Passage> }

fn Warnings.new(study: Study, found: Analysis) -> Warnings {
  lacks_set = found.verdict is not :clear and found.suggestions.sets.is_empty()
  Warnings {
    no_suggestion: if lacks_set { Passage { text: explain.no_suggestion(found) } } else { none },
    distortion: explain.distortion_caution(study, found).map(caution),
    other_cautions: explain.other_cautions(study, found).map(caution),
  }
}

fn caution(text: Text) -> Passage { Passage { text, style: caution_style } }

fn Warnings.passages(self) -> List<Passage> {
  [@no_suggestion, @distortion].filter_map(passage => passage) + @other_cautions
}

fn is_suggesting(found: Analysis) -> Bool {
  found.verdict is not :clear and not found.suggestions.sets.is_empty()
}

fn suggestion(study: Study, found: Analysis, max_kept: Size? = none) -> Text {
  "Suggested (press s): {explain.suggestion(study, found.suggestions.sets[0], max_kept)}."
}

// The passages go above the paths, and are already cut to fit.
data Plan { title: Text, height: Size, passages: List<Passage> }

// Decides the panel's height, and who gets which of its rows. While the student explores the paths,
// an explanation takes the place of the advice.
fn plan(study: Study, found: Analysis, space: Space, is_exploring: Bool) -> Plan {
  columns = space.text_columns()
  (title, opening) = heading(study, found, columns)
  above = opening.map(passage => passage.cut(study, columns))

  // Below the sheet the advice is measured even while it's hidden, so that the sheet doesn't jump.
  if is_exploring and space.place is :beside_sheet {
    return Plan { title, height: space.rows, passages: above }
  }

  // First, no key shows more of the distorting selections, so they may have every row that the
  // tallest panel could spare.
  var warnings = Warnings.new(study, found)
  without_advice = edge_rows + height_of(opening, columns) + min_list_rows
  if warnings.distortion is some(distortion) {
    spare = space.max_height() - without_advice - height_of(warnings.passages(), columns)
    warnings.distortion = Passage { ..distortion, max_rows: distortion.max_rows + max(spare, 0) }
  }

  // Next, a panel below the sheet grows for its advice, or for an explanation if that's taller.
  height = space.panel_height(() => {
    without_advice
      + max(advice_height(study, found, warnings, columns), space.place.explanation_rows)
  })

  if is_exploring { return Plan { title, height, passages: above } }

  // Last, the suggestion gets whatever rows the other passages and the paths leave empty.
  below = warnings.passages().map(passage => passage.cut(study, columns))
  if not is_suggesting(found) { return Plan { title, height, passages: above + below } }
  room = height - edge_rows - height_of(above + below, columns)
  rows = max(left_by_paths(study, found, space, room), min_suggestion_rows)
  text = suggestion_excerpt(study, columns, rows, max_kept => suggestion(study, found, max_kept))
  Plan { title, height, passages: above + [Passage { text, max_rows: rows }] + below }
}

// The panel doesn't grow for more of a suggestion than the rows that it always has.
fn advice_height(study: Study, found: Analysis, warnings: Warnings, columns: Size) -> Int {
  rows = height_of(warnings.passages(), columns)
  if not is_suggesting(found) { return rows }
  whole = Passage { text: suggestion(study, found), max_rows: min_suggestion_rows }
  rows + height_of([whole], columns)
}

// Returns how many of these rows the list of paths leaves empty.
fn left_by_paths(study: Study, found: Analysis, space: Space, rows: Int) -> Int {
  trails = found.listing.trails
  if trails.is_empty() {
    return rows - row_count(explain.no_paths, space.text_columns())
  }

  var left = rows
  for trail in trails {
    if left <= 0 { break }
    left -= path_rows(study, trail, space)
  }

  left
}

// Returns the height that `path_line` takes.
fn path_rows(study: Study, trail: Trail, space: Space) -> Int {
  columns = max(space.text_columns() - space.place.path_indent - scroll_bar_columns, 1)
  text_rows = row_count(explain.path_text(study, trail.ids), columns)
  if space.place is :beside_sheet { text_rows + 1 } else { text_rows }
}

fn path_line(study: Study, trail: Trail, place: Place) {
  (kind, style) = (explain.kind_title(trail.kind), drawing.ink_of(trail.kind).style)
  if place is :beside_sheet { ui.label(kind, style: style) }
  ui.row(() => {
    ui.label(
      if place is :below_sheet { kind } else { "" },
      style: style,
      width: :fixed(place.path_indent),
    )
    ui.text(explain.path_text(study, trail.ids), width: :fill)
  })
}

pub fn show(edit app: App, space: Space) {
  (study, frozen) = (copy app.study, copy app.analysis)
  found = frozen.value else return panel(
    "Next",
    space,
    space.panel_height(() => 0),
    () => ui.text(next_step(study.value)),
  )

  is_exploring = ui.has_focus("paths")
  planned = plan(study.value, found, space, is_exploring)
  panel(planned.title, space, planned.height, () => {
    for passage in planned.passages { ui.text(passage.text, style: passage.style) }
    trails = found.listing.trails
    if trails.is_empty() { return ui.text(explain.no_paths) }
    app.highlighted_path = ui.list("paths", trails.size, app.highlighted_path, at => {
      path_line(study.value, trails[at], space.place)
    })

    if not is_exploring { return }

    text = explain.path(study.value, found, trails[app.highlighted_path])
    ui.text(excerpt(study.value, text, space.text_columns(), space.place.explanation_rows))

    if ui.is_pressed(:enter) { app.begin_reading() }
    if ui.is_pressed(:escape) { ui.focus("sheet") }
  })
}

fn panel(title: Str, space: Space, height: Size, children: fn()) {
  length: ui.Length = if space.place is :beside_sheet { :fill } else { :fixed(height) }
  ui.panel(title, width: :fixed(space.panel_width()), height: length, padding: (1, 0), children)
}

fn next_step(study: Study) -> Str {
  if study.variables.size < 2 {
    "Place the things in your study: move to a dot with the arrow keys, and press n to name one."
  } else if study.arrows.all.is_empty() {
    "Draw the causes that you believe in: press a on a variable, move to what it causes, and press Enter."
  } else if study.cause is none {
    "Ask your question: move to the variable whose effect you're studying, and press c."
  } else {
    "Finish your question: move to the outcome, and press o."
  }
}
