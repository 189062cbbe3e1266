// The panel that gives the verdict and lists the paths.
import extra/term_ui as ui
import extra/tui { Style }
import ./analysis { Analysis, Verdict }
import ./app { App }
import ./drawing
import ./explain
import ./fitting { excerpt, row_count, suggestion_excerpt }
import ./layout { cause_mark, outcome_mark }
import ./listing { Trail }
import ./study { Study }
import ./styles { caution_style, problem_style }

table verdict_style(verdict: Verdict) -> Style {
  :misled or :distorted => problem_style
  :holds_consequence    => Style { color: :yellow, bold: true }
  :clear                => Style { color: :green, bold: true }
}

// The panel's border and padding take this much.
const edge_columns = 4
const edge_rows = 2

// A list sets this aside even when it has nothing to scroll.
const scroll_bar_columns = 1

// Only a very long name, or a great many, makes the question, the verdict or a caution need more.
const max_passage_rows = 4
const min_suggestion_rows = 2
const min_list_rows = 2

fn explanation_rows(is_tall: Bool) -> Size {
  if is_tall { 12 } else { 3 }
}

data Passage { text: Text, style: Style = Style {}, max_rows: Size = max_passage_rows }

fn question(study: Study, found: Analysis) -> Text {
  (cause, outcome) = (study.name(found.question.cause), study.name(found.question.outcome))
  "Does {cause_mark} {cause} cause {outcome_mark} {outcome}?"
}

// The question is the panel's title if it fits there, and otherwise it comes before the verdict.
fn heading(study: Study, found: Analysis, columns: Size) -> (Text, List<Passage>) {
  asked = question(study, found)
  var verdict: List<Passage> = [
    Passage { text: explain.verdict(study, found), style: verdict_style(found.verdict) },
  ]
  if not study.selections().is_empty() { verdict.push(Passage { text: explain.about_sample }) }
  if tui.display_width(asked) <= columns { return (asked, verdict) }
  ("Your question", [Passage { text: asked, style: Style { bold: true } }] + verdict)
}

fn text_columns(width: Size) -> Size { max(width - edge_columns, 1) }

// Returns the height that a panel below the sheet needs, whether or not it has the focus.
pub fn least_height(app: App, width: Size, max_height: Int) -> Int {
  found = app.analysis.value else return 0
  (study, columns) = (app.study.value, text_columns(width))
  (_, opening) = heading(study, found, columns)
  below = max(
    height_of(fitted_advice(study, found, columns, max_height), columns),
    explanation_rows(is_tall: false),
  )
  edge_rows + height_of(opening, columns) + below + min_list_rows
}

fn height_of(passages: [Passage], columns: Size) -> Int {
  passages.sum(passage => min(row_count(passage.text, columns), passage.max_rows))
}

fn write(study: Study, passage: Passage, columns: Size) {
  ui.text(excerpt(study, passage.text, columns, passage.max_rows), style: passage.style)
}

pub fn show(edit app: App, width: Size, height: ui.Length, max_height: Int) {
  (is_tall, columns) = (height is :fill, text_columns(width))
  (study, frozen) = (copy app.study, copy app.analysis)
  found = frozen.value
    else return ui.panel("Next", width: :fixed(width), height: height, padding: (1, 0), () => {
      ui.text(next_step(study.value))
    })

  (title, opening) = heading(study.value, found, columns)
  ui.panel(title, width: :fixed(width), height: height, padding: (1, 0), () => {
    is_exploring = ui.has_focus("paths")
    for passage in opening { write(study.value, passage, columns) }
    if not is_exploring {
      var passages = fitted_advice(study.value, found, columns, max_height)
      if is_suggesting(found) {
        rows = if height is :fixed(fixed) { fixed } else { max_height }
        room = rows_left(study.value, found, opening + passages[1..], columns, rows, is_tall)
        passages[0] = fitted_suggestion(study.value, found, columns, max(room, min_suggestion_rows))
      }

      for passage in passages { write(study.value, passage, columns) }
    }

    trails = found.listing.trails
    if trails.is_empty() { return ui.text(explain.no_paths) }
    app.selected_path = ui.list("paths", trails.size, app.selected_path, at => {
      path_line(study.value, trails[at], is_tall)
    })

    if not is_exploring { return }

    text = explain.path(study.value, found, trails[app.selected_path])
    write(study.value, Passage { text, max_rows: explanation_rows(is_tall) }, columns)

    if ui.is_pressed(:enter) { app.begin_reading() }
    if ui.is_pressed(:escape) { ui.focus("sheet") }
  })
}

fn next_step(study: Study) -> Str {
  if study.variables.size < 2 {
    "Place the things in your study: move to a dot with the arrow keys, and press n to name one."
  } else if study.arrows.all.is_empty() {
    "Draw the causes that you believe in: press a on a variable, move to what it causes, and press Enter."
  } else if study.cause is none {
    "Ask your question: move to the variable whose effect you're studying, and press c."
  } else {
    "Finish your question: move to the outcome, and press o."
  }
}

// If so, the suggestion is the first passage of the advice.
fn is_suggesting(found: Analysis) -> Bool {
  found.verdict is not :clear and not found.suggestions.sets.is_empty()
}

fn suggestion(study: Study, found: Analysis, max_kept: Size? = none) -> Text {
  "Suggested (press s): {explain.suggestion(study, found.suggestions, 0, max_kept)}."
}

fn fitted_suggestion(study: Study, found: Analysis, columns: Size, rows: Size) -> Passage {
  text = suggestion_excerpt(study, columns, rows, max_kept => suggestion(study, found, max_kept))
  Passage { text, max_rows: rows }
}

// Returns how many rows of a panel of this height are left by these passages and all the paths.
fn rows_left(
  study: Study,
  found: Analysis,
  passages: [Passage],
  columns: Size,
  height: Int,
  is_tall: Bool,
) -> Int {
  var left = height
    - edge_rows
    - passages.sum(
      passage => row_count(excerpt(study, passage.text, columns, passage.max_rows), columns)
    )
  if found.listing.trails.is_empty() { left -= row_count(explain.no_paths, columns) }
  for trail in found.listing.trails {
    if left <= 0 { break }
    left -= path_rows(study, trail, columns, is_tall)
  }

  left
}

fn advice(study: Study, found: Analysis) -> List<Passage> {
  cautions = explain.cautions(study, found).map(text => Passage { text, style: caution_style })
  if is_suggesting(found) {
    return [Passage { text: suggestion(study, found), max_rows: min_suggestion_rows }] + cautions
  }

  if found.verdict is :clear { return cautions }
  [Passage { text: explain.no_suggestion(found) }] + cautions
}

// No key shows more of the caution that names the distorting selections, so it may take every row
// that the rest of the panel leaves. It comes just after the words that no set is suggested.
fn fitted_advice(study: Study, found: Analysis, columns: Size, max_height: Int) -> List<Passage> {
  var passages = advice(study, found)
  if found.distorting.is_empty() { return passages }
  (_, opening) = heading(study, found, columns)
  spare = max_height - edge_rows - min_list_rows - height_of(opening + passages, columns)
  if spare > 0 { passages[1].max_rows += spare }
  passages
}

fn path_indent(is_stacked: Bool) -> Size {
  if is_stacked { 2 } else { 20 }
}

// Returns the height that `path_line` takes.
fn path_rows(study: Study, trail: Trail, columns: Size, is_stacked: Bool) -> Int {
  path_columns = max(columns - path_indent(is_stacked) - scroll_bar_columns, 1)
  text_rows = row_count(explain.path_text(study, trail.ids), path_columns)
  if is_stacked { text_rows + 1 } else { text_rows }
}

fn path_line(study: Study, trail: Trail, is_stacked: Bool) {
  (title, style) = (explain.kind_title(trail.kind), drawing.ink_of(trail.kind).style)
  if is_stacked { ui.label(title, style: style) }
  ui.row(() => {
    ui.label(
      if is_stacked { "" } else { title },
      style: style,
      width: :fixed(path_indent(is_stacked)),
    )
    ui.text(explain.path_text(study, trail.ids), width: :fill)
  })
}
