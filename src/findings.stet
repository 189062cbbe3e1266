// The panel that gives the verdict and lists the paths.
import extra/term_ui as ui
import extra/tui { Style }
import ./analysis { Analysis, Verdict }
import ./app { App }
import ./drawing
import ./explain
import ./hints { key_hints }
import ./layout { caption_of }
import ./listing { Trail }
import ./study { Study }

pub const problem_style = Style { color: :red, bold: true }
const caution_style = Style { color: :yellow }

table verdict_style(verdict: Verdict) -> Style {
  :misled            => problem_style
  :holds_consequence => Style { color: :yellow, bold: true }
  :clear             => Style { color: :green, bold: true }
}

pub fn show(edit app: App, width: ui.Length, height: ui.Length) {
  is_tall = height is :fill
  (study, frozen) = (copy app.study, copy app.analysis)
  found = frozen.value
    else return ui.panel("Next", width: width, height: height, padding: (1, 0), () => {
      ui.text(next_step(study.value))
    })

  (cause, outcome) = (found.question.cause, found.question.outcome)
  title = "Does {caption_of(study.value, cause)} cause {caption_of(study.value, outcome)}?"
  ui.panel(title, width: width, height: height, padding: (1, 0), () => {
    is_exploring = ui.has_focus("paths")
    ui.text(explain.verdict(study.value, found), style: verdict_style(found.verdict))
    if not is_exploring { advice(study.value, found) }

    trails = found.listing.trails
    if trails.is_empty() { return ui.text(explain.no_paths) }
    app.selected_path = ui.list("paths", trails.size, app.selected_path, at => {
      path_line(study.value, trails[at], is_tall)
    })

    if not is_exploring { return }

    ui.column(height: :at_most(if is_tall { 12 } else { 3 }), () => {
      ui.text(explain.path(study.value, found, trails[app.selected_path]))
    })

    if ui.is_pressed(:enter) { app.begin_reading() }
    if ui.is_pressed(:escape) { ui.focus("sheet") }
  })
}

fn next_step(study: Study) -> Str {
  if study.variables.size < 2 {
    "Place the things in your study: move to a dot with the arrow keys, and press n to name one."
  } else if study.arrows.all.is_empty() {
    "Draw the causes that you believe in: press a on a variable, move to what it causes, and press Enter."
  } else if study.cause is none {
    "Ask your question: move to the variable whose effect you're studying, and press c."
  } else {
    "Finish your question: move to the outcome, and press o."
  }
}

fn advice(study: Study, found: Analysis) {
  if found.verdict is not :clear {
    if found.suggestions.sets.first() is some(set) {
      ui.column(
        height: :at_most(2),
        () => ui.text("Suggested (press s): {explain.suggestion(study, set)}."),
      )
    } else {
      ui.text(explain.no_suggestion)
    }
  }

  for caution in explain.cautions(study, found) { ui.text(caution, style: caution_style) }
}

fn path_line(study: Study, trail: Trail, is_stacked: Bool) {
  (title, style) = (explain.kind_title(trail.kind), drawing.ink_of(trail.kind).style)
  if is_stacked { ui.label(title, style: style) }
  ui.row(() => {
    ui.label(
      if is_stacked { "" } else { title },
      style: style,
      width: :fixed(if is_stacked { 2 } else { 20 }),
    )
    ui.text(explain.path_text(study, trail.ids), width: :fill)
  })
}

// The panel has room for only the start of a long explanation.
pub fn reading_dialog(edit app: App) {
  (study, frozen) = (copy app.study, copy app.analysis)
  found = frozen.value else panic("a path was selected with no question")
  trail = found.listing.trails[app.selected_path]
  ui.dialog(
    "reading",
    "Path {app.selected_path + 1}: {explain.kind_title(trail.kind)}",
    width: :fixed(72),
    gap: 1,
    () => {
      ui.text(explain.path_text(study.value, trail.ids), style: drawing.ink_of(trail.kind).style)
      ui.text(explain.path(study.value, found, trail))
      key_hints([("Esc", "close")])
      if ui.is_pressed(:escape) or ui.is_pressed(:enter) { app.cancel() }
    },
  )
}

pub fn suggestions_dialog(edit app: App) {
  (study, frozen) = (copy app.study, copy app.analysis)
  found = frozen.value else panic("a set was suggested with no question")
  sets = found.suggestions.sets
  ui.dialog("suggestions", "Suggested sets", width: :fixed(72), gap: 1, () => {
    ui.text(explain.about_suggestions)
    app.selected_set = ui.list("sets", sets.size, app.selected_set, height: :at_most(10), at => {
      ui.text(explain.suggestion(study.value, sets[at]))
    })

    if not found.suggestions.has_all { ui.text(explain.more_suggestions, style: caution_style) }
    key_hints([("↑↓", "choose"), ("Enter", "hold just these fixed"), ("Esc", "close")])
    if ui.is_pressed(:enter) { app.confirm() }
    if ui.is_pressed(:escape) { app.cancel() }
  })
}
