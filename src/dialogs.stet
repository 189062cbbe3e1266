// The dialogs that give in full what the panel may cut short: a path's explanation, and the
// suggested sets.
import extra/term_ui as ui
import ./app { App }
import ./drawing
import ./explain
import ./fitting { row_count, suggestion_excerpt }
import ./hints { key_hints }
import ./styles { caution_style }

pub fn reading(edit app: App) {
  (study, frozen) = (copy app.study, copy app.analysis)
  found = frozen.value else panic("a path was read with no question")
  trail = found.listing.trails[app.highlighted_path]
  ui.dialog(
    "reading",
    "Path {app.highlighted_path + 1}: {explain.kind_title(trail.kind)}",
    width: :fixed(72),
    gap: 1,
    () => {
      ui.text(explain.path_text(study.value, trail.ids), style: drawing.ink_of(trail.kind).style)
      ui.text(explain.path(study.value, found, trail))
      key_hints([("Esc", "close")])
      if ui.is_pressed(:escape) or ui.is_pressed(:enter) { app.cancel() }
    },
  )
}

// The list of sets has this much room, beside its scroll bar.
const set_columns = 67
const set_list_rows = 10

// A list can't scroll within one item. So if a set is taller than the list, each is shortened
// there, and the highlighted one is given in full below.
pub fn suggestions(edit app: App) {
  (study, frozen) = (copy app.study, copy app.analysis)
  found = frozen.value else panic("a set was suggested with no question")
  texts = explain.suggested_sets(study.value, found.suggestions)
  has_long_set = texts.any(text => row_count(text, set_columns) > set_list_rows)
  ui.dialog("suggestions", "Suggested sets", width: :fixed(72), gap: 1, () => {
    ui.text(explain.about_suggestions(study.value, found.suggestions))
    height = ui.Length.at_most(if has_long_set { 4 } else { set_list_rows })
    app.highlighted_set = ui.list("sets", texts.size, app.highlighted_set, height: height, at => {
      rows = if has_long_set { 1 } else { set_list_rows }
      ui.text(suggestion_excerpt(study.value, set_columns, rows, max_kept => {
        explain.suggestion(study.value, found.suggestions.sets[at], max_kept)
      }))
    })

    if has_long_set {
      ui.scroll(
        "set {app.highlighted_set}",
        height: :fixed(8),
        () => ui.text(texts[app.highlighted_set]),
      )
    }

    if not found.suggestions.has_all { ui.text(explain.more_suggestions, style: caution_style) }
    var hints: List<(Text, Text)> = [("↑↓", if ui.has_focus("sets") { "choose" } else { "scroll" })]
    if has_long_set {
      hints.push(("Tab", if ui.has_focus("sets") { "read on" } else { "go back" }))
    }

    key_hints(hints + [("Enter", "hold just these fixed"), ("Esc", "close")])
    if ui.is_pressed(:enter) { app.confirm() }
    if ui.is_pressed(:escape) { app.cancel() }
  })
}
