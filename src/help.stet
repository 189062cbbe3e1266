// The page of help: the keys, and what the marks on the sheet mean.
import extra/term_ui as ui
import extra/tui { Style }
import ./drawing { Ink }
import ./hints { key_hints }

const keys: List<(Text, Text)> = [
  ("←↑↓→", "move the cursor"),
  ("n", "add a variable"),
  ("Enter", "rename it"),
  ("m", "move it"),
  ("d", "delete it"),
  ("a", "draw or erase an arrow from it"),
  ("c, o", "make it the cause, or the outcome"),
  ("h", "hold it fixed, or release it"),
  ("x", "mark it unmeasured, or measured"),
  ("i", "mark it selected on, or measured"),
  ("Tab", "go through the paths"),
  ("s", "see the suggested sets"),
  ("e", "export the diagram and paths"),
  ("u, r", "undo, or redo"),
  ("q", "quit"),
]

// Returns true when the student closes it.
pub fn dialog() -> Bool {
  var is_closed = false
  ui.dialog("help", "Keys and marks", width: :fixed(76), gap: 1, () => {
    ui.row(gap: 2, () => {
      ui.column(() => for (key, action) in keys { entry(key, action, Style { bold: true }) })
      ui.column(marks)
    })

    ui.text(
      "A causal path follows the arrows from the cause to the outcome. Any other path is misleading: while it's open, it can link the two even if the cause has no effect."
    )
    key_hints([("Esc", "close")])
    is_closed = ui.is_pressed(:escape) or ui.is_pressed(:char('?'))
  })

  is_closed
}

fn marks() {
  entry("‹Age›", "measured", Style {})
  entry("[Age]", "held fixed", drawing.held_style)
  entry("(Age)", "unmeasured", drawing.unmeasured_style)
  entry(`{Age}`, "selected on: it decides", drawing.selected_style)
  entry("", "who is in the sample", Style {})
  entry("●", "the cause", Style {})
  entry("◎", "the outcome", Style {})
  entry("━━━━▶", "open misleading path", Ink.misleading.style)
  entry("════▶", "open causal path", Ink.causal.style)
  entry("┄┄┄┄▶", "closed path", Ink.closed.style)
  entry("────▶", "on no listed path", Ink.plain.style)
}

fn entry(sign: Str, meaning: Str, style: Style) {
  ui.row(() => {
    ui.label(sign, style: style, width: :fixed(7))
    ui.label(meaning)
  })
}
