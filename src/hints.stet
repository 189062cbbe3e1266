// The line that says which keys work now.
import extra/term_ui as ui
import extra/tui { Run, Style }

// Each hint is a key and what it does.
pub fn key_hints(hints: [(Text, Text)]) {
  runs = hints.flat_map(((key, action)) => [
    Run { text: key, style: Style { bold: true } },
    Run { text: " {action}  ", style: Style { dim: true } },
  ])
  ui.styled_text(runs, wraps: false)
}
