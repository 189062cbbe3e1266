// Fits a passage into a few rows of the screen, without cutting a name short.
import extra/tui { Run }
import ./study { Study }

pub fn row_count(text: Str, columns: Size) -> Size { tui.wrap([Run { text }], columns).size }

// Returns the whole text if it fits. Otherwise it stops after a word or a name, with an ellipsis.
pub fn excerpt(study: Study, text: Str, columns: Size, rows: Size) -> Text {
  lines = tui.wrap([Run { text }], columns)
  if lines.size <= rows { return text }
  for end in reverse 0..lines[..rows].sum(line => line.sum(run => run.text.size)) {
    if text[end] != ' ' { continue }
    shortened = "{text[..end]} …"
    if row_count(shortened, columns) <= rows and not is_inside_name(study, text, end) {
      return shortened
    }
  }

  "…"
}

// Fits a suggestion, which `words` gives with at most so many kept names. Those are no news, so
// they are all dropped before anything else is.
pub fn suggestion_excerpt(
  study: Study,
  columns: Size,
  rows: Size,
  words: fn(Size) -> Text,
) -> Text {
  counts = List.filled_by(study.held().size, at => at + 1)
  max_kept = counts.partition_point(count => row_count(words(count), columns) <= rows)
  excerpt(study, words(max_kept), columns, rows)
}

fn is_inside_name(study: Study, text: Str, at: Size) -> Bool {
  study.variables.any((_, variable) => {
    any start in max(at - variable.name.size + 1, 0)..at {
      text.bytes[start..].starts_with(variable.name)
    }
  })
}
