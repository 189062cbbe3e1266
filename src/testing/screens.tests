// Reads the parts of a screen from its text.

pub const all_closed = "Every misleading path is closed."
pub const one_open = "1 misleading path is open."
pub const about_sample = "The result is for people like those in the sample."

// The panel's lines include its top and bottom edges, but not its sides or its scroll bar.
data Parts { panel: List<Text>, footer: List<Text> }

fn parts_of(screen: Str) -> Parts {
  lines = screen.lines()
  top = lines.find_where(line => line.contains("╭ Does") or line.contains("╭ Your"))
    else panic("there's no panel")
  bottom = lines.find_last_where(line => line.ends_with("╯")) else panic("the panel doesn't end")
  left = lines[bottom].char_list().find_last_where(char => char == '╰') else panic("it has no edge")
  panel = lines[top..=bottom].map(line => {
    inside = line.char_list()[left..].filter(char => char is not '│' | '┃')
    "{inside.map(char => "{char}").join("").trim()}"
  })

  Parts { panel, footer: lines[bottom + 1..].map(line => "{line}") }
}

// A line can break after a hyphen.
fn on_one_line(lines: [Text]) -> Text {
  lines.join(" ").words().list().join(" ").replace("- ", "-")
}

// Returns the rows inside the panel's border.
pub fn panel_rows(screen: Str) -> List<Text> {
  panel = parts_of(screen).panel
  panel[1..panel.size - 1]
}

pub fn footer_words(screen: Str) -> Text { on_one_line(parts_of(screen).footer) }

// Returns the words of the panel, with its title, and of the footer.
pub fn words_outside_sheet(screen: Str) -> Text {
  parts = parts_of(screen)
  on_one_line(parts.panel + parts.footer)
}

pub fn inside_dialog(screen: Str, title: Str) -> Text {
  lines = screen.lines()
  top = lines.find_where(line => line.contains("╭ {title}")) else panic("it isn't open")
  bottom = lines.find_where(line => line.contains("Esc close")) else panic("it has no hints")
  left = lines[top].cut_text("╭ {title}").0.char_count()
  var text = ""
  for line in lines[top..bottom] {
    for char in line.char_list()[left..].first_items(72) { text.push_char(char) }
  }

  text
}

pub fn inside_suggestions(screen: Str) -> Text { inside_dialog(screen, "Suggested sets") }
