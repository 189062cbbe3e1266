// Reads the parts of a screen from its text.

pub const all_closed = "Every misleading path is closed."
pub const one_open = "1 misleading path is open."
pub const about_sample = "The result is for people like those in the sample."

// Returns the rows below the panel, as if they were on one line.
pub fn footer_words(screen: Str) -> Text {
  screen.split_text("╯").last()?.words().list().join(" ") else panic("there's no panel")
}
