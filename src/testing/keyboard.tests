// What a terminal sends for the keys that aren't letters.
pub const escape = "\x1b"
pub const ctrl_c = "\x03"

// Returns the codes for these keys, in which ←, ↑, ↓ and → stand for the arrow keys.
pub fn key_codes(keys: Str) -> Text {
  var codes: Text = keys
  for (sign, code) in [("↑", "A"), ("↓", "B"), ("→", "C"), ("←", "D")] {
    codes = codes.replace(sign, "{escape}[{code}")
  }

  codes
}
