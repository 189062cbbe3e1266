// The box in which a name is typed. Esc cancels it, and Alt with another key does nothing.
//
// A terminal sends Alt and a key as Esc and that key. Elsewhere in the program those count as two
// keys, but here the Esc would close the box and the key would run as a command. So an Esc is kept
// waiting: if a key comes right behind it both are dropped, and if a timer fires first it cancels.
//
// This relies on an order of events that term_ui doesn't promise. When it has read an Esc and a key
// together, it delivers both before any timer fires, however long a frame takes. test/run.stet
// guards that, by typing Alt keys into the built program while it draws a full sheet.
import bytes { encode_to, try_decode }
import extra/term_ui as ui
import extra/tui
import ./app { App }
import ./hints { key_hints }
import ./styles { problem_style }

// The program's reader of keys is given this option, so that Esc and a quick key arrive as two
// events.
pub const uses_alt = false

// The reader has already waited for a key to follow an Esc, so the timer needn't.
const escape_wait = 1ms

// Says whether to keep this event from the box: an Esc, the key behind one, or a key that the
// terminal sends with Alt as a code of its own.
fn takes_for_alt(edit is_escape_waiting: Bool, event: tui.Event) -> Bool {
  if replace(edit is_escape_waiting, false) { return true }
  is_escape_waiting = event is :key(:escape, :plain)
  is_escape_waiting or (event is :key(_, mods) and mods.has_alt)
}

pub fn dialog(edit app: App, is_new: Bool) {
  ui.with_state("naming", "escape", false, try_decode<Bool>, encode_to<Bool>, (edit is_waiting) => {
    name_box(edit app, edit is_waiting, is_new)
  })
}

// The reason that a name was refused stays until the next key that reaches the box.
fn name_box(edit app: App, edit is_escape_waiting: Bool, is_new: Bool) {
  ui.intercept_keys(event => {
    if takes_for_alt(edit is_escape_waiting, event) { return true }
    app.notice = none
    false
  })

  ui.dialog("naming", if is_new { "New variable" } else { "Rename" }, () => {
    if ui.text_input("name", edit app.typed_name, placeholder: "Its name") { app.confirm() }
    if is_escape_waiting and ui.after("escape", escape_wait) {
      (is_escape_waiting, app.notice) = (false, none)
      app.cancel()
    }

    if app.notice is some(notice) { ui.text(notice.text, style: problem_style) }
    key_hints([("Enter", "keep it"), ("Esc", "cancel")])
  })
}
