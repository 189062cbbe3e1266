// Runs the view with no terminal and no files, on a screen of any size.
import extra/term_ui as ui
import extra/tui { Frame }
import ../app { App }
import ../naming
import ../study { Study }
import ../view
import ./keyboard { key_codes }
import ./screens { inside_suggestions }

pub data Trial { app: App, session: ui.Session }

pub fn Trial.new(study: Study, size: (Int, Int) = (80, 24)) -> Trial {
  Trial { app: App.new(study), session: ui.Session.new(size) }
}

pub fn Trial.frame(edit self) -> Frame {
  @session.render((edit provider) => with ui.View = edit provider { view.show(edit @app) })
}

// Returns the screen after these keys.
pub fn Trial.press(edit self, keys: Str) -> Text {
  @session.send_keys(key_codes(keys), uses_alt: naming.uses_alt)
  _ = @frame()
  @session.advance(1s)  // The pause shows that an Esc at the end wasn't Alt.
  @frame().text()
}

pub fn Trial.color_of(edit self, text: Str) -> tui.Color? {
  @frame().runs().flat_map(row => row).first_where(run => run.text.contains(text))?.style.color
}

pub fn Trial.red_wires(edit self) -> Int {
  @frame().runs().sum(row => row.count(run => run.style.color is :red and run.text.contains("━━━")))
}

// Returns all that the list of sets shows while Tab and Down are pressed.
pub fn Trial.read_on(edit self, rows: Int) -> Text {
  var shown = inside_suggestions(@press("\t"))
  for _ in 0..rows { shown.add(inside_suggestions(@press("↓"))) }
  shown
}
