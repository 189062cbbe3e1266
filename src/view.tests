// A Session runs the view with no terminal.
import ./sketches { id, sketch }
import ./study { Spot, Study }

type Trial { app: App, session: ui.Session }

fn Trial.new(study: Study, size: (Int, Int) = (80, 24)) -> Trial {
  Trial { app: App.new(study), session: ui.Session.new(size) }
}

fn Trial.frame(edit self) -> Frame {
  @session.render((edit provider) => with ui.View = edit provider { show(edit @app) })
}

// Returns the screen after these keys, in which ←, ↑, ↓ and → stand for the arrow keys.
fn Trial.press(edit self, keys: Str) -> Text {
  var bytes: Text = keys
  for (sign, code) in [("↑", "A"), ("↓", "B"), ("→", "C"), ("←", "D")] {
    bytes = bytes.replace(sign, "\x1b[{code}")
  }

  @session.send_keys(bytes, uses_alt: false)
  @frame().text()
}

test "two variables are placed and joined" {
  var trial = Trial.new(Study.new())
  expect trial.press("nCoffee\r→nSleep\r←a→\r").contains("‹Coffee›───────▶‹Sleep›")
}

test "a name that's refused stays to be corrected, and its letters aren't taken for commands" {
  var trial = Trial.new(Study.new())
  expect trial.press("nquad\r→nQuad\r").contains("There's already a variable called quad.")
  expect trial.press("s\r").contains("‹Quads›") and not trial.session.has_quit()
  expect trial.press("\r\x7f\x7f\r").contains("‹ Qua ›")
}

test "an arrow that would make a cycle is refused, with the cycle" {
  var trial = Trial.new(sketch("X>Y>Z"))
  expect trial.press("→→a←←\r").contains("would make a cycle: Z → X → Y → Z")
  expect trial.app.study.arrows.all.size == 2 and trial.app.mode is :browsing
  expect not trial.press("→").contains("cycle")
}

test "drawing an arrow again erases it" {
  var trial = Trial.new(sketch("X>Y"))
  expect trial.press("a→\r").contains("Erased the arrow from X to Y.")
  expect trial.app.study.arrows.all.is_empty()
}

test "moving and deleting can be undone and redone" {
  study = sketch("X>Y")
  var trial = Trial.new(study)
  _ = trial.press("m↓\r")
  expect trial.app.study.at(Spot { column: 0, row: 1 }) == id(study, "X")
  expect not trial.press("d↑").contains("X")
  expect trial.press("uuu").contains("nothing to undo") and trial.app.study.value == study
  expect trial.press("rrr").contains("nothing to redo") and trial.app.study.variables.size == 1
}

test "the sheet scrolls to its far corner, and says what's out of sight" {
  var trial = Trial.new(sketch("X>Y"))
  screen = trial.press("{"→↓".repeat(50)}nFar\r")
  expect screen.contains("‹ Far ›") and screen.contains("more: 2 ←  2 ↑")
  expect trial.app.cursor == Spot { column: 39, row: 39 }
}
