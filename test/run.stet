// Types into the built program, PROGRAM, on a terminal of its own, and checks what it draws.
import exec
import io
import net
import settings
import tasks
import extra/tui

// Plays the program's output on `screen`, which is a terminal emulator, until that shows `text`.
fn wait_for(terminal: net.Conn, edit screen: tui.Pane, text: Str) {
  while not screen.frame(0).text().contains(text) {
    output = tasks.limit_waits(60s, () => terminal.next()) catch _ { none }
    _ = screen.push(output else panic("it didn't show {text}, but {screen.frame(0).text()}"))
  }
}

// Runs the program on study.json. Each step is some keys, and what the screen then has to show.
fn play(steps: [(Str, Str)]) {
  program = settings.program("PROGRAM") else panic("PROGRAM isn't set")
  options = exec.Start {
    input: :terminal,
    output: :terminal,
    rows: 24,
    columns: 80,
    input_permit: exec.any_input(),
  }

  :started(child) = exec.start("{program} study.json", options) else panic("it didn't start")
  terminal = Exec.stream(child, :input) else panic("it has no terminal")
  var screen = tui.Pane.new(80, 24, 0)
  for (keys, expected) in steps {
    terminal.add(keys.bytes)
    wait_for(terminal, edit screen, expected)
  }

  terminal.add("q".bytes)

  // Read to the end, since it can't end while the terminal's buffer is full.
  while tasks.limit_waits(60s, () => terminal.next()) is not none {}
  if not exec.wait_for_end(child) is :exited(0) { panic("it didn't end cleanly") }
}

// Fills the whole sheet, with an arrow from each variable to the next on its right and below it.
fn full_sheet(status: Str, has_status: fn(Int) -> Bool) -> Text {
  var variables = List<Text>(), arrows = List<Text>()
  for at in 0..1600 {
    field = if has_status(at) { ",\"status\":\"{status}\"" } else { "" }
    variables.push("\{\"name\":\"V{at}\",\"column\":{at % 40},\"row\":{at / 40}{field}}")
    if at % 40 < 39 { arrows.push("\{\"from\":\"V{at}\",\"to\":\"V{at + 1}\"}") }
    if at < 1560 { arrows.push("\{\"from\":\"V{at}\",\"to\":\"V{at + 40}\"}") }
  }

  question = `"cause":"V820","outcome":"V1599"`
  "\{{question},\"variables\":[{variables.join(",")}],\"arrows\":[{arrows.join(",")}]}"
}

fn main() {
  (up, down, right, left) = ("\x1b[A", "\x1b[B", "\x1b[C", "\x1b[D")
  play([
    ("", "add a variable"),
    ("nCoffee\rc{right}nSleep\ro{up}nStress\r", "‹Stress›"),
    ("a{down}\r{up}a{down}{left}\r", "1 misleading path is open"),
  ])
  play([("", "Coffee ← Stress → Sleep"), ("s\r", "[Stress]"), ("e", "Exported")])
  if not io.read_text("study.html").contains("Holding Stress fixed closes it.") {
    panic("the export doesn't explain the path")
  }

  io.save("study.json", full_sheet("selected", _ => false))
  play([("", "At least"), ("s\r", "Every misleading path is closed"), ("e", "Exported")])

  // However slowly the sheet is drawn, the two halves of a key with Alt aren't taken apart.
  // src/naming.stet relies on that, and the terminal library doesn't promise it.
  play([("", "quit"), ("\r", "Rename"), ("{"\x1bd\x1b\x7f".repeat(50)} again\r", "‹V0 again›")])

  // Nothing in the top half is a consequence of the cause.
  io.save("study.json", full_sheet("selected", at => at < 800 and at % 7 == 0))
  play([("", "At least"), ("s\r", "Every misleading path is closed"), ("e", "Exported")])

  io.save("study.json", full_sheet("held", at => at < 700))
  play([
    ("", "Keep V0, V1,"),
    ("", "also hold"),
    ("s\r", "Every misleading path is closed"),
    ("e", "Exported"),
  ])
  if not io.read_text("study.html")
      .contains("Held fixed: {List.filled_by(700, at => "V{at}").join(", ")}, ") {
    panic("the first set didn't keep all that was held")
  }

  io.save("study.json", full_sheet("selected", at => at != 820 and at != 1599))
  play([("", "Holding others fixed can't repair it."), ("i", "‹ V0  ›"), ("e", "Exported")])
  if not io.read_text("study.html").contains("V1597 and V1598 distorts the effect.") {
    panic("the export doesn't name the selections that distort")
  }
}
