// Drives the real main on a simulated machine, where waiting takes no time. Call these inside
// `scenarios.run(main.main, autostart: false, …)`.
import extra/tui
import server/scenarios { HostProcess, becomes_true, read_file, start_command, write_file }
import ../saved
import ../study { Study }
import ./keyboard { key_codes }
import ./pages { blocks_of }
import ./sketches { coffee }

pub fn screen(program: HostProcess) -> Text {
  var pane = tui.Pane.new(80, 24, 0)
  _ = pane.push(program.terminal_output().bytes)
  pane.frame(0).text()
}

// Types the keys, and waits for the screen to show the text.
pub fn press(program: HostProcess, keys: Str, expected: Str) {
  program.type_text(key_codes(keys))
  expect becomes_true(5s, () => screen(program).contains(expected))
}

pub fn start(arguments: Str = "study.json") -> HostProcess {
  program = start_command(arguments, has_terminal: true)
  press(program, "", "quit")
  program
}

pub fn start_on(study: Study) -> HostProcess {
  write_file("study.json", saved.encode(study))
  start()
}

// The file is the example's, byte for byte.
pub fn start_on_coffee() -> HostProcess {
  write_file("study.json", coffee)
  start()
}

pub fn saved_study() -> Study {
  saved.decode(read_file("study.json") else panic("it isn't saved"))
}

pub fn saved_names() -> List<Text> {
  saved.decode(read_file("study.json") else return []).variables.map((_, variable) => variable.name)
}

// Exports the sketch, and returns the page.
pub fn export_page(program: HostProcess) -> Text {
  press(program, "e", "Exported to")
  read_file("study.html") else panic("there's no export")
}

// Exports the sketch, and returns the words of each paragraph and bullet.
pub fn export(program: HostProcess) -> List<Text> { blocks_of(export_page(program)) }
