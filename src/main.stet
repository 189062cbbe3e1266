// sketch FILE
//
// Draws a causal diagram on the terminal, and shows which misleading paths are open. The diagram is
// saved in FILE as it changes.
import cli
import io
import screen_io { ScreenIo }
import system
import terminal
import extra/term_ui as ui
import ./app { App }
import ./files { StudyFile }
import ./saved
import ./view

// Draws a causal diagram, and shows which misleading paths are open and what would close them.
data Options {
  file: cli.File,  // the sketch to open or to start, which is saved as it changes
}

Options is cli.Cli { file as "FILE" }

// How long the program has to finish after a signal such as SIGTERM.
const time_to_stop = 5s

type State { app: App, file: StudyFile }

// Work goes on after a failure, and the next change tries again.
fn autosave(edit state: State, path: Path) {
  if not ui.has_changed("revision", "{state.app.revision}") { return }
  state.app.save_problem = none
  state.file.save(path, state.app.study) catch e { state.app.save_problem = e.message }
}

// Takes over the terminal, runs the view until it ends, and then puts the terminal back.
fn run_on_screen(edit state: State, path: Path) -> ui.Ending {
  (ending, received) = terminal.full_screen(time_to_stop, screen => with ScreenIo = screen.io() {
    // Esc and then a quick letter are two keys, and the mouse is left for selecting text.
    options = ui.Options { uses_alt: false, uses_mouse: false }
    ui.run(edit state, options, (edit draft, edit provider) => with ui.View = edit provider {
      view.show(edit draft.app)
      autosave(edit draft, path)
    })
  })

  // If a signal stopped the program, it exits by that signal once main has returned.
  if received is some(signal) { Signals.exit_with_signal(signal) }
  ending
}

fn report(message: Str) -> u8 { io.report(1, "sketch: {system.unquoted_line(message)}") }

fn main() -> u8 {
  options = cli.read<Options>("sketch") catch e { return cli.report(e) }
  path = options.file.path()
  file = files.open(path) catch e { return report(e.message) }
  var state = State { app: App.new(file.study.value), file }
  code: u8 = match run_on_screen(edit state, path) {
    :quit => 0
    :interrupted => 130  // as a shell reports Ctrl-C
  } catch e {
    report("can't use the terminal: {e}")
  }

  state.file.save(path, state.app.study) catch e {
    Console.print(saved.encode(state.app.study.value))
    return report("the sketch isn't saved, so it's printed above: {e.message}")
  }

  code
}
