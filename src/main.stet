// sketch FILE [--export PAGE]
//
// Draws a causal diagram on the terminal, and shows which misleading paths are open. The diagram is
// saved in FILE as it changes.
import cli
import io
import screen_io { ScreenIo }
import system
import terminal
import extra/term_ui as ui
import ./app { App, Notice, no_question }
import ./files { StudyFile }
import ./naming
import ./report
import ./saved
import ./view

// Draws a causal diagram, and shows which misleading paths are open and what would close them.
data Options {
  file: cli.File,   // the sketch to open or to start, which is saved as it changes
  page: cli.File?,  // where e exports to, in place of FILE's name with .html in this folder
}

Options is cli.Cli { file as "FILE", page as "--export PAGE" }

// How long the program has to finish after a signal such as SIGTERM.
const time_to_stop = 5s

type State { app: App, file: StudyFile }

// Work goes on after a failure, and the next change tries again.
fn autosave(edit state: State, path: Path) {
  if not ui.has_changed("revision", "{state.app.revision}") { return }
  state.app.save_problem = none
  state.file.save(path, state.app.study) catch e { state.app.save_problem = e.message }
}

fn page_path(options: Options) -> Path {
  if options.page is some(page) { return page.path() }
  (before, after) = options.file.text().cut_last('/')
  "./{(after else before).trim_suffix(".json")}.html"
}

fn export_page(edit app: App, path: Path) {
  found = app.analysis.value else return app.refuse(no_question)
  page = report.page(app.study.value, app.layout.value, found)
  files.write_export(path, page.text()) catch e { return app.refuse("Not exported: {e.message}") }
  app.notice = Notice { text: "Exported to {path.display()}" }
}

// Takes over the terminal, runs the view until it ends, and then puts the terminal back.
fn run_on_screen(edit state: State, path: Path, page: Path) -> ui.Ending {
  (ending, received) = terminal.full_screen(time_to_stop, screen => with ScreenIo = screen.io() {
    // The mouse is left for copying text.
    options = ui.Options { uses_alt: naming.uses_alt, uses_mouse: false }
    ui.run(edit state, options, (edit draft, edit provider) => with ui.View = edit provider {
      view.show(edit draft.app)
      if draft.app.mode is :browsing and ui.is_pressed(:char('e')) {
        export_page(edit draft.app, page)
      }

      autosave(edit draft, path)
    })
  })

  // If a signal stopped the program, it exits by that signal once main has returned.
  if received is some(signal) { Signals.exit_with_signal(signal) }
  ending
}

fn complain(message: Str) -> u8 { io.report(1, "sketch: {system.unquoted_line(message)}") }

fn main() -> u8 {
  options = cli.read<Options>("sketch") catch e { return cli.report(e) }
  path = options.file.path()
  file = files.open(path) catch e { return complain(e.message) }
  var state = State { app: App.new(file.study.value), file }
  code: u8 = match run_on_screen(edit state, path, page_path(options)) {
    :quit => 0
    :interrupted => 130  // as a shell reports Ctrl-C
  } catch e {
    complain("can't use the terminal: {e}")
  }

  // Ending counts as one more change, since the file may have been replaced after the last one.
  if state.app.revision == 0 { return code }
  state.file.save(path, state.app.study) catch e {
    Console.print(saved.encode(state.app.study.value))
    return complain("the sketch isn't saved, so it's printed above: {e.message}")
  }

  code
}
