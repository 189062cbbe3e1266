// What the screen shows, and what each key does.
import extra/term_ui as ui
import extra/tui { Frame, Run, Style }
import ./app { App }
import ./drawing

// This runs again after every key, so it changes the study only inside a handler.
pub fn show(edit app: App) {
  // A notice stays until the next key.
  ui.intercept_keys(_ => {
    app.notice = none
    false
  })

  sheet(edit app)
  footer(app)
  if app.mode is :browsing { browsing_keys(edit app) }
  if app.mode is :naming(renamed) { naming_dialog(edit app, renamed is none) }
}

fn sheet(edit app: App) {
  ui.control("sheet", width: :fill, height: :fill, _ => {
    if ui.is_pressed(:left) { app.move_cursor(-1, 0) }
    if ui.is_pressed(:right) { app.move_cursor(1, 0) }
    if ui.is_pressed(:up) { app.move_cursor(0, -1) }
    if ui.is_pressed(:down) { app.move_cursor(0, 1) }
    if ui.is_pressed(:enter) { app.confirm() }
    if ui.is_pressed(:escape) { app.cancel() }
    if app.mode is :browsing { variable_keys(edit app) }

    ui.with_size((columns, rows) => {
      app.keep_cursor_in_view(columns, rows)
      ui.canvas((edit frame) => draw_sheet(edit frame, app))
    })
  })
}

fn variable_keys(edit app: App) {
  if ui.is_pressed(:char('n')) { app.begin_adding() }
  if ui.is_pressed(:char('a')) { app.begin_drawing() }
  if ui.is_pressed(:char('m')) { app.begin_moving() }
  if ui.is_pressed(:char('d')) or ui.is_pressed(:delete) { app.delete() }
}

fn browsing_keys(edit app: App) {
  if ui.is_pressed(:char('u')) { app.undo() }
  if ui.is_pressed(:char('r')) { app.redo() }
  if ui.is_pressed(:char('q')) { ui.quit() }
}

fn draw_sheet(edit frame: Frame, app: App) {
  (study, layout) = (app.study.value, app.layout.value)
  drawing.draw_spots(edit frame, app.origin, layout)
  drawing.draw_wires(edit frame, app.origin, layout, drawing.inks(study, [], :plain))
  drawing.draw_labels(edit frame, app.origin, study, layout, app.selected())
  drawing.draw_hidden_count(edit frame, app.origin, layout)

  middle = layout.middle(app.cursor)
  (column, row) = (middle.x - app.origin.x, middle.y - app.origin.y)
  if app.selected() is none { frame.put(column - 1, row, " + ", Style { reverse: true }) }
}

// The footer's height is fixed, so that the sheet doesn't jump when a notice appears.
fn footer(app: App) {
  ui.column(height: :fixed(2), () => {
    if app.notice is some(notice) and app.mode is not :naming(_) {
      return ui.text(notice.text, style: if notice.is_problem { problem_style } else { Style {} })
    }

    match app.mode {
      :drawing(from) => {
        ui.label("Drawing an arrow from {app.study.name(from)}. Move to what it causes.")
        key_hints([("Enter", "draw it, or erase one that's there"), ("Esc", "cancel")])
      }
      :moving(id) => {
        ui.label("Moving {app.study.name(id)}. Choose its new spot.")
        key_hints([("Enter", "put it here"), ("Esc", "cancel")])
      }
      else => {
        key_hints(if app.selected() is none { spot_hints } else { variable_hints })
        key_hints(general_hints)
      }
    }
  })
}

const problem_style = Style { color: :red, bold: true }

const spot_hints: List<(Text, Text)> = [("n", "add a variable"), ("←↑↓→", "move the cursor")]
const variable_hints: List<(Text, Text)> = [("a", "arrow"), ("m", "move"), ("d", "delete")]
const general_hints: List<(Text, Text)> = [("u", "undo"), ("r", "redo"), ("q", "quit")]

fn key_hints(hints: [(Text, Text)]) {
  runs = hints.flat_map(((key, action)) => [
    Run { text: key, style: Style { bold: true } },
    Run { text: " {action}  ", style: Style { dim: true } },
  ])
  ui.styled_text(runs, wraps: false)
}

fn naming_dialog(edit app: App, is_new: Bool) {
  ui.dialog("naming", if is_new { "New variable" } else { "Rename" }, () => {
    if ui.text_input("name", edit app.typed_name, placeholder: "Its name") { app.confirm() }
    if ui.is_pressed(:escape) { app.cancel() }
    if app.notice is some(notice) { ui.text(notice.text, style: problem_style) }
    key_hints([("Enter", "keep it"), ("Esc", "cancel")])
  })
}
