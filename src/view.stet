// What the screen shows, and what each key does.
import extra/term_ui as ui
import extra/tui { Frame, Style }
import ./app { App }
import ./dialogs
import ./drawing
import ./findings { Space }
import ./fitting { excerpt, row_count }
import ./help
import ./hints { key_hints }
import ./naming
import ./styles { caution_style, problem_style }

// From this many columns on, the findings go beside the sheet and not below it.
const wide_screen = 130

const tangle_warning =
  "Some arrows run together on the sheet. Try moving the variables further apart."

// This runs again after every key, so it changes the study only inside a handler.
pub fn show(edit app: App) {
  // A notice stays until the next key. The sheet keeps the focus until an arrow or a move is done.
  // The box for a name intercepts its own keys, and a second interceptor would cost another pass.
  if app.mode is not :naming(_) {
    ui.intercept_keys(event => {
      app.notice = none
      event is :key(:tab, _) and app.mode is :drawing(_) | :moving(_)
    })
  }

  ui.with_size((columns, _) => {
    sheet_and_findings(edit app)
    if app.layout.is_tangled { ui.text(tangle_warning, style: caution_style) }
    if app.save_problem is some(problem) { ui.text("Not saved: {problem}", style: problem_style) }
    footer(app, columns)
  })

  match app.mode {
    :browsing => browsing_keys(edit app)
    :drawing(_) | :moving(_) => {}
    :naming(renamed) => naming.dialog(edit app, renamed is none)
    :choosing => dialogs.suggestions(edit app)
    :reading => dialogs.reading(edit app)
    :helping => if help.dialog() { app.cancel() }
  }
}

fn sheet_and_findings(edit app: App) {
  ui.with_size((columns, rows) => if columns >= wide_screen {
    ui.row(height: :fill, () => {
      sheet(edit app)
      findings.show(edit app, Space { place: :beside_sheet, columns, rows })
    })
  } else {
    sheet(edit app)
    findings.show(edit app, Space { place: :below_sheet, columns, rows })
  })
}

fn sheet(edit app: App) {
  ui.control("sheet", width: :fill, height: :fill, has_focus => {
    if ui.is_pressed(:left) { app.move_cursor(-1, 0) }
    if ui.is_pressed(:right) { app.move_cursor(1, 0) }
    if ui.is_pressed(:up) { app.move_cursor(0, -1) }
    if ui.is_pressed(:down) { app.move_cursor(0, 1) }
    if ui.is_pressed(:enter) { app.confirm() }
    if ui.is_pressed(:escape) { app.cancel() }
    if app.mode is :browsing { variable_keys(edit app) }

    ui.with_size((columns, rows) => {
      app.keep_cursor_in_view(columns, rows)
      ui.canvas((edit frame) => draw_sheet(edit frame, app, has_focus))
    })
  })
}

fn variable_keys(edit app: App) {
  if ui.is_pressed(:char('n')) { app.begin_adding() }
  if ui.is_pressed(:char('a')) { app.begin_drawing() }
  if ui.is_pressed(:char('m')) { app.begin_moving() }
  if ui.is_pressed(:char('c')) { app.choose_cause() }
  if ui.is_pressed(:char('o')) { app.choose_outcome() }
  if ui.is_pressed(:char('h')) { app.toggle_status(:held) }
  if ui.is_pressed(:char('x')) { app.toggle_status(:unmeasured) }
  if ui.is_pressed(:char('i')) { app.toggle_status(:selected) }
  if ui.is_pressed(:char('d')) or ui.is_pressed(:delete) { app.delete() }
}

fn browsing_keys(edit app: App) {
  if ui.is_pressed(:char('s')) { app.begin_choosing() }
  if ui.is_pressed(:char('?')) { app.begin_helping() }
  if ui.is_pressed(:char('u')) { app.undo() }
  if ui.is_pressed(:char('r')) { app.redo() }
  if ui.is_pressed(:char('q')) { ui.quit() }
}

// While the list of paths has the focus, only its highlighted path is colored.
fn draw_sheet(edit frame: Frame, app: App, has_focus: Bool) {
  (study, layout) = (app.study.value, app.layout.value)
  trails = if app.analysis.value is some(found) { found.listing.trails[..] } else { [] }
  inks = if not has_focus
      and app.mode is :browsing | :reading
      and trails.get(app.highlighted_path) is some(trail) {
    drawing.inks(study, [trail], :faint)
  } else {
    drawing.inks(study, trails, :plain)
  }

  drawing.draw_spots(edit frame, app.origin, layout)
  drawing.draw_wires(edit frame, app.origin, layout, inks)
  drawing.draw_labels(
    edit frame,
    app.origin,
    study,
    layout,
    if has_focus { app.variable_at_cursor() } else { none },
  )
  drawing.draw_hidden_count(edit frame, app.origin, layout)

  middle = layout.middle(app.cursor)
  (column, row) = (middle.x - app.origin.x, middle.y - app.origin.y)
  if has_focus and app.variable_at_cursor() is none {
    frame.put(column - 1, row, " + ", Style { reverse: true })
  }
}

const footer_rows = 2
const max_message_rows = 5

// The footer keeps its height unless a message needs more, so that the sheet seldom jumps.
fn footer(app: App, columns: Size) {
  if app.notice is some(notice) and app.mode is not :naming(_) {
    style = if notice.is_problem { problem_style } else { Style {} }
    return message(app, notice.text, style, columns, footer_rows)
  }

  match app.mode {
    :drawing(from) => {
      text = "Drawing an arrow from {app.study.name(from)}. Move to what it causes."
      message(app, text, Style {}, columns, 1)
      key_hints([("Enter", "draw it, or erase one that's there"), ("Esc", "cancel")])
    }
    :moving(id) => {
      message(app, "Moving {app.study.name(id)}. Choose its new spot.", Style {}, columns, 1)
      key_hints([("Enter", "put it here"), ("Esc", "cancel")])
    }
    else => if ui.has_focus("paths") {
      key_hints(path_hints)
      key_hints(general_hints)
    } else if app.variable_at_cursor() is none {
      key_hints(spot_hints)
      key_hints(general_hints)
    } else {
      key_hints(variable_hints)
      key_hints(more_variable_hints + general_hints)
    }
  }
}

fn message(app: App, text: Str, style: Style, columns: Size, min_rows: Size) {
  shown = excerpt(app.study.value, text, columns, max_message_rows)
  ui.column(
    height: :fixed(max(row_count(shown, columns), min_rows)),
    () => ui.text(shown, style: style),
  )
}

const spot_hints: List<(Text, Text)> = [("n", "add a variable"), ("←↑↓→", "move the cursor")]

const variable_hints: List<(Text, Text)> = [
  ("a", "arrow"),
  ("c", "cause"),
  ("o", "outcome"),
  ("h", "hold fixed"),
  ("x", "unmeasured"),
  ("i", "selected on"),
  ("m", "move"),
]

// These don't fit on the first row of a screen that's 80 columns wide.
const more_variable_hints: List<(Text, Text)> = [("d", "delete")]

const path_hints: List<(Text, Text)> = [
  ("↑↓", "choose a path"),
  ("Enter", "read it in full"),
  ("Esc", "back to the sheet"),
]

const general_hints: List<(Text, Text)> = [
  ("Tab", "paths"),
  ("s", "suggestions"),
  ("e", "export"),
  ("u", "undo"),
  ("r", "redo"),
  ("?", "help"),
  ("q", "quit"),
]
