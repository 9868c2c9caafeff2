// How the screen is put together, and what each key does.
import extra/term_ui as ui
import extra/tui { Key, Style }
import ./app { App, Notice }
import ./drawing
import ./panels
import ./routes { Direction }

// This runs again after every key, so it changes the state only inside a handler.
pub fn show(edit app: App, file_name: Str) {
  ui.intercept_keys(_ => {
    app.notice = none
    false
  })

  panels.title_bar(app, file_name)
  if app.save_problem is some(problem) { ui.text("Not saved: {problem}", style: drawing.alarm) }
  ui.with_size((columns, _) => ui.row(height: :fill, () => {
    ui.with_size((width, height) => {
      app.keep_cursor_in_view(width, height)
      ui.canvas((edit frame) => panels.sheet(edit frame, app))
    })

    ui.separator()
    panels.side_panel(app, (columns / 3).clamp(20, 40))
  }))

  ui.separator()
  panels.inspector(app)
  status_line(app)

  browse(edit app) catch refusal {
    app.notice = Notice { text: refusal.message, is_problem: true }
  }
}

fn status_line(app: App) {
  notice = app.notice else return ui.key_help()
  style = if notice.is_problem { drawing.alarm } else { Style { bold: true } }
  ui.column(height: :at_most(3), () => ui.text(notice.text, style: style))
}

fn is_typed(char: Char, help: Str = "") -> Bool { ui.is_pressed(:char(char), help: help) }

table keys_for(direction: Direction) -> (Key, Char) {
  :up    => (:up, 'k')
  :right => (:right, 'l')
  :down  => (:down, 'j')
  :left  => (:left, 'h')
}

fn move_cursor(edit app: App) {
  for direction in Direction.all {
    (arrow, letter) = keys_for(direction)
    if ui.is_pressed(arrow) or is_typed(letter) { app.step(direction) }
  }
}

fn browse(edit app: App) {
  move_cursor(edit app)
  if ui.is_pressed(:tab, help: if app.node() is none { "" } else { "cables" }) {
    app.select_cable(1)
  }

  if ui.is_pressed(:tab, mods: :shift) { app.select_cable(-1) }
  if ui.is_pressed(:escape) { app.cable = none }

  if is_typed('x', if app.cable is none { "" } else { "cut/mend" }) { app.toggle_cut() }
  if is_typed('X', if app.diagram().cables.any(cable => cable.is_cut) { "mend all" } else { "" }) {
    app.mend_all()
  }

  if ui.is_pressed(:delete) or is_typed('D') { app.remove() }
  if is_typed('u') { app.undo() }
  if is_typed('U') { app.redo() }

  if is_typed(']', "light") { app.light_next(1) }
  if is_typed('[') { app.light_next(-1) }
  if is_typed('0') { app.light(none) }
  for position, digit in "123456789".char_list() {
    if is_typed(digit) { app.light(position) }
  }

  if is_typed('q', "quit") { ui.quit() }
}
