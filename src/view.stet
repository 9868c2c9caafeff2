// How the screen is put together, and what each key does.
import extra/term_ui as ui
import extra/tui { Editor, Key, Style }
import ./app { App, Dialog, Page }
import ./drawing
import ./forms { Form, filled }
import ./input
import ./notices { Notice }
import ./panels
import ./routes { Direction }
import ./scene { Scene }
import ./tree

const help_text: Str = embed "help.txt"

const max_notice_rows = 3

// "Not saved" names the file, whose path may be long. In a window of 24 rows, it has to leave room
// for the title bar, the side panel's counts, the separator, the inspector and a notice.
const max_problem_rows =
  24 - (1 + panels.side_panel_min_height + 1 + panels.inspector_height + max_notice_rows)

// This runs again after every key, so it changes the state only inside a handler.
pub fn show(edit app: App, file_name: Str) {
  // Nothing is saved, and no signal is seen, while this runs. So it leaves all long work to main.
  // That work always chooses the links or draws the cables, and one cut's forecast is quick.
  claim never uses tree.elect except [Scene.if_cut]
  claim never uses routes.route_cables

  ui.intercept_keys(_ => {
    app.notice = none
    false
  })

  if edit app.mode is :reading(page) {
    page_view(edit page, app.notice)
  } else if app.board.scene() is some(scene) {  // It's only left undone if the program is stopping.
    drawing_view(edit app, scene, file_name)
  }

  handle_keys(edit app, file_name) catch refusal {
    app.notice = Notice { text: refusal.message, is_problem: true }
  }
}

fn drawing_view(edit app: App, scene: Scene, file_name: Str) {
  panels.title_bar(scene, file_name)
  if app.save_problem is some(problem) {
    ui.column(height: :at_most(max_problem_rows), () => {
      ui.text("Not saved: {problem}", style: drawing.alarm)
    })
  }

  ui.with_size((columns, rows) => ui.row(height: :fill, () => {
    ui.with_size((width, height) => {
      app.keep_cursor_in_view(width, height)
      ui.canvas((edit frame) => panels.sheet(edit frame, app, scene))
    })

    ui.separator()
    panels.side_panel(app, scene, (columns / 3).clamp(20, 40), rows)
  }))

  ui.separator()
  panels.inspector(app, scene)
  status_line(app)
}

fn handle_keys(edit app: App, file_name: Str) {
  if copy app.dialog is some(dialog) { return dialog_view(edit app, dialog) }
  match copy app.mode {
    :browsing => browse(edit app, file_name)
    :moving(node) => if choose_spot(edit app, 'm', "put it here") { app.finish_move(node) }
    :wiring(from) => if choose_spot(edit app, 'c', "plug it in") { app.finish_cable(from) }
    :reading(page) => read_page(edit app, page, file_name)
  }
}

const export_hint = "A file in the working folder. Esc cancels."

fn dialog_view(edit app: App, take dialog: Dialog) {
  match take dialog {
    :filling(form) => form_dialog(edit app, form)
    :finding(typed) => match ask("Find", "Part of a name. Esc cancels.", typed) {
      :typing(edited) => app.dialog = :finding(edited)
      :entered(text) => app.find(text)
      :canceled => app.dialog = none
    }
    :naming_export(typed) => match ask("Export", export_hint, typed) {
      :typing(edited) => app.dialog = :naming_export(edited)
      :entered(name) => app.begin_export(name, may_replace: false)
      :canceled => app.dialog = none
    }
    :confirming_export(name) => confirm_export(edit app, name)
  }
}

fn confirm_export(edit app: App, name: Str) {
  ui.dialog("replace", "Export", () => ui.column(padding: (1, 0), () => {
    ui.text("There's already a file {name}. Replace it?")
    if is_typed('y', "replace") { app.begin_export(name, may_replace: true) }
    if is_typed('n', "keep") or ui.is_pressed(:escape) { app.dialog = :naming_export(filled(name)) }
    ui.key_help()
  }))
}

type Reply = typing(Editor) | entered(Text) | canceled

// Shows a dialog that asks for one line.
fn ask(title: Str, hint: Str, take typed: Editor) -> Reply {
  var is_entered = false, is_canceled = false
  ui.dialog(title, title, () => ui.column(padding: (1, 0), () => {
    is_entered = input.field("answer", edit typed)
    is_canceled = ui.is_pressed(:escape)
    ui.text(hint, style: Style { dim: true })
  }))

  if is_canceled { :canceled } else if is_entered { :entered(typed.text()) } else { :typing(typed) }
}

fn page_view(edit page: Page, notice: Notice?) {
  ui.panel(page.title, height: :fill, padding: (1, 0), () => {
    ui.scroll_list(
      "page",
      page.lines.size,
      at => ui.label(page.lines[at], first_column: page.first_column),
    )
  })

  if ui.is_pressed(:right) { page.first_column += 8 }
  if ui.is_pressed(:left) { page.first_column = max(page.first_column - 8, 0) }

  if notice is some(shown) { notice_rows(shown) }
  plan_keys = help_if(page.proposal is not none, "y apply  w write to a file  ")
  ui.label("{plan_keys}arrows scroll  esc back", style: Style { dim: true })
}

fn read_page(edit app: App, page: Page, file_name: Str) {
  if page.proposal is some(proposal) {
    if is_typed('y') { app.apply_plan(proposal) }
    if is_typed('w') {
      app.dialog = :naming_export(filled("{stem(file_name)}-repairs.txt"))
    }
  }

  if ui.is_pressed(:escape) or is_typed('q') { app.mode = :browsing }
}

fn status_line(app: App) {
  if app.notice is some(notice) { notice_rows(notice) } else { ui.key_help() }
}

fn notice_rows(notice: Notice) {
  style = if notice.is_problem { drawing.alarm } else { Style { bold: true } }
  ui.column(height: :at_most(max_notice_rows), () => ui.text(notice.text, style: style))
}

fn is_typed(char: Char, help: Str = "") -> Bool { ui.is_pressed(:char(char), help: help) }

table keys_for(direction: Direction) -> (Key, Char) {
  :up    => (:up, 'k')
  :right => (:right, 'l')
  :down  => (:down, 'j')
  :left  => (:left, 'h')
}

fn move_cursor(edit app: App) {
  for direction in Direction.all {
    (arrow, letter) = keys_for(direction)
    if ui.is_pressed(arrow) or is_typed(letter) { app.step(direction) }
  }
}

// Returns true at Enter, or at the letter that began the choice.
fn choose_spot(edit app: App, letter: Char, help: Str) -> Bool {
  move_cursor(edit app)
  is_chosen = ui.is_pressed(:enter, help: help) or is_typed(letter)
  if ui.is_pressed(:escape, help: "cancel") { app.mode = :browsing }
  is_chosen
}

const max_title_width = 30

fn form_dialog(edit app: App, take form: Form) {
  title_width =
    form.fields.map(field => tui.display_width(field.title)).max() else panic("a form has fields")
  var is_submitted = false, is_canceled = false
  ui.dialog("form", copy form.title, width: :fixed(68), () => ui.column(padding: (1, 0), () => {
    for at in 0..form.fields.size {
      ui.row(gap: 2, () => {
        edit field = form.fields[at]
        has_focus = ui.has_focus("field {at}")
        ui.label(
          field.title,
          style: Style { bold: has_focus, color: if has_focus { :cyan } else { :usual } },
          width: :fixed(min(title_width, max_title_width)),
        )
        if input.field("field {at}", edit field.value, placeholder: field.default) {
          is_submitted = true
        }
      })
    }

    ui.label("")

    // Two titles that are cut short may look alike, so the one with the focus is repeated whole.
    for at, field in form.fields {
      if title_width > max_title_width and ui.has_focus("field {at}") {
        ui.text(field.title, style: Style { color: :cyan })
      }
    }

    if not form.problem.is_empty() { ui.text(form.problem, style: drawing.alarm) }
    if not form.hint.is_empty() { ui.text(form.hint, style: Style { dim: true }) }
    ui.label("enter accept  tab next field  ctrl+u clear  esc cancel", style: Style { dim: true })
    is_canceled = ui.is_pressed(:escape)
  }))

  if is_submitted { return app.submit(form) }
  app.dialog = if is_canceled { none } else { :filling(form) }
}

// Returns a key's help if the key would do something now.
fn help_if(applies: Bool, help: Str) -> Str {
  if applies { help } else { "" }
}

fn browse(edit app: App, file_name: Str) {
  (is_on_node, is_on_cable) = (app.node() is not none, app.cable is not none)
  move_cursor(edit app)
  if is_typed('s', help_if(not is_on_node, "switch")) { app.begin_node(is_switch: true) }
  if is_typed('d', help_if(not is_on_node, "device")) { app.begin_node(is_switch: false) }
  if is_typed('c', help_if(is_on_node and not is_on_cable, "connect")) { app.begin_cable() }
  if is_typed('e', help_if(is_on_node, "edit")) or ui.is_pressed(:enter) { app.begin_edit() }
  if is_typed('m', help_if(is_on_node and not is_on_cable, "move")) { app.begin_move() }
  if ui.is_pressed(:tab, help: help_if(is_on_node, "cables")) { app.select_cable(1) }

  if ui.is_pressed(:tab, mods: :shift) { app.select_cable(-1) }
  if ui.is_pressed(:escape) { app.cable = none }

  if is_typed('x', help_if(is_on_cable, "cut/mend")) { app.toggle_cut() }
  if is_typed('X', help_if(is_on_cable, "mend all")) { app.mend_all() }
  if is_typed('L') { app.toggle_lock() }
  if ui.is_pressed(:delete) or is_typed('D') { app.remove() }
  if is_typed('u') { app.undo() }
  if is_typed('U') { app.redo() }

  if is_typed('n', help_if(is_on_node and not is_on_cable, "network")) { app.begin_network() }
  if is_typed('N') { app.begin_network_edit() }
  if is_typed('R') { app.remove_network() }
  if is_typed(']', help_if(not app.diagram().networks.is_empty(), "light")) { app.light_next(1) }
  if is_typed('[') { app.light_next(-1) }
  if is_typed('0') { app.light(none) }
  for position, digit in "123456789".char_list() {
    if is_typed(digit) { app.light(position) }
  }

  if is_typed('/') { app.dialog = :finding(filled("")) }
  if is_typed('p', help_if(not is_on_node, "ports")) { app.job = :findings }
  if is_typed('f', help_if(not is_on_node, "repair")) { app.begin_plan() }
  if is_typed('w', help_if(not is_on_node, "export")) {
    app.dialog = :naming_export(filled("{stem(file_name)}.txt"))
  }

  if is_typed('?', "help") { app.open_page("Help", help_text) }
  if is_typed('q', "quit") { ui.quit() }
}

// Returns hospital for plans/hospital.json.
fn stem(file_name: Str) -> Str {
  (whole, after_slash) = file_name.cut_last('/')
  (after_slash else whole).trim_suffix(".json")
}
