// Runs the view with no terminal, for tests.
import extra/term_ui as ui
import ./app { App }
import ./diagram { Diagram }
import ./samples { triangle }
import ./scene { Scene }
import ./view

pub const back_tab = "\x1b[Z"
pub const escape = "\x1b"
pub const clear = "\x15"

pub data Desk { app: App, session: ui.Session }

pub fn Desk.new(diagram: Diagram, size: (Int, Int) = (80, 24)) -> Desk {
  Desk { app: App.new(diagram), session: ui.Session.new(size) }
}

// Types the keys, and returns the text on the screen.
pub fn Desk.press(edit self, keys: Str) -> ignorable Text {
  @session.send_keys(keys, uses_alt: false)
  frame = @session.render((edit provider) => with ui.View = edit provider {
    view.show(edit @app, "site.json")
    if @app.is_busy() { @app = @app.after_work().0 }
  })

  frame.text()
}

pub fn Desk.scene(self) -> Frozen<Scene> {
  @app.board.scene() else panic("each press finishes its work")
}

pub fn screen_after(keys: Str) -> Text {
  var desk = Desk.new(triangle())
  desk.press(keys)
}

// Opens a diagram on a screen that has room for every finding, with one of its cables selected.
pub fn desk_at_cable(diagram: Diagram, cable: Size) -> Desk {
  var desk = Desk.new(diagram, (120, 80))
  (desk.app.cursor, desk.app.cable) = (diagram.nodes[diagram.cables[cable].a.node].spot, cable)
  desk
}

pub fn desk_with_switches(one: Str, other: Str) -> Desk {
  var desk = Desk.new(Diagram.new())
  desk.press("s{one}\rls{other}\r")
  desk
}

// Returns both ends of a cable, and its speed.
pub fn Desk.cable(self, at: Size) -> Text {
  cable = @app.diagram().cables[at]
  [cable.a, cable.b].map(end => "{end.number} [{end.allows}] {end.label}").join("/")
    + " {cable.speed.label}"
}

// Puts the rows on one line, so that it doesn't matter where they wrap.
pub fn single_spaced(screen: Str) -> Text { screen.words().list().join(" ") }
