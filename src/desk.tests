// Runs the view with no terminal, for tests.
import extra/term_ui as ui
import ./app { App }
import ./diagram { Diagram }
import ./view

pub data Desk { app: App, session: ui.Session }

pub fn Desk.new(diagram: Diagram, size: (Int, Int) = (80, 24)) -> Desk {
  Desk { app: App.new(diagram), session: ui.Session.new(size) }
}

// Types the keys, and returns the text on the screen.
pub fn Desk.press(edit self, keys: Str) -> ignorable Text {
  @session.send_keys(keys, uses_alt: false)
  frame = @session.render((edit provider) => with ui.View = edit provider {
    view.show(edit @app, "site.json")
    if @app.job is not none { @app = @app.after_job() }
  })

  frame.text()
}
