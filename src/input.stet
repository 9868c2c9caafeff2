// A field of one row. It takes the same keys as `ui.text_input`, but it has `…` at each end where
// some of its text is hidden.
import extra/term_ui as ui
import extra/tui { Editor, Event, Frame, Style, display_width }

// Returns true when Enter is pressed. `placeholder` shows while there's no text.
pub fn field(name: Str, edit editor: Editor, placeholder: Str = "") -> Bool {
  var is_entered = false
  ui.control(name, width: :fill, has_focus => {
    is_entered = ui.is_pressed(:enter)
    ui.on_event(event => is_for_one_line(event) and editor.handle_event(on_one_line(event)))

    text = editor.text()
    cursor: Size? = if has_focus { display_width(editor.before_cursor) } else { none }
    ui.canvas(height: :fixed(1), (edit frame) => if text.is_empty() {
      draw(edit frame, placeholder, ui.theme().muted, cursor)
    } else {
      draw(edit frame, text, Style {}, cursor)
    })
  })

  is_entered
}

// The editor would take these keys to add a line or go to another, but a dialog needs the arrows.
fn is_for_one_line(event: Event) -> Bool {
  event is not :key(:up | :down | :enter, _) | :key(:char('j' | 'n' | 'p'), :ctrl)
}

// A paste's line breaks become spaces, and any at its end are dropped.
fn on_one_line(event: Event) -> Event {
  :paste(text) = event else return event
  :paste(text.replace("\r\n", "\n").replace("\r", "\n").trim_end_chars("\n").replace("\n", " "))
}

// Shows the start of the text, or scrolls as far as it takes to show the cursor's column.
fn draw(edit frame: Frame, text: Str, style: Style, cursor: Size?) {
  width = display_width(text)
  var hidden = 0
  if cursor is some(column) {
    // The cursor needs a cell at the text's end, or else room for a wide character and the mark.
    hidden = max(min(width + 1, column + 3) - frame.columns, 0)
    frame.cursor = (column - hidden, 0)
  }

  frame.put(-hidden, 0, text, style)
  if hidden > 0 { frame.put(0, 0, "…", style) }
  if width - hidden > frame.columns { frame.put(frame.columns - 1, 0, "…", style) }
}
