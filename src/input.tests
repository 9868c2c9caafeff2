import random

const keys = [
  "a",
  "b c",
  "10,20",
  " ",
  "集",
  "e\u{301}",
  "\r",
  "\n",
  "\t",
  "\x1b[Z",
  "\x7f",
  "\x1b[3~",
  "\x1b[A",
  "\x1b[B",
  "\x1b[C",
  "\x1b[D",
  "\x1b[D",
  "\x1b[H",
  "\x1b[F",
  "\x1b[5~",
  "\x1b[6~",
  "\x1b[1;5C",
  "\x1b[1;5D",
  "\x1b[1;3D",
  "\x1b[1;2D",
  "\x1b[13;2u",
  "\x1b[13;3u",
  "\x1b\r",
  "\x1bb",
  "\x1bd",
  "\x1b[200~x\ty\r\nz\n\nw\r\n\n\x1b[201~",
  "\x1b[200~\rv\r\x1b[201~",
  "\x1b[200~\n\x1b[201~",
]

// A dialog with two inputs, and how often Enter has been pressed in them.
data Dialog { session: ui.Session = ui.Session.new((300, 6)), entered: Size = 0 }

fn two_inputs(edit entered: Size, input: fn(Size) -> Bool) {
  ui.dialog(
    "form",
    "Form",
    width: :fixed(300),
    () => for at in 0..2 {
      if input(at) { entered += 1 }
    },
  )
}

test "keys do just what they do in the library's input, which looks the same if all fits" (
  seed: u32,
) {
  var rng = random.new(seed), ours = Dialog {}, theirs = Dialog {}
  var texts: List<Text> = ["start", ""]
  var editors = texts.map(text => Editor.with_text(text, []))
  for _ in 0..30 {
    typed: Text = if rng.below(3) == 0 {
      "{Char(u8(rng.below(32)))}"
    } else {
      keys[rng.below(keys.size)]
    }

    ours.session.send_keys(typed)
    theirs.session.send_keys(typed)
    shown = ours.session.render((edit provider) => with ui.View = edit provider {
      two_inputs(edit ours.entered, at => field("{at}", edit editors[at], "dim"))
    })

    expected = theirs.session.render((edit provider) => with ui.View = edit provider {
      two_inputs(edit theirs.entered, at => ui.text_input("{at}", edit texts[at], "dim"))
    })

    expect editors.map(editor => editor.text()) == texts and ours.entered == theirs.entered
    expect shown.runs() == expected.runs() and shown.cursor == expected.cursor
  }
}
