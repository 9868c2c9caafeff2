import random
import ./desk { Desk, clear }
import ./samples { hospital, relabel, triangle }

const keys = [
  "a",
  "b c",
  "10,20",
  " ",
  "集",
  "e\u{301}",
  "\r",
  "\n",
  "\t",
  "\x1b[Z",
  "\x7f",
  "\x1b[3~",
  "\x1b[A",
  "\x1b[B",
  "\x1b[C",
  "\x1b[D",
  "\x1b[D",
  "\x1b[H",
  "\x1b[F",
  "\x1b[5~",
  "\x1b[6~",
  "\x1b[1;5C",
  "\x1b[1;5D",
  "\x1b[1;3D",
  "\x1b[1;2D",
  "\x1b[13;2u",
  "\x1b[13;3u",
  "\x1b\r",
  "\x1bb",
  "\x1bd",
  "\x1b[200~x\ty\r\nz\n\nw\r\n\n\x1b[201~",
  "\x1b[200~\rv\r\x1b[201~",
  "\x1b[200~\n\x1b[201~",
]

// A dialog with two inputs, and how often Enter has been pressed in them.
data Dialog { session: ui.Session = ui.Session.new((300, 6)), entered: Size = 0 }

fn two_inputs(edit entered: Size, input: fn(Size) -> Bool) {
  ui.dialog(
    "form",
    "Form",
    width: :fixed(300),
    () => for at in 0..2 {
      if input(at) { entered += 1 }
    },
  )
}

test "keys do just what they do in the library's input, which looks the same if all fits" (
  seed: u32,
) {
  var rng = random.new(seed), ours = Dialog {}, theirs = Dialog {}
  var texts: List<Text> = ["start", ""]
  var editors = texts.map(text => Editor.with_text(text, []))
  for _ in 0..30 {
    typed: Text = if rng.below(3) == 0 {
      "{Char(u8(rng.below(32)))}"
    } else {
      keys[rng.below(keys.size)]
    }

    ours.session.send_keys(typed)
    theirs.session.send_keys(typed)
    shown = ours.session.render((edit provider) => with ui.View = edit provider {
      two_inputs(edit ours.entered, at => field("{at}", edit editors[at], "dim"))
    })

    expected = theirs.session.render((edit provider) => with ui.View = edit provider {
      two_inputs(edit theirs.entered, at => ui.text_input("{at}", edit texts[at], "dim"))
    })

    expect editors.map(editor => editor.text()) == texts and ours.entered == theirs.entered
    expect shown.runs() == expected.runs() and shown.cursor == expected.cursor
  }
}

// Returns what the screen shows after a title, in a dialog.
fn field_text(screen: Str, title: Str) -> Text {
  rest = screen.cut_text(title).1 else panic("the screen has no {title}")
  rest.cut_text("│").0.trim()
}

test "a cable's form marks where it hides some of a long list" {
  list = "10,20,30,40,50,60,70,80,90,100,110,120,130,140,150,160"
  var desk = Desk.new(hospital())
  desk.press("l\t\t\te{clear}{list}\t{clear}\r")
  (start, end) =
    ("10,20,30,40,50,60,70,80,90,100,110,120,13…", "…,60,70,80,90,100,110,120,130,140,150,160")

  screen = desk.press("e")
  expect field_text(screen, "Networks at core-a") == end
  expect field_text(screen, "Networks at wards") == start

  after_tab = desk.press("\t")
  expect field_text(after_tab, "Networks at core-a") == start
  expect field_text(after_tab, "Networks at wards") == end

  desk.press("\r")
  expect desk.cable(2) == "3 [{list}] riser A/1 [{list}] uplink 1G"
}

// What's shown is all of the text, or a part with a mark at just the ends where some is hidden.
fn expect_marked(shown: Str, text: Str) {
  part = shown.trim_prefix("…").trim_suffix("…").trim()
  expect text.contains(part) and not part.is_empty()
  expect shown.starts_with("…") != text.starts_with(part)
  expect shown.ends_with("…") != text.ends_with(part)
}

// Returns a text in which no part is repeated, and that may have wide characters and accents.
fn long_text(edit rng: random.Rng) -> Text {
  separator = [",", "集", "e\u{301}"][rng.below(3)]
  List.filled_by(1 + rng.below(30), at => "{100 + at}").join(separator)
}

test "every field shows all its text or marks what's hidden, wherever the cursor is" (seed: u32) {
  var rng = random.new(seed), desk = Desk.new(triangle(), (45 + rng.below(40), 24))
  desk.press(each("e", "je", "jls", "jld", "clc", "\te", "n", "1N"))
  some(:filling(form)) = copy desk.app.dialog else panic("the form is open")
  texts = form.fields.map(_ => long_text(edit rng))
  for text in texts { desk.press("{clear}{text}\t") }
  for _ in form.fields {
    screen = desk.press("\x1b[D".repeat(rng.below(60)))
    rows = screen.cut_text(" {form.title} ").1 else panic("the form has a title")
    for at, field in form.fields {
      expect_marked(field_text(rows, "  {field.title}  "), texts[at])
    }

    desk.press("\t")
  }
}

test "so does the dim text in a blank field" {
  list = List.filled_by(30, at => "{101 + at * 2}").join(",")
  var diagram = triangle()
  relabel(edit diagram, "core", 1, list)
  var desk = Desk.new(diagram)
  expect_marked(field_text(desk.press("\te{clear}{each("", "\t")}"), "Networks at core"), list)
}

test "so does the answer to a question" (seed: u32) {
  var rng = random.new(seed), desk = Desk.new(triangle())
  (key, title) = each(("/", "Find"), ("w", "Export"))
  text = long_text(edit rng)
  screen = desk.press("{key}{clear}{text}" + "\x1b[D".repeat(rng.below(60)))
  below_title = screen.cut_text("╭ {title} ").1 else panic("the question has a title")
  expect_marked(field_text(below_title.lines()[1], "│  "), text)
}
