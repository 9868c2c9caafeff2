// Edits that need no form, and undoing any edit.
import random
import ./desk { Desk, escape, screen_after, single_spaced }
import ./file_format
import ./samples { hospital, triangle }
import ./scene

test "a cut can be mended, alone or with the rest" {
  var desk = Desk.new(triangle())
  desk.press(each("\txx", "\tx\txX"))
  expect desk.app.diagram() == triangle()
}

test "Delete removes the selected cable, or the node and its cables" {
  var desk = Desk.new(triangle())
  desk.press("\t\x1b[3~")
  expect desk.app.diagram().cables.size == 3 and desk.app.diagram().nodes.size == 4
  desk.press("D")
  expect desk.app.diagram().cables.size == 1 and desk.app.diagram().nodes.size == 3
  expect desk.press("lD").contains("core is the source of network 10.")
}

test "undo goes back to where the change was, and a new change ends redo" {
  var desk = Desk.new(triangle())
  removed = desk.press("D ")
  expect desk.press("jju") == screen_after("")
  expect desk.press("u").contains("There's nothing to undo.")
  expect desk.press("llU") == removed
  expect desk.press("u\txU").contains("There's nothing to redo.")
}

test "undoing a new network puts out its light, and a redo doesn't light it again" {
  var desk = Desk.new(hospital())
  expect desk.press("n40\r").contains("Network 40, from nurse-desk")
  undone = desk.press("u")
  expect undone.contains("All links") and not undone.contains("40")
  redone = single_spaced(desk.press("U"))
  expect redone.contains("All links") and redone.contains("4 40 2 !")
}

// Runs of keys that often do something, in any mode.
const phrases = [
  "h", "j", "k", "l", "\t", "\t", "\r", "\x1b", "s\r", "d\r", "cl\r\r", "cj\r10\t20\r", "ck\r\r",
  "mj\r", "x", "\tx", "X", "D", "\tD", "u", "U", "1", "2", "0", "]", "n30\r", "N5\r", "R", "e\t1\r",
  "/e\r", "p", "f", "fy", "L", "\tL",
]

test "any keys leave a true picture of a diagram that can be saved, and undone" (seed: u32) {
  var desk = Desk.new(triangle(), (50, 16)), rng = random.new(seed)
  for _ in 0..25 {
    (before, revision) = (copy desk.app.diagram(), desk.app.revision)
    desk.press(phrases[rng.below(phrases.size)])
    is_covered = desk.app.mode is not :browsing or desk.app.dialog is not none
    if rng.below(2) == 0 and is_covered { desk.press(escape) }

    (shown, fresh) = (desk.scene(), scene.Scene.new(desk.app.diagram(), desk.app.board.lit()))
    expect shown.diagram.value == desk.app.diagram() and shown.lit == desk.app.board.lit()
    expect shown.survey == fresh.survey and shown.routes == fresh.routes

    // Or main wouldn't save it.
    expect shown.diagram.value == before or desk.app.revision > revision
    expect file_format.decode(file_format.encode(shown.diagram)) == shown.diagram.value
    if desk.app.cable is some(cable) {
      expect desk.app.node() is some(node) and shown.diagram.cables[cable].touches(node)
    }
  }

  while not desk.app.past.is_empty() { desk.app.undo() }
  expect desk.app.diagram() == triangle()
}
