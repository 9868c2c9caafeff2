// Locking a cable, and what that does to the screen and to a plan.
import ./desk { Desk, clear, desk_at_cable, desk_with_switches, escape }
import ./diagram { Cable }
import ./report
import ./samples {
  closets, generated, hospital, lock, relabel, repaired_hospital, triangle, with_some_locks,
}

test "L locks or unlocks any cable, as one edit, and says which" {
  var drawn = triangle()
  drawn.set_cut(1, true)
  cable = each(0..drawn.cables.size)
  var desk = desk_at_cable(drawn, cable), locked = copy drawn
  locked.set_locked(cable, true)
  expect desk.press("L").contains("Locked.") and desk.app.diagram() == locked
  expect desk.press("L").contains("Unlocked.") and desk.app.diagram() == drawn
  desk.press("u")
  expect desk.app.diagram() == locked
  desk.press("u")
  expect desk.app.diagram() == drawn and desk.app.past.is_empty()
}

test "L needs a cable" {
  var desk = Desk.new(hospital())
  expect desk.press(each("2L", "2jjjL")).contains("Choose a cable with Tab first.")
  expect desk.press("u").contains("There's nothing to undo.")
  expect desk.press("?\x1b[6~").contains("L                   lock the selected cable")
}

test "a selected cable says that it's locked at 80 by 24, however long its names" {
  name = "x".repeat(each(1, 30, 100))
  var desk = desk_with_switches("{name}a", "{name}b")
  expect not desk.press("chc\r\t").contains("locked")
  desk.press("L")
  desk.app.save_problem = each(none, "the disk is full ".repeat(80))
  expect desk.press(each(" ", "x", "n10\r")).contains(" locked  x")
  expect not desk.press(escape).contains("locked")
}

test "locks change nothing in the results, the drawing, the side panel or the export" (seed: u32) {
  diagram = each(generated(seed))
  var plain = Desk.new(diagram), desk = Desk.new(with_some_locks(diagram, seed))
  expect desk.press("{seed % 3}") == plain.press("{seed % 3}")
  expect desk.scene().survey == plain.scene().survey
  expect report.export(desk.scene()) == report.export(plain.scene())
  expect desk.press("p") == plain.press("p")
}

test "a locked cable can be edited, cut and mended, and stays locked" {
  var locked = triangle()
  locked.set_locked(2, true)
  var desk = desk_at_cable(locked, 2)
  desk.press("e\t,20\rx")
  relabel(edit locked, "west", 2, "10,20")
  expect desk.app.diagram().cables[2] == Cable { ..locked.cables[2], is_cut: true }
  desk.press(each("x", "X"))
  expect desk.app.diagram() == locked
}

test "a locked cable can be removed, and one that's drawn in its place isn't locked" {
  var locked = triangle()
  locked.set_locked(2, true)
  var desk = desk_at_cable(locked, 2)
  desk.press("Dcll\r\r")
  expect desk.app.past.size == 2 and desk.app.diagram().cables.size == 4
  expect not desk.app.diagram().cables.any(cable => cable.is_locked)
}

// Goes to a node by its name, and locks the cable in one of its ports, which are numbered from 1.
fn Desk.lock(edit self, name: Str, port: Size) -> ignorable Text {
  @press("/{name}\r" + "\t".repeat(port) + "L")
}

test "undoing a lock gives the plan its ports back" {
  var desk = Desk.new(hospital())
  unlocked = desk.press("2f")
  desk.press(escape)
  expect desk.lock("wards", 3).contains("Unprotected (3)")
  screen = desk.press("f")
  expect screen.contains("No ports to change.") and screen.contains("Locked cables (1)")
  desk.press(escape)
  expect desk.press("uf") == unlocked and not unlocked.contains("Locked")
}

test "cables are still locked after a plan is applied" {
  var desk = Desk.new(hospital()), repaired = repaired_hospital()
  lock(edit repaired, "core-a", 1)
  lock(edit repaired, "radiology", 4)

  desk.lock("core-a", 1)
  desk.lock("radiology", 4)
  expect desk.press("2fy").contains("3 ports changed.") and desk.app.diagram() == repaired
}

test "a plan uses a locked cable once it has been opened by hand" {
  var desk = Desk.new(hospital())
  desk.lock("wards", 3)
  expect desk.press("2e{clear}20,30\r").contains("locked  wards:3 ↔ radiology:2")
  screen = desk.press("f")
  expect screen.contains("2 ports to change.") and screen.contains("Still stranded (0)")
  expect screen.contains("core-a:3 (riser A) goes") and screen.contains("wards:1 (uplink) goes")
}

test "a plan protects the closets whose spares aren't locked" {
  var desk = Desk.new(closets(30, 10)), repaired = closets(30, 10)
  for number in 1..=3 {
    desk.lock("idf-{number}", 2)
    lock(edit repaired, "idf-{number}", 2)
  }

  for number in 4..=10 {
    relabel(edit repaired, "core-b", number + 1, "10,20")
    relabel(edit repaired, "idf-{number}", 2, "10,20")
  }

  expect desk.press("2f").contains("14 ports to change.")
  expect desk.press("y").contains("Unprotected (4)") and desk.app.diagram() == repaired
}
