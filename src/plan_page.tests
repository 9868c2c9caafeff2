// Opening a repair plan, reading it, and applying or leaving it.
import ./desk { Desk, desk_at_cable, escape, screen_after }
import ./notices { Notice }
import ./samples { cable_in, closets, hospital, relabel, repaired_hospital }

test "f plans for the lit network, or for all of them" {
  var desk = Desk.new(hospital())
  (keys, scope, risks) = each(("2f", "network 20 Imaging", 1), ("f", "every network", 2))
  screen = desk.press(keys)
  expect screen.contains("Repair plan for {scope}") and screen.contains("3 ports to change.")
  expect screen.contains("What would remain, for {scope}:")
  expect screen.contains("Still a risk to devices ({risks})")
  expect screen.contains("y apply") and screen.contains("esc back")
}

test "f says so if there are no networks" {
  expect screen_after("1R1Rf").contains("There are no networks to plan for.")
}

test "y applies a plan as one edit" {
  var desk = Desk.new(hospital())
  repaired = repaired_hospital()
  screen = desk.press("2fy")
  expect screen.contains("3 ports changed.") and desk.app.diagram() == repaired
  expect screen.contains("Nobody is stranded.") and screen.contains("Unprotected (2)")
  expect desk.press("f").contains("No ports to change.")
  desk.press(escape + "u")
  expect desk.app.diagram() == hospital() and desk.app.past.is_empty()
  desk.press("U")
  expect desk.app.diagram() == repaired
}

test "y does nothing if there are no ports to change" {
  var desk = Desk.new(hospital())
  page = desk.press("1f")
  expect desk.press("y") == page and desk.app.revision == 0
  expect desk.press(escape + "u").contains("There's nothing to undo.")
}

test "no other key changes the diagram under a plan, and Esc leaves it as it was" {
  var desk = Desk.new(hospital())
  before = desk.press("2\t")
  page = desk.press("f")
  expect desk.press("xXLDuUR1esdnp?/f\r") == page
  expect desk.press(each(escape, "q")) == before and desk.app.revision == 0
}

test "a cable that's cut is still cut after a plan" {
  cable = cable_in(hospital(), "core-b", 2)
  var desk = desk_at_cable(hospital(), cable)
  expect desk.press("x2").contains("Stranded (2)")
  screen = desk.press("fy")
  expect screen.contains("7 ports changed.") and desk.app.diagram().cables[cable].is_cut
  expect screen.contains("Nobody is stranded.") and screen.contains("Unprotected (3)")
}

test "a long plan scrolls, and protects every closet" {
  var desk = Desk.new(closets(30, 10)), repaired = closets(30, 10)
  for number in 1..=10 {
    relabel(edit repaired, "core-b", number + 1, "10,20")
    relabel(edit repaired, "idf-{number}", 2, "10,20")
  }

  expect desk.press("2").contains("Unprotected (11)")
  top = desk.press("f")
  expect top.contains("20 ports to change.") and top.contains("core-b:2 goes from 10 to 10,20")
  expect not top.contains("Still") and desk.press("\x1b[F").contains("A risk only to switches (0)")
  expect desk.press("y").contains("Unprotected (0)") and desk.app.diagram() == repaired
}

test "a plan keeps its place and its keys, through a dialog and under a notice" {
  var desk = Desk.new(closets(30, 10))
  end = desk.press("2f\x1b[F")
  expect desk.press("w").contains("site-repairs.txt")
  expect desk.press(escape) == end

  desk.app.notice = Notice { text: "Not exported: the disk is full", is_problem: true }
  expect desk.press("").contains("the disk is full") and desk.press("").contains("w write")
}

test "a plan's widest rows show in full at 80 by 24, beside the scroll bar" {
  var diagram = closets(30, 10)
  relabel(edit diagram, "core-b", 2, List.filled_by(40, at => "{101 + at * 2}").join(","))
  var desk = Desk.new(diagram)
  screen = desk.press("2f")
  :reading(page) = desk.app.mode else panic("the plan is open")
  expect page.lines[..20].all(row => screen.contains(row))
  expect page.lines[..20].any(row => row.size == 74)
}
