import ./desk { Desk, clear, desk_with_switches, escape, screen_after }
import ./routes
import ./samples { hospital, triangle }

test "switches and devices are placed at the cursor, with names of their own" {
  var desk = Desk.new(Diagram.new())
  desk.press("s\rls\rjdq-pump \rlscore\t4096\r")
  expect desk.app.diagram().nodes.map(node => (Text(node.name), node.role, node.spot.column)) == [
    ("switch-1", :switch(32768), 0),
    ("switch-2", :switch(32768), 1),
    ("q-pump", :device, 1),
    ("core", :switch(4096), 2),
  ]
  expect desk.press("s").contains("Move the cursor to an empty spot first.")
}

test "a form that's refused keeps what was typed, and Esc leaves the diagram alone" {
  var desk = Desk.new(triangle())
  expect desk.press("jlswest\r").contains("The name west is taken.")
  expect desk.press("-2\t65536\r").contains("Priority must be a number from 0 to 65535.")
  expect desk.press("").contains("west-2")
  desk.press(escape)
  expect desk.app.diagram() == triangle() and desk.app.mode is :browsing and desk.app.dialog is none
}

test "a new priority chooses other links at once" {
  expect screen_after("e\t{clear}0\r").contains("east  root switch, priority 0")
  expect screen_after("e\t{clear}0\r\t\t").contains("east:2 ↔ west:2  1G  active")
}

test "a node moves to an empty spot, and its cables follow" {
  var desk = Desk.new(triangle())
  expect desk.press("mj\r").contains("pump is already there.")
  desk.press("l\r")
  expect desk.app.diagram().nodes[0].spot == Spot { column: 1, row: 1 }
  expect desk.scene().routes == routes.route_cables(desk.app.diagram())
}

test "a cable is drawn between two nodes, and its ports are labeled" {
  var desk = Desk.new(triangle())
  expect desk.press("cl").contains("A cable from east.")
  desk.press("c20,10\t10\t10g\t24\triser A\t\tuplink\r")
  expect desk.cable(4) == "24 [10,20] riser A/3 [10] uplink 10G"
}

test "a new cable takes the first free ports, and a device's gets the lit network" {
  var desk = Desk.new(triangle())
  desk.press("2\tDcl\r\r")
  expect desk.cable(3) == "1 [all] /1 [all]  1G"
  desk.press("chjc\r")
  expect desk.cable(4) == "3 [20] /2 [20]  1G"
}

test "a cable's form tells apart two switches with long names" {
  var desk = desk_with_switches("hospital-core-switch-1", "hospital-core-switch-2")
  expect desk.press("chc").contains("Networks at hospital-core-switch-2")
  expect desk.press("\t").contains("Networks at hospital-core-switch-1")
}

test "the field that's being typed in shows its whole title, wherever two names differ" {
  (start, end) = ("x".repeat(each(0, 17, 18, 24)), "集".repeat(each(0, 3, 11)))
  var desk = desk_with_switches("{start}a{end}", "{start}b{end}")
  desk.press("chc")
  some(:filling(form)) = copy desk.app.dialog else panic("the form is open")
  for field in form.fields {
    expect desk.press("").contains(field.title)
    desk.press("\t")
  }
}

test "a cable with a mistake isn't drawn" {
  (keys, message) = each(
    ("cc", "A cable joins two different things."),
    ("cjlc", "Put the cursor on a switch or a device first."),
    ("clc10,,20\r", "Networks at east takes all, none, or a list"),
    ("clc\t0\r", "Networks at core takes all, none, or a list"),
    ("clc\t\t2G\r", "Speed must be one of 10M, 100M"),
    ("clc\t\t\t2\r", "Port 2 of east is in use."),
    ("clc\t\t\t4096\r", "Port at east must be a number from 1 to 4095."),
  )
  var desk = Desk.new(triangle())
  expect desk.press(keys).contains(message) and desk.app.diagram() == triangle()
}

test "relabeling a spare's port makes it protection" {
  expect screen_after("2\t\te\t,20\r").contains("east:2 ↔ west:2  1G  idle, would save it")
}

test "editing a cable changes only what's typed" {
  var desk = Desk.new(triangle())
  desk.press("\t\tx")
  before = copy desk.app.diagram()
  desk.press("e\re{clear}\r")
  expect desk.app.diagram() == before and desk.app.past.size == 1
}

test "each cleared field of a cable takes its dim text, and the cable stays locked and cut" {
  var desk = Desk.new(hospital())
  screen = desk.press("/pacs\r\tLxe" + "{clear}\t".repeat(7) + "\r")
  expect screen.contains("locked  core-b:4 ↔ pacs:2  1G  cut")
  expect screen.contains("core-b:4 allows 20.   pacs:2 allows 20.")
}

test "a switch whose fields are cleared keeps its name, and takes the usual priority" {
  var desk = Desk.new(hospital())
  expect desk.press("le{clear}\t{clear}\r").contains("core-a  switch, priority 32768")
  expect desk.press("l").contains("core-b  root switch")
}

test "a new network comes from the node at the cursor, and is lit" {
  expect screen_after("jn15\tPumps\r").contains("Network 15 Pumps, from pump")
  expect screen_after("jln").contains("Put the cursor on the network's source first")
  expect screen_after("n10\r").contains("There's already a network 10.")
  expect screen_after(each("n\r", "n4095\r")).contains("Number must be a number from 1 to 4094.")
  expect screen_after("n5\t\tnorth\r").contains("Source must be the name of a switch or a device.")
}

test "the lit network can be edited or removed" {
  expect screen_after("1N0\tVoice\twest\r").contains("Network 100 Voice, from west")
  expect screen_after(each("N", "R")).contains("Light a network first.")

  var desk = Desk.new(triangle())
  expect desk.press("1R").contains("All links")
  expect desk.app.diagram().networks.map(network => network.id) == [20]
}
