import random
import ./desk { Desk }
import ./diagram { Cable, Diagram, Network, Node, Spot }
import ./file_format
import ./model
import ./report
import ./samples {
  add_switch, cable_in, closets, generated, hospital, index_of, join, lock, name_list, patched_site,
  ports_of, positions, relabel, scanner_site, triangle, with_some_locks,
}
import ./scene

const back_tab = "\x1b[Z"
const escape = "\x1b"

fn screen_after(keys: Str) -> Text {
  var desk = Desk.new(triangle())
  desk.press(keys)
}

test "the inspector describes what's at the cursor" {
  expect screen_after("").contains("east  switch, priority 32768")
  expect screen_after("\x1b[C").contains("core  root switch, priority 4096")
  expect screen_after("hkj").contains("Ports: 1 → east [10,20]")
  expect screen_after("jl").contains("An empty spot, at column 2 and row 2.")
}

test "Tab goes through a node's cables, and back to the node" {
  expect screen_after("\t").contains("core:1 ↔ east:1  1G  active")
  expect screen_after("\t\t").contains("east:2 allows 10,20.   west:2 allows 10.")
  expect screen_after(back_tab).contains("east:3 ↔ pump:1")
  expect screen_after(each("\t\t\t\t", "\t" + escape)) == screen_after("")
  expect screen_after("jl\t").contains("Put the cursor on a switch or a device first.")
}

test "a digit or a bracket lights one network" {
  expect screen_after(each("1", "]", "[[")).contains("Network 10, from core")
  expect screen_after(each("10", "]]]", "3 ")) == screen_after("")
  expect screen_after("3").contains("The list has no network at 3.")
}

test "a lit network shows which spare would save it" {
  expect screen_after("1").contains("Would save it (1)")
  expect screen_after("1\t").contains("If cut, saved by east:2 ↔ west:2.")
  expect screen_after("1\t\t").contains("Protects core:1 ↔ east:1, core:2 ↔ west:1.")
}

test "a spare that lacks the lit network isn't shown as protection" {
  expect screen_after("2").contains("Unprotected (2)")
    and screen_after("2").contains("Would save it (0)")
  expect not screen_after("2").contains("would save it")
  expect screen_after("2\t").contains("If cut, strands east, pump.")
  expect screen_after("2\t\t").contains("It isn't counted as protection for network 20.")
}

test "a partial backup says so when it's selected, and isn't counted as protection" {
  var desk = Desk.new(scanner_site())
  screen = desk.press("1\t\t")
  expect screen.contains("core:2 ↔ b:3") and screen.contains("partial backup")
  expect screen.contains("Unprotected (3)") and screen.contains("Would save it (0)")
  expect not desk.press(each("\t", "0")).contains("partial backup")
}

test "a spare that would reach more can be a partial backup too" {
  var diagram = scanner_site()
  add_switch(edit diagram, "d")
  join(edit diagram, "a", "d", "10", "10", :gigabit_10)
  join(edit diagram, "d", "b", speed: :gigabit_10)
  join(edit diagram, "core", "d")
  for spare in [3, 4] { diagram.set_cut(spare, true) }

  var desk = Desk.new(diagram)
  screen = desk.press("1" + back_tab).words().list().join(" ")
  expect screen.contains("core:4 ↔ d:3 1G idle, would reach more")
  expect screen.contains("It's a partial backup, and would keep b, c, scanner.")
  expect screen.contains("A priority or a speed could change that.")
  expect desk.press("p").contains("Partial backup: core:4 ↔ d:3 would keep b, c, scanner.")
}

// The pump gets a spare to west, which is cut off from network 20. It comes from `source`.
fn with_spare_from_pump(source: Str) -> Diagram {
  var diagram = triangle()
  join(edit diagram, "pump", "west")
  diagram.set_cut(1, true)
  diagram.put_network(1, Network { id: 20, name: "", source: index_of(diagram, source) })
  diagram
}

test "a spare isn't said to take a network through a device" {
  var desk = desk_at_cable(with_spare_from_pump("core"), 4)
  expect desk.press("2").contains("Stranded (1)") and not desk.press("").contains("reach more")
}

test "a device's spare isn't blamed on priorities or speeds" {
  var desk = desk_at_cable(with_spare_from_pump(each("pump", "west")), 4)
  expect desk.press("2").contains("pump:2 ↔ west:3  1G  idle, would reach more")
  expect desk.press("").contains("pump uses its lowest working port.")
}

test "a spare between switches is blamed on those" {
  var diagram = triangle()
  join(edit diagram, "east", "west", speed: :megabit_100)
  diagram.set_cut(0, true)
  var desk = desk_at_cable(diagram, 4)
  expect desk.press("2").contains("A priority or a speed could change that.")
}

test "the sheet scrolls with the cursor, as far as its edge" {
  var desk = Desk.new(triangle())
  expect desk.press("l".repeat(105)).contains("▛")
    and desk.app.cursor == Spot { column: 99, row: 0 }
  expect desk.press("h".repeat(105)) == screen_after("")
}

test "a screen of any size can be drawn" (columns: u8, rows: u8) {
  var desk = Desk.new(triangle(), (Int(columns), Int(rows) / 4))
  expect desk.press("2\t") succeeds
}

test "a cut says who is stranded, even from a network that isn't lit" {
  expect screen_after("1\tx").contains("Cut. Stranded from 20: east, pump.")
  expect screen_after("1\tx").contains("1 cable cut")
    and screen_after("1\tx").contains("Nobody is stranded.")
  expect screen_after("\tx2").contains("Stranded (2)")
  expect screen_after("\t\tx").contains("Cut. It strands nobody.")
  expect screen_after("x").contains("Choose a cable with Tab first.")
}

// Opens a diagram on a screen that has room for every finding, with one of its cables selected.
fn desk_at_cable(diagram: Diagram, cable: Size) -> Desk {
  var desk = Desk.new(diagram, (120, 80))
  (desk.app.cursor, desk.app.cable) = (diagram.nodes[diagram.cables[cable].a.node].spot, cable)
  desk
}

test "the notice after any cut names those who lost each network" (seed: u32, pick: Size) {
  diagram = each(generated(seed))
  working = positions(diagram.cables.map(cable => not cable.is_cut))
  if working.is_empty() { return }
  cable = working[pick % working.size]

  var losses = List<Text>()
  for network in diagram.networks {
    lost = model.after_cutting(diagram, network, cable).lost
    if lost.size > 4 {
      losses.push("{network.id}: {name_list(diagram, lost[..3])} and {lost.size - 3} more.")
    } else if lost.size > 0 {
      losses.push("{network.id}: {name_list(diagram, lost)}.")
    }
  }

  var desk = desk_at_cable(diagram, cable)
  desk.press("{seed % 3}x")
  expect desk.app.notice
    == if losses.is_empty() {
      Notice { text: "Cut. It strands nobody." }
    } else {
      Notice { text: "Cut. Stranded from {losses.join(" From ")}", is_problem: true }
    }
}

// Returns the lines of the side panel that come before the legend, with single spaces.
fn side_panel_text(screen: Str) -> Text {
  rows = screen.lines()[1..50].map(line => line.cut_last_text("│").1 else "")
  rows.flat_map(row => row.words().list()).join(" ")
}

test "the side panel counts and lists what the model finds" (seed: u32) {
  diagram = each(generated(seed))
  lit = Int(seed) % (diagram.networks.size + 1)
  found = if lit == 0 {
    model.unlit_survey(diagram)
  } else {
    model.lit_survey(diagram, diagram.networks[lit - 1])
  }

  var expected: List<Text> = ["Networks"]
  for at, network in diagram.networks {
    count = positions(model.stranded_nodes(diagram, network)).size
    expected.push("{at + 1} {network.id}")
    if count > 0 { expected.push("{count} !") }
  }

  stranded = positions(found.stranded)
  expected.push(
    if stranded.is_empty() {
      "Nobody is stranded."
    } else {
      "Stranded ({stranded.size}) {name_list(diagram, stranded)}"
    }
  )

  for (title, cables) in [
    ("Unprotected", found.risks.map(trial => trial.cable)),
    ("Would save it", positions(found.statuses.map(status => status is :backup))),
  ] {
    if lit > 0 { expected.push("{title} ({cables.size})") }
    for cable in cables { expected.push(ports_of(diagram, cable)) }
  }

  var desk = Desk.new(diagram, (120, 80))
  expect side_panel_text(desk.press("{lit}")) == expected.join(" ")
}

test "a selected cable says whom its cut would strand" (seed: u32, pick: Size) {
  diagram = each(generated(seed))
  active = positions(model.active_cables(diagram))
  if active.is_empty() { return }
  cable = active[pick % active.size]

  var desk = desk_at_cable(diagram, cable)
  screen = desk.press("1").words().list().join(" ")
  real = model.after_cutting(diagram, diagram.networks[0], cable)
  expect screen.contains("If cut, strands {name_list(diagram, real.lost)}.")
    == not real.lost.is_empty()
  expect screen.contains("If cut, saved by") == not real.backups.is_empty()
  expect screen.contains("If cut, nobody") == (real.lost.is_empty() and real.backups.is_empty())
}

test "just the partial backups say so when selected, even with long names" (seed: u32) {
  var diagram = patched_site(seed)
  for at in 0..diagram.nodes.size {
    node = copy diagram.nodes[at]
    diagram.put_node(at, Node { ..node, name: "{node.name}{"-".repeat(Int(seed) % 3 * 40)}" })
  }

  found = model.lit_survey(diagram, diagram.networks[1])
  var desk = Desk.new(diagram)
  desk.press("2")
  for at, cable in diagram.cables {
    (desk.app.cursor, desk.app.cable) = (diagram.nodes[cable.a.node].spot, at)
    expect desk.press("").contains("partial backup") == found.partial_backups.has(at)
  }
}

test "a cut can be mended, alone or with the rest" {
  var desk = Desk.new(triangle())
  desk.press(each("\txx", "\tx\txX"))
  expect desk.app.diagram() == triangle()
}

test "Delete removes the selected cable, or the node and its cables" {
  var desk = Desk.new(triangle())
  desk.press("\t\x1b[3~")
  expect desk.app.diagram().cables.size == 3 and desk.app.diagram().nodes.size == 4
  desk.press("D")
  expect desk.app.diagram().cables.size == 1 and desk.app.diagram().nodes.size == 3
  expect desk.press("lD").contains("core is the source of network 10.")
}

test "removing a switch says who is cut off, even if they have no cables left" {
  var desk = Desk.new(hospital())
  screen = desk.press("{each("1", "0")}/radiology\r{each("D", "\x1b[3~")}")
  expect desk.app.notice == Notice {
    text: "Removed. Press u to undo. Cut off from 20 Imaging: ct-scanner. From 30 Phones: phone-1.",
    is_problem: true,
  }

  expect screen.contains("Cut off from 20 Imaging") and screen.contains("Nobody is stranded.")
}

test "removing a cable says so too, in short" {
  var desk = Desk.new(hospital())
  desk.press("\tD")
  expect desk.app.notice == Notice {
    text: "Removed. Press u to undo. Cut off from 10 Monitors: core-a, core-b, icu and 3 more.",
    is_problem: true,
  }
}

test "a removal that takes nothing from anyone who remains says no more" {
  var desk = Desk.new(hospital())
  desk.press(each("/wards\r\tD", "/monitor-1\rD"))
  expect desk.app.notice == Notice { text: "Removed. Press u to undo." }
}

// Returns the names of those whom a network reaches. Names last through a removal, unlike
// positions.
fn members(diagram: Diagram, network: Network) -> List<Text> {
  positions(model.reached_nodes(diagram, network)).map(node => Text(diagram.nodes[node].name))
}

test "the notice after any removal names all who remain and lost a network" (
  seed: u32,
  pick: Size,
) {
  before = each(generated(seed))
  var desk = Desk.new(before)
  if each(true, false) {
    node = pick % before.nodes.size
    if before.networks.any(network => network.source == node) { return }
    desk.app.cursor = before.nodes[node].spot
  } else {
    if before.cables.is_empty() { return }
    desk = desk_at_cable(before, pick % before.cables.size)
  }

  desk.press("{seed % 3}D")
  after = desk.app.diagram()
  var losses = List<Text>()
  for at, network in before.networks {
    kept = members(after, after.networks[at])
    lost = members(before, network)
      .filter(name => after.node_named(name) is not none and not kept.has(name))
    if lost.size > 4 {
      losses.push("{network.id}: {lost[..3].join(", ")} and {lost.size - 3} more.")
    } else if lost.size > 0 {
      losses.push("{network.id}: {lost.join(", ")}.")
    }
  }

  removed = "Removed. Press u to undo."
  expect desk.app.notice
    == if losses.is_empty() {
      Notice { text: removed }
    } else {
      Notice { text: "{removed} Cut off from {losses.join(" From ")}", is_problem: true }
    }
}

test "undo goes back to where the change was, and a new change ends redo" {
  var desk = Desk.new(triangle())
  removed = desk.press("D ")
  expect desk.press("jju") == screen_after("")
  expect desk.press("u").contains("There's nothing to undo.")
  expect desk.press("llU") == removed
  expect desk.press("u\txU").contains("There's nothing to redo.")
}

const clear = "\x15"

test "switches and devices are placed at the cursor, with names of their own" {
  var desk = Desk.new(Diagram.new())
  desk.press("s\rls\rjdq-pump \rlscore\t4096\r")
  expect desk.app.diagram().nodes.map(node => (Text(node.name), node.role, node.spot.column)) == [
    ("switch-1", :switch(32768), 0),
    ("switch-2", :switch(32768), 1),
    ("q-pump", :device, 1),
    ("core", :switch(4096), 2),
  ]
  expect desk.press("s").contains("Move the cursor to an empty spot first.")
}

test "a form that's refused keeps what was typed, and Esc leaves the diagram alone" {
  var desk = Desk.new(triangle())
  expect desk.press("jlswest\r").contains("The name west is taken.")
  expect desk.press("-2\t65536\r").contains("Priority must be a number from 0 to 65535.")
  expect desk.press("").contains("west-2")
  desk.press(escape)
  expect desk.app.diagram() == triangle() and desk.app.mode is :browsing
}

test "a new priority chooses other links at once" {
  expect screen_after("e\t{clear}0\r").contains("east  root switch, priority 0")
  expect screen_after("e\t{clear}0\r\t\t").contains("east:2 ↔ west:2  1G  active")
}

test "a node moves to an empty spot, and its cables follow" {
  var desk = Desk.new(triangle())
  expect desk.press("mj\r").contains("pump is already there.")
  desk.press("l\r")
  expect desk.app.diagram().nodes[0].spot == Spot { column: 1, row: 1 }
  expect desk.app.scene.routes == routes.route_cables(desk.app.diagram())
}

// Returns both ends of a cable, and its speed.
fn Desk.cable(self, at: Size) -> Text {
  cable = @app.diagram().cables[at]
  [cable.a, cable.b].map(end => "{end.number} [{end.allows}] {end.label}").join("/")
    + " {cable.speed.label}"
}

test "a cable is drawn between two nodes, and its ports are labeled" {
  var desk = Desk.new(triangle())
  expect desk.press("cl").contains("A cable from east.")
  desk.press("c20,10\t10\t10g\t24\triser A\t\tuplink\r")
  expect desk.cable(4) == "24 [10,20] riser A/3 [10] uplink 10G"
}

test "a new cable takes the first free ports, and a device's gets the lit network" {
  var desk = Desk.new(triangle())
  desk.press("2\tDcl\r\r")
  expect desk.cable(3) == "1 [all] /1 [all]  1G"
  desk.press("chjc\r")
  expect desk.cable(4) == "3 [20] /2 [20]  1G"
}

fn desk_with_switches(one: Str, other: Str) -> Desk {
  var desk = Desk.new(Diagram.new())
  desk.press("s{one}\rls{other}\r")
  desk
}

test "a cable's form tells apart two switches with long names" {
  var desk = desk_with_switches("hospital-core-switch-1", "hospital-core-switch-2")
  expect desk.press("chc").contains("Networks at hospital-core-switch-2")
  expect desk.press("\t").contains("Networks at hospital-core-switch-1")
}

test "the field that's being typed in shows its whole title, wherever two names differ" {
  (start, end) = ("x".repeat(each(0, 17, 18, 24)), "集".repeat(each(0, 3, 11)))
  var desk = desk_with_switches("{start}a{end}", "{start}b{end}")
  desk.press("chc")
  :filling(form) = copy desk.app.mode else panic("the form is open")
  for field in form.fields {
    expect desk.press("").contains(field.title)
    desk.press("\t")
  }
}

// Returns what the screen shows after a title, in a dialog.
fn field_text(screen: Str, title: Str) -> Text {
  rest = screen.cut_text(title).1 else panic("the screen has no {title}")
  rest.cut_text("│").0.trim()
}

test "a cable's form marks where it hides some of a long list" {
  list = "10,20,30,40,50,60,70,80,90,100,110,120,130,140,150,160"
  var desk = Desk.new(hospital())
  desk.press("l\t\t\te{clear}{list}\t{clear}\r")
  (start, end) =
    ("10,20,30,40,50,60,70,80,90,100,110,120,13…", "…,60,70,80,90,100,110,120,130,140,150,160")

  screen = desk.press("e")
  expect field_text(screen, "Networks at core-a") == end
  expect field_text(screen, "Networks at wards") == start

  after_tab = desk.press("\t")
  expect field_text(after_tab, "Networks at core-a") == start
  expect field_text(after_tab, "Networks at wards") == end

  desk.press("\r")
  expect desk.cable(2) == "3 [{list}] riser A/1 [{list}] uplink 1G"
}

// What's shown is all of the text, or a part with a mark at just the ends where some is hidden.
fn expect_marked(shown: Str, text: Str) {
  part = shown.trim_prefix("…").trim_suffix("…").trim()
  expect text.contains(part) and not part.is_empty()
  expect shown.starts_with("…") != text.starts_with(part)
  expect shown.ends_with("…") != text.ends_with(part)
}

// Returns a text in which no part is repeated, and that may have wide characters and accents.
fn long_text(edit rng: random.Rng) -> Text {
  separator = [",", "集", "e\u{301}"][rng.below(3)]
  List.filled_by(1 + rng.below(30), at => "{100 + at}").join(separator)
}

test "every field shows all its text or marks what's hidden, wherever the cursor is" (seed: u32) {
  var rng = random.new(seed), desk = Desk.new(triangle(), (45 + rng.below(40), 24))
  desk.press(each("e", "je", "jls", "jld", "clc", "\te", "n", "1N"))
  :filling(form) = copy desk.app.mode else panic("the form is open")
  texts = form.fields.map(_ => long_text(edit rng))
  for text in texts { desk.press("{clear}{text}\t") }
  for _ in form.fields {
    screen = desk.press("\x1b[D".repeat(rng.below(60)))
    rows = screen.cut_text(" {form.title} ").1 else panic("the form has a title")
    for at, field in form.fields {
      expect_marked(field_text(rows, "  {field.title}  "), texts[at])
    }

    desk.press("\t")
  }
}

test "so does the dim text in a blank field" {
  list = List.filled_by(30, at => "{101 + at * 2}").join(",")
  var diagram = triangle()
  relabel(edit diagram, "core", 1, list)
  var desk = Desk.new(diagram)
  expect_marked(field_text(desk.press("\te{clear}{each("", "\t")}"), "Networks at core"), list)
}

test "so does the answer to a question" (seed: u32) {
  var rng = random.new(seed), desk = Desk.new(triangle())
  (key, title) = each(("/", "Find"), ("w", "Export"))
  text = long_text(edit rng)
  screen = desk.press("{key}{clear}{text}" + "\x1b[D".repeat(rng.below(60)))
  below_title = screen.cut_text("╭ {title} ").1 else panic("the question has a title")
  expect_marked(field_text(below_title.lines()[1], "│  "), text)
}

test "a cable with a mistake isn't drawn" {
  (keys, message) = each(
    ("cc", "A cable joins two different things."),
    ("cjlc", "Put the cursor on a switch or a device first."),
    ("clc10,,20\r", "Networks at east takes all, none, or a list"),
    ("clc\t0\r", "Networks at core takes all, none, or a list"),
    ("clc\t\t2G\r", "Speed must be one of 10M, 100M"),
    ("clc\t\t\t2\r", "Port 2 of east is in use."),
    ("clc\t\t\t4096\r", "Port at east must be a number from 1 to 4095."),
  )
  var desk = Desk.new(triangle())
  expect desk.press(keys).contains(message) and desk.app.diagram() == triangle()
}

test "relabeling a spare's port makes it protection" {
  expect screen_after("2\t\te\t,20\r").contains("east:2 ↔ west:2  1G  idle, would save it")
}

test "editing a cable changes only what's typed" {
  var desk = Desk.new(triangle())
  desk.press("\t\tx")
  before = copy desk.app.diagram()
  desk.press("e\re{clear}\r")
  expect desk.app.diagram() == before and desk.app.past.size == 1
}

test "L locks or unlocks any cable, as one edit, and says which" {
  var drawn = triangle()
  drawn.set_cut(1, true)
  cable = each(0..drawn.cables.size)
  var desk = desk_at_cable(drawn, cable), locked = copy drawn
  locked.set_locked(cable, true)
  expect desk.press("L").contains("Locked.") and desk.app.diagram() == locked
  expect desk.press("L").contains("Unlocked.") and desk.app.diagram() == drawn
  desk.press("u")
  expect desk.app.diagram() == locked
  desk.press("u")
  expect desk.app.diagram() == drawn and desk.app.past.is_empty()
}

test "L needs a cable" {
  var desk = Desk.new(hospital())
  expect desk.press(each("2L", "2jjjL")).contains("Choose a cable with Tab first.")
  expect desk.press("u").contains("There's nothing to undo.")
  expect desk.press("?\x1b[6~").contains("L                   lock the selected cable")
}

test "a selected cable says that it's locked at 80 by 24, however long its names" {
  name = "x".repeat(each(1, 30, 100))
  var desk = desk_with_switches("{name}a", "{name}b")
  expect not desk.press("chc\r\t").contains("locked")
  desk.press("L")
  desk.app.save_problem = each(none, "the disk is full ".repeat(80))
  expect desk.press(each(" ", "x", "n10\r")).contains(" locked  x")
  expect not desk.press(escape).contains("locked")
}

test "locks change nothing in the results, the drawing, the side panel or the export" (seed: u32) {
  diagram = each(generated(seed))
  var plain = Desk.new(diagram), desk = Desk.new(with_some_locks(diagram, seed))
  expect desk.press("{seed % 3}") == plain.press("{seed % 3}")
  expect desk.app.scene.survey == plain.app.scene.survey
  expect report.export(desk.app.scene) == report.export(plain.app.scene)
  expect desk.press("p") == plain.press("p")
}

test "a locked cable can be edited, cut and mended, and stays locked" {
  var locked = triangle()
  locked.set_locked(2, true)
  var desk = desk_at_cable(locked, 2)
  desk.press("e\t,20\rx")
  relabel(edit locked, "west", 2, "10,20")
  expect desk.app.diagram().cables[2] == Cable { ..locked.cables[2], is_cut: true }
  desk.press(each("x", "X"))
  expect desk.app.diagram() == locked
}

test "a locked cable can be removed, and one that's drawn in its place isn't locked" {
  var locked = triangle()
  locked.set_locked(2, true)
  var desk = desk_at_cable(locked, 2)
  desk.press("Dcll\r\r")
  expect desk.app.past.size == 2 and desk.app.diagram().cables.size == 4
  expect not desk.app.diagram().cables.any(cable => cable.is_locked)
}

test "a new network comes from the node at the cursor, and is lit" {
  expect screen_after("jn15\tPumps\r").contains("Network 15 Pumps, from pump")
  expect screen_after("jln").contains("Put the cursor on the network's source first")
  expect screen_after("n10\r").contains("There's already a network 10.")
  expect screen_after(each("n\r", "n4095\r")).contains("Number must be a number from 1 to 4094.")
  expect screen_after("n5\t\tnorth\r").contains("Source must be the name of a switch or a device.")
}

test "the lit network can be edited or removed" {
  expect screen_after("1N0\tVoice\twest\r").contains("Network 100 Voice, from west")
  expect screen_after(each("N", "R")).contains("Light a network first.")

  var desk = Desk.new(triangle())
  expect desk.press("1R").contains("All links")
  expect desk.app.diagram().networks.map(network => network.id) == [20]
}

test "the port list and the help are pages that scroll" {
  var desk = Desk.new(triangle())
  expect desk.press("p").contains("NETWORK 20, from core")
  expect desk.press("\x1b[F").contains("west     2         10      1G     idle    east:2  10,20")
  expect desk.press("\x1b[C").contains("2         10") and not desk.press("").contains("west     2")
  expect desk.press("q") == screen_after("") and not desk.session.has_quit()
  expect desk.press("?").contains("place a switch, or a device")
}

test "a node is found by part of its name" {
  expect screen_after("/ST\r").contains("west  switch")
  expect screen_after("/st\r/st\r") == screen_after("")
  expect screen_after("/icu\r").contains("No name has icu in it.")
}

test "f plans for the lit network, or for all of them" {
  var desk = Desk.new(hospital())
  (keys, scope, risks) = each(("2f", "network 20 Imaging", 1), ("f", "every network", 2))
  screen = desk.press(keys)
  expect screen.contains("Repair plan for {scope}") and screen.contains("3 ports to change.")
  expect screen.contains("What would remain, for {scope}:")
  expect screen.contains("Still a risk to devices ({risks})")
  expect screen.contains("y apply") and screen.contains("esc back")
}

test "f says so if there are no networks" {
  expect screen_after("1R1Rf").contains("There are no networks to plan for.")
}

test "y applies a plan as one edit" {
  var desk = Desk.new(hospital()), repaired = hospital()
  relabel(edit repaired, "core-a", 3, "10,20,30")
  relabel(edit repaired, "wards", 1, "10,20,30")
  relabel(edit repaired, "wards", 3, "20,30")

  screen = desk.press("2fy")
  expect screen.contains("3 ports changed.") and desk.app.diagram() == repaired
  expect screen.contains("Nobody is stranded.") and screen.contains("Unprotected (2)")
  expect desk.press("f").contains("No ports to change.")
  desk.press(escape + "u")
  expect desk.app.diagram() == hospital() and desk.app.past.is_empty()
  desk.press("U")
  expect desk.app.diagram() == repaired
}

test "y does nothing if there are no ports to change" {
  var desk = Desk.new(hospital())
  page = desk.press("1f")
  expect desk.press("y") == page and desk.app.revision == 0
  expect desk.press(escape + "u").contains("There's nothing to undo.")
}

test "no other key changes the diagram under a plan, and Esc leaves it as it was" {
  var desk = Desk.new(hospital())
  before = desk.press("2\t")
  page = desk.press("f")
  expect desk.press("xXLDuUR1esdnp?/f\r") == page
  expect desk.press(each(escape, "q")) == before and desk.app.revision == 0
}

test "a cable that's cut is still cut after a plan" {
  cable = cable_in(hospital(), "core-b", 2)
  var desk = desk_at_cable(hospital(), cable)
  expect desk.press("x2").contains("Stranded (2)")
  screen = desk.press("fy")
  expect screen.contains("7 ports changed.") and desk.app.diagram().cables[cable].is_cut
  expect screen.contains("Nobody is stranded.") and screen.contains("Unprotected (3)")
}

test "a long plan scrolls, and protects every closet" {
  var desk = Desk.new(closets(30, 10)), repaired = closets(30, 10)
  for number in 1..=10 {
    relabel(edit repaired, "core-b", number + 1, "10,20")
    relabel(edit repaired, "idf-{number}", 2, "10,20")
  }

  expect desk.press("2").contains("Unprotected (11)")
  top = desk.press("f")
  expect top.contains("20 ports to change.") and top.contains("core-b:2 goes from 10 to 10,20")
  expect not top.contains("Still") and desk.press("\x1b[F").contains("A risk only to switches (0)")
  expect desk.press("y").contains("Unprotected (0)") and desk.app.diagram() == repaired
}

// Goes to a node by its name, and locks the cable in one of its ports, which are numbered from 1.
fn Desk.lock(edit self, name: Str, port: Size) -> ignorable Text {
  @press("/{name}\r" + "\t".repeat(port) + "L")
}

test "undoing a lock gives the plan its ports back" {
  var desk = Desk.new(hospital())
  unlocked = desk.press("2f")
  desk.press(escape)
  expect desk.lock("wards", 3).contains("Unprotected (3)")
  screen = desk.press("f")
  expect screen.contains("No ports to change.") and screen.contains("Locked cables (1)")
  desk.press(escape)
  expect desk.press("uf") == unlocked and not unlocked.contains("Locked")
}

test "cables are still locked after a plan is applied" {
  var desk = Desk.new(hospital()), repaired = hospital()
  lock(edit repaired, "core-a", 1)
  lock(edit repaired, "radiology", 4)
  relabel(edit repaired, "core-a", 3, "10,20,30")
  relabel(edit repaired, "wards", 1, "10,20,30")
  relabel(edit repaired, "wards", 3, "20,30")

  desk.lock("core-a", 1)
  desk.lock("radiology", 4)
  expect desk.press("2fy").contains("3 ports changed.") and desk.app.diagram() == repaired
}

test "a plan uses a locked cable once it has been opened by hand" {
  var desk = Desk.new(hospital())
  desk.lock("wards", 3)
  expect desk.press("2e{clear}20,30\r").contains("locked  wards:3 ↔ radiology:2")
  screen = desk.press("f")
  expect screen.contains("2 ports to change.") and screen.contains("Still stranded (0)")
  expect screen.contains("core-a:3 (riser A) goes") and screen.contains("wards:1 (uplink) goes")
}

test "a plan protects the closets whose spares aren't locked" {
  var desk = Desk.new(closets(30, 10)), repaired = closets(30, 10)
  for number in 1..=3 {
    desk.lock("idf-{number}", 2)
    lock(edit repaired, "idf-{number}", 2)
  }

  for number in 4..=10 {
    relabel(edit repaired, "core-b", number + 1, "10,20")
    relabel(edit repaired, "idf-{number}", 2, "10,20")
  }

  expect desk.press("2f").contains("14 ports to change.")
  expect desk.press("y").contains("Unprotected (4)") and desk.app.diagram() == repaired
}

test "a plan keeps its place and its keys, through a dialog and under a notice" {
  var desk = Desk.new(closets(30, 10))
  end = desk.press("2f\x1b[F")
  expect desk.press("w").contains("site-repairs.txt")
  expect desk.press(escape) == end

  desk.app.notice = Notice { text: "Not exported: the disk is full", is_problem: true }
  expect desk.press("").contains("the disk is full") and desk.press("").contains("w write")
}

test "a plan's widest rows show in full at 80 by 24, beside the scroll bar" {
  var diagram = closets(30, 10)
  relabel(edit diagram, "core-b", 2, List.filled_by(40, at => "{101 + at * 2}").join(","))
  var desk = Desk.new(diagram)
  screen = desk.press("2f")
  proposal = desk.app.proposal else panic("the plan is open")
  expect proposal.page.lines[..20].all(row => screen.contains(row))
  expect proposal.page.lines[..20].any(row => row.size == 74)
}

// Runs of keys that often do something, in any mode.
const phrases = [
  "h", "j", "k", "l", "\t", "\t", "\r", "\x1b", "s\r", "d\r", "cl\r\r", "cj\r10\t20\r", "ck\r\r",
  "mj\r", "x", "\tx", "X", "D", "\tD", "u", "U", "1", "2", "0", "]", "n30\r", "N5\r", "R", "e\t1\r",
  "/e\r", "p", "f", "fy", "L", "\tL",
]

test "any keys leave a true picture of a diagram that can be saved, and undone" (seed: u32) {
  var desk = Desk.new(triangle(), (50, 16)), rng = random.new(seed)
  for _ in 0..25 {
    (before, revision) = (copy desk.app.diagram(), desk.app.revision)
    desk.press(phrases[rng.below(phrases.size)])
    is_covered = desk.app.mode is not :browsing or desk.app.proposal is not none
    if rng.below(2) == 0 and is_covered { desk.press(escape) }

    (shown, fresh) = (desk.app.scene, scene.Scene.new(desk.app.diagram(), desk.app.lit))
    expect shown.diagram == desk.app.diagram() and shown.lit == desk.app.lit
    expect shown.survey == fresh.survey and shown.routes == fresh.routes
    expect shown.diagram == before or desk.app.revision > revision  // Or main wouldn't save it.
    expect file_format.decode(file_format.encode(shown.diagram)) == shown.diagram
    if desk.app.cable is some(cable) {
      expect desk.app.node() is some(node) and shown.diagram.cables[cable].touches(node)
    }
  }

  while not desk.app.past.is_empty() { desk.app.undo() }
  expect desk.app.diagram() == triangle()
}

test "the keys' hints and the help fit in 80 columns" {
  hints = screen_after(each("", "jl", "\tx\t", "\tx" + escape)).trim_end().cut_last('\n').1
  expect hints is some(line) and line.contains("] light") and line.ends_with("q quit")
  expect help_text.lines().all(line => tui.display_width(line) <= 74)
}
