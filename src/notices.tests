// Who is named after a cut or a removal.
import ./desk { Desk, desk_at_cable, screen_after }
import ./diagram { Network }
import ./model
import ./samples { generated, hospital, positions }

test "a cut says who is stranded, even from a network that isn't lit" {
  expect screen_after("1\tx").contains("Cut. Stranded from 20: east, pump.")
  expect screen_after("1\tx").contains("1 cable cut")
    and screen_after("1\tx").contains("Nobody is stranded.")
  expect screen_after("\tx2").contains("Stranded (2)")
  expect screen_after("\t\tx").contains("Cut. It strands nobody.")
  expect screen_after("x").contains("Choose a cable with Tab first.")
}

// Returns what a notice says of one network. More than four names become three and a count.
fn loss_text(network: Network, names: [Text]) -> Text {
  if names.size <= 4 { return "{network.id}: {names.join(", ")}." }
  "{network.id}: {names[..3].join(", ")} and {names.size - 3} more."
}

test "the notice after any cut names those who lost each network" (seed: u32, pick: Size) {
  diagram = each(generated(seed))
  working = positions(diagram.cables.map(cable => not cable.is_cut))
  if working.is_empty() { return }
  cable = working[pick % working.size]

  var losses = List<Text>()
  for network in diagram.networks {
    lost = model.after_cutting(diagram, network, cable).lost
    names = lost.map(node => Text(diagram.nodes[node].name))
    if not names.is_empty() { losses.push(loss_text(network, names)) }
  }

  var desk = desk_at_cable(diagram, cable)
  desk.press("{seed % 3}x")
  expect desk.app.notice
    == if losses.is_empty() {
      Notice { text: "Cut. It strands nobody." }
    } else {
      Notice { text: "Cut. Stranded from {losses.join(" From ")}", is_problem: true }
    }
}

test "removing a switch says who is cut off, even if they have no cables left" {
  var desk = Desk.new(hospital())
  screen = desk.press("{each("1", "0")}/radiology\r{each("D", "\x1b[3~")}")
  expect desk.app.notice == Notice {
    text: "Removed. Press u to undo. Cut off from 20 Imaging: ct-scanner. From 30 Phones: phone-1.",
    is_problem: true,
  }

  expect screen.contains("Cut off from 20 Imaging") and screen.contains("Nobody is stranded.")
}

test "removing a cable says so too, in short" {
  var desk = Desk.new(hospital())
  desk.press("\tD")
  expect desk.app.notice == Notice {
    text: "Removed. Press u to undo. Cut off from 10 Monitors: core-a, core-b, icu and 3 more.",
    is_problem: true,
  }
}

test "a removal that takes nothing from anyone who remains says no more" {
  var desk = Desk.new(hospital())
  desk.press(each("/wards\r\tD", "/monitor-1\rD"))
  expect desk.app.notice == Notice { text: "Removed. Press u to undo." }
}

test "undoing or redoing a removal gives no notice" {
  var desk = Desk.new(hospital())
  screen = desk.press("/icu\rD")
  expect screen.contains("Removed. Press u to undo. Cut off from 10 Monitors: monitor-1.")
  desk.press("u")
  expect desk.app.diagram() == hospital() and desk.app.notice is none
  desk.press("U")
  expect desk.app.diagram().node_named("icu") is none and desk.app.notice is none
}

test "with no networks, a cut asks for one and a removal names nobody" {
  var desk = Desk.new(hospital())
  desk.press("1R1R1R\tx")
  expect desk.app.notice == Notice { text: "Cut. Add a network to see who is stranded." }
  desk.press("D")
  expect desk.app.notice == Notice { text: "Removed. Press u to undo." }
}

// Returns the names of those whom a network reaches. Names last through a removal, unlike
// positions.
fn members(diagram: Diagram, network: Network) -> List<Text> {
  positions(model.reached_nodes(diagram, network)).map(node => Text(diagram.nodes[node].name))
}

test "the notice after any removal names all who remain and lost a network" (
  seed: u32,
  pick: Size,
) {
  before = each(generated(seed))
  var desk = Desk.new(before)
  if each(true, false) {
    node = pick % before.nodes.size
    if before.networks.any(network => network.source == node) { return }
    desk.app.cursor = before.nodes[node].spot
  } else {
    if before.cables.is_empty() { return }
    desk = desk_at_cable(before, pick % before.cables.size)
  }

  desk.press("{seed % 3}D")
  after = desk.app.diagram()
  var losses = List<Text>()
  for at, network in before.networks {
    kept = members(after, after.networks[at])
    lost = members(before, network)
      .filter(name => after.node_named(name) is not none and not kept.has(name))
    if not lost.is_empty() { losses.push(loss_text(network, lost)) }
  }

  removed = "Removed. Press u to undo."
  expect desk.app.notice
    == if losses.is_empty() {
      Notice { text: removed }
    } else {
      Notice { text: "{removed} Cut off from {losses.join(" From ")}", is_problem: true }
    }
}
