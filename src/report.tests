import ./model
import ./samples { generated, name_list, ports_of, positions, relabel, scanner_site, triangle }

test "the findings cover each network, switch and port" {
  expect findings(triangle()) == """
    NETWORK 10, from core
    Reaches: east, core, west, pump
    Stranded: nobody
    Protected: core:1 ↔ east:1. If cut, saved by east:2 ↔ west:2.
    Protected: core:2 ↔ west:1. If cut, saved by east:2 ↔ west:2.

    NETWORK 20, from core
    Reaches: east, core, west, pump
    Stranded: nobody
    Unprotected: core:1 ↔ east:1. If cut, strands east, pump. east:2 ↔
      west:2 would take over without it.
    Unprotected: core:2 ↔ west:1. If cut, strands west. east:2 ↔ west:2
      would take over without it.
    No protection: east:2 ↔ west:2 is idle and lacks it.

    SWITCHES
    Switch  Priority  Root port
    core        4096  is a root
    east       32768  1
    west       32768  1

    PORTS
    Node  Port  Label  Allows  Speed  Link    To      Far end allows
    core     1         all     1G     active  east:1  all
    core     2         all     1G     active  west:1  all
    east     1         all     1G     active  core:1  all
    east     2         10,20   1G     idle    west:2  10
    east     3         10,20   1G     active  pump:1  10,20
    pump     1         10,20   1G     active  east:3  10,20
    west     1         all     1G     active  core:2  all
    west     2         10      1G     idle    east:2  10,20

    """
}

test "an export shows the cuts and the lit network, with a legend" {
  var diagram = triangle()
  diagram.set_cut(0, true)
  text = export(Scene.new(diagram, 20))
  expect text.starts_with("DIAGRAM, with network 20 lit\n") and text.contains("╟·X··╢")
  expect text.contains("·X· cut\n") and text.contains("Stranded: east, pump\n")
  expect text.contains("core     1         all     1G     cut     east:1")
}

test "an empty diagram can be exported" {
  expect export(Scene.new(Diagram.new(), none)).contains("PORTS")
}

// Returns the first network's lines about its spares that protect nothing.
fn spare_lines(diagram: Diagram) -> List<Text> {
  lines = findings(diagram).lines().map(line => Text(line))
  lines.filter(line => line.starts_with("Partial backup:") or line.starts_with("No protection:"))
}

test "a spare that keeps some, though the same cut loses others, is a partial backup" {
  expect spare_lines(scanner_site()) == [
    "Partial backup: core:2 ↔ b:3 would keep a, b, scanner.",
    "No protection: core:3 ↔ c:2 is idle and lacks it.",
  ]
  expect export(Scene.new(scanner_site(), none)).contains("Partial backup: core:2 ↔ b:3 would keep")
}

test "a spare that lacks the network is no partial backup" {
  var diagram = scanner_site()
  relabel(edit diagram, "b", 3, "10")
  expect spare_lines(diagram) == [
    "No protection: core:2 ↔ b:3 is idle and lacks it.",
    "No protection: core:3 ↔ c:2 is idle and lacks it.",
  ]
}

test "nor is one that protects a cable" {
  var diagram = scanner_site()
  relabel(edit diagram, "core", 3, "all")
  relabel(edit diagram, "c", 2, "all")
  expect spare_lines(diagram).is_empty()
  for cable in 0..3 {
    expect findings(diagram).contains("Protected: {ports_of(diagram, cable)}.")
  }
}

// Expects a line that names just these spares between its start and its end, in any order.
fn expect_spares(line: Str, start: Str, diagram: Diagram, spares: [Size], end: Str) {
  expect line.starts_with(start) and line.ends_with(end)
  named = line[start.size..line.size - end.size].split_text(" and ").map(name => Text(name))
  expect named.sorted() == spares.map(spare => ports_of(diagram, spare)).sorted()
}

fn expect_section(section: Str, diagram: Diagram, network: Network) {
  found = model.lit_survey(diagram, network)
  var lines = section.replace("\n  ", " ").lines().map(line => Text(line))
  expect lines.remove(0) == "NETWORK {network.id}, from {diagram.nodes[network.source].name}"
  expect lines.remove(0) == "Reaches: {name_list(diagram, positions(found.reached))}"
  stranded = name_list(diagram, positions(found.stranded))
  expect lines.remove(0) == "Stranded: {if stranded.is_empty() { "nobody" } else { stranded }}"

  for risk in found.risks {
    (line, lost) = (lines.remove(0), name_list(diagram, risk.failover.lost))
    start = "Unprotected: {ports_of(diagram, risk.cable)}. If cut, strands {lost}."
    if risk.failover.misfits.is_empty() {
      expect line == start
    } else {
      expect_spares(
        line,
        "{start} ",
        diagram,
        risk.failover.misfits,
        " would take over without it.",
      )
    }
  }

  for rescue in found.rescues {
    start = "Protected: {ports_of(diagram, rescue.cable)}. If cut, saved by "
    expect_spares(lines.remove(0), start, diagram, rescue.backups, ".")
  }

  for at, status in found.statuses {
    if found.partial_backups.get(at) is some(kept) {
      names = name_list(diagram, kept.keys())
      expect lines.remove(0) == "Partial backup: {ports_of(diagram, at)} would keep {names}."
      continue
    }

    fault = match status {
      :misfit => "idle and lacks it"
      :passed_over => "idle, would reach more"
      :idle => "idle, and would save no single cut"
      :cut | :active | :carrying | :blocking | :backup => continue
    }

    expect lines.remove(0) == "No protection: {ports_of(diagram, at)} is {fault}."
  }

  expect lines.is_empty()
}

test "each network's findings are the model's, line for line" (seed: u32) {
  diagram = each(generated(seed))
  sections = findings(diagram).split_text("\n\n")
  expect sections.size == diagram.networks.size + 2
  for at, network in diagram.networks { expect_section(sections[at], diagram, network) }
}

test "the port list has each port once, with its link as the model has it" (seed: u32) {
  diagram = each(generated(seed))
  statuses = model.unlit_survey(diagram).statuses
  var rows = List<(Text, Int, Text)>()
  for at, cable in diagram.cables {
    for (near, far) in [(cable.a, cable.b), (cable.b, cable.a)] {
      (name, to) = (diagram.nodes[near.node].name, "{diagram.nodes[far.node].name}:{far.number}")
      link = "{cable.speed.label} {statuses[at].name}"
      rows.push((name, near.number, "{name} {near.number} {near.allows} {link} {to} {far.allows}"))
    }
  }

  listed = findings(diagram).cut_text("PORTS\n").1 else panic("there's a port list")
  expect listed.lines()[1..].map(line => line.words().list().join(" "))
    == rows.sorted().map(row => row.2)
}
