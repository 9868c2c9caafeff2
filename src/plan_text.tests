import ./allowed { NetworkId }
import ./samples {
  add_network, cable_in, hospital, laboratory, lock, ports_of, positions, relabel, to_repair,
  triangle,
}

fn page_for(diagram: Diagram, ids: [NetworkId]) -> Text {
  page(Plan.new(diagram, diagram.networks.filter(network => ids.has(network.id))), "these")
}

test "the scanner's spare takes three ports" {
  expect page_for(hospital(), [20]) == """
    3 ports to change.

    core-a:3 (riser A) goes from 10,30 to 10,20,30
      20 Imaging is for ct-scanner, if core-b:2 ↔ radiology:1 is cut.
    wards:1 (uplink) goes from 10,30 to 10,20,30
      20 Imaging is for ct-scanner, if core-b:2 ↔ radiology:1 is cut.
    wards:3 goes from 30 to 20,30
      20 Imaging is for ct-scanner, if core-b:2 ↔ radiology:1 is cut.

    What would remain, for these:

    Still stranded (0)

    Still a risk to devices (1)
      core-b:3 ↔ pacs:1, for 20 Imaging
        1 device: ct-scanner

    A risk only to switches (1)
      core-a:3 ↔ wards:1, for 20 Imaging

    """
}

test "a plan with no ports still gives the risks" {
  expect page_for(hospital(), [10]) == """
    No ports to change.

    What would remain, for these:

    Still stranded (0)

    Still a risk to devices (1)
      core-a:4 ↔ nurse-desk:1, for 10 Monitors
        2 devices: monitor-1, monitor-2

    A risk only to switches (1)
      core-a:1 ↔ core-b:1, for 10 Monitors

    """
}

test "a port that gains two networks has one entry" {
  var diagram = hospital()
  relabel(edit diagram, "wards", 3, "none")
  expect page_for(diagram, [10, 20, 30]) == """
    3 ports to change.

    core-a:3 (riser A) goes from 10,30 to 10,20,30
      20 Imaging is for ct-scanner, if core-b:2 ↔ radiology:1 is cut.
    wards:1 (uplink) goes from 10,30 to 10,20,30
      20 Imaging is for ct-scanner, if core-b:2 ↔ radiology:1 is cut.
    wards:3 goes from none to 20,30
      20 Imaging is for ct-scanner, if core-b:2 ↔ radiology:1 is cut.
      30 Phones is for phone-1, if core-a:1 ↔ core-b:1 is cut.

    What would remain, for these:

    Still stranded (0)

    Still a risk to devices (2)
      core-a:4 ↔ nurse-desk:1, for 10 Monitors
        2 devices: monitor-1, monitor-2
      core-b:3 ↔ pacs:1, for 20 Imaging
        1 device: ct-scanner

    A risk only to switches (2)
      core-a:1 ↔ core-b:1, for 10 Monitors
      core-a:3 ↔ wards:1, for 20 Imaging

    """
}

test "a device that's stranded today is served, and protected against one more cut" {
  var diagram = hospital()
  diagram.set_cut(cable_in(diagram, "core-b", 2), true)
  expect page_for(diagram, [20]) == """
    7 ports to change.

    core-a:2 (riser A) goes from 10,30 to 10,20,30
      20 Imaging is for ct-scanner, if core-a:3 ↔ wards:1 is cut.
    core-a:3 (riser A) goes from 10,30 to 10,20,30
      20 Imaging is for ct-scanner.
    icu:1 (uplink) goes from 10,30 to 10,20,30
      20 Imaging is for ct-scanner, if core-a:3 ↔ wards:1 is cut.
    icu:2 goes from 10,30 to 10,20,30
      20 Imaging is for ct-scanner, if core-a:3 ↔ wards:1 is cut.
    wards:1 (uplink) goes from 10,30 to 10,20,30
      20 Imaging is for ct-scanner.
    wards:2 goes from 10,30 to 10,20,30
      20 Imaging is for ct-scanner, if core-a:3 ↔ wards:1 is cut.
    wards:3 goes from 30 to 20,30
      20 Imaging is for ct-scanner.

    What would remain, for these:

    Still stranded (0)

    Still a risk to devices (3)
      core-a:1 ↔ core-b:1, for 20 Imaging
        1 device: ct-scanner
      core-b:3 ↔ pacs:1, for 20 Imaging
        1 device: ct-scanner
      wards:3 ↔ radiology:2, for 20 Imaging
        1 device: ct-scanner

    A risk only to switches (0)

    """
}

test "a device whose own cable lacks the network isn't served" {
  var diagram = hospital()
  relabel(edit diagram, "radiology", 4, "30")
  expect page_for(diagram, [20]) == """
    No ports to change.

    What would remain, for these:

    Still stranded (1)
      ct-scanner, from 20 Imaging

    Still a risk to devices (0)

    A risk only to switches (3)
      core-a:1 ↔ core-b:1, for 20 Imaging
      core-b:2 ↔ radiology:1, for 20 Imaging
      core-b:3 ↔ pacs:1, for 20 Imaging

    """
}

test "a switch that's changed is given the network today" {
  expect page_for(laboratory(), [20]) == """
    6 ports to change.

    annex:1 goes from 10 to 10,20
      20 is there because annex would be stranded.
    annex:2 goes from 10 to 10,20
      20 is for scope, if core:1 ↔ hub:1 is cut.
    annex:3 goes from 10 to 10,20
      20 is for scope, if core:1 ↔ hub:1 is cut.
    core:2 goes from 10 to 10,20
      20 is for scope, if core:1 ↔ hub:1 is cut.
    hub:4 goes from 10 to 10,20
      20 is there because annex would be stranded.
    lab:3 goes from 10 to 10,20
      20 is for scope, if core:1 ↔ hub:1 is cut.

    What would remain, for these:

    Still stranded (0)

    Still a risk to devices (0)

    A risk only to switches (0)

    """
}

test "a cable is listed once, and counts once a device that would lose two networks" {
  var diagram = triangle()
  diagram.remove_cable(2)
  add_network(edit diagram, 30, "core")
  expect page_for(diagram, [10, 20, 30]).ends_with("""
    Still stranded (0)

    Still a risk to devices (1)
      core:1 ↔ east:1, for 10, 20, 30 (switches only)
        1 device: pump

    A risk only to switches (1)
      core:2 ↔ west:1, for 10, 20, 30

    """)
}

test "a locked spare gets no ports, so its risks remain" {
  var diagram = hospital()
  lock(edit diagram, "wards", 3)
  expect page_for(diagram, [20]) == """
    No ports to change.

    What would remain, for these:

    Still stranded (0)

    Still a risk to devices (2)
      core-b:2 ↔ radiology:1, for 20 Imaging
        1 device: ct-scanner
      core-b:3 ↔ pacs:1, for 20 Imaging
        1 device: ct-scanner

    A risk only to switches (1)
      core-a:1 ↔ core-b:1, for 20 Imaging

    Locked cables (1)
      wards:3 ↔ radiology:2

    """
}

test "locked cables that have the network are used as before" {
  var diagram = hospital()
  lock(edit diagram, "radiology", 4)
  lock(edit diagram, "core-a", 1)
  expect page_for(diagram, [20]) == page_for(hospital(), [20]) + """

    Locked cables (2)
      core-a:1 ↔ core-b:1
      radiology:4 ↔ ct-scanner:1

    """
}

test "a lock on a device's way after a cut leaves it the ports for today" {
  var diagram = hospital()
  diagram.set_cut(cable_in(diagram, "core-b", 2), true)
  lock(edit diagram, "icu", 2)
  expect page_for(diagram, [20]) == """
    3 ports to change.

    core-a:3 (riser A) goes from 10,30 to 10,20,30
      20 Imaging is for ct-scanner.
    wards:1 (uplink) goes from 10,30 to 10,20,30
      20 Imaging is for ct-scanner.
    wards:3 goes from 30 to 20,30
      20 Imaging is for ct-scanner.

    What would remain, for these:

    Still stranded (0)

    Still a risk to devices (4)
      core-a:1 ↔ core-b:1, for 20 Imaging
        1 device: ct-scanner
      core-a:3 ↔ wards:1, for 20 Imaging
        1 device: ct-scanner
      core-b:3 ↔ pacs:1, for 20 Imaging
        1 device: ct-scanner
      wards:3 ↔ radiology:2, for 20 Imaging
        1 device: ct-scanner

    A risk only to switches (0)

    Locked cables (1)
      icu:2 ↔ wards:2

    """
}

test "a lock on a device's way today leaves it stranded" {
  var diagram = hospital()
  diagram.set_cut(cable_in(diagram, "core-b", 2), true)
  lock(edit diagram, "core-a", 3)
  expect page_for(diagram, [20]).starts_with("""
    No ports to change.

    What would remain, for these:

    Still stranded (2)
      ct-scanner, from 20 Imaging
      radiology, from 20 Imaging

    """)
}

test "a cut that can't be made up for without stranding a switch is listed as a risk" {
  var diagram = laboratory()
  lock(edit diagram, "hub", 4)
  expect page_for(diagram, [20]).starts_with("""
    No ports to change.

    What would remain, for these:

    Still stranded (0)

    Still a risk to devices (1)
      core:1 ↔ hub:1, for 20
        1 device: scope

    """)
}

test "any plan ends with every locked cable by name, if there are some" (seed: u32) {
  diagram = each(to_repair(seed))
  locked = positions(diagram.cables.map(cable => cable.is_locked))
  rows = locked.map(at => ports_of(diagram, at)).sorted().map(name => "  {name}\n")
  ending = page_for(diagram, [20]).cut_text("\nLocked cables").1.map(rest => Text(rest))
  expect ending == if locked.is_empty() { none } else { " ({locked.size})\n{rows.join("")}" }
}

test "a long list of networks fits the page, and no number is split" {
  var diagram = triangle()
  listed = List.filled_by(40, at => "{1001 + at * 2}").join(",")
  relabel(edit diagram, "west", 2, "10,{listed}")
  text = page_for(diagram, [20])
  expect text.starts_with("1 port to change.\n")
  expect text.lines().all(row => tui.display_width(row) <= max_row_width)
  expect text.replace(",\n    ", ",").contains("west:2 goes from 10,{listed} to 10,20,{listed}\n")
}

test "breaking a line loses nothing but spaces" (content: Text, indent: u8) {
  long = content.repeat(8)
  expect line(indent % 8, long).words().list().join("") == long.words().list().join("")
}

test "any plan's page fits the screen, and has an entry for each thing that it counts" (seed: u32) {
  diagram = each(to_repair(seed))
  found = Plan.new(diagram, diagram.networks)
  text = page(found, "these")
  rows = text.lines()
  expect rows.all(row => tui.display_width(row) <= max_row_width)
  expect rows.count(row => row.contains(" goes from ")) == found.changes.size
  expect rows.count(row => row.contains(", from ")) == found.stranded.size

  remaining = text.cut_text("What would remain").1 else panic("it says what would remain")
  expect remaining.count(" ↔ ")
    == found.device_risks.size + found.switch_risks.size + found.locked.size
}
