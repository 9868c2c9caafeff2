// What the rows under the drawing say about the node or the cable that's selected.
import ./desk { Desk, back_tab, desk_at_cable, screen_after, single_spaced }
import ./diagram { Diagram, Network, Node }
import ./model
import ./samples {
  add_device, add_switch, generated, index_of, join, name_list, patched_site, positions,
  scanner_site, triangle,
}

test "the inspector describes what's at the cursor" {
  expect screen_after("").contains("east  switch, priority 32768")
  expect screen_after("\x1b[C").contains("core  root switch, priority 4096")
  expect screen_after("hkj").contains("Ports: 1 → east [10,20]")
  expect screen_after("jl").contains("An empty spot, at column 2 and row 2.")
}

test "a lit network shows which spare would save it" {
  expect screen_after("1").contains("Would save it (1)")
  expect screen_after("1\t").contains("If cut, saved by east:2 ↔ west:2.")
  expect screen_after("1\t\t").contains("Protects core:1 ↔ east:1, core:2 ↔ west:1.")
}

test "a spare that lacks the lit network isn't shown as protection" {
  expect screen_after("2").contains("Unprotected (2)")
    and screen_after("2").contains("Would save it (0)")
  expect not screen_after("2").contains("would save it")
  expect screen_after("2\t").contains("If cut, strands east, pump.")
  expect screen_after("2\t\t").contains("It isn't counted as protection for network 20.")
}

test "a partial backup says so when it's selected, and isn't counted as protection" {
  var desk = Desk.new(scanner_site())
  screen = desk.press("1\t\t")
  expect screen.contains("core:2 ↔ b:3") and screen.contains("partial backup")
  expect screen.contains("Unprotected (3)") and screen.contains("Would save it (0)")
  expect not desk.press(each("\t", "0")).contains("partial backup")
}

test "a selected partial backup shortens a long list of names, and the findings have them all" {
  var diagram = scanner_site()
  for name in ["pump", "bed"] {
    add_device(edit diagram, name)
    join(edit diagram, "b", name, "20", "20")
  }

  var desk = Desk.new(diagram)
  screen = desk.press("1\t\t")
  expect screen.contains("It's a partial backup, and would keep a, b, scanner and 2 more.")
  findings = desk.press("p")
  expect findings.contains("Partial backup: core:2 ↔ b:3 would keep a, b, scanner, pump, bed.")
}

test "a spare that would reach more can be a partial backup too" {
  var diagram = scanner_site()
  add_switch(edit diagram, "d")
  join(edit diagram, "a", "d", "10", "10", :gigabit_10)
  join(edit diagram, "d", "b", speed: :gigabit_10)
  join(edit diagram, "core", "d")
  for spare in [3, 4] { diagram.set_cut(spare, true) }

  var desk = Desk.new(diagram)
  screen = single_spaced(desk.press("1" + back_tab))
  expect screen.contains("core:4 ↔ d:3 1G idle, would reach more")
  expect screen.contains("It's a partial backup, and would keep b, c, scanner.")
  expect screen.contains("A priority or a speed could change that.")
  expect desk.press("p").contains("Partial backup: core:4 ↔ d:3 would keep b, c, scanner.")
}

// The pump gets a spare to west, which is cut off from network 20. It comes from `source`.
fn with_spare_from_pump(source: Str) -> Diagram {
  var diagram = triangle()
  join(edit diagram, "pump", "west")
  diagram.set_cut(1, true)
  diagram.put_network(1, Network { id: 20, name: "", source: index_of(diagram, source) })
  diagram
}

test "a spare isn't said to take a network through a device" {
  var desk = desk_at_cable(with_spare_from_pump("core"), 4)
  expect desk.press("2").contains("Stranded (1)") and not desk.press("").contains("reach more")
}

test "a device's spare isn't blamed on priorities or speeds" {
  var desk = desk_at_cable(with_spare_from_pump(each("pump", "west")), 4)
  expect desk.press("2").contains("pump:2 ↔ west:3  1G  idle, would reach more")
  expect desk.press("").contains("pump uses its lowest working port.")
}

test "a spare between switches is blamed on those" {
  var diagram = triangle()
  join(edit diagram, "east", "west", speed: :megabit_100)
  diagram.set_cut(0, true)
  var desk = desk_at_cable(diagram, 4)
  expect desk.press("2").contains("A priority or a speed could change that.")
}

test "a selected cable says whom its cut would strand" (seed: u32, pick: Size) {
  diagram = each(generated(seed))
  active = positions(model.active_cables(diagram))
  if active.is_empty() { return }
  cable = active[pick % active.size]

  var desk = desk_at_cable(diagram, cable)
  screen = single_spaced(desk.press("1"))
  real = model.after_cutting(diagram, diagram.networks[0], cable)
  expect screen.contains("If cut, strands {name_list(diagram, real.lost)}.")
    == not real.lost.is_empty()
  expect screen.contains("If cut, saved by") == not model.backups(real).is_empty()
  expect screen.contains("If cut, nobody")
    == (real.lost.is_empty() and model.backups(real).is_empty())
}

test "just the partial backups say so when selected, even with long names" (seed: u32) {
  var diagram = patched_site(seed)
  for at in 0..diagram.nodes.size {
    node = copy diagram.nodes[at]
    diagram.put_node(at, Node { ..node, name: "{node.name}{"-".repeat(Int(seed) % 3 * 40)}" })
  }

  found = model.lit_survey(diagram, diagram.networks[1])
  var desk = Desk.new(diagram)
  desk.press("2")
  for at, cable in diagram.cables {
    (desk.app.cursor, desk.app.cable) = (diagram.nodes[cable.a.node].spot, at)
    expect desk.press("").contains("partial backup") == found.partial_backups.has(at)
  }
}
