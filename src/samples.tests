// Short ways to build diagrams for tests.
import random
import ./allowed { Allowed, NetworkId }
import ./diagram { Cable, Diagram, End, Network, Node, PortNumber, Priority, Role, Speed, Spot }
import ./file_format

pub fn allowing(text: Str) -> Allowed { Allowed.read(text) else panic("that's a valid list") }

pub fn index_of(diagram: Diagram, name: Str) -> Size {
  diagram.node_named(name) else panic("there's no {name}")
}

// Places a node at the next spot of a grid that's three wide.
fn place(edit diagram: Diagram, name: Str, role: Role) {
  spot = Spot { column: diagram.nodes.size % 3, row: diagram.nodes.size / 3 }
  diagram.put_node(none, Node { name: Text(name), role, spot })
}

pub fn add_switch(edit diagram: Diagram, name: Str, priority: Priority = 32_768) {
  place(edit diagram, name, :switch(priority))
}

pub fn add_device(edit diagram: Diagram, name: Str) { place(edit diagram, name, :device) }

pub fn next_end(diagram: Diagram, name: Str, allows: Str) -> End {
  node = index_of(diagram, name)
  End { node, number: PortNumber(diagram.cables_at(node).size + 1), allows: allowing(allows) }
}

// Joins the next port of each node.
pub fn join(
  edit diagram: Diagram,
  a: Str,
  b: Str,
  a_allows: Str = "all",
  b_allows: Str = "all",
  speed: Speed = :gigabit_1,
) {
  cable = Cable { a: next_end(diagram, a, a_allows), b: next_end(diagram, b, b_allows), speed }
  diagram.put_cable(none, cable)
}

pub fn add_network(edit diagram: Diagram, id: NetworkId, source: Str) {
  diagram.put_network(none, Network { id, name: "", source: index_of(diagram, source) })
}

// Three switches in a ring, and a device on one of them. Cable 2, from east to west, is the spare,
// and west's end of it lacks network 20. Both networks come from core.
pub fn triangle() -> Diagram {
  var diagram = Diagram.new()
  add_switch(edit diagram, "east")
  add_switch(edit diagram, "core", 4096)
  add_switch(edit diagram, "west")
  add_device(edit diagram, "pump")
  join(edit diagram, "core", "east")
  join(edit diagram, "core", "west")
  join(edit diagram, "east", "west", "10,20", "10")
  join(edit diagram, "east", "pump", "10,20", "10,20")
  add_network(edit diagram, 10, "core")
  add_network(edit diagram, 20, "core")
  diagram
}

const hospital_file: [u8] = embed "../examples/hospital.json"

pub fn hospital() -> Diagram { file_format.decode(hospital_file) }

// The sample, with the three ports that its plan changes.
pub fn repaired_hospital() -> Diagram {
  var diagram = hospital()
  relabel(edit diagram, "core-a", 3, "10,20,30")
  relabel(edit diagram, "wards", 1, "10,20,30")
  relabel(edit diagram, "wards", 3, "20,30")
  diagram
}

// Returns the cable that's in a node's port.
pub fn cable_in(diagram: Diagram, name: Str, number: PortNumber) -> Size {
  node = index_of(diagram, name)
  diagram.cables_at(node).first_where(at => diagram.cables[at].near_end(node).number == number)
    else panic("{name}:{number} has no cable")
}

pub fn relabel(edit diagram: Diagram, name: Str, number: PortNumber, allows: Str) {
  at = cable_in(diagram, name, number)
  var cable = copy diagram.cables[at]
  edit end = if cable.a.node == index_of(diagram, name) { cable.a } else { cable.b }
  end.allows = allowing(allows)
  diagram.put_cable(at, cable)
}

// Locks the cable that's in a node's port.
pub fn lock(edit diagram: Diagram, name: Str, number: PortNumber) {
  diagram.set_locked(cable_in(diagram, name, number), true)
}

// A generated diagram. It has few nodes, priorities, speeds and networks, so that ties, parallel
// cables and loops are common. The first five nodes are switches, and the other three devices.
pub type Pick = Int where 0 <= it < 8
pub type Choice = Int where 0 <= it < 4
pub data Wire { a: Pick, b: Pick, a_allows: Choice, b_allows: Choice, speed: Choice, cut: Pick }
pub data Sketch { priorities: [Choice; 5], wires: List<Wire>, source: Pick }

const sketch_names = ["d", "b", "e", "a", "c", "x", "y", "z"]
const sketch_lists = ["all", "10", "5-15", "20"]
const sketch_speeds = [Speed.gigabit_1, Speed.gigabit_1, Speed.gigabit_10, Speed.megabit_100]

// The diagram has networks 10 and 20.
pub fn Sketch.diagram(self) -> Diagram {
  var diagram = Diagram.new()
  for at, name in sketch_names {
    if at < 5 {
      add_switch(edit diagram, name, @priorities[at] * 4096)
    } else {
      add_device(edit diagram, name)
    }
  }

  for wire in @wires.first_items(24) {
    if wire.a == wire.b or min(wire.a, wire.b) >= 5 { continue }
    (a, b) = (sketch_names[wire.a], sketch_names[wire.b])
    (a_allows, b_allows) = (sketch_lists[wire.a_allows], sketch_lists[wire.b_allows])
    join(edit diagram, a, b, a_allows, b_allows, sketch_speeds[wire.speed])
    diagram.set_cut(diagram.cables.size - 1, wire.cut == 5)
  }

  add_network(edit diagram, 10, sketch_names[@source])
  add_network(edit diagram, 20, sketch_names[0])
  diagram
}

// Generated lists are mostly short, so this makes a sketch with plenty of cables from a seed.
pub fn busy_sketch(seed: u32) -> Sketch {
  var rng = random.new(seed), wires = List<Wire>()
  for _ in 0..8 + rng.below(16) {
    wires.push(Wire {
      a: rng.below(5),
      b: rng.below(8),
      a_allows: rng.below(4),
      b_allows: rng.below(3),
      speed: rng.below(4),
      cut: rng.below(8),
    })
  }

  var priorities = [Choice(0); 5]
  for edit priority in priorities { priority = rng.below(4) }
  Sketch { priorities, wires, source: rng.below(8) }
}

// These sort differently by byte than by case, by number or by length.
const site_names = ["a", "B", "aa", "a b", "é", "z", "sw-10", "sw-9", "Z", "b", "0", "ab"]
const site_priorities: [Priority; 5] = [32_768, 4096, 65_535, 0, 32_767]
const site_lists = ["all", "all", "10", "5-20", "10,4094", "20,4094", "none"]
const narrow_lists = site_lists.filter(list => list != "all")

fn any_list(edit rng: random.Rng) -> Text { site_lists[rng.below(site_lists.size)] }

// A generated diagram with all that a sketch lacks. It has up to 12 switches, in long chains or in
// several parts, and every speed. Its devices are drawn among its switches, and its ports aren't
// numbered in the order that they were drawn. It has networks 10, 20 and 4094.
pub fn site(seed: u32) -> Diagram {
  var rng = random.new(seed), diagram = Diagram.new(), switches = List<Text>()
  var unused = site_names.map(name => Text(name)), speeds = copy Speed.all[..]
  rng.shuffle(edit unused)
  rng.shuffle(edit speeds)

  // Some sites draw on just a few of each choice, so that ties and working networks are common.
  priority_count = 1 + rng.below(site_priorities.size)
  list_count = 1 + rng.below(site_lists.size)
  speed_count = 1 + rng.below(speeds.size)
  for name in unused[..2 + rng.below(unused.size - 1)] {
    if rng.below(3) == 0 { add_device(edit diagram, "pc {name}") }
    add_switch(edit diagram, name, site_priorities[rng.below(priority_count)])
    switches.push(name)
  }

  var ports = List<PortNumber>.filled_by(80, at => PortNumber(at * 51 + 1))
  rng.shuffle(edit ports)
  for _ in 0..diagram.nodes.size - 1 + rng.below(diagram.nodes.size + 2) {
    var nodes = [
      index_of(diagram, switches[rng.below(switches.size)]),
      rng.below(diagram.nodes.size),
    ]
    if nodes[0] == nodes[1] { continue }
    rng.shuffle(edit nodes)

    var ends = List<End>()
    for node in nodes {
      number = ports[node + diagram.cables_at(node).size]
      ends.push(End { node, number, allows: allowing(site_lists[rng.below(list_count)]) })
    }

    speed = speeds[rng.below(speed_count)]
    diagram.put_cable(none, Cable { a: ends[0], b: ends[1], speed, is_cut: rng.below(10) == 0 })
  }

  for id in [NetworkId(10), 20, 4094] {
    diagram.put_network(none, Network { id, name: "", source: rng.below(diagram.nodes.size) })
  }

  diagram
}

// A generated diagram that's in need of repair. Its switches have many cables, which mostly lack a
// network. It has few devices, so that some switches are only needed after a cut, and each device
// may have a spare. Network 10 comes from any node, and 20 from a device.
pub fn neglected_site(seed: u32) -> Diagram {
  var rng = random.new(seed), diagram = Diagram.new()
  switches = site_names[..5 + rng.below(5)]
  for name in switches {
    add_switch(edit diagram, name, site_priorities[rng.below(site_priorities.size)])
  }

  for _ in 0..switches.size * 2 {
    (a, b) = (switches[rng.below(switches.size)], switches[rng.below(switches.size)])
    if a == b { continue }
    (a_allows, b_allows) = (any_list(edit rng), narrow_lists[rng.below(narrow_lists.size)])
    join(edit diagram, a, b, a_allows, b_allows, Speed.all[rng.below(Speed.all.size)])
    diagram.set_cut(diagram.cables.size - 1, rng.below(15) == 0)
  }

  for name in ["gateway", "pump", "Bed"][..2 + rng.below(2)] {
    add_device(edit diagram, name)
    for _ in 0..=rng.below(2) {
      allows = if rng.below(6) == 0 { "10" } else { "all" }
      join(edit diagram, switches[rng.below(switches.size)], name, allows)
    }
  }

  diagram.put_network(none, Network { id: 10, name: "", source: rng.below(diagram.nodes.size) })
  add_network(edit diagram, 20, "gateway")
  diagram
}

// The scope only needs annex if core:1 is cut, and until then annex is reached by way of hub.
pub fn laboratory() -> Diagram {
  var diagram = Diagram.new()
  add_switch(edit diagram, "core", 4096)
  for name in ["hub", "lab", "annex"] { add_switch(edit diagram, name) }
  add_device(edit diagram, "scope")
  join(edit diagram, "core", "hub")
  join(edit diagram, "hub", "lab")
  join(edit diagram, "hub", "lab")
  join(edit diagram, "hub", "annex", "10", "10")
  join(edit diagram, "annex", "lab", "10", "10")
  join(edit diagram, "core", "annex", "10", "10", :megabit_100)
  join(edit diagram, "lab", "scope", "20", "20")
  add_network(edit diagram, 20, "core")
  diagram
}

// The laboratory, with a few more switches and cables. Other generated diagrams hardly ever have a
// port that's only needed so that a switch isn't stranded.
pub fn grown_laboratory(seed: u32) -> Diagram {
  var rng = random.new(seed), diagram = laboratory()
  var switches: List<Text> = ["core", "hub", "lab", "annex"]
  for name in site_names[..rng.below(3)] {
    add_switch(edit diagram, name)
    join(edit diagram, switches[rng.below(switches.size)], name, any_list(edit rng))
    switches.push(name)
  }

  for _ in 0..rng.below(4) {
    a = switches[rng.below(switches.size)]
    b = copy diagram.nodes[rng.below(diagram.nodes.size)].name
    if a == b { continue }
    (a_allows, b_allows) = (any_list(edit rng), any_list(edit rng))
    join(edit diagram, a, b, a_allows, b_allows, sketch_speeds[rng.below(4)])
  }

  add_network(edit diagram, 4094, switches[rng.below(switches.size)])
  diagram
}

// If either of the first two cables is cut, core:2 ↔ b:3 keeps the scanner on network 20. But c
// then takes core:3 ↔ c:2, which lacks it.
pub fn scanner_site() -> Diagram {
  var diagram = Diagram.new()
  add_switch(edit diagram, "core", 0)
  for name in ["a", "b", "c"] { add_switch(edit diagram, name) }
  add_device(edit diagram, "scanner")
  join(edit diagram, "core", "a", speed: :gigabit_10)
  join(edit diagram, "a", "b", speed: :gigabit_10)
  join(edit diagram, "b", "c", speed: :gigabit_10)
  join(edit diagram, "core", "b")
  join(edit diagram, "core", "c", "10", "10")
  join(edit diagram, "b", "scanner", "20", "20")
  add_network(edit diagram, 20, "core")
  diagram
}

// A generated diagram whose spares often keep only some. A line of fast cables runs through its
// switches, and slow ones cross it, some of which lack a network. Its devices may have spares too.
pub fn patched_site(seed: u32) -> Diagram {
  var rng = random.new(seed), diagram = Diagram.new()
  switches = site_names[..4 + rng.below(5)]
  for at, name in switches {
    add_switch(edit diagram, name, if at == 0 { 0 } else { 32_768 })
    allows = if rng.below(8) == 0 { "10" } else { "all" }
    if at > 0 {
      join(edit diagram, switches[at - 1], name, allows, speed: :gigabit_10)
    }
  }

  for _ in 0..2 + rng.below(4) {
    (a, b) = (switches[rng.below(2)], switches[2 + rng.below(switches.size - 2)])
    join(edit diagram, a, b, site_lists[rng.below(4)], any_list(edit rng))
  }

  for name in ["scanner", "Bed"] {
    add_device(edit diagram, name)
    for _ in 0..=rng.below(2) { join(edit diagram, switches[rng.below(switches.size)], name) }
  }

  add_network(edit diagram, 10, switches[0])
  diagram.put_network(none, Network { id: 20, name: "", source: rng.below(diagram.nodes.size) })
  diagram
}

// Locks about one cable in four, whatever it joins and whether or not it's cut.
pub fn with_some_locks(diagram: Diagram, seed: u32) -> Diagram {
  var rng = random.new(~seed), locked = copy diagram
  for at in 0..diagram.cables.size { locked.set_locked(at, rng.below(4) == 0) }
  locked
}

// Returns a busy sketch, a site and a patched site. These three suit a test of any result.
pub fn generated(seed: u32) -> List<Diagram> {
  [busy_sketch(seed).diagram(), site(seed), patched_site(seed)]
}

// Returns those three, and the two kinds that are made for repair plans.
fn unlocked_to_repair(seed: u32) -> List<Diagram> {
  generated(seed) + [neglected_site(seed), grown_laboratory(seed)]
}

pub fn locked_to_repair(seed: u32) -> List<Diagram> {
  unlocked_to_repair(seed).map(diagram => with_some_locks(diagram, seed))
}

pub fn to_repair(seed: u32) -> List<Diagram> { unlocked_to_repair(seed) + locked_to_repair(seed) }

// Returns the names of the nodes that are marked.
pub fn names(diagram: Diagram, is_marked: [Bool]) -> Text {
  var marked = List<Text>()
  for at, node in diagram.nodes {
    if is_marked[at] { marked.push(node.name) }
  }

  marked.join(" ")
}

pub fn name_list(diagram: Diagram, nodes: [Size]) -> Text {
  nodes.map(node => Text(diagram.nodes[node].name)).join(", ")
}

pub fn positions(is_marked: [Bool]) -> List<Size> {
  var found = List<Size>()
  for at in 0..is_marked.size {
    if is_marked[at] { found.push(at) }
  }

  found
}

// Names a cable by its two ports.
pub fn ports_of(diagram: Diagram, at: Size) -> Text {
  ends = [diagram.cables[at].a, diagram.cables[at].b]
  ends.map(end => "{diagram.nodes[end.node].name}:{end.number}").join(" ↔ ")
}

// Two cores, and switches that each have a cable to both and some devices of their own. The cables
// to the cores are too many to keep apart. Every third switch's spare lacks network 10.
pub fn campus(switch_count: Size, devices_each: Size) -> Diagram {
  var diagram = Diagram.new()
  for at, name in ["core-a", "core-b"] {
    spot = Spot { column: at, row: 0 }
    diagram.put_node(none, Node { name: Text(name), role: :switch(Priority(at * 4096)), spot })
  }

  join(edit diagram, "core-a", "core-b", speed: :gigabit_10)
  for at in 0..switch_count {
    for place in 0..=devices_each {
      spot = Spot { column: at, row: 1 + place }
      if place == 0 {
        diagram.put_node(none, Node { name: "sw-{at}", role: :switch(32_768), spot })
      } else {
        diagram.put_node(none, Node { name: "bed-{at}-{place}", role: :device, spot })
        join(edit diagram, "sw-{at}", "bed-{at}-{place}", "10", "10")
      }
    }

    join(edit diagram, "core-a", "sw-{at}")
    join(edit diagram, "core-b", "sw-{at}", if at % 3 == 0 { "20" } else { "all" })
  }

  add_network(edit diagram, 10, "core-a")
  diagram
}

// Two cores, and closets that each have a cable to both and one device on network 20. The spares of
// the first `lacking` closets lack that network. Networks 10 and 20 come from core-a.
pub fn closets(count: Size, lacking: Size) -> Diagram {
  var diagram = Diagram.new()
  add_switch(edit diagram, "core-a", 4096)
  add_switch(edit diagram, "core-b", 8192)
  join(edit diagram, "core-a", "core-b")
  for number in 1..=count {
    spare_allows = if number <= lacking { "10" } else { "all" }
    add_switch(edit diagram, "idf-{number}")
    add_device(edit diagram, "dev-{number}")
    join(edit diagram, "core-a", "idf-{number}")
    join(edit diagram, "core-b", "idf-{number}", spare_allows, spare_allows)
    join(edit diagram, "idf-{number}", "dev-{number}", "20", "20")
  }

  add_network(edit diagram, 10, "core-a")
  add_network(edit diagram, 20, "core-a")
  diagram
}
