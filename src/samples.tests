// Short ways to build diagrams for tests.
import ./allowed { Allowed, NetworkId }
import ./diagram { Cable, Diagram, End, Network, Node, PortNumber, Priority, Role, Speed, Spot }

pub fn allowing(text: Str) -> Allowed { Allowed.read(text) else panic("that's a valid list") }

pub fn index_of(diagram: Diagram, name: Str) -> Size {
  diagram.node_named(name) else panic("there's no {name}")
}

// Places a node at the next spot of a grid that's three wide.
fn place(edit diagram: Diagram, name: Str, role: Role) {
  spot = Spot { column: diagram.nodes.size % 3, row: diagram.nodes.size / 3 }
  diagram.put_node(none, Node { name: Text(name), role, spot })
}

pub fn add_switch(edit diagram: Diagram, name: Str, priority: Priority = 32_768) {
  place(edit diagram, name, :switch(priority))
}

pub fn add_device(edit diagram: Diagram, name: Str) { place(edit diagram, name, :device) }

pub fn next_end(diagram: Diagram, name: Str, allows: Str) -> End {
  node = index_of(diagram, name)
  End { node, number: PortNumber(diagram.cables_at(node).size + 1), allows: allowing(allows) }
}

// Joins the next port of each node.
pub fn join(
  edit diagram: Diagram,
  a: Str,
  b: Str,
  a_allows: Str = "all",
  b_allows: Str = "all",
  speed: Speed = :gigabit_1,
) {
  cable = Cable { a: next_end(diagram, a, a_allows), b: next_end(diagram, b, b_allows), speed }
  diagram.put_cable(none, cable)
}

pub fn add_network(edit diagram: Diagram, id: NetworkId, source: Str) {
  diagram.put_network(none, Network { id, name: "", source: index_of(diagram, source) })
}

// Three switches in a ring, and a device on one of them. Cable 2, from east to west, is the spare,
// and west's end of it lacks network 20. Both networks come from core.
pub fn triangle() -> Diagram {
  var diagram = Diagram.new()
  add_switch(edit diagram, "east")
  add_switch(edit diagram, "core", 4096)
  add_switch(edit diagram, "west")
  add_device(edit diagram, "pump")
  join(edit diagram, "core", "east")
  join(edit diagram, "core", "west")
  join(edit diagram, "east", "west", "10,20", "10")
  join(edit diagram, "east", "pump", "10,20", "10,20")
  add_network(edit diagram, 10, "core")
  add_network(edit diagram, 20, "core")
  diagram
}
