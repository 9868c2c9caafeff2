// What the administrator has drawn: switches and devices, the cables between them, and the virtual
// networks. A node or a cable is known by its position in its list.
import unicode
import ./allowed { Allowed, NetworkId, lists }

// The sheet is a grid with this many spots each way, and a spot holds one node.
pub const sheet_size = 100
pub type Coordinate = Int where 0 <= it < sheet_size
pub data Spot { column: Coordinate, row: Coordinate }

fn is_one_line(text: Str) -> Bool { not text.chars.any(char => char.is_unsafe_to_print()) }

pub type Label = Text where is_one_line(it), "can't have control characters"
pub type Name = Label where not unicode.trim(it).is_empty(), "can't be blank"

// The switch with the lowest priority is the root. The range and the default are 802.1D's.
pub const max_priority = 65_535
pub type Priority = Int where 0 <= it <= max_priority
pub const default_priority: Priority = 32_768

// 802.1D has twelve bits for a port's number.
pub const last_port = 4095
pub type PortNumber = Int where 1 <= it <= last_port

// A switch passes traffic on, and a device doesn't.
pub type Role = switch(Priority) | device
pub data Node { name: Name, role: Role, spot: Spot }

// The costs are the ones that 802.1D-2004 recommends.
pub table Speed | label: Str | cost: Int {
  megabit_10    | "10M"      | 2_000_000
  megabit_100   | "100M"     | 200_000
  gigabit_1     | "1G"       | 20_000
  gigabit_10    | "10G"      | 2_000
  gigabit_25    | "25G"      | 800
  gigabit_40    | "40G"      | 500
  gigabit_100   | "100G"     | 200
}

// One end of a cable: the port that it's plugged into.
pub data End { node: Size, number: PortNumber, allows: Allowed, label: Label = "" }

pub data Cable {
  a: End,
  b: End,
  speed: Speed = :gigabit_1,
  is_cut: Bool = false,
  is_locked: Bool = false,  // against repair plans, and not against the administrator
}

// A network's reach is measured from its source, such as its gateway.
pub data Network { id: NetworkId, name: Label, source: Size }

// Why a change wasn't made, in words for the user.
pub data Refusal { message: Text }

pub type Diagram {
  pub readonly nodes: List<Node> = [],
  pub readonly cables: List<Cable> = [],
  pub readonly networks: List<Network> = [],  // in order of id
}
  // Nothing refers to a node that isn't there.
  claim every cable in @cables { cable.a.node < @nodes.size and cable.b.node < @nodes.size }
  claim every network in @networks { network.source < @nodes.size }

  // Ties between links are settled by names and ports, so those have to be unique.
  claim every one, node in @nodes {
    every other in 0..one {
      @nodes[other].name != node.name and @nodes[other].spot != node.spot
    }
  }

  claim every one, cable in @cables {
    every other in 0..one { not share_a_port(@cables[other], cable) }
  }

  // A cable joins two different nodes, of which at least one is a switch.
  claim every cable in @cables {
    cable.a.node != cable.b.node
      and (@nodes[cable.a.node].is_switch() or @nodes[cable.b.node].is_switch())
  }

  // A network's number is enough to find it.
  claim @networks.all_distinct(network => network.id)

spec fn is_same_port(one: End, other: End) -> Bool {
  one.node == other.node and one.number == other.number
}

spec fn share_a_port(one: Cable, other: Cable) -> Bool {
  is_same_port(one.a, other.a)
    or is_same_port(one.a, other.b)
    or is_same_port(one.b, other.a)
    or is_same_port(one.b, other.b)
}

pub fn Diagram.new() -> Diagram { Diagram {} }

pub fn Node.is_switch(self) -> Bool { @role is :switch(_) }

pub fn Cable.touches(self, node: Size) -> Bool { @a.node == node or @b.node == node }

// These two take a node that the cable touches.
pub fn Cable.near_end(self, node: Size) -> read End {
  if @a.node == node { @a } else { @b }
}

pub fn Cable.far_end(self, node: Size) -> read End {
  if @a.node == node { @b } else { @a }
}

pub fn Cable.allows(self, network: NetworkId) -> Bool {
  @a.allows.has(network) and @b.allows.has(network)
}

pub fn Diagram.is_between_switches(self, cable: Size) -> Bool {
  @nodes[@cables[cable].a.node].is_switch() and @nodes[@cables[cable].b.node].is_switch()
}

pub fn Diagram.node_at(self, spot: Spot) -> Size? { @nodes.find_where(node => node.spot == spot) }

pub fn Diagram.node_named(self, name: Str) -> Size? { @nodes.find_where(node => node.name == name) }

// Returns a node's cables in the order of its ports.
pub fn Diagram.cables_at(self, node: Size) -> List<Size> {
  var found = List<Size>()
  for at, cable in @cables {
    if cable.touches(node) { found.push(at) }
  }

  found.sorted_by(at => @cables[at].near_end(node).number)
}

pub spec fn is_only_cable(diagram: Diagram, cable: Int, device: Size) -> Bool {
  device < diagram.nodes.size
    and not diagram.nodes[device].is_switch()
    and every at, each in diagram.cables { each.touches(device) == (at == cable) }
}

// The cable is the only one of a device that isn't the source.
pub spec fn is_lone(diagram: Diagram, network: Network, cable: Cable) -> Bool {
  any node in [cable.a.node, cable.b.node] {
    not diagram.nodes[node].is_switch()
      and node != network.source
      and diagram.cables.count(other => other.touches(node)) == 1
  }
}

// Returns, for each cable, the device that has no other, if it leads to one.
pub fn Diagram.lone_devices(self) -> List<Size?> {
  claim every at, owner in result {
    if owner is some(device) { is_only_cable(self, at, device) }
  }

  claim result.size == @cables.size and every at, cable in @cables {
    every network: Network {
      is_lone(self, network, cable) == (result[at] is some(node) and node != network.source)
    }
  }

  var cable_counts = List.filled(@nodes.size, 0)
  for at, cable in @cables {
    invariant cable_counts.size == @nodes.size and every node, count in cable_counts {
      count == @cables[..at].count(other => other.touches(Size(node)))
    }

    cable_counts[cable.a.node] += 1
    cable_counts[cable.b.node] += 1
  }

  @cables.map(cable => {
    node = if @nodes[cable.a.node].is_switch() { cable.b.node } else { cable.a.node }
    if cable_counts[node] == 1 and not @nodes[node].is_switch() { some(node) } else { none }
  })
}

// In each `put`, `at` is the thing to replace, or none to add one. A refusal changes nothing.
pub fn Diagram.put_node(edit self, at: Size?, node: Node) {
  claim if fails { self == old self }

  for index, other in @nodes {
    if at == index { continue }
    if other.name == node.name { fail Refusal { message: "The name {node.name} is taken." } }
    if other.spot == node.spot { fail Refusal { message: "{other.name} is already there." } }
  }

  if at is some(index) {
    if @nodes[index].is_switch() != node.is_switch() { panic("a node keeps its kind") }
    @nodes[index] = node
  } else {
    @nodes.push(node)
  }
}

pub fn Diagram.check_pair(self, a: Size, b: Size) {
  if a == b {
    fail Refusal { message: "A cable joins two different things." }
  }

  if not @nodes[a].is_switch() and not @nodes[b].is_switch() {
    fail Refusal { message: "A cable needs a switch at one end." }
  }
}

pub fn Diagram.put_cable(edit self, at: Size?, cable: Cable) {
  claim if fails { self == old self }

  if cable.a.node >= @nodes.size or cable.b.node >= @nodes.size {
    fail Refusal { message: "A cable leads to something that isn't in the diagram." }
  }

  @check_pair(cable.a.node, cable.b.node)
  @check_port_is_free(cable.a, at)
  @check_port_is_free(cable.b, at)
  if at is some(index) { @cables[index] = cable } else { @cables.push(cable) }
}

fn Diagram.check_port_is_free(self, end: End, replaced: Size?) {
  for index, other in @cables {
    if replaced != index and other.touches(end.node) {
      if other.near_end(end.node).number == end.number {
        fail Refusal { message: "Port {end.number} of {@nodes[end.node].name} is in use." }
      }
    }
  }
}

pub fn Diagram.put_network(edit self, at: Size?, network: Network) {
  claim if fails { self == old self }

  if network.source >= @nodes.size {
    fail Refusal { message: "The source of network {network.id} isn't in the diagram." }
  }

  if @networks.find_where(other => other.id == network.id) is some(index) and at != index {
    fail Refusal { message: "There's already a network {network.id}." }
  }

  if at is some(index) { @networks[index] = network } else { @networks.push(network) }
  @networks.sort_by(other => other.id)
}

// This is `before` with one cable cut or mended.
pub spec fn Diagram.is_with_cut(self, before: Diagram, cable: Int, is_cut: Bool) -> Bool {
  @nodes == before.nodes
    and @networks == before.networks
    and @cables.size == before.cables.size
    and every at, was in before.cables {
      @cables[at] == if at == cable { Cable { ..was, is_cut } } else { was }
    }
}

pub fn Diagram.set_cut(edit self, cable: Size, is_cut: Bool) {
  claim @is_with_cut(old self, cable, is_cut)

  @cables[cable].is_cut = is_cut
}

// This is `before` with one cable locked or unlocked.
pub spec fn Diagram.is_with_lock(self, before: Diagram, cable: Int, is_locked: Bool) -> Bool {
  @nodes == before.nodes
    and @networks == before.networks
    and @cables.size == before.cables.size
    and every at, was in before.cables {
      @cables[at] == if at == cable { Cable { ..was, is_locked } } else { was }
    }
}

pub fn Diagram.set_locked(edit self, cable: Size, is_locked: Bool) {
  claim @is_with_lock(old self, cable, is_locked)

  @cables[cable].is_locked = is_locked
}

// This is `before`, but for what its ports allow.
pub spec fn Diagram.is_relabeling_of(self, before: Diagram) -> Bool {
  @nodes == before.nodes
    and @networks == before.networks
    and @cables.size == before.cables.size
    and every at, was in before.cables {
      @cables[at].a == End { ..was.a, allows: @cables[at].a.allows }
        and @cables[at].b == End { ..was.b, allows: @cables[at].b.allows }
        and @cables[at].speed == was.speed
        and @cables[at].is_cut == was.is_cut
        and @cables[at].is_locked == was.is_locked
    }
}

// Each port lists the network just if it did before, or it has been added.
pub spec fn Cable.keeps_or_gains(self, was: Cable, id: NetworkId, is_added: Bool) -> Bool {
  lists(@a.allows, id) == (is_added or lists(was.a.allows, id))
    and lists(@b.allows, id) == (is_added or lists(was.b.allows, id))
}

// Adds a network to whichever of a cable's ports lack it.
pub fn Diagram.allow(edit self, cable: Size, network: NetworkId) {
  claim @is_relabeling_of(old self)
  claim every at, was in (old self).cables {
    every id: NetworkId {
      @cables[at].keeps_or_gains(was, id, at == cable and id == network)
    }
  }

  claim every at, was in (old self).cables { at == cable or @cables[at] == was }

  @cables[cable].a.allows.add(network)
  @cables[cable].b.allows.add(network)
}

pub fn Diagram.remove_cable(edit self, at: Size) { _ = @cables.remove(at) }

pub fn Diagram.remove_network(edit self, at: Size) { _ = @networks.remove(at) }

// Removes a node and its cables.
pub fn Diagram.remove_node(edit self, at: Size) {
  require at < @nodes.size
  claim if fails { self == old self }

  if @networks.first_where(network => network.source == at) is some(network) {
    fail Refusal {
      message: "{@nodes[at].name} is the source of network {network.id}. Choose another first.",
    }
  }

  @cables.retain(cable => not cable.touches(at))
  _ = @nodes.remove(at)
  for edit cable in @cables {
    if cable.a.node > at { cable.a.node -= 1 }
    if cable.b.node > at { cable.b.node -= 1 }
  }

  for edit network in @networks {
    if network.source > at { network.source -= 1 }
  }
}
