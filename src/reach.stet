// Works out where a virtual network reaches over the active links, and who is stranded.
import ./allowed { NetworkId, lists }
import ./diagram { Cable, Diagram, Network }
import ./tree { Tree }

pub spec fn both_ports_allow(cable: Cable, id: NetworkId) -> Bool {
  lists(cable.a.allows, id) and lists(cable.b.allows, id)
}

// The network can't get out of this group of nodes, since it would have to cross a cable that's cut
// or idle, or that one of its ports doesn't allow.
pub spec fn is_sealed(group: [Bool], diagram: Diagram, tree: Tree, id: NetworkId) -> Bool {
  group.size == diagram.nodes.size and every at, cable in diagram.cables {
    if not cable.is_cut and tree.has_link(diagram, at) and both_ports_allow(cable, id) {
      group[cable.a.node] == group[cable.b.node]
    }
  }
}

// A network's reach is the smallest sealed group that has its source.
pub spec fn is_reach(reached: [Bool], diagram: Diagram, tree: Tree, network: Network) -> Bool {
  is_sealed(reached, diagram, tree, network.id)
    and reached[network.source]
    and every group: List<Bool> {
      if is_sealed(group, diagram, tree, network.id) and group[network.source] {
        every node in 0..reached.size {
          if reached[node] { group[node] }
        }
      }
    }
}

// Returns whether the network reaches each node.
pub fn reached_nodes(diagram: Diagram, tree: Tree, network: Network) -> List<Bool> {
  proved require tree.fits(diagram, none) and network.source < diagram.nodes.size
  claim is_reach(result, diagram, tree, network)

  // Two nodes share a network just when it climbs from both to the same switch.
  source_top = climb(diagram, tree, network.id, network.source)
  List.filled_by(diagram.nodes.size, node => climb(diagram, tree, network.id, node) == source_top)
}

pub spec fn top(diagram: Diagram, tree: Tree, id: NetworkId, node: Int) -> Int {
  require tree.fits(diagram, none) and 0 <= node < diagram.nodes.size
  decreases tree.levels[node]

  up = tree.uplinks[node] else return node
  if both_ports_allow(diagram.cables[up.cable], id) {
    top(diagram, tree, id, up.parent)
  } else {
    node
  }
}

// Follows uplinks from `start` for as long as they allow the network, and returns where that ends.
fn climb(diagram: Diagram, tree: Tree, id: NetworkId, start: Size) -> Size {
  proved require tree.fits(diagram, none) and start < diagram.nodes.size
  claim result == top(diagram, tree, id, start)

  var node = start
  while tree.uplinks[node] is some(up) and diagram.cables[up.cable].allows(id) { node = up.parent }

  node
}

// A sealed group never parts a node from the top of its climb.
proof fn stays_with_top(group: [Bool], diagram: Diagram, tree: Tree, id: NetworkId, node: Int) {
  require tree.fits(diagram, none) and 0 <= node < diagram.nodes.size
  require is_sealed(group, diagram, tree, id)

  about is_sealed(group, diagram, tree, id), top(diagram, tree, id, node)
  claim 0 <= top(diagram, tree, id, node) < group.size
  claim group[top(diagram, tree, id, node)] == group[node]

  decreases tree.levels[node]

  if tree.uplinks[node] is some(up) { stays_with_top(group, diagram, tree, id, up.parent) }
}

// The stranded are the nodes that have a port for the network, but that it doesn't reach.
pub spec fn are_stranded(marks: [Bool], diagram: Diagram, id: NetworkId, reached: [Bool]) -> Bool {
  marks.size == diagram.nodes.size and reached.size == marks.size and every node in 0..marks.size {
    marks[node] == (not reached[node] and any cable in diagram.cables { has_port(cable, node, id) })
  }
}

pub fn stranded_nodes(diagram: Diagram, id: NetworkId, reached: [Bool]) -> List<Bool> {
  claim are_stranded(result, diagram, id, reached)
  require reached.size == diagram.nodes.size

  var marks = List.filled(diagram.nodes.size, false)
  for cable in diagram.cables {
    if cable.a.allows.has(id) and not reached[cable.a.node] { marks[cable.a.node] = true }
    if cable.b.allows.has(id) and not reached[cable.b.node] { marks[cable.b.node] = true }
  }

  marks
}

pub spec fn has_port(cable: Cable, node: Int, id: NetworkId) -> Bool {
  (cable.a.node == node and lists(cable.a.allows, id))
    or (cable.b.node == node and lists(cable.b.allows, id))
}

// The node has a port for the network, but some sealed group has the source and not the node.
pub spec fn is_stranded(diagram: Diagram, tree: Tree, network: Network, node: Int) -> Bool {
  require tree.fits(diagram, none) and network.source < diagram.nodes.size
  require 0 <= node < diagram.nodes.size

  (any cable in diagram.cables { has_port(cable, node, network.id) }) and any group: List<Bool> {
    is_sealed(group, diagram, tree, network.id) and group[network.source] and not group[node]
  }
}
