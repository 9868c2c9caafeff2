// Which tree the switches settle on, stated as what each node is content with. It doesn't say how
// to find that tree. proofs/same_links shows that there's only one.
part of tree

pub spec fn is_working(diagram: Diagram, failed: Size?, cable: Int) -> Bool {
  0 <= cable < diagram.cables.size and not diagram.cables[cable].is_cut and failed != cable
}

spec fn is_working_at(diagram: Diagram, failed: Size?, cable: Int, node: Int) -> Bool {
  is_working(diagram, failed, cable)
    and (diagram.cables[cable].a.node == node or diagram.cables[cable].b.node == node)
}

spec fn own_port(cable: Cable, node: Int) -> Int {
  if cable.a.node == node { cable.a.number } else { cable.b.number }
}

spec fn far_port(cable: Cable, node: Int) -> Int {
  if cable.a.node == node { cable.b.number } else { cable.a.number }
}

spec fn neighbor(cable: Cable, node: Int) -> Int {
  if cable.a.node == node { cable.b.node } else { cable.a.node }
}

// Of two switches, the better has the lower priority, or else the first name.
spec fn outranks(one: Node, other: Node) -> Bool {
  one.role is :switch(low)
    and other.role is :switch(high)
    and (low < high or (low == high and one.name < other.name))
}

// A switch prefers the cheaper way to its root, then the better neighbor, and then that neighbor's
// lower port.
spec fn prefers(diagram: Diagram, costs: [Size], node: Int, one: Cable, other: Cable) -> Bool {
  (sender, rival) = (neighbor(one, node), neighbor(other, node))
  (cost, rival_cost) = (costs[sender] + one.speed.cost, costs[rival] + other.speed.cost)
  if cost != rival_cost { return cost < rival_cost }
  if sender != rival { return outranks(diagram.nodes[sender], diagram.nodes[rival]) }
  far_port(one, node) < far_port(other, node)
}

// A device takes only its lowest working port.
spec fn may_use(diagram: Diagram, failed: Size?, node: Int, cable: Int) -> Bool {
  diagram.nodes[node].is_switch() or every at, other in diagram.cables {
    if is_working_at(diagram, failed, at, node) {
      own_port(diagram.cables[cable], node) <= own_port(other, node)
    }
  }
}

// A node has its parent's root, at the parent's cost plus its uplink's. A switch without an uplink
// is a root, and no switch is better than its own root.
spec fn Tree.follows_uplink(self, diagram: Diagram, failed: Size?, node: Int) -> Bool {
  @roots[node] < diagram.nodes.size
    and diagram.nodes[@roots[node]].is_switch()
    and not outranks(diagram.nodes[node], diagram.nodes[@roots[node]])
    and if @uplinks[node] is some(up) {
      @roots[node] == @roots[up.parent]
        and @costs[node] == @costs[up.parent] + diagram.cables[up.cable].speed.cost
        and may_use(diagram, failed, node, up.cable)
    } else {
      @roots[node] == node and @costs[node] == 0
    }
}

// What a switch hears over a cable from another switch gives it no reason to change.
spec fn Tree.is_content(self, diagram: Diagram, node: Int, cable: Cable) -> Bool {
  @roots[node] == @roots[neighbor(cable, node)]
    and if @uplinks[node] is some(up) {
      not prefers(diagram, @costs, node, cable, diagram.cables[up.cable])
    }
}

pub spec fn is_trunk(diagram: Diagram, cable: Cable) -> Bool {
  diagram.nodes[cable.a.node].is_switch() and diagram.nodes[cable.b.node].is_switch()
}

// Every switch is in the tree, and so is every device that has a working cable. No node would
// rather have another root or another uplink.
pub spec fn Tree.is_settled(self, diagram: Diagram, failed: Size?) -> Bool {
  @fits(diagram, failed)
    and (every at, node in diagram.nodes {
      (if node.is_switch() { @levels[at] > 0 })
        and (if @levels[at] > 0 { @follows_uplink(diagram, failed, at) })
    })
    and every at, cable in diagram.cables {
      if is_working(diagram, failed, at) {
        @levels[cable.a.node] > 0
          and @levels[cable.b.node] > 0
          and if is_trunk(diagram, cable) {
            @is_content(diagram, cable.a.node, cable) and @is_content(diagram, cable.b.node, cable)
          }
      }
    }
}
