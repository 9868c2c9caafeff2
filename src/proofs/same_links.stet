// The same priorities always choose the same links.
part of tree

// A diagram, a cable to treat as cut, and a tree for them.
pub spec data Election { diagram: Diagram, failed: Size?, tree: Tree }

spec fn is_same_node(one: Node, other: Node) -> Bool {
  one.name == other.name and one.role == other.role
}

spec fn is_same_end(one: Diagram, end: End, other: Diagram, twin: End) -> Bool {
  is_same_node(one.nodes[end.node], other.nodes[twin.node]) and end.number == twin.number
}

// The two cables join the same ports at the same speed, whichever end each was drawn from.
spec fn is_same_cable(one: Diagram, at: Int, other: Diagram, twin_at: Int) -> Bool {
  (cable, twin) = (one.cables[at], other.cables[twin_at])
  cable.speed == twin.speed
    and ((is_same_end(one, cable.a, other, twin.a) and is_same_end(one, cable.b, other, twin.b))
      or (is_same_end(one, cable.a, other, twin.b) and is_same_end(one, cable.b, other, twin.a)))
}

spec fn has_twin(one: Election, at: Int, other: Election) -> Bool {
  opaque
  any twin in 0..other.diagram.cables.size {
    is_working(other.diagram, other.failed, twin)
      and is_same_cable(one.diagram, at, other.diagram, twin)
  }
}

spec fn is_within(one: Election, other: Election) -> Bool {
  every at in 0..one.diagram.cables.size {
    if is_working(one.diagram, one.failed, at) { has_twin(one, at, other) }
  }
}

// Both trees are settled, and the working cables are the same. They may have been drawn in any
// order, at any spots, and with any networks.
spec fn are_alike(one: Election, other: Election) -> Bool {
  one.tree.is_settled(one.diagram, one.failed)
    and other.tree.is_settled(other.diagram, other.failed)
    and is_within(one, other)
    and is_within(other, one)
}

// Each cable is active in one drawing just when it's active in the other. `elect` claims that its
// tree is settled.
pub proof fn chooses_same_links(one: Election, at: Size, other: Election, twin: Size) {
  require are_alike(one, other)
  require is_working(one.diagram, one.failed, at) and is_working(other.diagram, other.failed, twin)
  require is_same_cable(one.diagram, at, other.diagram, twin)
  claim one.tree.has_link(one.diagram, at) == other.tree.has_link(other.diagram, twin)

  (cable, copied) = (one.diagram.cables[at], other.diagram.cables[twin])
  is_flipped = not is_same_end(one.diagram, cable.a, other.diagram, copied.a)
  (a, b) = if is_flipped { (copied.b.node, copied.a.node) } else { (copied.a.node, copied.b.node) }
  same_uplink(one, cable.a.node, at, other, a, twin)
  same_uplink(one, cable.b.node, at, other, b, twin)
  same_uplink(other, a, twin, one, cable.a.node, at)
  same_uplink(other, b, twin, one, cable.b.node, at)
}

// So one diagram has just one set of active links.
pub proof fn has_one_outcome(diagram: Diagram, failed: Size?, tree: Tree, other_tree: Tree) {
  require tree.is_settled(diagram, failed) and other_tree.is_settled(diagram, failed)
  claim every at in 0..diagram.cables.size {
    tree.has_link(diagram, at) == other_tree.has_link(diagram, at)
  }

  (one, other) =
    (Election { diagram, failed, tree }, Election { diagram, failed, tree: other_tree })

  prove every at in 0..diagram.cables.size {
    if is_working(diagram, failed, at) {
      tree.has_link(diagram, at) == other_tree.has_link(diagram, at)
    }
  } by {
    chooses_same_links(one, Size(at), other, Size(at))
  }
}

// Passing a cable as `failed` is the same as cutting it.
pub proof fn treats_failed_as_cut(diagram: Diagram, failed: Size, after: Diagram, tree: Tree) {
  require after.is_with_cut(diagram, failed, true) and tree.is_settled(after, none)
  claim tree.is_settled(diagram, failed)
}

// Cutting a cable that isn't active changes no links.
pub proof fn ignores_idle_cut(diagram: Diagram, failed: Size, tree: Tree) {
  require tree.is_settled(diagram, none) and failed < diagram.cables.size
  require not tree.has_link(diagram, failed)
  claim tree.is_settled(diagram, failed)
}

spec fn are_twins(one: Election, node: Int, other: Election, twin: Int) -> Bool {
  0 <= node < one.diagram.nodes.size
    and 0 <= twin < other.diagram.nodes.size
    and is_same_node(one.diagram.nodes[node], other.diagram.nodes[twin])
}

// Two working cables leave two nodes by the same port, for the same port of the same neighbor.
spec fn leave_alike(
  one: Election,
  node: Int,
  at: Int,
  other: Election,
  twin: Int,
  twin_at: Int,
) -> Bool {
  is_working_at(one.diagram, one.failed, at, node)
    and is_working_at(other.diagram, other.failed, twin_at, twin)
    and one.diagram.cables[at].speed == other.diagram.cables[twin_at].speed
    and own_port(one.diagram.cables[at], node) == own_port(other.diagram.cables[twin_at], twin)
    and far_port(one.diagram.cables[at], node) == far_port(other.diagram.cables[twin_at], twin)
    and are_twins(
      one,
      neighbor(one.diagram.cables[at], node),
      other,
      neighbor(other.diagram.cables[twin_at], twin),
    )
}

spec fn twin_cable(one: Election, node: Int, at: Int, other: Election, twin: Int) -> Int {
  require is_within(one, other) and are_twins(one, node, other, twin)
  require is_working_at(one.diagram, one.failed, at, node)
  claim leave_alike(one, node, at, other, twin, result)

  prove has_twin(one, at, other)

  range_list(0, other.diagram.cables.size).first_where(twin_at => {
    is_working(other.diagram, other.failed, twin_at)
      and is_same_cable(one.diagram, at, other.diagram, twin_at)
  }) else 0
}

proof fn root_has_no_uplink(diagram: Diagram, failed: Size?, tree: Tree, node: Int) {
  require tree.is_settled(diagram, failed)
    and 0 <= node < diagram.nodes.size
    and tree.levels[node] > 0
  claim tree.uplinks[tree.roots[node]] is none
  decreases tree.levels[node]

  if tree.uplinks[node] is some(up) { root_has_no_uplink(diagram, failed, tree, up.parent) }
}

// The way to a switch's root is there in the other drawing too, so its root there is no worse.
proof fn root_is_no_better(one: Election, node: Int, other: Election, twin: Int) {
  require are_alike(one, other) and are_twins(one, node, other, twin)
  require one.diagram.nodes[node].is_switch()
  claim not outranks(
    one.diagram.nodes[one.tree.roots[node]],
    other.diagram.nodes[other.tree.roots[twin]],
  )
  decreases one.tree.levels[node]

  if one.tree.uplinks[node] is some(up) {
    cable = other.diagram.cables[twin_cable(one, node, up.cable, other, twin)]
    root_is_no_better(one, up.parent, other, neighbor(cable, twin))
  }
}

proof fn same_root(one: Election, node: Int, other: Election, twin: Int) {
  require are_alike(one, other) and are_twins(one, node, other, twin)
  require one.diagram.nodes[node].is_switch()
  claim (one.tree.uplinks[node] is none) == (other.tree.uplinks[twin] is none)

  // Neither root is better than the other, so they have the same name.
  root_is_no_better(one, node, other, twin)
  root_is_no_better(other, twin, one, node)
  root_has_no_uplink(one.diagram, one.failed, one.tree, node)
  root_has_no_uplink(other.diagram, other.failed, other.tree, twin)
}

// And for the same reason, its cost there is no higher.
proof fn cost_is_no_lower(one: Election, node: Int, other: Election, twin: Int) {
  require are_alike(one, other) and are_twins(one, node, other, twin)
  require one.diagram.nodes[node].is_switch()
  claim one.tree.costs[node] >= other.tree.costs[twin]
  decreases one.tree.levels[node]

  same_root(one, node, other, twin)
  if one.tree.uplinks[node] is some(up) {
    cable = other.diagram.cables[twin_cable(one, node, up.cable, other, twin)]
    prove other.tree.is_content(other.diagram, twin, cable)
    cost_is_no_lower(one, up.parent, other, neighbor(cable, twin))
  }
}

// A node likes its uplink in each drawing at least as well as its uplink in the other. Names and
// ports are unique, so only a cable ties with itself.
proof fn same_uplink(one: Election, node: Int, at: Int, other: Election, twin: Int, twin_at: Int) {
  require are_alike(one, other) and are_twins(one, node, other, twin)
  require leave_alike(one, node, at, other, twin, twin_at)
  claim if one.tree.uplinks[node]?.cable == at { other.tree.uplinks[twin]?.cable == twin_at }

  if one.tree.uplinks[node]?.cable != at { return }
  is_switch = one.diagram.nodes[node].is_switch()
  if is_switch { same_root(one, node, other, twin) }
  prove other.tree.follows_uplink(other.diagram, other.failed, twin)
  prove other.tree.uplinks[twin] is not none
  rival = other.tree.uplinks[twin] else return
  back = twin_cable(other, twin, rival.cable, one, node)
  (chosen, offered) = (other.diagram.cables[rival.cable], other.diagram.cables[twin_at])
  if is_switch {
    parent = neighbor(one.diagram.cables[at], node)
    rival_parent = neighbor(one.diagram.cables[back], node)
    cost_is_no_lower(one, parent, other, neighbor(offered, twin))
    cost_is_no_lower(other, neighbor(offered, twin), one, parent)
    cost_is_no_lower(one, rival_parent, other, rival.parent)
    cost_is_no_lower(other, rival.parent, one, rival_parent)
    prove one.tree.is_content(one.diagram, node, one.diagram.cables[back])
    prove other.tree.is_content(other.diagram, twin, offered)
    prove neighbor(chosen, twin) == neighbor(offered, twin)
    prove far_port(chosen, twin) == far_port(offered, twin)
  } else {
    prove may_use(one.diagram, one.failed, node, at)
    prove own_port(chosen, twin) == own_port(offered, twin)
  }
}
