// What's known of the way between two nodes.
part of tree

// A way is enough: if it never leaves a group, then both its ends are in that group or neither is.
pub proof fn way_is_enough(
  diagram: Diagram,
  failed: Size?,
  tree: Tree,
  group: [Bool],
  one: Int,
  other: Int,
) {
  require tree.fits(diagram, failed) and group.size == diagram.nodes.size
  require 0 <= one < group.size and 0 <= other < group.size and not tree.takes(none, one, other)
  require every at, cable in diagram.cables {
    if tree.takes(Size(at), one, other) { group[cable.a.node] == group[cable.b.node] }
  }

  claim group[one] == group[other]
  decreases tree.levels[one] + tree.levels[other]

  if one == other { return }
  (deeper, higher) = if tree.levels[one] < tree.levels[other] { (other, one) } else { (one, other) }

  up = tree.uplinks[deeper] else return
  way_is_enough(diagram, failed, tree, group, up.parent, higher)
}

// No active cable leads out of this group of nodes, unless it's `link`.
pub spec fn is_left_only_by(group: [Bool], diagram: Diagram, tree: Tree, link: Size?) -> Bool {
  group.size == diagram.nodes.size and every at, cable in diagram.cables {
    if link != at and tree.has_link(diagram, at) { group[cable.a.node] == group[cable.b.node] }
  }
}

// A way has nothing to spare: without any of its links, its two ends are apart.
pub proof fn way_is_needed(
  diagram: Diagram,
  failed: Size?,
  tree: Tree,
  link: Size?,
  one: Int,
  other: Int,
) {
  require tree.fits(diagram, failed)
  require 0 <= one < diagram.nodes.size and 0 <= other < diagram.nodes.size
  require tree.takes(link, one, other)
  claim any group: List<Bool> {
    is_left_only_by(group, diagram, tree, link) and group[one] and not group[other]
  }

  nodes = range_list(0, diagram.nodes.size)
  branch = nodes.first_where(at => tree.uplinks[at]?.cable == link and tree.divides(at, one, other))
    else return
  side = nodes.map(node => tree.descends(node, branch) == tree.descends(one, branch))
  prove is_left_only_by(side, diagram, tree, link) and side[one] and not side[other]
}

// Two trees give a node the same ancestors, if they differ only in a node that's nobody's parent.
proof fn descends_alike(tree: Tree, twin: Tree, leaf: Int, node: Int, branch: Int) {
  require tree.levels.size == twin.levels.size and every at, uplink in tree.uplinks {
    uplink?.parent != leaf and (at == leaf or uplink == twin.uplinks[at])
  }

  require 0 <= node < tree.levels.size and 0 <= branch < tree.levels.size and node != leaf
  claim tree.descends(node, branch) == twin.descends(node, branch)
  decreases tree.levels[node]

  if tree.uplinks[node] is some(up) { descends_alike(tree, twin, leaf, up.parent, branch) }
}

// One diagram has just one way between two nodes.
pub proof fn has_one_way(
  diagram: Diagram,
  failed: Size?,
  tree: Tree,
  twin: Tree,
  one: Int,
  other: Int,
) {
  require tree.is_settled(diagram, failed) and twin.is_settled(diagram, failed)
  require 0 <= one < diagram.nodes.size and 0 <= other < diagram.nodes.size
  claim every link: Size? { tree.takes(link, one, other) == twin.takes(link, one, other) }

  prove every node in 0..diagram.nodes.size { tree.uplinks[node] == twin.uplinks[node] } by {
    keeps_uplink(diagram, failed, tree, twin, node)
    keeps_uplink(diagram, failed, twin, tree, node)
  }

  prove every branch in 0..diagram.nodes.size {
    tree.divides(branch, one, other) == twin.divides(branch, one, other)
  } by {
    descends_alike(tree, twin, -1, one, branch)
    descends_alike(tree, twin, -1, other, branch)
  }
}

proof fn keeps_uplink(diagram: Diagram, failed: Size?, tree: Tree, twin: Tree, node: Int) {
  require tree.is_settled(diagram, failed) and twin.is_settled(diagram, failed)
  require 0 <= node < diagram.nodes.size
  claim if tree.uplinks[node] is some(up) { twin.uplinks[node] == up }

  up = tree.uplinks[node] else return
  (one, other) = (Election { diagram, failed, tree }, Election { diagram, failed, tree: twin })
  same_uplink(one, node, up.cable, other, node, up.cable)
}

// Cutting a device's only cable leaves each way as it was, or else leaves none.
pub proof fn ignores_only_cable(
  diagram: Diagram,
  cut: Size,
  device: Size,
  tree: Tree,
  one: Int,
  other: Int,
) {
  require tree.is_settled(diagram, none)
  require cut < diagram.cables.size and is_only_cable(diagram, cut, device)
  require 0 <= one < diagram.nodes.size and 0 <= other < diagram.nodes.size
  claim any next: Tree {
    next.is_settled(diagram, cut)
      and (next.takes(none, one, other)
        or every link: Size? { next.takes(link, one, other) == tree.takes(link, one, other) })
  }

  rest = Tree {
    ..tree,
    uplinks: tree.uplinks.with_item_at(device, none),
    levels: tree.levels.with_item_at(device, 0),
  }

  prove rest.fits(diagram, cut)
  prove rest.is_settled(diagram, cut)
  if one == other { return }
  prove every node in 0..diagram.nodes.size {
    if node != device {
      not rest.descends(node, device) and not tree.descends(node, device)
    }
  } by {
    only_switches_branch(diagram, cut, rest, node, device)
  }

  if one == device or other == device {
    prove rest.divides(device, one, other)
    return
  }

  prove every branch in 0..diagram.nodes.size {
    tree.divides(branch, one, other) == rest.divides(branch, one, other)
  } by {
    descends_alike(tree, rest, device, one, branch)
    descends_alike(tree, rest, device, other, branch)
  }
}

// Nor does it make any other cable active.
pub proof fn only_cable_has_no_spare(diagram: Diagram, cut: Size, device: Size, tree: Tree) {
  require tree.is_settled(diagram, none)
  require cut < diagram.cables.size and is_only_cable(diagram, cut, device)
  claim any next: Tree {
    next.is_settled(diagram, cut) and every at in 0..diagram.cables.size {
      if next.has_link(diagram, at) { tree.has_link(diagram, at) }
    }
  }

  rest = Tree {
    ..tree,
    uplinks: tree.uplinks.with_item_at(device, none),
    levels: tree.levels.with_item_at(device, 0),
  }

  // That's the tree without the device, which has only links that were active before.
  prove rest.fits(diagram, cut)
}

proof fn only_switches_branch(diagram: Diagram, failed: Size?, tree: Tree, node: Int, branch: Int) {
  require tree.fits(diagram, failed)
  require 0 <= node < diagram.nodes.size and 0 <= branch < diagram.nodes.size
  claim if tree.descends(node, branch) { node == branch or diagram.nodes[branch].is_switch() }
  decreases tree.levels[node]

  if tree.uplinks[node] is some(up) {
    only_switches_branch(diagram, failed, tree, up.parent, branch)
  }
}

// A node's ancestors are all in one line.
proof fn are_in_line(tree: Tree, node: Int, one: Int, other: Int) {
  require 0 <= node < tree.levels.size
    and 0 <= one < tree.levels.size
    and 0 <= other < tree.levels.size
  require tree.descends(node, one)
  claim if tree.descends(one, other) { tree.descends(node, other) }
  claim if tree.descends(node, other) { tree.descends(one, other) or tree.descends(other, one) }
  decreases tree.levels[node]

  if node != one and tree.uplinks[node] is some(up) { are_in_line(tree, up.parent, one, other) }
}

// The way to a stop along a way is a part of that way.
pub proof fn passes_through(
  diagram: Diagram,
  tree: Tree,
  cable: Size,
  start: Int,
  stop: Size,
  end: Int,
) {
  require tree.fits(diagram, none)
  require 0 <= start < diagram.nodes.size and 0 <= end < diagram.nodes.size
  require cable < diagram.cables.size and diagram.cables[cable].touches(stop)
  require tree.takes(cable, start, end)
  claim every link: Size? {
    if tree.takes(link, start, stop) { tree.takes(link, start, end) }
  }

  below = range_list(0, diagram.nodes.size)
      .first_where(at => tree.uplinks[at]?.cable == cable and tree.divides(at, start, end))
    else return
  (inside, outside) = if tree.descends(start, below) { (start, end) } else { (end, start) }
  prove every branch in 0..diagram.nodes.size {
    if tree.divides(branch, start, stop) { tree.divides(branch, start, end) }
  } by {
    are_in_line(tree, inside, below, branch)
    if tree.descends(outside, branch) { are_in_line(tree, outside, branch, below) }
  }
}
