// What's known of the way between two nodes.
part of tree

// The way from the deeper of two nodes is its uplink, and then the way from its parent.
proof fn steps_up(tree: Tree, deeper: Int, higher: Int) {
  require 0 <= deeper < tree.levels.size and 0 <= higher < tree.levels.size
  require deeper != higher and tree.levels[deeper] >= tree.levels[higher]
  claim tree.takes(tree.uplinks[deeper]?.cable, deeper, higher)
  claim if tree.uplinks[deeper] is some(up) {
    every link: Size? {
      tree.takes(link, deeper, higher) == (link == up.cable or tree.takes(link, up.parent, higher))
    }
  }

  prove tree.divides(deeper, deeper, higher)

  up = tree.uplinks[deeper] else return
  prove every branch in 0..tree.levels.size {
    tree.divides(branch, deeper, higher)
      == (branch == deeper or tree.divides(branch, up.parent, higher))
  }
}

// A way is enough: if it never leaves a group, then both its ends are in that group or neither is.
pub proof fn way_is_enough(
  diagram: Diagram,
  failed: Size?,
  tree: Tree,
  group: [Bool],
  one: Int,
  other: Int,
) {
  require tree.fits(diagram, failed) and group.size == diagram.nodes.size
  require 0 <= one < group.size and 0 <= other < group.size and not tree.takes(none, one, other)
  require every at, cable in diagram.cables {
    if tree.takes(Size(at), one, other) { group[cable.a.node] == group[cable.b.node] }
  }

  claim group[one] == group[other]
  decreases tree.levels[one] + tree.levels[other]

  if one == other { return }
  (deeper, higher) = if tree.levels[one] < tree.levels[other] { (other, one) } else { (one, other) }
  prove every link: Size? {
    tree.takes(link, one, other) == tree.takes(link, deeper, higher)
  }

  steps_up(tree, deeper, higher)
  up = tree.uplinks[deeper] else return
  way_is_enough(diagram, failed, tree, group, up.parent, higher)
}

// No active cable leads out of this group of nodes, unless it's `link`.
pub spec fn is_left_only_by(group: [Bool], diagram: Diagram, tree: Tree, link: Size?) -> Bool {
  group.size == diagram.nodes.size and every at, cable in diagram.cables {
    if link != at and tree.has_link(diagram, at) { group[cable.a.node] == group[cable.b.node] }
  }
}

// A way has nothing to spare: without any of its links, its two ends are apart.
pub proof fn way_is_needed(
  diagram: Diagram,
  failed: Size?,
  tree: Tree,
  link: Size?,
  one: Int,
  other: Int,
) {
  require tree.fits(diagram, failed)
  require 0 <= one < diagram.nodes.size and 0 <= other < diagram.nodes.size
  require tree.takes(link, one, other)
  claim any group: List<Bool> {
    is_left_only_by(group, diagram, tree, link) and group[one] and not group[other]
  }

  nodes = range_list(0, diagram.nodes.size)
  branch = nodes.first_where(at => tree.uplinks[at]?.cable == link and tree.divides(at, one, other))
    else return
  side = nodes.map(node => tree.descends(node, branch) == tree.descends(one, branch))
  prove is_left_only_by(side, diagram, tree, link) and side[one] and not side[other]
}
