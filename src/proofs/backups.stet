// Why a spare saves someone just when the network's members are on both sides of it.
part of failover

// The spare is the uplink of `branch` in `next`, the tree after the cut.
proof fn saves_if_needed(
  diagram: Diagram,
  tree: Tree,
  network: Network,
  reached: [Bool],
  failed: Size,
  next: Tree,
  still_reached: [Bool],
  branch: Int,
) {
  require tree.fits(diagram, none) and next.is_settled(diagram, failed)
  require network.source < diagram.nodes.size and 0 <= branch < diagram.nodes.size
  require reached.size == diagram.nodes.size and reached[network.source]
  require is_reach(still_reached, diagram, next, network)
  claim if next.uplinks[branch] is some(up) and every node, is_reached in reached {
    if is_reached { still_reached[node] }
  } {
    would_save(diagram, tree, network, reached, failed, up.cable)
      == (not tree.has_link(diagram, up.cable)
        and both_ports_allow(diagram.cables[up.cable], network.id)
        and is_split(next, reached, branch))
  }

  up = next.uplinks[branch] else return
  if any node, is_reached in reached { is_reached and not still_reached[node] } { return }
  if not both_ports_allow(diagram.cables[up.cable], network.id) {
    ignores_unused(diagram, network, failed, up.cable, next, still_reached)
    return
  }

  one_tree_decides(diagram, network, failed, up.cable, next)
  prove every node, is_reached in reached {
    if is_reached {
      reaches_without(diagram, next, network, up.cable, node)
        == (next.descends(node, branch) == next.descends(network.source, branch))
    }
  } by {
    needs_same_side(diagram, network, next, still_reached, branch, up.cable, node)
  }
}

// The same spare keeps just those who still have the network, and are across it from the source.
proof fn keeps_those_beyond(
  diagram: Diagram,
  tree: Tree,
  network: Network,
  reached: [Bool],
  failed: Size,
  next: Tree,
  still_reached: [Bool],
  branch: Int,
) {
  require tree.fits(diagram, none) and next.is_settled(diagram, failed)
  require network.source < diagram.nodes.size and 0 <= branch < diagram.nodes.size
  require reached.size == diagram.nodes.size and is_reach(still_reached, diagram, next, network)
  claim if next.uplinks[branch] is some(up) {
    every node: Size {
      would_keep(diagram, tree, network, reached, failed, up.cable, node)
        == (not tree.has_link(diagram, up.cable)
          and both_ports_allow(diagram.cables[up.cable], network.id)
          and node < reached.size
          and reached[node]
          and still_reached[node]
          and next.divides(branch, node, network.source))
    }
  }

  up = next.uplinks[branch] else return
  ignores_unused(diagram, network, failed, none, next, still_reached)
  if not both_ports_allow(diagram.cables[up.cable], network.id) {
    ignores_unused(diagram, network, failed, up.cable, next, still_reached)
    return
  }

  one_tree_decides(diagram, network, failed, up.cable, next)
  prove every node, is_reached in still_reached {
    if is_reached {
      reaches_without(diagram, next, network, up.cable, node)
        == (next.descends(node, branch) == next.descends(network.source, branch))
    }
  } by {
    needs_same_side(diagram, network, next, still_reached, branch, up.cable, node)
  }
}

// Without a link, the network reaches just those of its members that are on the source's side.
proof fn needs_same_side(
  diagram: Diagram,
  network: Network,
  tree: Tree,
  reached: [Bool],
  branch: Int,
  link: Size,
  node: Int,
) {
  require tree.fits(diagram, none) and network.source < diagram.nodes.size
  require 0 <= branch < diagram.nodes.size and tree.uplinks[branch]?.cable == link
  require is_reach(reached, diagram, tree, network) and 0 <= node < reached.size and reached[node]
  claim reaches_without(diagram, tree, network, link, node)
    == (tree.descends(node, branch) == tree.descends(network.source, branch))

  is_below = tree.descends(network.source, branch)
  if tree.descends(node, branch) != is_below {
    side = range_list(0, reached.size).map(each => tree.descends(each, branch) == is_below)
    prove is_sealed_without(side, diagram, tree, network.id, link)
    return
  }

  source_top = top(diagram, tree, network.id, network.source)
  same_top =
    range_list(0, reached.size).map(each => top(diagram, tree, network.id, each) == source_top)
  prove is_sealed(same_top, diagram, tree, network.id)
  prove every group: List<Bool> {
    if is_sealed_without(group, diagram, tree, network.id, link) {
      group[node] == group[network.source]
    }
  } by {
    climbs_within(group, diagram, tree, network.id, branch, link, node)
    climbs_within(group, diagram, tree, network.id, branch, link, network.source)
  }
}

// A node stays in its group as it climbs, as far as its top or the missing link.
proof fn climbs_within(
  group: [Bool],
  diagram: Diagram,
  tree: Tree,
  id: NetworkId,
  branch: Int,
  link: Size,
  node: Int,
) {
  require tree.fits(diagram, none) and is_sealed_without(group, diagram, tree, id, link)
  require 0 <= branch < group.size
    and tree.uplinks[branch]?.cable == link
    and 0 <= node < group.size
  claim 0 <= top(diagram, tree, id, node) < group.size
  claim tree.levels[top(diagram, tree, id, node)] <= tree.levels[node]
  claim if tree.descends(top(diagram, tree, id, node), branch) { tree.descends(node, branch) }
  claim group[node]
    == if tree.descends(node, branch) and not tree.descends(top(diagram, tree, id, node), branch) {
      group[branch]
    } else {
      group[top(diagram, tree, id, node)]
    }

  decreases tree.levels[node]

  if tree.uplinks[node] is some(up) {
    climbs_within(group, diagram, tree, id, branch, link, up.parent)
  }
}
