// Why a spare keeps just those who are across it from the source, and when that makes it a backup.
part of failover

// If nobody would be lost, the backups are exactly the spares that would save someone, and one that
// lacks the network is never counted. Otherwise there are none.
pub proof fn counts_true_backups(
  found: Failover,
  diagram: Diagram,
  tree: Tree,
  network: Network,
  reached: [Bool],
  failed: Size,
) {
  require tree.fits(diagram, none) and network.source < diagram.nodes.size
  require reached.size == diagram.nodes.size
  require found.is_exact(diagram, tree, network, reached, failed)
  claim if found.lost.is_empty() {
    are_backups(found.backups(), diagram, tree, network, reached, failed)
  } else {
    found.backups().is_empty()
  }

  prove every lifeline in found.lifelines {
    has_lifeline(found.lifelines, lifeline.spare, lifeline.kept[0])
  }
}

// Only a spare that the cut makes active can keep anyone. `next` is the tree after the cut.
proof fn takeovers_tell_all(
  diagram: Diagram,
  tree: Tree,
  network: Network,
  reached: [Bool],
  failed: Size,
  next: Tree,
  still_reached: [Bool],
  takeovers: [Takeover],
) {
  require tree.fits(diagram, none) and next.is_settled(diagram, failed)
  require network.source < diagram.nodes.size and are_takeovers(takeovers, diagram, tree, next)
  require reached.size == diagram.nodes.size and is_reach(still_reached, diagram, next, network)
  claim every spare: Size {
    every node: Size {
      would_keep(diagram, tree, network, reached, failed, spare, node) == any each in takeovers {
        each.spare == spare
          and each.carries_to(node, diagram, network, next, reached, still_reached)
      }
    }
  } by {
    if next.uplinks.find_where(uplink => uplink?.cable == spare) is some(branch) {
      keeps_those_beyond(diagram, tree, network, reached, failed, next, still_reached, branch)
    } else if spare < diagram.cables.size {
      ignores_unused(diagram, network, failed, none, next, still_reached)
      ignores_unused(diagram, network, failed, spare, next, still_reached)
    }
  }
}

// The uplink of `branch` keeps just those who still have the network, and are across it from the
// source.
proof fn keeps_those_beyond(
  diagram: Diagram,
  tree: Tree,
  network: Network,
  reached: [Bool],
  failed: Size,
  next: Tree,
  still_reached: [Bool],
  branch: Int,
) {
  require tree.fits(diagram, none) and next.is_settled(diagram, failed)
  require network.source < diagram.nodes.size and 0 <= branch < diagram.nodes.size
  require reached.size == diagram.nodes.size and is_reach(still_reached, diagram, next, network)
  claim if next.uplinks[branch] is some(up) {
    every node: Size {
      would_keep(diagram, tree, network, reached, failed, up.cable, node)
        == (not tree.has_link(diagram, up.cable)
          and both_ports_allow(diagram.cables[up.cable], network.id)
          and node < reached.size
          and reached[node]
          and still_reached[node]
          and next.divides(branch, node, network.source))
    }
  }

  up = next.uplinks[branch] else return
  ignores_unused(diagram, network, failed, none, next, still_reached)
  if not both_ports_allow(diagram.cables[up.cable], network.id) {
    ignores_unused(diagram, network, failed, up.cable, next, still_reached)
    return
  }

  one_tree_decides(diagram, network, failed, up.cable, next)
  prove every node, is_reached in still_reached {
    if is_reached {
      reaches_without(diagram, next, network, up.cable, node)
        == (next.descends(node, branch) == next.descends(network.source, branch))
    }
  } by {
    needs_same_side(diagram, network, next, still_reached, branch, up.cable, node)
  }
}

// Without a link, the network reaches just those of its members that are on the source's side.
proof fn needs_same_side(
  diagram: Diagram,
  network: Network,
  tree: Tree,
  reached: [Bool],
  branch: Int,
  link: Size,
  node: Int,
) {
  require tree.fits(diagram, none) and network.source < diagram.nodes.size
  require 0 <= branch < diagram.nodes.size and tree.uplinks[branch]?.cable == link
  require is_reach(reached, diagram, tree, network) and 0 <= node < reached.size and reached[node]
  claim reaches_without(diagram, tree, network, link, node)
    == (tree.descends(node, branch) == tree.descends(network.source, branch))

  is_below = tree.descends(network.source, branch)
  if tree.descends(node, branch) != is_below {
    side = range_list(0, reached.size).map(each => tree.descends(each, branch) == is_below)
    prove is_sealed_without(side, diagram, tree, network.id, link)
    return
  }

  source_top = top(diagram, tree, network.id, network.source)
  same_top =
    range_list(0, reached.size).map(each => top(diagram, tree, network.id, each) == source_top)
  prove is_sealed(same_top, diagram, tree, network.id)
  prove every group: List<Bool> {
    if is_sealed_without(group, diagram, tree, network.id, link) {
      group[node] == group[network.source]
    }
  } by {
    climbs_within(group, diagram, tree, network.id, branch, link, node)
    climbs_within(group, diagram, tree, network.id, branch, link, network.source)
  }
}

// A node stays in its group as it climbs, as far as its top or the missing link.
proof fn climbs_within(
  group: [Bool],
  diagram: Diagram,
  tree: Tree,
  id: NetworkId,
  branch: Int,
  link: Size,
  node: Int,
) {
  require tree.fits(diagram, none) and is_sealed_without(group, diagram, tree, id, link)
  require 0 <= branch < group.size
    and tree.uplinks[branch]?.cable == link
    and 0 <= node < group.size
  claim 0 <= top(diagram, tree, id, node) < group.size
  claim tree.levels[top(diagram, tree, id, node)] <= tree.levels[node]
  claim if tree.descends(top(diagram, tree, id, node), branch) { tree.descends(node, branch) }
  claim group[node]
    == if tree.descends(node, branch) and not tree.descends(top(diagram, tree, id, node), branch) {
      group[branch]
    } else {
      group[top(diagram, tree, id, node)]
    }

  decreases tree.levels[node]

  if tree.uplinks[node] is some(up) {
    climbs_within(group, diagram, tree, id, branch, link, up.parent)
  }
}
