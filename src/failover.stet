// Works out what one more cut would do to a network. It goes by the tree that would then be
// elected, because a spare that allows the network is no help if the switches would choose another.
part proofs/backups, proofs/forecasts

import ./allowed { NetworkId }
import ./diagram { Diagram, Network }
import ./reach { both_ports_allow, is_reach, is_sealed, reached_nodes, top }
import ./tree { Tree, has_one_outcome, treats_failed_as_cut }

pub data Failover {
  // The nodes that have the network now, and would lose it.
  lost: List<Size>,
  // The spares that would keep the network going. There are none if anyone would lose it.
  backups: List<Size>,
  // The spares that would have to carry the network to some of those nodes, but lack it.
  misfits: List<Size>,
  // If anyone would lose it, the spares over which others would still have it.
  lifelines: List<Lifeline> = [],
}

pub data Lifeline { spare: Size, kept: List<Size> }

// With the failed cable gone, no working cable that allows the network leaves this group of nodes.
// This is about the wires alone, whichever of them are active.
spec fn is_walled_in(group: [Bool], diagram: Diagram, network: Network, failed: Size) -> Bool {
  group.size == diagram.nodes.size and group[network.source] and every at, cable in diagram.cables {
    if at != failed and not cable.is_cut and both_ports_allow(cable, network.id) {
      group[cable.a.node] == group[cable.b.node]
    }
  }
}

pub spec fn is_fit_spare(diagram: Diagram, tree: Tree, network: Network, cable: Int) -> Bool {
  0 <= cable < diagram.cables.size
    and both_ports_allow(diagram.cables[cable], network.id)
    and not diagram.cables[cable].is_cut
    and not tree.has_link(diagram, cable)
}

// The network can't get out of this group of nodes, unless it's by the spare.
pub spec fn is_sealed_without(
  group: [Bool],
  diagram: Diagram,
  tree: Tree,
  id: NetworkId,
  spare: Size?,
) -> Bool {
  group.size == diagram.nodes.size and every at, cable in diagram.cables {
    if spare != at and tree.has_link(diagram, at) and both_ports_allow(cable, id) {
      group[cable.a.node] == group[cable.b.node]
    }
  }
}

pub spec fn reaches_without(
  diagram: Diagram,
  tree: Tree,
  network: Network,
  spare: Size?,
  node: Int,
) -> Bool {
  every group: List<Bool> {
    if is_sealed_without(group, diagram, tree, network.id, spare) and group[network.source] {
      group[node]
    }
  }
}

// With the failed cable cut and the switches settled again, the network would reach the node. If
// there's a `spare`, it would do so without crossing that.
pub spec fn would_reach(
  diagram: Diagram,
  network: Network,
  failed: Size,
  spare: Size?,
  node: Int,
) -> Bool {
  opaque
  every next: Tree {
    if next.is_settled(diagram, failed) { reaches_without(diagram, next, network, spare, node) }
  }
}

// These are exactly the nodes that have the network, and wouldn't after the cut.
pub spec fn are_lost(
  lost: [Size],
  diagram: Diagram,
  network: Network,
  reached: [Bool],
  failed: Size,
) -> Bool {
  (every node in lost { node < reached.size }) and every node, is_reached in reached {
    lost.has(Size(node)) == (is_reached and not would_reach(diagram, network, failed, none, node))
  }
}

// The cable is idle now, and after the cut someone who has the network would depend on it.
pub spec fn would_save(
  diagram: Diagram,
  tree: Tree,
  network: Network,
  reached: [Bool],
  failed: Size,
  spare: Size,
) -> Bool {
  opaque
  not tree.has_link(diagram, spare) and any node, is_reached in reached {
    is_reached and not would_reach(diagram, network, failed, spare, node)
  }
}

// The cable is idle now. After the cut this node, which has the network, would still have it, but
// only over that spare.
pub spec fn would_keep(
  diagram: Diagram,
  tree: Tree,
  network: Network,
  reached: [Bool],
  failed: Size,
  spare: Size,
  node: Size,
) -> Bool {
  require tree.fits(diagram, none) and network.source < diagram.nodes.size
  require reached.size == diagram.nodes.size

  spare < diagram.cables.size
    and node < reached.size
    and not tree.has_link(diagram, spare)
    and reached[node]
    and would_reach(diagram, network, failed, none, node)
    and not would_reach(diagram, network, failed, spare, node)
}

pub spec fn has_lifeline(lifelines: [Lifeline], spare: Size, node: Size) -> Bool {
  any lifeline in lifelines { lifeline.spare == spare and lifeline.kept.has(node) }
}

// The backups are exactly the spares that would save someone, provided that nobody is lost.
// Otherwise the lifelines say exactly whom each spare would keep.
pub spec fn Failover.is_exact(
  self,
  diagram: Diagram,
  tree: Tree,
  network: Network,
  reached: [Bool],
  failed: Size,
) -> Bool {
  are_lost(@lost, diagram, network, reached, failed)
    and (every backup in @backups { is_fit_spare(diagram, tree, network, backup) })
    and (every spare in 0..diagram.cables.size {
      @backups.has(Size(spare))
        == (@lost.is_empty() and would_save(diagram, tree, network, reached, failed, Size(spare)))
    })
    and @has_true_lifelines(diagram, tree, network, reached, failed)
}

pub spec fn Failover.has_true_lifelines(
  self,
  diagram: Diagram,
  tree: Tree,
  network: Network,
  reached: [Bool],
  failed: Size,
) -> Bool {
  opaque
  every spare: Size {
    every node: Size {
      has_lifeline(@lifelines, spare, node)
        == (not @lost.is_empty()
          and would_keep(diagram, tree, network, reached, failed, spare, node))
    }
  }
}

// `tree` and `reached` are how things stand before the cut. `next` is the tree after it, which is
// the same for every network.
pub fn predict(
  diagram: Diagram,
  tree: Tree,
  network: Network,
  reached: [Bool],
  failed: Size,
  next: Tree,
) -> Failover {
  proved require tree.fits(diagram, none) and network.source < diagram.nodes.size
  proved require next.is_settled(diagram, failed)
  proved require reached.size == diagram.nodes.size
  proved require reached[network.source]
  claim result.is_exact(diagram, tree, network, reached, failed)

  // A backup that lacks the network is never counted.
  claim every backup in result.backups { is_fit_spare(diagram, tree, network, backup) }
  claim result.lost.is_empty() or result.backups.is_empty()

  // If a cut is said to be harmless, everyone still has a way to the source that allows the
  // network.
  claim if result.lost.is_empty() {
    every group: List<Bool> {
      if is_walled_in(group, diagram, network, failed) {
        every node in 0..reached.size {
          if reached[node] { group[node] }
        }
      }
    }
  }

  still_reached = reached_nodes(diagram, next, network)
  proof ignores_unused(diagram, network, failed, none, next, still_reached)
  var lost = List<Size>(), backups = List<Size>(), misfits = List<Size>()
  var lifelines = List<Lifeline>()
  for node, was_reached in reached {
    if was_reached and not still_reached[node] { lost.push(node) }
  }

  prove are_lost(lost, diagram, network, reached, failed)
  for node, uplink in next.uplinks {
    invariant every backup in backups {
      is_fit_spare(diagram, tree, network, backup)
        and lost.is_empty()
        and would_save(diagram, tree, network, reached, failed, backup)
    }

    invariant every earlier in 0..node {
      if lost.is_empty()
          and next.uplinks[earlier] is some(up)
          and would_save(diagram, tree, network, reached, failed, up.cable) {
        backups.has(up.cable)
      }
    }

    invariant every lifeline in lifelines {
      not lost.is_empty() and every each in lifeline.kept {
        would_keep(diagram, tree, network, reached, failed, lifeline.spare, each)
      }
    }

    invariant every earlier in 0..node {
      every each: Size {
        if not lost.is_empty()
            and next.uplinks[earlier] is some(up)
            and would_keep(diagram, tree, network, reached, failed, up.cable, each) {
          has_lifeline(lifelines, up.cable, each)
        }
      }
    }

    up = uplink else continue
    proof keeps_those_beyond(diagram, tree, network, reached, failed, next, still_reached, node)
    proof saves_if_needed(diagram, tree, network, reached, failed, next, still_reached, node)
    if tree.is_active(diagram, up.cable) { continue }
    if not diagram.cables[up.cable].allows(network.id) {
      if lost.any(each => next.is_between(node, network.source, each)) { misfits.push(up.cable) }
    } else if not lost.is_empty() {
      kept = members_beyond(next, node, network.source, reached, still_reached)
      if not kept.is_empty() { lifelines.push(Lifeline { spare: up.cable, kept }) }
    } else if is_needed(next, reached, node) {
      backups.push(up.cable)
    }
  }

  prove every spare in 0..diagram.cables.size {
    if not next.has_link(diagram, spare) {
      (if lost.is_empty() {
        not would_save(diagram, tree, network, reached, failed, Size(spare))
      })
        and every node: Size {
          not would_keep(diagram, tree, network, reached, failed, Size(spare), node)
        }
    }
  } by {
    ignores_unused(diagram, network, failed, Size(spare), next, still_reached)
  }

  Failover { lost, backups, misfits, lifelines }
}

// Returns those who had the network and still do, and whose way to the source is by the uplink of
// `branch`.
fn members_beyond(tree: Tree, branch: Size, source: Size, had: [Bool], has: [Bool]) -> List<Size> {
  proved require had.size == tree.levels.size and has.size == had.size
  proved require branch < had.size and source < had.size
  claim every node: Size {
    result.has(node)
      == (node < had.size and had[node] and has[node] and tree.divides(branch, node, source))
  }

  is_source_under = tree.is_under(source, branch)
  var found = List<Size>()
  for node in 0..had.size {
    if had[node] and has[node] and tree.is_under(node, branch) != is_source_under {
      found.push(node)
    }
  }

  found
}

spec fn is_split(tree: Tree, is_member: [Bool], node: Int) -> Bool {
  (any member in 0..is_member.size { is_member[member] and tree.descends(member, node) })
    and any member in 0..is_member.size { is_member[member] and not tree.descends(member, node) }
}

// A node's uplink is needed if some of the members are on each side of it.
fn is_needed(tree: Tree, is_member: [Bool], node: Size) -> Bool {
  proved require is_member.size == tree.levels.size and node < tree.levels.size
  claim result == is_split(tree, is_member, node)

  var has_below = false, has_elsewhere = false
  for member in 0..is_member.size {
    if not is_member[member] { continue }
    if tree.is_under(member, node) { has_below = true } else { has_elsewhere = true }
  }

  has_below and has_elsewhere
}
