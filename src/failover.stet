// Works out what one more cut would do to a network. It goes by the tree that would then be
// elected, because a spare that allows the network is no help if the switches would choose another.
part proofs/backups, proofs/forecasts

import ./allowed { NetworkId }
import ./diagram { Diagram, Network }
import ./reach { both_ports_allow, is_reach, is_sealed, reached_nodes, top }
import ./tree { Tree, has_one_outcome, treats_failed_as_cut }

pub data Failover {
  // The nodes that have the network now, and would lose it.
  lost: List<Size>,
  // The spares that the rest would depend on.
  lifelines: List<Lifeline>,
  // The spares that would have to carry the network to some of the lost, but lack it.
  misfits: List<Size>,
}

// A lifeline is a spare that someone would depend on after a cut. `kept` has the nodes that have
// the network now and would still have it, but only over that spare.
pub data Lifeline { spare: Size, kept: List<Size> }

// The lifelines count as protection only if nobody would lose the network.
pub fn Failover.backups(self) -> List<Size> {
  if @lost.is_empty() { @lifelines.map(lifeline => lifeline.spare) } else { [] }
}

// With the failed cable gone, no working cable that allows the network leaves this group of nodes.
// This is about the wires alone, whichever of them are active.
spec fn is_walled_in(group: [Bool], diagram: Diagram, network: Network, failed: Size) -> Bool {
  group.size == diagram.nodes.size and group[network.source] and every at, cable in diagram.cables {
    if at != failed and not cable.is_cut and both_ports_allow(cable, network.id) {
      group[cable.a.node] == group[cable.b.node]
    }
  }
}

pub spec fn is_fit_spare(diagram: Diagram, tree: Tree, network: Network, cable: Int) -> Bool {
  0 <= cable < diagram.cables.size
    and both_ports_allow(diagram.cables[cable], network.id)
    and not diagram.cables[cable].is_cut
    and not tree.has_link(diagram, cable)
}

// The network can't get out of this group of nodes, unless it's by the spare.
pub spec fn is_sealed_without(
  group: [Bool],
  diagram: Diagram,
  tree: Tree,
  id: NetworkId,
  spare: Size?,
) -> Bool {
  group.size == diagram.nodes.size and every at, cable in diagram.cables {
    if spare != at and tree.has_link(diagram, at) and both_ports_allow(cable, id) {
      group[cable.a.node] == group[cable.b.node]
    }
  }
}

pub spec fn reaches_without(
  diagram: Diagram,
  tree: Tree,
  network: Network,
  spare: Size?,
  node: Int,
) -> Bool {
  every group: List<Bool> {
    if is_sealed_without(group, diagram, tree, network.id, spare) and group[network.source] {
      group[node]
    }
  }
}

// With the failed cable cut and the switches settled again, the network would reach the node. If
// there's a `spare`, it would do so without crossing that.
pub spec fn would_reach(
  diagram: Diagram,
  network: Network,
  failed: Size,
  spare: Size?,
  node: Int,
) -> Bool {
  opaque
  every next: Tree {
    if next.is_settled(diagram, failed) { reaches_without(diagram, next, network, spare, node) }
  }
}

// These are exactly the nodes that have the network, and wouldn't after the cut.
pub spec fn are_lost(
  lost: [Size],
  diagram: Diagram,
  network: Network,
  reached: [Bool],
  failed: Size,
) -> Bool {
  (every node in lost { node < reached.size }) and every node, is_reached in reached {
    lost.has(Size(node)) == (is_reached and not would_reach(diagram, network, failed, none, node))
  }
}

// The cable is idle now, and after the cut someone who has the network would depend on it.
pub spec fn would_save(
  diagram: Diagram,
  tree: Tree,
  network: Network,
  reached: [Bool],
  failed: Size,
  spare: Size,
) -> Bool {
  opaque
  not tree.has_link(diagram, spare) and any node, is_reached in reached {
    is_reached and not would_reach(diagram, network, failed, spare, node)
  }
}

// The cable is idle now. After the cut this node, which has the network, would still have it, but
// only over that spare.
pub spec fn would_keep(
  diagram: Diagram,
  tree: Tree,
  network: Network,
  reached: [Bool],
  failed: Size,
  spare: Size,
  node: Size,
) -> Bool {
  require tree.fits(diagram, none) and network.source < diagram.nodes.size
  require reached.size == diagram.nodes.size

  spare < diagram.cables.size
    and node < reached.size
    and not tree.has_link(diagram, spare)
    and reached[node]
    and would_reach(diagram, network, failed, none, node)
    and not would_reach(diagram, network, failed, spare, node)
}

pub spec fn has_lifeline(lifelines: [Lifeline], spare: Size, node: Size) -> Bool {
  any lifeline in lifelines { lifeline.spare == spare and lifeline.kept.has(node) }
}

// These say exactly whom each spare would keep, and none of them lacks the network.
pub spec fn are_lifelines(
  lifelines: [Lifeline],
  diagram: Diagram,
  tree: Tree,
  network: Network,
  reached: [Bool],
  failed: Size,
) -> Bool {
  opaque
  (every lifeline in lifelines {
    is_fit_spare(diagram, tree, network, lifeline.spare) and not lifeline.kept.is_empty()
  })
    and every spare: Size {
      every node: Size {
        has_lifeline(lifelines, spare, node)
          == would_keep(diagram, tree, network, reached, failed, spare, node)
      }
    }
}

pub spec fn Failover.is_exact(
  self,
  diagram: Diagram,
  tree: Tree,
  network: Network,
  reached: [Bool],
  failed: Size,
) -> Bool {
  are_lost(@lost, diagram, network, reached, failed)
    and are_lifelines(@lifelines, diagram, tree, network, reached, failed)
}

// These are exactly the spares that would save someone, and none of them lacks the network.
pub spec fn are_backups(
  backups: [Size],
  diagram: Diagram,
  tree: Tree,
  network: Network,
  reached: [Bool],
  failed: Size,
) -> Bool {
  (every backup in backups { is_fit_spare(diagram, tree, network, backup) })
    and every spare in 0..diagram.cables.size {
      backups.has(Size(spare)) == would_save(diagram, tree, network, reached, failed, Size(spare))
    }
}

// `tree` and `reached` are how things stand before the cut. `next` is the tree after it, which is
// the same for every network.
pub fn predict(
  diagram: Diagram,
  tree: Tree,
  network: Network,
  reached: [Bool],
  failed: Size,
  next: Tree,
) -> Failover {
  proved require tree.fits(diagram, none) and network.source < diagram.nodes.size
  proved require next.is_settled(diagram, failed)
  proved require reached.size == diagram.nodes.size
  proved require reached[network.source]
  claim result.is_exact(diagram, tree, network, reached, failed)

  // If a cut is said to be harmless, everyone still has a way to the source that allows the
  // network.
  claim if result.lost.is_empty() {
    every group: List<Bool> {
      if is_walled_in(group, diagram, network, failed) {
        every node in 0..reached.size {
          if reached[node] { group[node] }
        }
      }
    }
  }

  still_reached = reached_nodes(diagram, next, network)
  proof ignores_unused(diagram, network, failed, none, next, still_reached)
  var lost = List<Size>()
  for node, was_reached in reached {
    if was_reached and not still_reached[node] { lost.push(node) }
  }

  takeovers = takeovers_in(diagram, tree, next)
  lifelines = lifelines_among(takeovers, diagram, network, next, reached, still_reached)
  misfits = misfits_among(takeovers, diagram, network, next, lost)
  proof takeovers_tell_all(diagram, tree, network, reached, failed, next, still_reached, takeovers)
  prove are_lost(lost, diagram, network, reached, failed)
  Failover { lost, lifelines, misfits }
}

// A spare that the cut would make active, as the uplink of `branch`.
data Takeover { spare: Size, branch: Size }

spec fn are_takeovers(takeovers: [Takeover], diagram: Diagram, tree: Tree, next: Tree) -> Bool {
  (every each in takeovers {
    each.branch < next.uplinks.size
      and next.uplinks[each.branch]?.cable == each.spare
      and not tree.has_link(diagram, each.spare)
  })
    and every branch, uplink in next.uplinks {
      if uplink is some(up) and not tree.has_link(diagram, up.cable) {
        takeovers.has(Takeover { spare: up.cable, branch: Size(branch) })
      }
    }
}

fn takeovers_in(diagram: Diagram, tree: Tree, next: Tree) -> List<Takeover> {
  proved require tree.fits(diagram, none) and next.fits(diagram, none)
  claim are_takeovers(result, diagram, tree, next)

  var found = List<Takeover>()
  for branch, uplink in next.uplinks {
    if uplink is some(up) and not tree.is_active(diagram, up.cable) {
      found.push(Takeover { spare: up.cable, branch })
    }
  }

  found
}

fn misfits_among(
  takeovers: [Takeover],
  diagram: Diagram,
  network: Network,
  next: Tree,
  lost: [Size],
) -> List<Size> {
  var found = List<Size>()
  for each in takeovers {
    if diagram.cables[each.spare].allows(network.id) { continue }
    if lost.any(node => next.is_between(each.branch, network.source, node)) {
      found.push(each.spare)
    }
  }

  found
}

// `had` and `has` mark those with the network before the cut and after it.
fn lifelines_among(
  takeovers: [Takeover],
  diagram: Diagram,
  network: Network,
  next: Tree,
  had: [Bool],
  has: [Bool],
) -> List<Lifeline> {
  proved require had.size == next.levels.size and has.size == had.size and network.source < had.size
  proved require every each in takeovers {
    each.spare < diagram.cables.size and each.branch < had.size
  }

  claim every lifeline in result {
    not lifeline.kept.is_empty() and any each in takeovers {
      each.spare == lifeline.spare and both_ports_allow(diagram.cables[each.spare], network.id)
    }
  }

  claim every spare: Size {
    every node: Size {
      has_lifeline(result, spare, node) == any each in takeovers {
        each.spare == spare and each.carries_to(node, diagram, network, next, had, has)
      }
    }
  }

  var found = List<Lifeline>()
  for each in takeovers {
    if not diagram.cables[each.spare].allows(network.id) { continue }
    kept = members_beyond(next, each.branch, network.source, had, has)
    if not kept.is_empty() { found.push(Lifeline { spare: each.spare, kept }) }
  }

  found
}

// The node had the network and still does, and this spare is what takes it there.
spec fn Takeover.carries_to(
  self,
  node: Size,
  diagram: Diagram,
  network: Network,
  next: Tree,
  had: [Bool],
  has: [Bool],
) -> Bool {
  both_ports_allow(diagram.cables[@spare], network.id)
    and node < had.size
    and had[node]
    and has[node]
    and next.divides(@branch, node, network.source)
}

// Returns those who had the network and still do, and whose way to the source is by the uplink of
// `branch`.
fn members_beyond(tree: Tree, branch: Size, source: Size, had: [Bool], has: [Bool]) -> List<Size> {
  proved require had.size == tree.levels.size and has.size == had.size
  proved require branch < had.size and source < had.size
  claim every node: Size {
    result.has(node)
      == (node < had.size and had[node] and has[node] and tree.divides(branch, node, source))
  }

  is_source_under = tree.is_under(source, branch)
  var found = List<Size>()
  for node in 0..had.size {
    if had[node] and has[node] and tree.is_under(node, branch) != is_source_under {
      found.push(node)
    }
  }

  found
}
