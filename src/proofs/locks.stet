// Locking a cable, or unlocking it, changes none of the results.
part of survey

// `tree` and `found` are worked out for the diagram, and `next` and `still_found` for `locked`.
pub proof fn ignores_lock(
  diagram: Diagram,
  cable: Size,
  is_locked: Bool,
  locked: Diagram,
  network: Network,
  tree: Tree,
  next: Tree,
  found: Survey,
  still_found: Survey,
) {
  require locked.is_with_lock(diagram, cable, is_locked) and network.source < diagram.nodes.size
  require tree.is_settled(diagram, none) and found.is_of_network(diagram, tree, network)
  require next.is_settled(locked, none) and still_found.is_of_network(locked, next, network)
  claim every at in 0..diagram.cables.size {
    tree.has_link(diagram, at) == next.has_link(locked, at)
  }

  claim found.reached == still_found.reached and found.stranded == still_found.stranded
  claim every at in 0..diagram.cables.size {
    is_risk(found.risks, at) == is_risk(still_found.risks, at)
  }

  settles_alike(diagram, locked, none, tree)
  has_one_outcome(locked, none, tree, next)
  prove every group: List<Bool> {
    is_sealed(group, diagram, tree, network.id) == is_sealed(group, locked, next, network.id)
  }

  prove found.reached == still_found.reached
  prove every at in 0..diagram.cables.size {
    is_risk(found.risks, at) == is_risk(still_found.risks, at)
  } by {
    keeps_risk(diagram, locked, network, tree, next, found, still_found, Size(at))
    keeps_risk(locked, diagram, network, next, tree, still_found, found, Size(at))
  }
}

// The two differ only in which cables are locked.
spec fn are_alike(one: Diagram, other: Diagram) -> Bool {
  one.nodes == other.nodes
    and one.cables.size == other.cables.size
    and every at, cable in one.cables {
      other.cables[at] == Cable { ..cable, is_locked: other.cables[at].is_locked }
    }
}

proof fn settles_alike(one: Diagram, other: Diagram, cut: Size?, tree: Tree) {
  require are_alike(one, other) and tree.is_settled(one, cut)
  claim tree.is_settled(other, cut)
}

proof fn would_reach_alike(one: Diagram, other: Diagram, network: Network, cut: Size, node: Int) {
  require are_alike(one, other) and network.source < one.nodes.size and 0 <= node < one.nodes.size
  require would_reach(other, network, cut, none, node)
  claim would_reach(one, network, cut, none, node)

  prove every tree: Tree {
    if tree.is_settled(one, cut) { reaches_without(one, tree, network, none, node) }
  } by {
    settles_alike(one, other, cut, tree)
  }
}

proof fn keeps_risk(
  one: Diagram,
  other: Diagram,
  network: Network,
  tree: Tree,
  next: Tree,
  found: Survey,
  still_found: Survey,
  cut: Size,
) {
  require are_alike(one, other) and network.source < one.nodes.size and cut < one.cables.size
  require tree.fits(one, none) and next.fits(other, none)
  require found.reached.size == one.nodes.size and found.reached == still_found.reached
  require are_true_trials(found.risks, found.rescues, one, tree, network, found.reached)
  require are_all_trials(
    still_found.risks, still_found.rescues, other, next, network, found.reached,
  )
  claim if is_risk(found.risks, cut) { is_risk(still_found.risks, cut) }

  risk = found.risks.first_where(trial => trial.cable == cut) else return
  prove risk.is_true(one, tree, network, found.reached)
  node = risk.failover.lost[0]
  prove found.reached[node] and not would_reach(one, network, cut, none, node)
  if would_reach(other, network, cut, none, node) {
    would_reach_alike(one, other, network, cut, node)
  }

  // Someone would still be lost, so the cut can't be passed over, or count as a rescue.
  prove not is_harmless(other, next, network, found.reached, cut)
  prove not is_lone(other, network, other.cables[cut])
  if still_found.rescues.first_where(each => each.cable == cut) is some(rescue) {
    prove rescue.is_true(other, next, network, found.reached)
  }
}
