// The rules that must hold of a plan, in terms of whom the network reaches once it's applied.
part of repair

// These are exact repairs of some of the diagram's networks, and `repaired` has had them all.
pub spec fn is_repaired(repaired: Diagram, diagram: Diagram, repairs: [Repair]) -> Bool {
  is_applied(repaired, diagram, repairs) and every repair in repairs {
    diagram.networks.has(repair.network) and repair.is_exact(diagram)
  }
}

spec fn reaches(diagram: Diagram, tree: Tree, network: Network, node: Int) -> Bool {
  reaches_without(diagram, tree, network, none, node)
}

// The same links are chosen before and after a plan, so the lemmas below use one tree for both.
pub proof fn keeps_links(diagram: Diagram, relabeled: Diagram, cut: Size?, tree: Tree) {
  require relabeled.is_relabeling_of(diagram) and tree.is_settled(diagram, cut)
  claim tree.is_settled(relabeled, cut)
}

// `opened` is the diagram with any changes at all to the ports of unlocked cables between switches,
// so long as they newly strand nobody who's behind a lock. If those would give a device the network
// today and after a cut, then so does the plan. The cut may be none.
pub proof fn is_enough(
  diagram: Diagram,
  repairs: [Repair],
  repaired: Diagram,
  repair: Repair,
  opened: Diagram,
  cut: Size?,
  today: Tree,
  next: Tree,
  device: Size,
) {
  require is_repaired(repaired, diagram, repairs) and repairs.has(repair)
  require is_opening(opened, diagram) and is_possible(diagram, cut)
  require today.is_settled(diagram, none) and next.is_settled(diagram, cut)
  require strands_nobody_behind_locks(opened, diagram, today, repair.network)
  require device < diagram.nodes.size and not diagram.nodes[device].is_switch()
  require reaches(opened, today, repair.network, device)
    and reaches(opened, next, repair.network, device)
  claim reaches(repaired, next, repair.network, device)

  could_reach_if_opened(diagram, opened, repair.network, none, today, today, device)
  could_reach_if_opened(diagram, opened, repair.network, cut, today, next, device)
  prove is_served(diagram, repair.network, device)
  gets_what_is_provided(diagram, repairs, repaired, repair, cut, next, device)
}

spec fn is_opening(opened: Diagram, diagram: Diagram) -> Bool {
  opened.is_relabeling_of(diagram) and every at, cable in diagram.cables {
    (is_trunk(diagram, cable) and not cable.is_locked) or opened.cables[at] == cable
  }
}

// This is always so if the diagram has no locks.
spec fn strands_nobody_behind_locks(
  opened: Diagram,
  diagram: Diagram,
  today: Tree,
  network: Network,
) -> Bool {
  require today.fits(diagram, none) and opened.is_relabeling_of(diagram)
  require network.source < diagram.nodes.size

  every node in 0..diagram.nodes.size {
    if is_behind_lock(diagram, today, network, node) and is_stranded(opened, today, network, node) {
      is_stranded(diagram, today, network, node)
    }
  }
}

// Whoever a reason names has the network once the plan is applied, and wouldn't if this cable
// lacked it at either port. `next` is the tree after the reason's cut, if it has one.
pub proof fn is_no_more(
  diagram: Diagram,
  repairs: [Repair],
  repaired: Diagram,
  repair: Repair,
  cable: Size,
  today: Tree,
  next: Tree,
) {
  require is_repaired(repaired, diagram, repairs) and repairs.has(repair)
  require repair.reasons.has(cable) and today.is_settled(diagram, none)
  require if repair.reasons[cable] is :after_cut(_, cut) { next.is_settled(diagram, cut) }
  claim match repair.reasons[cable] {
    :today(device) => not diagram.nodes[device].is_switch()
      and depends_on(repaired, today, repair.network, device, cable)
    :after_cut(device, _) => not diagram.nodes[device].is_switch()
      and reaches(repaired, today, repair.network, device)
      and depends_on(repaired, next, repair.network, device, cable)
    :stranded(switch) => depends_on(repaired, today, repair.network, switch, cable)
      and any other in 0..diagram.cables.size {
        other != cable and repair.changes_port(diagram, Size(other), switch)
      }
  }

  // The list may have the repair with its reasons in another order. This keeps the search short.
  listed = repairs.first_where(each => each == repair) else return
  prove listed.reasons.has(cable) and listed.reasons[cable] == repair.reasons[cable]
  prove listed.is_true_reason(diagram, cable, listed.reasons[cable])

  match listed.reasons[cable] {
    :today(device) => meets_need(diagram, repairs, repaired, listed, none, today, device, cable)
    :after_cut(device, cut) => {
      gets_what_is_provided(diagram, repairs, repaired, listed, none, today, device)
      meets_need(diagram, repairs, repaired, listed, cut, next, device, cable)
    }
    :stranded(switch) => {
      provides_for_changed_switch(diagram, listed, today, switch, cable)
      meets_need(diagram, repairs, repaired, listed, none, today, switch, cable)
    }
  }
}

spec fn depends_on(diagram: Diagram, tree: Tree, network: Network, node: Int, cable: Size) -> Bool {
  reaches(diagram, tree, network, node) and not reaches_without(diagram, tree, network, cable, node)
}

// A plan only touches cables between two switches that aren't cut.
pub proof fn keeps_to_trunks(
  diagram: Diagram,
  repair: Repair,
  cable: Size,
  today: Tree,
  next: Tree,
) {
  require repair.is_exact(diagram) and repair.reasons.has(cable) and today.is_settled(diagram, none)
  require if repair.reasons[cable] is :after_cut(_, cut) { next.is_settled(diagram, cut) }
  claim is_trunk(diagram, diagram.cables[cable]) and not diagram.cables[cable].is_cut

  prove repair.is_true_reason(diagram, cable, repair.reasons[cable])
}

// A plan takes no network from anyone, today or after a cut.
pub proof fn takes_from_nobody(
  diagram: Diagram,
  repairs: [Repair],
  repaired: Diagram,
  network: Network,
  cut: Size?,
  tree: Tree,
  node: Size,
) {
  require is_applied(repaired, diagram, repairs) and tree.is_settled(diagram, cut)
  require network.source < diagram.nodes.size and node < diagram.nodes.size
  claim if reaches(diagram, tree, network, node) { reaches(repaired, tree, network, node) }
}

// This covers every network, and not just those that the plan is for.
pub proof fn strands_nobody_new(
  diagram: Diagram,
  repairs: [Repair],
  repaired: Diagram,
  network: Network,
  tree: Tree,
  node: Size,
) {
  require is_repaired(repaired, diagram, repairs) and tree.is_settled(diagram, none)
  require diagram.networks.has(network) and node < diagram.nodes.size
  claim if is_stranded(repaired, tree, network, node) { is_stranded(diagram, tree, network, node) }

  takes_from_nobody(diagram, repairs, repaired, network, none, tree, node)
  prove every group: List<Bool> {
    is_sealed(group, diagram, tree, network.id)
        == is_sealed_without(group, diagram, tree, network.id, none)
      and is_sealed(group, repaired, tree, network.id)
        == is_sealed_without(group, repaired, tree, network.id, none)
  }

  prove every repair in repairs {
    if repair.network.id == network.id and repair.changes(diagram, node) {
      reaches(repaired, tree, network, node)
        or any cable in diagram.cables { has_port(cable, node, network.id) }
    }
  } by {
    if is_locked_out(diagram, repair.network, node) {
      changes_nobody_off_limits(diagram, repair, node)
    } else {
      gets_what_is_provided(diagram, repairs, repaired, repair, none, tree, node)
    }
  }
}

proof fn provides_for_changed_switch(
  diagram: Diagram,
  repair: Repair,
  today: Tree,
  switch: Size,
  cable: Size,
) {
  require today.is_settled(diagram, none) and repair.reaches_its_switches(diagram)
  require repair.changes(diagram, switch) and needs(diagram, repair.network, none, switch, cable)
  claim repair.provides(diagram, none, switch)

  one_tree_tells(diagram, repair.network, none, today, switch)
  one_tree_tells_of_locks(diagram, repair.network, today, switch)
}

proof fn changes_nobody_off_limits(diagram: Diagram, repair: Repair, node: Size) {
  require repair.has_true_reasons(diagram) and repair.changes(diagram, node)
  claim diagram.nodes[node].is_switch() and not is_off_limits(diagram, repair.network, node)
}

// No opening brings the network past a lock, so a port behind one would strand its switch.
proof fn is_stranded_by_a_port(
  diagram: Diagram,
  opened: Diagram,
  network: Network,
  today: Tree,
  node: Int,
) {
  require is_opening(opened, diagram) and today.is_settled(diagram, none)
  require is_behind_lock(diagram, today, network, node)
  require any cable in opened.cables { has_port(cable, node, network.id) }
  claim is_stranded(opened, today, network, node)

  follows_way(opened, none, today, network, none, node)
}

proof fn could_reach_if_opened(
  diagram: Diagram,
  opened: Diagram,
  network: Network,
  cut: Size?,
  today: Tree,
  next: Tree,
  node: Size,
) {
  require network.source < diagram.nodes.size and node < diagram.nodes.size
  require today.is_settled(diagram, none) and next.is_settled(diagram, cut)
  require is_opening(opened, diagram)
    and strands_nobody_behind_locks(opened, diagram, today, network)
  require reaches(opened, next, network, node)
  claim could_reach(diagram, network, cut, node)

  prove every each in 0..diagram.nodes.size {
    if any cable in opened.cables { has_port(cable, each, network.id) } {
      not is_off_limits(diagram, network, each)
    }
  } by {
    if is_behind_lock(diagram, today, network, each) {
      is_stranded_by_a_port(diagram, opened, network, today, each)
    }
  }

  prove every at, cable in diagram.cables {
    if both_ports_allow(opened.cables[at], network.id) {
      both_ports_allow(cable, network.id) or may_open(diagram, network, cable)
    }
  }

  follows_way(opened, cut, next, network, none, node)
  one_tree_tells(diagram, network, cut, next, node)
}

// A network reaches a node just when it has a way there, and every cable of that way allows it.
proof fn follows_way(
  diagram: Diagram,
  cut: Size?,
  tree: Tree,
  network: Network,
  closed: Size?,
  node: Int,
) {
  require tree.fits(diagram, cut)
  require network.source < diagram.nodes.size and 0 <= node < diagram.nodes.size
  claim reaches_without(diagram, tree, network, closed, node)
    == (not tree.takes(none, network.source, node) and every at, cable in diagram.cables {
      if tree.takes(Size(at), network.source, node) {
        closed != at and both_ports_allow(cable, network.id)
      }
    })

  if tree.takes(none, network.source, node) {
    way_is_needed(diagram, cut, tree, none, network.source, node)
    return
  }

  blocked = range_list(0, diagram.cables.size).first_where(at => {
    tree.takes(Size(at), network.source, node)
      and (closed == at or not both_ports_allow(diagram.cables[at], network.id))
  })

  if blocked is some(at) {
    way_is_needed(diagram, cut, tree, Size(at), network.source, node)
    return
  }

  prove every group: List<Bool> {
    if is_sealed_without(group, diagram, tree, network.id, closed) and group[network.source] {
      group[node]
    }
  } by {
    way_is_enough(diagram, cut, tree, group, network.source, node)
  }
}

proof fn gets_what_is_provided(
  diagram: Diagram,
  repairs: [Repair],
  repaired: Diagram,
  repair: Repair,
  cut: Size?,
  tree: Tree,
  node: Int,
) {
  require is_applied(repaired, diagram, repairs)
    and repairs.has(repair)
    and tree.is_settled(diagram, cut)
  require could_reach(diagram, repair.network, cut, node) and repair.provides(diagram, cut, node)
  claim reaches(repaired, tree, repair.network, node)

  one_tree_tells(diagram, repair.network, cut, tree, node)
  follows_way(repaired, cut, tree, repair.network, none, node)
}

proof fn meets_need(
  diagram: Diagram,
  repairs: [Repair],
  repaired: Diagram,
  repair: Repair,
  cut: Size?,
  tree: Tree,
  node: Int,
  cable: Size,
) {
  require is_applied(repaired, diagram, repairs)
    and repairs.has(repair)
    and tree.is_settled(diagram, cut)
  require needs(diagram, repair.network, cut, node, cable) and repair.provides(diagram, cut, node)
  claim depends_on(repaired, tree, repair.network, node, cable)

  gets_what_is_provided(diagram, repairs, repaired, repair, cut, tree, node)
  follows_way(repaired, cut, tree, repair.network, cable, node)
}
