// The rules that must hold of a plan, in terms of whom the network reaches once it's applied.
part of repair

// These are exact repairs of some of the diagram's networks, and `repaired` has had them all.
pub spec fn is_repaired(repaired: Diagram, diagram: Diagram, repairs: [Repair]) -> Bool {
  is_applied(repaired, diagram, repairs) and every repair in repairs {
    diagram.networks.has(repair.network) and repair.is_exact(diagram)
  }
}

spec fn reaches(diagram: Diagram, tree: Tree, network: Network, node: Int) -> Bool {
  reaches_without(diagram, tree, network, none, node)
}

// The same links are chosen before and after a plan, so the lemmas below use one tree for both.
pub proof fn keeps_links(diagram: Diagram, relabeled: Diagram, cut: Size?, tree: Tree) {
  require relabeled.is_relabeling_of(diagram) and tree.is_settled(diagram, cut)
  claim tree.is_settled(relabeled, cut)
}

// `opened` is the diagram with any changes at all to the ports between switches. If those would
// give a device the network today and after a cut, then so does the plan. The cut may be none.
pub proof fn is_enough(
  diagram: Diagram,
  repairs: [Repair],
  repaired: Diagram,
  repair: Repair,
  opened: Diagram,
  cut: Size?,
  today: Tree,
  next: Tree,
  device: Size,
) {
  require is_repaired(repaired, diagram, repairs) and repairs.has(repair)
  require opened.is_relabeling_of(diagram)
    and every at, cable in diagram.cables { is_trunk(diagram, cable) or opened.cables[at] == cable }

  require is_possible(diagram, cut)
  require today.is_settled(diagram, none) and next.is_settled(diagram, cut)
  require device < diagram.nodes.size and not diagram.nodes[device].is_switch()
  require reaches(opened, today, repair.network, device)
    and reaches(opened, next, repair.network, device)
  claim reaches(repaired, next, repair.network, device)

  follows_way(opened, none, today, repair.network, none, device)
  follows_way(opened, cut, next, repair.network, none, device)
  one_tree_tells(diagram, repair.network, none, today, device)
  one_tree_tells(diagram, repair.network, cut, next, device)
  prove is_served(diagram, repair.network, device)
  prove could_reach(diagram, repair.network, cut, device)
  gets_what_is_provided(diagram, repairs, repaired, repair, cut, next, device)
}

// Whoever a reason names has the network once the plan is applied, and wouldn't if this cable
// lacked it at either port. `next` is the tree after the reason's cut, if it has one.
pub proof fn is_no_more(
  diagram: Diagram,
  repairs: [Repair],
  repaired: Diagram,
  repair: Repair,
  cable: Size,
  today: Tree,
  next: Tree,
) {
  require is_repaired(repaired, diagram, repairs) and repairs.has(repair)
  require repair.reasons.has(cable) and today.is_settled(diagram, none)
  require if repair.reasons[cable] is :after_cut(_, cut) { next.is_settled(diagram, cut) }
  claim match repair.reasons[cable] {
    :today(device) => not diagram.nodes[device].is_switch()
      and depends_on(repaired, today, repair.network, device, cable)
    :after_cut(device, _) => not diagram.nodes[device].is_switch()
      and reaches(repaired, today, repair.network, device)
      and depends_on(repaired, next, repair.network, device, cable)
    :stranded(switch) => depends_on(repaired, today, repair.network, switch, cable)
      and any other in 0..diagram.cables.size {
        other != cable and repair.changes_port(diagram, Size(other), switch)
      }
  }

  prove repair.is_true_reason(diagram, cable, repair.reasons[cable])

  match repair.reasons[cable] {
    :today(device) => meets_need(diagram, repairs, repaired, repair, none, today, device, cable)
    :after_cut(device, cut) => {
      gets_what_is_provided(diagram, repairs, repaired, repair, none, today, device)
      meets_need(diagram, repairs, repaired, repair, cut, next, device, cable)
    }
    :stranded(switch) => {
      prove repair.changes(diagram, switch)
      meets_need(diagram, repairs, repaired, repair, none, today, switch, cable)
    }
  }
}

spec fn depends_on(diagram: Diagram, tree: Tree, network: Network, node: Int, cable: Size) -> Bool {
  reaches(diagram, tree, network, node) and not reaches_without(diagram, tree, network, cable, node)
}

// A plan only touches cables between two switches that aren't cut.
pub proof fn keeps_to_trunks(
  diagram: Diagram,
  repair: Repair,
  cable: Size,
  today: Tree,
  next: Tree,
) {
  require repair.is_exact(diagram) and repair.reasons.has(cable) and today.is_settled(diagram, none)
  require if repair.reasons[cable] is :after_cut(_, cut) { next.is_settled(diagram, cut) }
  claim is_trunk(diagram, diagram.cables[cable]) and not diagram.cables[cable].is_cut

  prove repair.is_true_reason(diagram, cable, repair.reasons[cable])
}

// A plan takes no network from anyone, today or after a cut.
pub proof fn takes_from_nobody(
  diagram: Diagram,
  repairs: [Repair],
  repaired: Diagram,
  network: Network,
  cut: Size?,
  tree: Tree,
  node: Size,
) {
  require is_applied(repaired, diagram, repairs) and tree.is_settled(diagram, cut)
  require network.source < diagram.nodes.size and node < diagram.nodes.size
  claim if reaches(diagram, tree, network, node) { reaches(repaired, tree, network, node) }
}

// This covers every network, and not just those that the plan is for.
pub proof fn strands_nobody_new(
  diagram: Diagram,
  repairs: [Repair],
  repaired: Diagram,
  network: Network,
  tree: Tree,
  node: Size,
) {
  require is_repaired(repaired, diagram, repairs) and tree.is_settled(diagram, none)
  require diagram.networks.has(network) and node < diagram.nodes.size
  claim if is_stranded(repaired, tree, network, node) { is_stranded(diagram, tree, network, node) }

  takes_from_nobody(diagram, repairs, repaired, network, none, tree, node)
  prove every group: List<Bool> {
    is_sealed(group, diagram, tree, network.id)
        == is_sealed_without(group, diagram, tree, network.id, none)
      and is_sealed(group, repaired, tree, network.id)
        == is_sealed_without(group, repaired, tree, network.id, none)
  }

  prove every repair in repairs {
    if repair.network.id == network.id and repair.changes(diagram, node) {
      reaches(repaired, tree, network, node)
    }
  } by {
    gets_what_is_provided(diagram, repairs, repaired, repair, none, tree, node)
  }
}

// A network reaches a node just when it has a way there, and every cable of that way allows it.
proof fn follows_way(
  diagram: Diagram,
  cut: Size?,
  tree: Tree,
  network: Network,
  closed: Size?,
  node: Int,
) {
  require tree.fits(diagram, cut)
  require network.source < diagram.nodes.size and 0 <= node < diagram.nodes.size
  claim reaches_without(diagram, tree, network, closed, node)
    == (not tree.takes(none, network.source, node) and every at, cable in diagram.cables {
      if tree.takes(Size(at), network.source, node) {
        closed != at and both_ports_allow(cable, network.id)
      }
    })

  if tree.takes(none, network.source, node) {
    way_is_needed(diagram, cut, tree, none, network.source, node)
    return
  }

  blocked = range_list(0, diagram.cables.size).first_where(at => {
    tree.takes(Size(at), network.source, node)
      and (closed == at or not both_ports_allow(diagram.cables[at], network.id))
  })

  if blocked is some(at) {
    way_is_needed(diagram, cut, tree, Size(at), network.source, node)
    return
  }

  prove every group: List<Bool> {
    if is_sealed_without(group, diagram, tree, network.id, closed) and group[network.source] {
      group[node]
    }
  } by {
    way_is_enough(diagram, cut, tree, group, network.source, node)
  }
}

proof fn gets_what_is_provided(
  diagram: Diagram,
  repairs: [Repair],
  repaired: Diagram,
  repair: Repair,
  cut: Size?,
  tree: Tree,
  node: Int,
) {
  require is_applied(repaired, diagram, repairs)
    and repairs.has(repair)
    and tree.is_settled(diagram, cut)
  require could_reach(diagram, repair.network, cut, node) and repair.provides(diagram, cut, node)
  claim reaches(repaired, tree, repair.network, node)

  one_tree_tells(diagram, repair.network, cut, tree, node)
  follows_way(repaired, cut, tree, repair.network, none, node)
}

proof fn meets_need(
  diagram: Diagram,
  repairs: [Repair],
  repaired: Diagram,
  repair: Repair,
  cut: Size?,
  tree: Tree,
  node: Int,
  cable: Size,
) {
  require is_applied(repaired, diagram, repairs)
    and repairs.has(repair)
    and tree.is_settled(diagram, cut)
  require needs(diagram, repair.network, cut, node, cable) and repair.provides(diagram, cut, node)
  claim depends_on(repaired, tree, repair.network, node, cable)

  gets_what_is_provided(diagram, repairs, repaired, repair, cut, tree, node)
  follows_way(repaired, cut, tree, repair.network, cable, node)
}
