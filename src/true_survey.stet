// What a true survey says, stated as a rule. It doesn't say how to make one.
part of survey

// With no network lit, a node is stranded if it's stranded from any of them.
pub spec fn Survey.is_overview(self, diagram: Diagram, tree: Tree) -> Bool {
  @statuses.size == diagram.cables.size
    and (every at, status in @statuses {
      status is :cut | :active | :idle
        and (status is :cut) == diagram.cables[at].is_cut
        and (status is :active) == tree.has_link(diagram, at)
    })
    and @stranded.size == diagram.nodes.size
    and (every node, is_marked in @stranded {
      is_marked == any network in diagram.networks { is_stranded(diagram, tree, network, node) }
    })
    and @reached.size == diagram.nodes.size
    and not @reached.has(true)
    and @risks.is_empty()
    and @rescues.is_empty()
    and @partial_backups.is_empty()
}

// With a network lit, all of these hold. The rest of this file spells them out.
pub spec fn Survey.is_of_network(self, diagram: Diagram, tree: Tree, network: Network) -> Bool {
  is_reach(@reached, diagram, tree, network)
    and are_stranded(@stranded, diagram, network.id, @reached)
    and are_all_trials(@risks, @rescues, diagram, tree, network, @reached)
    and @statuses.size == diagram.cables.size
    and (every at in 0..diagram.cables.size { @has_true_status(diagram, tree, network, at) })
    and @has_true_partial_backups(diagram, tree, network)
}

// Each cable that's listed has a true prediction, and each that isn't is lone or harmless.
spec fn are_all_trials(
  risks: [Trial],
  rescues: [Rescue],
  diagram: Diagram,
  tree: Tree,
  network: Network,
  reached: [Bool],
) -> Bool {
  are_true_trials(risks, rescues, diagram, tree, network, reached)
    and every at, cable in diagram.cables {
      is_risk(risks, at)
        or is_rescued(rescues, at)
        or is_lone(diagram, network, cable)
        or is_harmless(diagram, tree, network, reached, Size(at))
    }
}

spec fn are_true_trials(
  risks: [Trial],
  rescues: [Rescue],
  diagram: Diagram,
  tree: Tree,
  network: Network,
  reached: [Bool],
) -> Bool {
  (every risk in risks {
    risk.is_true(diagram, tree, network, reached) and not risk.failover.lost.is_empty()
  })
    and every rescue in rescues {
      rescue.is_true(diagram, tree, network, reached) and not rescue.backups.is_empty()
    }
}

spec fn Trial.is_true(
  self,
  diagram: Diagram,
  tree: Tree,
  network: Network,
  reached: [Bool],
) -> Bool {
  opaque
  @cable < diagram.cables.size
    and tree.has_link(diagram, @cable)
    and not is_lone(diagram, network, diagram.cables[@cable])
    and @failover.is_exact(diagram, tree, network, reached, @cable)
}

spec fn Rescue.is_true(
  self,
  diagram: Diagram,
  tree: Tree,
  network: Network,
  reached: [Bool],
) -> Bool {
  opaque
  @cable < diagram.cables.size
    and tree.has_link(diagram, @cable)
    and not is_lone(diagram, network, diagram.cables[@cable])
    and are_lost([], diagram, network, reached, @cable)
    and are_backups(@backups, diagram, tree, network, reached, @cable)
}

spec fn is_risk(risks: [Trial], cable: Int) -> Bool {
  any risk in risks { risk.cable == cable }
}

spec fn is_rescued(rescues: [Rescue], cable: Int) -> Bool {
  any rescue in rescues { rescue.cable == cable }
}

// Nobody would lose the network by this cut, and no spare would be needed.
spec fn is_harmless(
  diagram: Diagram,
  tree: Tree,
  network: Network,
  reached: [Bool],
  cable: Size,
) -> Bool {
  opaque
  (every node, is_reached in reached {
    if is_reached { would_reach(diagram, network, cable, none, node) }
  })
    and every spare in 0..diagram.cables.size {
      not would_save(diagram, tree, network, reached, cable, Size(spare))
    }
}

// Says what each status means, for a cable's two ends and the cuts that it would make up for.
spec fn Survey.has_true_status(
  self,
  diagram: Diagram,
  tree: Tree,
  network: Network,
  at: Int,
) -> Bool {
  cable = diagram.cables[at]
  (is_active, allows) = (tree.has_link(diagram, at), both_ports_allow(cable, network.id))
  is_spare = not is_active and not cable.is_cut
  saves = any rescue in @rescues { rescue.backups.has(Size(at)) }
  (has_a, has_b) = (@reached[cable.a.node], @reached[cable.b.node])

  // A device passes on nothing, unless it's the source.
  leads_on = has_a != has_b and any node in [cable.a.node, cable.b.node] {
    @reached[node] and (diagram.nodes[node].role is :switch(_) or node == network.source)
  }

  match @statuses[at] {
    :cut => cable.is_cut
    :carrying => is_active and allows and has_a and has_b
    :active => is_active and allows and not has_a and not has_b
    :blocking => is_active and not allows
    :misfit => is_spare and not allows
    :backup => is_spare and allows and saves
    :passed_over => is_spare and allows and not saves and leads_on
    :idle => is_spare and allows and not saves and not leads_on
  }
}

// Each spare that protects no cable is listed with just those whom it would keep after some cut.
spec fn Survey.has_true_partial_backups(
  self,
  diagram: Diagram,
  tree: Tree,
  network: Network,
) -> Bool {
  opaque
  every spare: Size {
    every node: Size {
      keeps(@partial_backups, spare, node)
        == (@statuses.get(spare) is not some(:backup) and any cut in 0..diagram.cables.size {
          would_keep(diagram, tree, network, @reached, Size(cut), spare, node)
        })
    }
  }
}

spec fn keeps(partial_backups: Map<Size, Set<Size>>, spare: Size, node: Size) -> Bool {
  partial_backups.get(spare) is some(kept) and kept.has(node)
}
