// Why the unprotected cables' forecasts are enough to find every partial backup.
part of survey

proof fn risks_tell_all(diagram: Diagram, tree: Tree, network: Network, found: Survey) {
  require tree.is_settled(diagram, none) and network.source < diagram.nodes.size
  require found.reached.size == diagram.nodes.size and found.statuses.size == diagram.cables.size
  require are_all_trials(found.risks, found.rescues, diagram, tree, network, found.reached)
  require every spare: Size {
    (found.statuses.get(spare) is some(:backup))
      == any rescue in found.rescues { rescue.backups.has(spare) }
  }

  require every spare: Size {
    every node: Size {
      keeps(found.partial_backups, spare, node)
        == (found.statuses.get(spare) is not some(:backup) and is_kept_in(found.risks, spare, node))
    }
  }

  claim found.has_true_partial_backups(diagram, tree, network)

  prove every spare: Size {
    every node: Size {
      if found.statuses.get(spare) is not some(:backup) {
        is_kept_in(found.risks, spare, node) == any cut in 0..diagram.cables.size {
          would_keep(diagram, tree, network, found.reached, Size(cut), spare, node)
        }
      }
    }
  } by {
    kept_by_some_cut(diagram, tree, network, found, spare, node)
  }
}

proof fn kept_by_some_cut(
  diagram: Diagram,
  tree: Tree,
  network: Network,
  found: Survey,
  spare: Size,
  node: Size,
) {
  require tree.is_settled(diagram, none) and network.source < diagram.nodes.size
  require found.reached.size == diagram.nodes.size
  require are_all_trials(found.risks, found.rescues, diagram, tree, network, found.reached)
  claim if not any rescue in found.rescues { rescue.backups.has(spare) } {
    is_kept_in(found.risks, spare, node) == any cut in 0..diagram.cables.size {
      would_keep(diagram, tree, network, found.reached, Size(cut), spare, node)
    }
  }

  if any rescue in found.rescues { rescue.backups.has(spare) } { return }
  if found.risks.first_where(risk => has_lifeline(risk.failover.lifelines, spare, node))
      is some(risk) {
    prove risk.is_true(diagram, tree, network, found.reached)
    prove are_lifelines(risk.failover.lifelines, diagram, tree, network, found.reached, risk.cable)
    prove would_keep(diagram, tree, network, found.reached, risk.cable, spare, node)
    return
  }

  cut = range_list(0, diagram.cables.size)
      .first_where(at => would_keep(diagram, tree, network, found.reached, Size(at), spare, node))
    else return
  prove would_save(diagram, tree, network, found.reached, Size(cut), spare)
  prove not is_harmless(diagram, tree, network, found.reached, Size(cut))
  if is_lone(diagram, network, diagram.cables[cut]) {
    lone_cut_needs_no_spare(diagram, tree, network, Size(cut), spare, node)
  } else if found.rescues.first_where(each => each.cable == cut) is some(rescue) {
    prove rescue.is_true(diagram, tree, network, found.reached)
    prove rescue.backups.has(spare)
  } else if found.risks.first_where(trial => trial.cable == cut) is some(risk) {
    prove risk.is_true(diagram, tree, network, found.reached)
    prove are_lifelines(risk.failover.lifelines, diagram, tree, network, found.reached, risk.cable)
    prove has_lifeline(risk.failover.lifelines, spare, node)
  }
}

// A device's only cable isn't tried, and its cut brings in no spare.
proof fn lone_cut_needs_no_spare(
  diagram: Diagram,
  tree: Tree,
  network: Network,
  cut: Size,
  spare: Size,
  node: Size,
) {
  require tree.is_settled(diagram, none) and network.source < diagram.nodes.size
  require cut < diagram.cables.size and is_lone(diagram, network, diagram.cables[cut])
  require spare < diagram.cables.size and not tree.has_link(diagram, spare)
  require node < diagram.nodes.size
  claim would_reach(diagram, network, cut, spare, node)
    == would_reach(diagram, network, cut, none, node)

  cable = diagram.cables[cut]
  device = if diagram.nodes[cable.a.node].is_switch() { cable.b.node } else { cable.a.node }
  only_cable_has_no_spare(diagram, cut, device, tree)
  prove every next: Tree {
    if next.is_settled(diagram, cut) and not next.has_link(diagram, spare) {
      would_reach(diagram, network, cut, spare, node)
        == would_reach(diagram, network, cut, none, node)
    }
  } by {
    one_tree_decides(diagram, network, cut, spare, next)
    one_tree_decides(diagram, network, cut, none, next)
  }
}
