// Why the one tree that `predict` is given speaks for every settled tree, and for a real cut.
part of failover

// What's forecast for a cut is what happens when the cable is really cut. `after` is the diagram
// with that cut, and `next` and `still_reached` are what's then worked out for it.
pub proof fn comes_true(
  diagram: Diagram,
  failed: Size,
  network: Network,
  after: Diagram,
  next: Tree,
  still_reached: [Bool],
) {
  require after.is_with_cut(diagram, failed, true) and network.source < diagram.nodes.size
  require next.is_settled(after, none) and is_reach(still_reached, after, next, network)
  claim every node, is_reached in still_reached {
    is_reached == would_reach(diagram, network, failed, none, node)
  }

  // The tree of the real cut is one of those that the forecast speaks for.
  treats_failed_as_cut(diagram, failed, after, next)
  one_tree_decides(diagram, network, failed, none, next)
}

pub proof fn one_tree_decides(
  diagram: Diagram,
  network: Network,
  failed: Size,
  spare: Size?,
  next: Tree,
) {
  require next.is_settled(diagram, failed) and network.source < diagram.nodes.size
  claim every node in 0..diagram.nodes.size {
    would_reach(diagram, network, failed, spare, node)
      == reaches_without(diagram, next, network, spare, node)
  }

  prove every other: Tree {
    if other.is_settled(diagram, failed) {
      every group: List<Bool> {
        is_sealed_without(group, diagram, other, network.id, spare)
          == is_sealed_without(group, diagram, next, network.id, spare)
      }
    }
  } by {
    has_one_outcome(diagram, failed, next, other)
  }
}

// If the network doesn't cross a cable, it reaches just as far without it.
pub proof fn ignores_unused(
  diagram: Diagram,
  network: Network,
  failed: Size,
  spare: Size?,
  next: Tree,
  reached: [Bool],
) {
  require next.is_settled(diagram, failed) and network.source < diagram.nodes.size
  require is_reach(reached, diagram, next, network)
  require if spare is some(at) {
    at < diagram.cables.size
      and not (next.has_link(diagram, at) and both_ports_allow(diagram.cables[at], network.id))
  }

  claim every node, is_reached in reached {
    is_reached == would_reach(diagram, network, failed, spare, node)
  }

  one_tree_decides(diagram, network, failed, spare, next)
}
