// Why the elections that `of_networks` holds are enough to tell what each node needs.
part of repair

proof fn one_tree_tells(diagram: Diagram, network: Network, cut: Size?, tree: Tree, node: Int) {
  require tree.is_settled(diagram, cut)
  require network.source < diagram.nodes.size and 0 <= node < diagram.nodes.size
  claim could_reach(diagram, network, cut, node) == is_repairable(diagram, tree, network, node)
  claim every cable: Size {
    needs(diagram, network, cut, node, cable)
      == (is_repairable(diagram, tree, network, node) and tree.takes(cable, network.source, node))
  }

  prove every twin: Tree {
    if twin.is_settled(diagram, cut) {
      every link: Size? {
        tree.takes(link, network.source, node) == twin.takes(link, network.source, node)
      }
    }
  } by {
    has_one_way(diagram, cut, tree, twin, network.source, node)
  }
}

proof fn one_tree_tells_of_locks(diagram: Diagram, network: Network, tree: Tree, node: Int) {
  require tree.is_settled(diagram, none)
  require network.source < diagram.nodes.size and 0 <= node < diagram.nodes.size
  claim is_locked_out(diagram, network, node) == is_behind_lock(diagram, tree, network, node)

  prove every twin: Tree {
    if twin.is_settled(diagram, none) {
      every link: Size? {
        tree.takes(link, network.source, node) == twin.takes(link, network.source, node)
      }
    }
  } by {
    has_one_way(diagram, none, tree, twin, network.source, node)
  }
}

// Today's way to a node is also the way to each node that it passes through.
proof fn provides_along_way(diagram: Diagram, repair: Repair, tree: Tree, node: Size) {
  require tree.is_settled(diagram, none) and is_repairable(diagram, tree, repair.network, node)
  require repair.provides(diagram, none, node)
  claim every at, cable in diagram.cables {
    every stop in 0..diagram.nodes.size {
      if tree.takes(Size(at), repair.network.source, node) and cable.touches(Size(stop)) {
        could_reach(diagram, repair.network, none, stop) and repair.provides(diagram, none, stop)
      }
    }
  } by {
    one_tree_tells(diagram, repair.network, none, tree, node)
    passes_through(diagram, tree, Size(at), repair.network.source, Size(stop), node)
    one_tree_tells(diagram, repair.network, none, tree, stop)
  }
}

// After this cut, nobody needs a cable that they don't need today.
spec fn is_no_news(diagram: Diagram, network: Network, cut: Size) -> Bool {
  every node in 0..diagram.nodes.size {
    every cable: Size {
      if needs(diagram, network, cut, node, cable) { needs(diagram, network, none, node, cable) }
    }
  }
}

spec fn is_skipped(diagram: Diagram, tree: Tree, cut: Size) -> Bool {
  not tree.has_link(diagram, cut) or any device: Size { is_only_cable(diagram, cut, device) }
}

proof fn skipped_cut_is_no_news(diagram: Diagram, network: Network, tree: Tree, cut: Size) {
  require tree.is_settled(diagram, none) and network.source < diagram.nodes.size
  require cut < diagram.cables.size and is_skipped(diagram, tree, cut)
  claim is_no_news(diagram, network, cut)

  prove every node in 0..diagram.nodes.size {
    every cable: Size {
      if needs(diagram, network, cut, node, cable) { needs(diagram, network, none, node, cable) }
    }
  } by {
    one_tree_tells(diagram, network, none, tree, node)
    if not tree.has_link(diagram, cut) {
      ignores_idle_cut(diagram, cut, tree)
    } else {
      (a, b) = (diagram.cables[cut].a.node, diagram.cables[cut].b.node)
      device = if diagram.nodes[a].is_switch() { b } else { a }
      ignores_only_cable(diagram, cut, device, tree, network.source, node)
    }
  }
}

proof fn covers_every_cut(draft: Draft, diagram: Diagram, tree: Tree, cuts: [Size]) {
  require tree.is_settled(diagram, none) and draft.covers(diagram, cuts, cuts.size)
  require every cut in 0..diagram.cables.size {
    cuts.has(Size(cut)) or is_skipped(diagram, tree, Size(cut))
  }

  claim draft.repair.serves_devices(diagram)

  prove every cut in 0..diagram.cables.size {
    cuts.has(Size(cut)) or is_no_news(diagram, draft.repair.network, Size(cut))
  } by {
    if not cuts.has(Size(cut)) {
      skipped_cut_is_no_news(diagram, draft.repair.network, tree, Size(cut))
    }
  }
}
