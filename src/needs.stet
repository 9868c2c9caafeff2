// Which cables a repair has to open, stated as a rule. It doesn't say how to find them.
// proofs/repairs shows what comes of following it.
part of repair

// The node's way from the source takes a locked cable that lacks the network.
spec fn is_behind_lock(diagram: Diagram, tree: Tree, network: Network, node: Int) -> Bool {
  tree.levels.size == diagram.nodes.size
    and network.source < diagram.nodes.size
    and 0 <= node < diagram.nodes.size
    and not tree.takes(none, network.source, node)
    and any at, cable in diagram.cables {
      tree.takes(Size(at), network.source, node)
        and cable.is_locked
        and not both_ports_allow(cable, network.id)
    }
}

// No plan can give the node the network today, because of a lock.
spec fn is_locked_out(diagram: Diagram, network: Network, node: Int) -> Bool {
  opaque
  every tree: Tree {
    if tree.is_settled(diagram, none) { is_behind_lock(diagram, tree, network, node) }
  }
}

// The switch isn't stranded, but it would be if it gained a port for the network.
spec fn is_off_limits(diagram: Diagram, network: Network, node: Int) -> Bool {
  0 <= node < diagram.nodes.size
    and diagram.nodes[node].is_switch()
    and is_locked_out(diagram, network, node)
    and not any cable in diagram.cables { has_port(cable, node, network.id) }
}

spec fn may_open(diagram: Diagram, network: Network, cable: Cable) -> Bool {
  is_trunk(diagram, cable)
    and not cable.is_locked
    and not is_off_limits(diagram, network, cable.a.node)
    and not is_off_limits(diagram, network, cable.b.node)
}

// The node has a way from the source, whose cables all have the network or may gain it.
spec fn is_repairable(diagram: Diagram, tree: Tree, network: Network, node: Int) -> Bool {
  tree.levels.size == diagram.nodes.size
    and network.source < diagram.nodes.size
    and 0 <= node < diagram.nodes.size
    and not tree.takes(none, network.source, node)
    and every at, cable in diagram.cables {
      if tree.takes(Size(at), network.source, node) {
        may_open(diagram, network, cable) or both_ports_allow(cable, network.id)
      }
    }
}

// These two go by the links that are chosen after a cut, or today if that's none.
spec fn could_reach(diagram: Diagram, network: Network, cut: Size?, node: Int) -> Bool {
  opaque
  every tree: Tree {
    if tree.is_settled(diagram, cut) { is_repairable(diagram, tree, network, node) }
  }
}

spec fn needs(diagram: Diagram, network: Network, cut: Size?, node: Int, cable: Size) -> Bool {
  opaque
  every tree: Tree {
    if tree.is_settled(diagram, cut) {
      is_repairable(diagram, tree, network, node) and tree.takes(cable, network.source, node)
    }
  }
}

spec fn is_served(diagram: Diagram, network: Network, node: Int) -> Bool {
  0 <= node < diagram.nodes.size
    and not diagram.nodes[node].is_switch()
    and could_reach(diagram, network, none, node)
}

// Each cable that the node needs has the network, or gains it.
spec fn Repair.provides(self, diagram: Diagram, cut: Size?, node: Int) -> Bool {
  every at, cable in diagram.cables {
    if needs(diagram, @network, cut, node, Size(at)) {
      both_ports_allow(cable, @network.id) or @reasons.has(Size(at))
    }
  }
}

// The node's port on this cable gains the network.
spec fn Repair.changes_port(self, diagram: Diagram, cable: Size, node: Int) -> Bool {
  cable < diagram.cables.size
    and @reasons.has(cable)
    and lacks(diagram.cables[cable], node, @network.id)
}

spec fn lacks(cable: Cable, node: Int, id: NetworkId) -> Bool {
  (cable.a.node == node and not lists(cable.a.allows, id))
    or (cable.b.node == node and not lists(cable.b.allows, id))
}

spec fn Repair.changes(self, diagram: Diagram, node: Int) -> Bool {
  any at in 0..diagram.cables.size { @changes_port(diagram, Size(at), node) }
}

// The cable lacks the network and may gain it, and the one who's named needs it. A switch is named
// only if it's changed anyway.
spec fn Repair.is_true_reason(self, diagram: Diagram, cable: Size, reason: Reason) -> Bool {
  cable < diagram.cables.size
    and not both_ports_allow(diagram.cables[cable], @network.id)
    and may_open(diagram, @network, diagram.cables[cable])
    and match reason {
      :today(device) =>
        is_served(diagram, @network, device) and needs(diagram, @network, none, device, cable)
      :after_cut(device, cut) => cut < diagram.cables.size
        and is_served(diagram, @network, device)
        and needs(diagram, @network, cut, device, cable)
      :stranded(switch) => needs(diagram, @network, none, switch, cable)
        and any other in 0..diagram.cables.size {
          other != cable and @changes_port(diagram, Size(other), switch)
        }
    }
}

spec fn Repair.has_true_reasons(self, diagram: Diagram) -> Bool {
  every cable, reason in @reasons { @is_true_reason(diagram, cable, reason) }
}

spec fn is_possible(diagram: Diagram, cut: Size?) -> Bool {
  if cut is some(at) { at < diagram.cables.size }
}

// It provides for each served device, today and after any cut.
spec fn Repair.serves_devices(self, diagram: Diagram) -> Bool {
  every node in 0..diagram.nodes.size {
    every cut: Size? {
      if is_served(diagram, @network, node) and is_possible(diagram, cut) {
        @provides(diagram, cut, node)
      }
    }
  }
}

// A switch that's changed though it's locked out isn't off limits, so it's stranded already.
spec fn Repair.reaches_its_switches(self, diagram: Diagram) -> Bool {
  every node in 0..diagram.nodes.size {
    if @changes(diagram, node) and not is_locked_out(diagram, @network, node) {
      could_reach(diagram, @network, none, node) and @provides(diagram, none, node)
    }
  }
}

pub spec fn Repair.is_exact(self, diagram: Diagram) -> Bool {
  @has_true_reasons(diagram) and @serves_devices(diagram) and @reaches_its_switches(diagram)
}
