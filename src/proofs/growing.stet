// What holds while `elect` grows its tree. A node has joined once its level is above 0.
part of tree

spec fn lists_working(working: [List<Size>], diagram: Diagram, failed: Size?) -> Bool {
  working.size == diagram.nodes.size
    and (every node, cables in working {
      every cable in cables { is_working_at(diagram, failed, cable, node) }
    })
    and every at, cable in diagram.cables {
      if is_working(diagram, failed, at) {
        working[cable.a.node].has(Size(at)) and working[cable.b.node].has(Size(at))
      }
    }
}

spec fn are_ranks(ranks: [Size], nodes: [Node]) -> Bool {
  ranks.size == nodes.size and every one in 0..nodes.size {
    every other in 0..nodes.size {
      if outranks(nodes[one], nodes[other]) { ranks[one] < ranks[other] }
    }
  }
}

// The nodes that have joined are settled among themselves.
spec fn Tree.is_settled_so_far(self, diagram: Diagram, failed: Size?) -> Bool {
  @fits(diagram, failed)
    and (every node in 0..diagram.nodes.size {
      if @levels[node] > 0 {
        @follows_uplink(diagram, failed, node) and @levels[@roots[node]] > 0
      }
    })
    and every at, cable in diagram.cables {
      if is_working(diagram, failed, at)
          and is_trunk(diagram, cable)
          and @levels[cable.a.node] > 0
          and @levels[cable.b.node] > 0 {
        @is_content(diagram, cable.a.node, cable) and @is_content(diagram, cable.b.node, cable)
      }
    }
}

// The cable leads from a switch that has joined to a node that hasn't, and that could use it.
spec fn is_way_in(
  diagram: Diagram,
  failed: Size?,
  levels: [Size],
  cable: Int,
  sender: Int,
) -> Bool {
  is_working_at(diagram, failed, cable, sender)
    and diagram.nodes[sender].is_switch()
    and levels[sender] > 0
    and levels[neighbor(diagram.cables[cable], sender)] == 0
    and may_use(diagram, failed, neighbor(diagram.cables[cable], sender), cable)
}

spec fn has_offer(offers: [Offer], cable: Int, sender: Int) -> Bool {
  any offer in offers {
    offer.uplink.cable == cable and offer.uplink.parent == sender
  }
}

// Each way in has been offered, apart from those of the switch that hasn't sent its offers, which
// is `unsent`, or -1 if there's none.
spec fn are_all_offered(
  offers: [Offer],
  diagram: Diagram,
  failed: Size?,
  levels: [Size],
  unsent: Int,
) -> Bool {
  every cable in 0..diagram.cables.size {
    every sender in 0..diagram.nodes.size {
      if sender != unsent and is_way_in(diagram, failed, levels, cable, sender) {
        has_offer(offers, cable, sender)
      }
    }
  }
}

// The offer is true, comes from the part that's growing, and costs no less than its newest node.
spec fn Tree.backs(
  self,
  offer: Offer,
  diagram: Diagram,
  failed: Size?,
  ranks: [Size],
  newest: Int,
) -> Bool {
  (at, sender) = (offer.uplink.cable, offer.uplink.parent)
  is_working_at(diagram, failed, at, sender)
    and offer.receiver == neighbor(diagram.cables[at], sender)
    and diagram.nodes[sender].is_switch()
    and may_use(diagram, failed, offer.receiver, at)
    and @levels[sender] > 0
    and @roots[sender] == @roots[newest]
    and offer.cost == @costs[sender] + diagram.cables[at].speed.cost
    and offer.cost >= @costs[newest]
    and offer.sender_rank == ranks[sender]
    and offer.sender_port == own_port(diagram.cables[at], sender)
}

// `newest` is the dearest node of its part so far, and no switch that's left is better than its
// root.
spec fn Tree.is_growing(self, diagram: Diagram, failed: Size?, newest: Int) -> Bool {
  @is_settled_so_far(diagram, failed)
    and 0 <= newest < diagram.nodes.size
    and @levels[newest] > 0
    and every node in 0..diagram.nodes.size {
      if @levels[node] == 0 {
        not outranks(diagram.nodes[node], diagram.nodes[@roots[newest]])
      } else {
        @roots[node] != @roots[newest] or @costs[node] <= @costs[newest]
      }
    }
}

// `after` is `before` with the best offer taken up, and `others` are the offers that are left.
proof fn keeps_growing(
  before: Tree,
  after: Tree,
  best: Offer,
  others: [Offer],
  diagram: Diagram,
  failed: Size?,
  ranks: [Size],
  newest: Int,
) {
  require before.is_growing(diagram, failed, newest) and are_ranks(ranks, diagram.nodes)
  require before.backs(best, diagram, failed, ranks, newest) and before.levels[best.receiver] == 0
  require every offer in others {
    before.backs(offer, diagram, failed, ranks, newest) and not is_better(offer, best)
  }

  require are_all_offered(others + [best], diagram, failed, before.levels, -1)
  require after.has_taken(before, best)
  claim after.is_growing(diagram, failed, best.receiver)
  claim every offer in others { after.backs(offer, diagram, failed, ranks, best.receiver) }
  claim are_all_offered(others, diagram, failed, after.levels, best.receiver)

  // Each neighbor that has joined has made the node an offer, which was no better.
  node = best.receiver
  prove every at, cable in diagram.cables {
    if is_working_at(diagram, failed, at, node)
        and is_trunk(diagram, cable)
        and before.levels[neighbor(cable, node)] > 0 {
      before.roots[neighbor(cable, node)] == before.roots[newest]
        and not prefers(diagram, before.costs, node, cable, diagram.cables[best.uplink.cable])
    }
  } by {
    prove has_offer(others + [best], at, neighbor(cable, node))
  }

  prove after.fits(diagram, failed)
  prove every other in 0..diagram.nodes.size {
    if after.levels[other] > 0 {
      after.follows_uplink(diagram, failed, other) and after.levels[after.roots[other]] > 0
    }
  }

  prove every at, cable in diagram.cables {
    if is_working(diagram, failed, at)
        and is_trunk(diagram, cable)
        and after.levels[cable.a.node] > 0
        and after.levels[cable.b.node] > 0 {
      after.is_content(diagram, cable.a.node, cable)
        and after.is_content(diagram, cable.b.node, cable)
    }
  }
}

spec fn Tree.has_taken(self, before: Tree, offer: Offer) -> Bool {
  (node, parent) = (offer.receiver, offer.uplink.parent)
  @uplinks == before.uplinks.with_item_at(node, offer.uplink)
    and @roots == before.roots.with_item_at(node, before.roots[parent])
    and @costs == before.costs.with_item_at(node, offer.cost)
    and @levels.size == before.levels.size
    and every at, level in @levels {
      level == if at == node { before.levels[parent] + 1 } else { before.levels[at] }
    }
}

// Once every switch has joined, so has each device that has a working cable.
proof fn has_joined(tree: Tree, diagram: Diagram, failed: Size?, working: [List<Size>], node: Int) {
  require tree.fits(diagram, failed) and lists_working(working, diagram, failed)
  require are_all_offered([], diagram, failed, tree.levels, -1) and 0 <= node < diagram.nodes.size
  require every at, other in diagram.nodes {
    if other.is_switch() { tree.levels[at] > 0 }
  }

  claim working[node].is_empty() or tree.levels[node] > 0

  if working[node].min_by(at => own_port(diagram.cables[at], node)) is some(lowest) {
    prove may_use(diagram, failed, node, lowest)
    prove not is_way_in(
      diagram,
      failed,
      tree.levels,
      lowest,
      neighbor(diagram.cables[lowest], node),
    )
  }
}
