// Works out which cables are active and which are idled, as the spanning tree protocol does. Like
// the protocol, it pays no attention to the networks that a port allows.
part proofs/no_loop

import ./diagram { Cable, Diagram, Node, PortNumber }

// The cable by which a node gets toward its root, and the switch at its other end.
pub data Uplink { cable: Size, parent: Size }

// Both lists have an item for each node. Each part of the diagram that's joined up has a root of
// its own, which is at level 1 and has no uplink. A device that's joined to nothing is at level 0.
pub type Tree { pub readonly uplinks: List<Uplink?>, pub readonly levels: List<Size> }

pub spec fn joins(cable: Cable, one: Int, other: Int) -> Bool {
  (cable.a.node == one and cable.b.node == other) or (cable.a.node == other and cable.b.node == one)
}

// Each uplink is a cable that isn't cut, and leads to a switch that's nearer the root.
pub spec fn Tree.fits(self, diagram: Diagram, failed: Size?) -> Bool {
  @uplinks.size == diagram.nodes.size
    and @levels.size == diagram.nodes.size
    and every node, uplink in @uplinks {
      if uplink is some(up) {
        up.cable < diagram.cables.size
          and up.parent < diagram.nodes.size
          and joins(diagram.cables[up.cable], node, up.parent)
          and not diagram.cables[up.cable].is_cut
          and failed != up.cable
          and diagram.nodes[up.parent].is_switch()
          and 0 < @levels[up.parent] < @levels[node]
      }
    }
}

pub spec fn Tree.has_link(self, diagram: Diagram, cable: Int) -> Bool {
  @uplinks[diagram.cables[cable].a.node]?.cable == cable
    or @uplinks[diagram.cables[cable].b.node]?.cable == cable
}

pub fn Tree.is_active(self, diagram: Diagram, cable: Size) -> Bool {
  claim result == @has_link(diagram, cable)

  @uplinks[diagram.cables[cable].a.node]?.cable == cable
    or @uplinks[diagram.cables[cable].b.node]?.cable == cable
}

// Returns whether `node` is `branch`, or gets to its root through `branch`.
pub fn Tree.is_under(self, node: Size, branch: Size) -> Bool {
  var at = node
  while @levels[at] > @levels[branch] and @uplinks[at] is some(up) { at = up.parent }
  at == branch
}

// A way for a node to join the tree. The fields are in the order that the protocol compares them.
data Offer { cost: Int, sender_rank: Size, sender_port: PortNumber, uplink: Uplink, receiver: Size }

fn is_better(a: Offer, b: Offer) -> Bool {
  (a.cost, a.sender_rank, a.sender_port) < (b.cost, b.sender_rank, b.sender_port)
}

fn priority(node: Node) -> Int {
  :switch(number) = node.role else panic("only a switch has a priority")
  number
}

// Returns the switches, with the best root first. No two have the same name, so the order that they
// were drawn in never matters.
fn ranked_switches(nodes: [Node]) -> List<Size> {
  var switches = List<Size>()
  for at, node in nodes {
    if node.is_switch() { switches.push(at) }
  }

  switches.sorted_by(at => (priority(nodes[at]), nodes[at].name[..]))
}

spec fn is_working_at(diagram: Diagram, failed: Size?, cable: Int, node: Int) -> Bool {
  0 <= cable < diagram.cables.size
    and not diagram.cables[cable].is_cut
    and failed != cable
    and (diagram.cables[cable].a.node == node or diagram.cables[cable].b.node == node)
}

spec fn lists_working(working: [List<Size>], diagram: Diagram, failed: Size?) -> Bool {
  working.size == diagram.nodes.size and every node, cables in working {
    every cable in cables { is_working_at(diagram, failed, cable, node) }
  }
}

// Returns the cables of each node that aren't cut.
fn working_cables(diagram: Diagram, failed: Size?) -> List<List<Size>> {
  claim lists_working(result, diagram, failed)

  var working = List.filled(diagram.nodes.size, List<Size>())
  for at, cable in diagram.cables {
    if cable.is_cut or failed == at { continue }
    working[cable.a.node].push(at)
    working[cable.b.node].push(at)
  }

  working
}

// Returns the tree that the switches would settle on. To see what would happen if one more cable
// were cut, pass it as `failed`.
pub fn elect(diagram: Diagram, failed: Size? = none) -> Tree {
  claim result.fits(diagram, failed)

  count = diagram.nodes.size
  var tree = Tree {
    uplinks: List<Uplink?>.filled(count, none),
    levels: List.filled(count, Size(0)),
  }

  working = working_cables(diagram, failed)
  switches = ranked_switches(diagram.nodes)
  var ranks = List.filled(count, Size(0))
  for rank, node in switches { ranks[node] = rank }

  for root in switches {
    if tree.levels[root] == 0 { tree.grow(diagram, failed, working, ranks, root) }
  }

  tree
}

spec fn is_open(offer: Offer, diagram: Diagram, failed: Size?, levels: [Size]) -> Bool {
  is_working_at(diagram, failed, offer.uplink.cable, offer.uplink.parent)
    and joins(diagram.cables[offer.uplink.cable], offer.receiver, offer.uplink.parent)
    and diagram.nodes[offer.uplink.parent].is_switch()
    and offer.uplink.parent < levels.size
    and levels[offer.uplink.parent] > 0
}

// Adds all that's joined to `root`, cheapest first. Every cost is above 0, so a node has had all of
// its cheapest offers by the time that it takes one.
fn Tree.grow(
  edit self,
  diagram: Diagram,
  failed: Size?,
  working: [List<Size>],
  ranks: [Size],
  root: Size,
) {
  proved require @fits(diagram, failed) and lists_working(working, diagram, failed)
  proved require root < @levels.size and @levels[root] == 0
  claim @fits(diagram, failed)

  var offers = Heap<Offer>(), newest = root, cost = 0
  @levels[root] = 1
  loop {
    invariant @fits(diagram, failed) and newest < @levels.size and @levels[newest] > 0
    invariant every offer in offers.items() { is_open(offer, diagram, failed, @levels) }

    if diagram.nodes[newest].is_switch() {
      for at in working[newest] {
        cable = diagram.cables[at]
        receiver = cable.far_end(newest).node
        if @levels[receiver] > 0 or not would_use(diagram, receiver, at, working[receiver]) {
          continue
        }

        offer = Offer {
          cost: cost + cable.speed.cost,
          sender_rank: ranks[newest],
          sender_port: cable.near_end(newest).number,
          uplink: Uplink { cable: at, parent: newest },
          receiver,
        }

        offers.push(offer, is_better)
      }
    }

    while offers.peek() is some(best) and @levels[best.receiver] > 0 { offers.pop(is_better) }

    best = offers.pop(is_better) else return
    @uplinks[best.receiver] = best.uplink
    @levels[best.receiver] = @levels[best.uplink.parent] + 1
    (newest, cost) = (best.receiver, best.cost)
  }
}

// A device with several cables uses the first port that's working, and keeps the rest as spares.
fn would_use(diagram: Diagram, node: Size, cable: Size, working: [Size]) -> Bool {
  diagram.nodes[node].is_switch()
    or working.min_by(at => diagram.cables[at].near_end(node).number) == cable
}
