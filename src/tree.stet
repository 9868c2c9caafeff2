// Works out which cables are active and which are idled, as the spanning tree protocol does. Like
// the protocol, it pays no attention to the networks that a port allows.
part protocol, proofs/growing, proofs/joined, proofs/no_loop, proofs/same_links, proofs/ways

import ./diagram { Cable, Diagram, End, Node, PortNumber, is_only_cable }

// The cable by which a node gets toward its root, and the switch at its other end.
pub data Uplink { cable: Size, parent: Size }

// Each list has an item for each node. Each part of the diagram that's joined up has a root of
// its own, which is at level 1 and has no uplink. A device that's joined to nothing is at level 0.
pub type Tree {
  pub readonly uplinks: List<Uplink?>,
  pub readonly levels: List<Size>,
  roots: List<Size>,
  costs: List<Size>,  // of the way to the root
}
  claim @uplinks.size == @levels.size and every node, uplink in @uplinks {
    if uplink is some(up) {
      up.parent < @levels.size and @levels[up.parent] < @levels[node]
    }
  }

pub spec fn joins(cable: Cable, one: Int, other: Int) -> Bool {
  (cable.a.node == one and cable.b.node == other) or (cable.a.node == other and cable.b.node == one)
}

// Each uplink is a cable that isn't cut, and leads to a switch that's nearer the root.
pub spec fn Tree.fits(self, diagram: Diagram, failed: Size?) -> Bool {
  @uplinks.size == diagram.nodes.size
    and @levels.size == diagram.nodes.size
    and @roots.size == diagram.nodes.size
    and @costs.size == diagram.nodes.size
    and every node, uplink in @uplinks {
      if uplink is some(up) {
        up.cable < diagram.cables.size
          and up.parent < diagram.nodes.size
          and joins(diagram.cables[up.cable], node, up.parent)
          and not diagram.cables[up.cable].is_cut
          and failed != up.cable
          and diagram.nodes[up.parent].is_switch()
          and 0 < @levels[up.parent] < @levels[node]
      }
    }
}

pub spec fn Tree.has_link(self, diagram: Diagram, cable: Int) -> Bool {
  @uplinks[diagram.cables[cable].a.node]?.cable == cable
    or @uplinks[diagram.cables[cable].b.node]?.cable == cable
}

pub fn Tree.is_active(self, diagram: Diagram, cable: Size) -> Bool {
  claim result == @has_link(diagram, cable)

  @uplinks[diagram.cables[cable].a.node]?.cable == cable
    or @uplinks[diagram.cables[cable].b.node]?.cable == cable
}

pub spec fn Tree.descends(self, node: Int, branch: Int) -> Bool {
  require 0 <= node < @levels.size and 0 <= branch < @levels.size
  claim if result { @levels[node] >= @levels[branch] }
  decreases @levels[node]

  node == branch or (@uplinks[node] is some(up) and @descends(up.parent, branch))
}

// Returns whether `node` is `branch`, or gets to its root through `branch`.
pub fn Tree.is_under(self, node: Size, branch: Size) -> Bool {
  require node < @levels.size and branch < @levels.size
  claim result == @descends(node, branch)

  var at = node
  while @levels[at] > @levels[branch] and @uplinks[at] is some(up) { at = up.parent }

  at == branch
}

// Returns whether active links join two nodes, by way of the uplink of `branch`.
pub fn Tree.is_between(self, branch: Size, one: Size, other: Size) -> Bool {
  are_joined = @levels[one] > 0 and @levels[other] > 0 and @roots[one] == @roots[other]
  are_joined and @is_under(one, branch) != @is_under(other, branch)
}

// One of the two nodes is under `branch`, and the other isn't.
pub spec fn Tree.divides(self, branch: Int, one: Int, other: Int) -> Bool {
  require 0 <= branch < @levels.size and 0 <= one < @levels.size and 0 <= other < @levels.size

  @descends(one, branch) != @descends(other, branch)
}

// The way between two nodes takes this link. If that's none, they have no way.
pub spec fn Tree.takes(self, link: Size?, one: Int, other: Int) -> Bool {
  require 0 <= one < @levels.size and 0 <= other < @levels.size

  any branch, uplink in @uplinks { uplink?.cable == link and @divides(branch, one, other) }
}

// Returns the active cables that lead from one node to another, in no particular order, or none if
// the two aren't joined.
pub fn Tree.way(self, one: Size, other: Size) -> List<Size>? {
  require one < @levels.size and other < @levels.size
  claim (result is none) == @takes(none, one, other)
  claim if result is some(way) {
    every cable: Size { way.has(cable) == @takes(cable, one, other) }
  }

  var cables = List<Size>(), deeper = one, higher = other
  while deeper != higher {
    invariant @takes(none, one, other) == @takes(none, deeper, higher)
    invariant every cable: Size {
      @takes(cable, one, other) == (cables.has(cable) or @takes(cable, deeper, higher))
    }

    if @levels[deeper] < @levels[higher] { (deeper, higher) = (higher, deeper) }
    up = try @uplinks[deeper]
    cables.push(up.cable)
    deeper = up.parent
  }

  cables
}

// A way for a node to join the tree. The fields are in the order that the protocol compares them.
data Offer {
  cost: Size,
  sender_rank: Size,
  sender_port: PortNumber,
  uplink: Uplink,
  receiver: Size,
}

fn is_better(a: Offer, b: Offer) -> Bool {
  (a.cost, a.sender_rank, a.sender_port) < (b.cost, b.sender_rank, b.sender_port)
}

fn priority(node: Node) -> Int {
  :switch(number) = node.role else panic("only a switch has a priority")
  number
}

// Returns the switches, with the best root first. No two have the same name, so the order that they
// were drawn in never matters.
fn ranked_switches(nodes: [Node]) -> List<Size> {
  claim every at in result { at < nodes.size and nodes[at].is_switch() }
  claim every at, node in nodes {
    if node.is_switch() { result.has(Size(at)) }
  }

  claim every later in 0..result.size {
    every earlier in 0..later { not outranks(nodes[result[later]], nodes[result[earlier]]) }
  }

  var switches = List<Size>()
  for at, node in nodes {
    if node.is_switch() { switches.push(at) }
  }

  switches.sorted_by(at => (priority(nodes[at]), nodes[at].name[..]))
}

// Returns each switch's position in that list.
fn ranks_of(nodes: [Node], switches: [Size]) -> List<Size> {
  proved require every at in switches { at < nodes.size }
  proved require every at, node in nodes {
    if node.is_switch() { switches.has(Size(at)) }
  }

  claim result.size == nodes.size
  claim every at, node in nodes {
    if node.is_switch() { result[at] < switches.size and switches[result[at]] == at }
  }

  var ranks = List.filled(nodes.size, Size(0))
  for rank, node in switches { ranks[node] = rank }
  ranks
}

// Returns the cables of each node that aren't cut.
fn working_cables(diagram: Diagram, failed: Size?) -> List<List<Size>> {
  claim lists_working(result, diagram, failed)

  var working = List.filled(diagram.nodes.size, List<Size>())
  for at, cable in diagram.cables {
    if cable.is_cut or failed == at { continue }
    working[cable.a.node].push(at)
    working[cable.b.node].push(at)
  }

  working
}

// Returns the tree that the switches would settle on. To see what would happen if one more cable
// were cut, pass it as `failed`.
pub fn elect(diagram: Diagram, failed: Size? = none) -> Tree {
  claim result.is_settled(diagram, failed)

  count = diagram.nodes.size
  var tree = Tree {
    uplinks: List<Uplink?>.filled(count, none),
    levels: List.filled(count, Size(0)),
    roots: List.filled(count, Size(0)),
    costs: List.filled(count, Size(0)),
  }

  working = working_cables(diagram, failed)
  switches = ranked_switches(diagram.nodes)
  ranks = ranks_of(diagram.nodes, switches)
  for rank, root in switches {
    invariant tree.is_settled_so_far(diagram, failed)
    invariant every earlier in 0..rank { tree.levels[switches[earlier]] > 0 }

    if tree.levels[root] == 0 { tree.grow(diagram, failed, working, ranks, root) }
  }

  prove every node, cables in working { cables.is_empty() or tree.levels[node] > 0 } by {
    has_joined(tree, diagram, failed, working, node)
  }

  tree
}

// Adds all that's joined to `root`, cheapest first. Every cost is above 0, so a node has had all of
// its cheapest offers by the time that it takes one.
fn Tree.grow(
  edit self,
  diagram: Diagram,
  failed: Size?,
  working: [List<Size>],
  ranks: [Size],
  root: Size,
) {
  proved require @is_settled_so_far(diagram, failed)
    and are_all_offered([], diagram, failed, @levels, -1)
  proved require lists_working(working, diagram, failed) and are_ranks(ranks, diagram.nodes)
  proved require root < @levels.size and @levels[root] == 0 and diagram.nodes[root].is_switch()
  proved require every at, node in diagram.nodes {
    if outranks(node, diagram.nodes[root]) { @levels[at] > 0 }
  }

  claim @is_settled_so_far(diagram, failed) and are_all_offered([], diagram, failed, @levels, -1)
  claim every at, level in old @levels {
    if level > 0 or at == root { @levels[at] > 0 }
  }

  var offers = Heap<Offer>(), newest = root
  (@levels[root], @roots[root], @costs[root]) = (1, root, 0)
  loop {
    invariant @is_growing(diagram, failed, newest) and is_heap(offers.items(), is_better)

    // Every offer is true.
    invariant every offer in offers.items() { @backs(offer, diagram, failed, ranks, newest) }

    // None is missing, but for the newest node's.
    invariant are_all_offered(offers.items(), diagram, failed, @levels, newest)

    @send_offers(edit offers, diagram, failed, working, ranks, newest)
    best = take_best(edit offers, @levels) else return
    spec before = self
    (node, parent) = (best.receiver, best.uplink.parent)
    @uplinks[node] = best.uplink
    @levels[node] = @levels[parent] + 1
    (@roots[node], @costs[node]) = (@roots[parent], best.cost)
    proof keeps_growing(before, self, best, offers.items(), diagram, failed, ranks, newest)
    newest = node
  }
}

// Has the newest node make an offer to each neighbor that hasn't joined, unless it's a device.
fn Tree.send_offers(
  self,
  edit offers: Heap<Offer>,
  diagram: Diagram,
  failed: Size?,
  working: [List<Size>],
  ranks: [Size],
  newest: Size,
) {
  proved require @fits(diagram, failed) and lists_working(working, diagram, failed)
  proved require ranks.size == @levels.size and newest < @levels.size and @levels[newest] > 0
  proved require is_heap(offers.items(), is_better)
  proved require every offer in offers.items() { @backs(offer, diagram, failed, ranks, newest) }
  proved require are_all_offered(offers.items(), diagram, failed, @levels, newest)
  claim is_heap(offers.items(), is_better)
  claim every offer in offers.items() { @backs(offer, diagram, failed, ranks, newest) }
  claim are_all_offered(offers.items(), diagram, failed, @levels, -1)

  if not diagram.nodes[newest].is_switch() { return }
  for done, at in working[newest] {
    invariant is_heap(offers.items(), is_better)
    invariant every offer in offers.items() { @backs(offer, diagram, failed, ranks, newest) }
    invariant are_all_offered(offers.items(), diagram, failed, @levels, newest)
    invariant every sent in working[newest][..done] {
      if is_way_in(diagram, failed, @levels, sent, newest) {
        has_offer(offers.items(), sent, newest)
      }
    }

    cable = diagram.cables[at]
    receiver = cable.far_end(newest).node
    if @levels[receiver] > 0 or not would_use(diagram, failed, working, receiver, at) { continue }

    offer = Offer {
      cost: @costs[newest] + cable.speed.cost,
      sender_rank: ranks[newest],
      sender_port: cable.near_end(newest).number,
      uplink: Uplink { cable: at, parent: newest },
      receiver,
    }

    offers.push(offer, is_better)
  }
}

// Removes the best offer to a node that hasn't joined, and drops any better ones to nodes that
// have.
fn take_best(edit offers: Heap<Offer>, levels: [Size]) -> Offer? {
  proved require is_heap(offers.items(), is_better)
  proved require every offer in offers.items() { offer.receiver < levels.size }
  claim is_heap(offers.items(), is_better)
  claim every offer in offers.items() { (old offers).items().has(offer) }
  claim if result is some(best) {
    (old offers).items().has(best)
      and levels[best.receiver] == 0
      and every offer in offers.items() { not is_better(offer, best) }
  }

  claim every offer in (old offers).items() {
    levels[offer.receiver] > 0
      or result == offer
      or (result is not none and offers.items().has(offer))
  }

  loop {
    invariant every offer in (old offers).items() {
      levels[offer.receiver] > 0 or offers.items().has(offer)
    }

    best = try offers.pop(is_better)
    if levels[best.receiver] == 0 { return best }
  }
}

// A device with several cables uses the first port that's working, and keeps the rest as spares.
fn would_use(
  diagram: Diagram,
  failed: Size?,
  working: [List<Size>],
  node: Size,
  cable: Size,
) -> Bool {
  proved require lists_working(working, diagram, failed)
    and is_working_at(diagram, failed, cable, node)
  claim result == may_use(diagram, failed, node, cable)

  diagram.nodes[node].is_switch()
    or working[node].min_by(at => diagram.cables[at].near_end(node).number) == cable
}
