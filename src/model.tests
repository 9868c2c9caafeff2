// Slow, plain versions of the rules, which share no logic with the real ones.
import ./diagram { Cable, Diagram, End, Network, Speed }
import ./failover { Failover, Lifeline }
import ./survey { Rescue, Status, Survey, Trial }

// What a switch tells its neighbors: the priority and name of the best root that it has heard of,
// and its cost to get there.
type Belief = (Int, Text, Int)

fn priority_of(diagram: Diagram, node: Size) -> Int? {
  if diagram.nodes[node].role is :switch(priority) { Int(priority) } else { none }
}

table megabits(speed: Speed) -> Int {
  :megabit_10  => 10
  :megabit_100 => 100
  :gigabit_1   => 1000
  :gigabit_10  => 10_000
  :gigabit_25  => 25_000
  :gigabit_40  => 40_000
  :gigabit_100 => 100_000
}

// 802.1D-2004 divides 20 terabits a second by the link's speed.
pub fn cost_of(speed: Speed) -> Int { 20_000_000 / megabits(speed) }

fn both_ways(cable: Cable) -> List<(End, End)> { [(cable.a, cable.b), (cable.b, cable.a)] }

// Returns whether each cable is active. As in 802.1D, each switch starts out as its own root, and
// they swap messages until none changes its mind.
pub fn active_cables(diagram: Diagram) -> List<Bool> {
  var beliefs = Map<Size, Belief>(), chosen = Map<Size, Size>()
  for at, node in diagram.nodes {
    if priority_of(diagram, at) is some(priority) { beliefs[at] = (priority, node.name, 0) }
  }

  for _ in 0..=diagram.nodes.size {
    var heard = Map<Size, (Belief, Int, Text, Int)>()
    for at, cable in diagram.cables {
      for (sender, receiver) in both_ways(cable) {
        if cable.is_cut or not beliefs.has(receiver.node) { continue }
        (root_priority, root, cost) = beliefs.get(sender.node) else continue
        priority = priority_of(diagram, sender.node) else continue
        offered: Belief = (root_priority, root, cost + cost_of(cable.speed))
        message = (offered, priority, Text(diagram.nodes[sender.node].name), Int(sender.number))
        if beliefs.get(receiver.node) is some(own) and own < offered { continue }
        if heard.get(receiver.node) is some(best) and best < message { continue }
        heard[receiver.node] = message
        chosen[receiver.node] = at
      }
    }

    for node, message in heard { beliefs[node] = message.0 }
  }

  var lowest_ports = Map<Size, Int>()
  for at, cable in diagram.cables {
    for end in [cable.a, cable.b] {
      if cable.is_cut or beliefs.has(end.node) { continue }
      if lowest_ports.get(end.node) is some(lowest) and lowest < end.number { continue }
      lowest_ports[end.node] = end.number
      chosen[end.node] = at
    }
  }

  List.filled_by(diagram.cables.size, at => chosen.values().has(at))
}

// Returns whether each node can be got to from `start` by the usable cables.
pub fn flood(diagram: Diagram, start: Size, is_usable: [Bool]) -> List<Bool> {
  var is_wet = List.filled_by(diagram.nodes.size, node => node == start)
  for _ in diagram.nodes {
    for at, cable in diagram.cables {
      if is_usable[at] and (is_wet[cable.a.node] or is_wet[cable.b.node]) {
        (is_wet[cable.a.node], is_wet[cable.b.node]) = (true, true)
      }
    }
  }

  is_wet
}

fn has_network(cable: Cable, network: Network) -> Bool {
  [cable.a, cable.b].all(end => end.allows.has(network.id))
}

// Returns whether each cable is active, and has the network at both ends.
pub fn open_cables(diagram: Diagram, network: Network) -> List<Bool> {
  active = active_cables(diagram)
  List.filled_by(active.size, at => active[at] and has_network(diagram.cables[at], network))
}

pub fn reached_nodes(diagram: Diagram, network: Network) -> List<Bool> {
  flood(diagram, network.source, open_cables(diagram, network))
}

fn ports(diagram: Diagram, node: Size) -> List<End> {
  diagram.cables.flat_map(cable => [cable.a, cable.b].filter(end => end.node == node))
}

pub fn stranded_nodes(diagram: Diagram, network: Network) -> List<Bool> {
  reached = reached_nodes(diagram, network)
  List.filled_by(reached.size, node => {
    not reached[node] and ports(diagram, node).any(end => end.allows.has(network.id))
  })
}

fn missing(had: [Bool], has: [Bool]) -> List<Size> {
  List<Size>.filled_by(had.size, node => node).filter(node => had[node] and not has[node])
}

// Really cuts the cable, and looks at what has changed. The spares are in the order of drawing.
pub fn after_cutting(diagram: Diagram, network: Network, failed: Size) -> Failover {
  var after = copy diagram, lifelines = List<Lifeline>(), misfits = List<Size>()
  after.set_cut(failed, true)
  (was_active, had) = (active_cables(diagram), reached_nodes(diagram, network))
  open = open_cables(after, network)
  lost = missing(had, flood(after, network.source, open))
  active = active_cables(after)
  joined = flood(after, network.source, active)
  for spare, is_active in active {
    if was_active[spare] or not is_active { continue }

    // The misfits are just those spares that would have to carry it to someone who's lost.
    bypassed =
      flood(after, network.source, List.filled_by(active.size, at => active[at] and at != spare))
    if not open[spare] and lost.any(node => joined[node] and not bypassed[node]) {
      misfits.push(spare)
    }

    // The lifelines are just those spares without which someone more would be lost.
    without =
      flood(after, network.source, List.filled_by(open.size, at => open[at] and at != spare))
    kept = missing(had, without).filter(node => not lost.has(node))
    if not kept.is_empty() { lifelines.push(Lifeline { spare, kept }) }
  }

  Failover { lost, lifelines, misfits }
}

// Returns the spares that protect a cable. There are none if its cut would lose anyone.
pub fn backups(real: Failover) -> List<Size> {
  var found = List<Size>()
  for lifeline in real.lifelines {
    if real.lost.size == 0 { found.push(lifeline.spare) }
  }

  found
}

// Really cuts each cable in turn. Returns, for each cable that's a spare, those who have the
// network now, and after some cut would still have it, but not if that spare were pulled out.
pub fn dependents(diagram: Diagram, network: Network) -> List<List<Size>> {
  (was_active, had) = (active_cables(diagram), reached_nodes(diagram, network))
  var found = List.filled(diagram.cables.size, List<Size>())
  for failed in 0..diagram.cables.size {
    var after = copy diagram
    after.set_cut(failed, true)
    open = open_cables(after, network)
    has = flood(after, network.source, open)
    for spare, is_open in open {
      if was_active[spare] or not is_open { continue }
      without =
        flood(after, network.source, List.filled_by(open.size, at => open[at] and at != spare))
      for node in missing(has, without) {
        if had[node] { found[spare].push_unique(node) }
      }
    }
  }

  found.map(nodes => nodes.sorted())
}

// Puts a prediction's spares in the order of drawing, since no rule says which comes first.
pub fn in_order(failover: Failover) -> Failover {
  Failover {
    ..failover,
    misfits: failover.misfits.sorted(),
    lifelines: failover.lifelines.sorted_by(lifeline => lifeline.spare),
  }
}

// Tries a cut of every cable, even an idle one, but for a device's only cable.
pub fn lit_survey(diagram: Diagram, network: Network) -> Survey {
  (active, reached) = (active_cables(diagram), reached_nodes(diagram, network))
  var risks = List<Trial>(), rescues = List<Rescue>(), statuses = List<Status>()
  for at, cable in diagram.cables {
    devices = [cable.a.node, cable.b.node].filter(node => priority_of(diagram, node) is none)
    if devices.any(node => node != network.source and ports(diagram, node).size == 1) { continue }
    real = after_cutting(diagram, network, at)
    if not real.lost.is_empty() { risks.push(Trial { cable: at, failover: real }) }
    if not backups(real).is_empty() { rescues.push(Rescue { cable: at, backups: backups(real) }) }
  }

  for at, cable in diagram.cables {
    ends_reached = [cable.a, cable.b].count(end => reached[end.node])
    senders = [cable.a.node, cable.b.node].filter(node => {
      reached[node] and (node == network.source or priority_of(diagram, node) is not none)
    })

    statuses.push(
      if cable.is_cut {
        :cut
      } else if not has_network(cable, network) {
        if active[at] { :blocking } else { :misfit }
      } else if active[at] {
        if ends_reached == 2 { :carrying } else { :active }
      } else if rescues.any(rescue => rescue.backups.has(at)) {
        :backup
      } else {
        if ends_reached == 1 and not senders.is_empty() { :passed_over } else { :idle }
      }
    )
  }

  var partial_backups = Map<Size, Set<Size>>()
  for at, nodes in dependents(diagram, network) {
    if statuses[at] is not :backup and not nodes.is_empty() { partial_backups[at] = Set.of(nodes) }
  }

  stranded = stranded_nodes(diagram, network)
  Survey { statuses, reached, stranded, risks, rescues, partial_backups }
}

pub fn unlit_survey(diagram: Diagram) -> Survey {
  active = active_cables(diagram)
  stranded = diagram.networks.map(network => stranded_nodes(diagram, network))
  Survey {
    statuses: List<Status>.filled_by(active.size, at => {
      if active[at] { :active } else if diagram.cables[at].is_cut { :cut } else { :idle }
    }),
    reached: diagram.nodes.map(_ => false),
    stranded: List.filled_by(diagram.nodes.size, node => stranded.any(marks => marks[node])),
  }
}
