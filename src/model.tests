// Slow, plain versions of the rules, which share no logic with the real ones.
import ./diagram { Cable, Diagram, End, Network, Speed }

// What a switch tells its neighbors: the priority and name of the best root that it has heard of,
// and its cost to get there.
type Belief = (Int, Text, Int)

fn priority_of(diagram: Diagram, node: Size) -> Int? {
  if diagram.nodes[node].role is :switch(priority) { Int(priority) } else { none }
}

table megabits(speed: Speed) -> Int {
  :megabit_10  => 10
  :megabit_100 => 100
  :gigabit_1   => 1000
  :gigabit_10  => 10_000
  :gigabit_25  => 25_000
  :gigabit_40  => 40_000
  :gigabit_100 => 100_000
}

// 802.1D-2004 divides 20 terabits a second by the link's speed.
pub fn cost_of(speed: Speed) -> Int { 20_000_000 / megabits(speed) }

fn both_ways(cable: Cable) -> List<(End, End)> { [(cable.a, cable.b), (cable.b, cable.a)] }

// Returns whether each cable is active. As in 802.1D, each switch starts out as its own root, and
// they swap messages until none changes its mind.
pub fn active_cables(diagram: Diagram) -> List<Bool> {
  var beliefs = Map<Size, Belief>(), chosen = Map<Size, Size>()
  for at, node in diagram.nodes {
    if priority_of(diagram, at) is some(priority) { beliefs[at] = (priority, node.name, 0) }
  }

  for _ in 0..=diagram.nodes.size {
    var heard = Map<Size, (Belief, Int, Text, Int)>()
    for at, cable in diagram.cables {
      for (sender, receiver) in both_ways(cable) {
        if cable.is_cut or not beliefs.has(receiver.node) { continue }
        (root_priority, root, cost) = beliefs.get(sender.node) else continue
        priority = priority_of(diagram, sender.node) else continue
        offered: Belief = (root_priority, root, cost + cost_of(cable.speed))
        message = (offered, priority, Text(diagram.nodes[sender.node].name), Int(sender.number))
        if beliefs.get(receiver.node) is some(own) and own < offered { continue }
        if heard.get(receiver.node) is some(best) and best < message { continue }
        heard[receiver.node] = message
        chosen[receiver.node] = at
      }
    }

    for node, message in heard { beliefs[node] = message.0 }
  }

  var lowest_ports = Map<Size, Int>()
  for at, cable in diagram.cables {
    for end in [cable.a, cable.b] {
      if cable.is_cut or beliefs.has(end.node) { continue }
      if lowest_ports.get(end.node) is some(lowest) and lowest < end.number { continue }
      lowest_ports[end.node] = end.number
      chosen[end.node] = at
    }
  }

  List.filled_by(diagram.cables.size, at => chosen.values().has(at))
}

// Returns whether each node can be got to from `start` by the usable cables.
pub fn flood(diagram: Diagram, start: Size, is_usable: [Bool]) -> List<Bool> {
  var is_wet = List.filled_by(diagram.nodes.size, node => node == start)
  for _ in diagram.nodes {
    for at, cable in diagram.cables {
      if is_usable[at] and (is_wet[cable.a.node] or is_wet[cable.b.node]) {
        (is_wet[cable.a.node], is_wet[cable.b.node]) = (true, true)
      }
    }
  }

  is_wet
}

// Returns whether each cable is active, and has the network at both ends.
pub fn open_cables(diagram: Diagram, network: Network) -> List<Bool> {
  active = active_cables(diagram)
  List.filled_by(active.size, at => {
    active[at]
      and [diagram.cables[at].a, diagram.cables[at].b].all(end => end.allows.has(network.id))
  })
}

pub fn reached_nodes(diagram: Diagram, network: Network) -> List<Bool> {
  flood(diagram, network.source, open_cables(diagram, network))
}
