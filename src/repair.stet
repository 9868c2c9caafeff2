// Works out which ports need a network, so that its devices have it now and after any one cut.
// What a port allows never changes the links, so each device has just one way to open for each cut.
part needs, proofs/needed, proofs/repairs

import ./allowed { NetworkId, lists }
import ./diagram { Cable, Diagram, Network, is_only_cable }
import ./failover { is_sealed_without, reaches_without }
import ./reach { both_ports_allow, has_port, is_sealed, is_stranded }
import ./tree {
  Tree, elect, has_one_way, ignores_idle_cut, ignores_only_cable, is_trunk, passes_through,
  way_is_enough, way_is_needed,
}
import ./words

pub type Reason = today(device: Size) | after_cut(device: Size, cut: Size) | stranded(switch: Size)

// The cables that lack a network and need it, and why. It's added to whichever of their ports lack
// it.
pub data Repair { network: Network, reasons: Map<Size, Reason> = Map() }

// Repairs several networks together, so that they share the election that follows each cut.
pub fn of_networks(diagram: Diagram, networks: [Network]) -> List<Repair> {
  proved require every network in networks { network.source < diagram.nodes.size }
  claim result.size == networks.size
    and every at, repair in result { repair.network == networks[at] and repair.is_exact(diagram) }

  tree = elect(diagram)
  (nodes, cuts) = (words.nodes_by_name(diagram), cuts_to_try(diagram, tree))
  var drafts = networks.map(network => Draft.new(diagram, tree, nodes, network))
  for tried, cut in cuts {
    // Each draft provides for the cuts that have been tried so far.
    invariant drafts.size == networks.size and every at, draft in drafts {
      draft.repair.network == networks[at] and draft.covers(diagram, cuts, tried)
    }

    next = elect(diagram, cut)
    for done, edit draft in drafts {
      invariant drafts.size == networks.size and every at, each in drafts {
        each.repair.network == networks[at]
          and each.covers(diagram, cuts, if at < done { tried + 1 } else { tried })
      }

      draft.serve(diagram, next, cut)
    }
  }

  prove every draft in drafts { draft.repair.serves_devices(diagram) } by {
    covers_every_cut(draft, diagram, tree, cuts)
  }

  drafts.map(draft => draft.finish(diagram, tree, nodes))
}

// Cutting an idle cable changes no links, and nothing can make up for a device's only cable.
fn cuts_to_try(diagram: Diagram, tree: Tree) -> List<Size> {
  proved require tree.fits(diagram, none)
  claim every cut in result { cut < diagram.cables.size }
  claim every cut in 0..diagram.cables.size {
    result.has(Size(cut)) or is_skipped(diagram, tree, Size(cut))
  }

  owners = diagram.lone_devices()
  words.cables_by_name(diagram).filter(at => tree.is_active(diagram, at) and owners[at] is none)
}

// Returns whether a locked cable keeps the network from a node today, whatever else is opened.
fn is_blocked_by_lock(diagram: Diagram, tree: Tree, network: Network, node: Size) -> Bool {
  proved require tree.is_settled(diagram, none)
  proved require network.source < diagram.nodes.size and node < diagram.nodes.size
  claim result == is_locked_out(diagram, network, node)

  proof one_tree_tells_of_locks(diagram, network, tree, node)
  way = tree.way(network.source, node) else return false
  way.any(at => diagram.cables[at].is_locked and not diagram.cables[at].allows(network.id))
}

// Marks the switches that a lock keeps from the network, and that have no port for it. Giving them
// one would strand them, so a plan leaves them alone even if a device would need them after a cut.
fn off_limits_switches(diagram: Diagram, tree: Tree, network: Network) -> List<Bool> {
  proved require tree.is_settled(diagram, none) and network.source < diagram.nodes.size
  claim result.size == diagram.nodes.size
    and every node, is_marked in result { is_marked == is_off_limits(diagram, network, node) }

  var marks = List.filled_by(diagram.nodes.size, node => {
    diagram.nodes[node].is_switch() and is_blocked_by_lock(diagram, tree, network, node)
  })

  for cable in diagram.cables {
    if cable.a.allows.has(network.id) { marks[cable.a.node] = false }
    if cable.b.allows.has(network.id) { marks[cable.b.node] = false }
  }

  marks
}

spec fn are_usable(marks: [Bool], diagram: Diagram, network: Network) -> Bool {
  marks.size == diagram.cables.size and every at, cable in diagram.cables {
    marks[at] == (both_ports_allow(cable, network.id) or may_open(diagram, network, cable))
  }
}

// Marks the cables that have the network, or that a plan may add it to. Any other blocks a way.
fn usable_cables(diagram: Diagram, tree: Tree, network: Network) -> List<Bool> {
  proved require tree.is_settled(diagram, none) and network.source < diagram.nodes.size
  claim are_usable(result, diagram, network)

  off_limits = off_limits_switches(diagram, tree, network)
  List.filled_by(diagram.cables.size, at => {
    cable = diagram.cables[at]
    is_left_alone = cable.is_locked or off_limits[cable.a.node] or off_limits[cable.b.node]
    cable.allows(network.id) or (diagram.is_between_switches(at) and not is_left_alone)
  })
}

// Returns the cables from the source to a node, unless there's no way or one of them blocks it.
fn repairable_way(
  diagram: Diagram,
  tree: Tree,
  network: Network,
  usable: [Bool],
  node: Size,
) -> List<Size>? {
  proved require tree.fits(diagram, none) and are_usable(usable, diagram, network)
  proved require network.source < diagram.nodes.size and node < diagram.nodes.size
  claim (result is not none) == is_repairable(diagram, tree, network, node)
  claim if result is some(way) {
    every cable: Size { way.has(cable) == tree.takes(cable, network.source, node) }
  }

  way = try tree.way(network.source, node)
  if way.all(at => usable[at]) { way } else { none }
}

// A repair that's under way, the cables that it can use, and the devices that it serves.
data Draft { repair: Repair, usable: List<Bool>, served: List<Size> }

// It provides for each served device today, and after each of the first `tried` cuts.
spec fn Draft.covers(self, diagram: Diagram, cuts: [Size], tried: Int) -> Bool {
  @repair.network.source < diagram.nodes.size
    and @repair.has_true_reasons(diagram)
    and are_usable(@usable, diagram, @repair.network)
    and (every node: Size {
      @served.has(node) == is_served(diagram, @repair.network, node)
    })
    and every node in @served {
      @repair.provides(diagram, none, node) and every at, cut in cuts {
        if at < tried { @repair.provides(diagram, cut, node) }
      }
    }
}

// Serves each device that could have the network today, and opens its way.
fn Draft.new(diagram: Diagram, tree: Tree, nodes: [Size], network: Network) -> Draft {
  proved require tree.is_settled(diagram, none) and network.source < diagram.nodes.size
  proved require every node: Size { nodes.has(node) == (node < diagram.nodes.size) }
  claim result.repair.network == network and result.covers(diagram, [], 0)

  usable = usable_cables(diagram, tree, network)
  var repair = Repair { network }, served = List<Size>()
  for done, node in nodes {
    invariant repair.network == network and repair.has_true_reasons(diagram)
    invariant every each: Size {
      served.has(each) == (nodes[..done].has(each) and is_served(diagram, network, each))
    }

    if diagram.nodes[node].is_switch() { continue }
    proof one_tree_tells(diagram, network, none, tree, node)
    way = repairable_way(diagram, tree, network, usable, node) else continue
    served.push(node)
    repair.open(diagram, way, :today(node))
  }

  Draft { repair, usable, served }
}

// `next` is the tree after the cut.
fn Draft.serve(edit self, diagram: Diagram, next: Tree, cut: Size) {
  proved require cut < diagram.cables.size
    and next.is_settled(diagram, cut)
    and @covers(diagram, [], 0)
  claim @served == old @served
    and @usable == old @usable
    and @repair.extends(old @repair)
    and @repair.has_true_reasons(diagram)
  claim every device in @served { @repair.provides(diagram, cut, device) }

  for device in @served {
    proof one_tree_tells(diagram, @repair.network, cut, next, device)
    way = repairable_way(diagram, next, @repair.network, @usable, device) else continue
    @repair.open(diagram, way, :after_cut(device, cut))
  }
}

spec fn Repair.extends(self, before: Repair) -> Bool {
  @network == before.network and every cable: Size {
    if before.reasons.has(cable) { @reasons.has(cable) }
  }
}

// A cable keeps the first reason that it's given.
fn Repair.open(edit self, diagram: Diagram, way: [Size], reason: Reason) {
  proved require @has_true_reasons(diagram) and every cable in way {
    cable < diagram.cables.size
      and (@reasons.has(cable)
        or both_ports_allow(diagram.cables[cable], @network.id)
        or @is_true_reason(diagram, cable, reason))
  }

  claim @network == old @network and @has_true_reasons(diagram)
  claim every cable: Size {
    @reasons.has(cable)
      == ((old @reasons).has(cable)
        or (way.has(cable) and not both_ports_allow(diagram.cables[cable], @network.id)))
  }

  for done, cable in way {
    invariant every each: Size {
      @reasons.has(each)
        == ((old @reasons).has(each)
          or (way[..done].has(each) and not both_ports_allow(diagram.cables[each], @network.id)))
    }

    if not diagram.cables[cable].allows(@network.id) and not @reasons.has(cable) {
      @reasons[cable] = reason
    }
  }
}

// A switch that gains a port for the network would be stranded if it didn't have it today. One pass
// is enough, since the way to it is also the way to each switch that it passes through. If a lock
// blocks that way, the switch was stranded already, and stays so.
fn Draft.finish(self, diagram: Diagram, tree: Tree, nodes: [Size]) -> Repair {
  proved require tree.is_settled(diagram, none) and @covers(diagram, [], 0)
  proved require every node: Size { nodes.has(node) == (node < diagram.nodes.size) }
  proved require @repair.serves_devices(diagram)
  claim result.network == @repair.network and result.is_exact(diagram)

  var repair = copy @repair
  network = @repair.network
  is_changed = @repair.changed_nodes(diagram)
  for done, node in nodes {
    invariant repair.extends(@repair) and repair.has_true_reasons(diagram)
    invariant every each in 0..diagram.nodes.size {
      if repair.changes(diagram, each) and not is_locked_out(diagram, network, each) {
        (could_reach(diagram, network, none, each) and repair.provides(diagram, none, each))
          or (is_changed[each] and not nodes[..done].has(Size(each)))
      }
    }

    if not is_changed[node] or is_blocked_by_lock(diagram, tree, network, node) { continue }

    // One cut can't move both the source and a device that it serves to another part of the
    // diagram.
    proof one_tree_tells(diagram, network, none, tree, node)
    way = repairable_way(diagram, tree, network, @usable, node)
      else panic("a switch that's changed has a way from the source today")
    repair.open(diagram, way, :stranded(node))
    proof provides_along_way(diagram, repair, tree, node)
  }

  repair
}

fn Repair.changed_nodes(self, diagram: Diagram) -> List<Bool> {
  claim result.size == diagram.nodes.size
    and every node, is_marked in result { is_marked == @changes(diagram, node) }

  var is_changed = List.filled(diagram.nodes.size, false)
  for at, cable in diagram.cables {
    if not @reasons.has(at) { continue }
    if not cable.a.allows.has(@network.id) { is_changed[cable.a.node] = true }
    if not cable.b.allows.has(@network.id) { is_changed[cable.b.node] = true }
  }

  is_changed
}

spec fn adds(repairs: [Repair], cable: Size, id: NetworkId) -> Bool {
  any repair in repairs { repair.network.id == id and repair.reasons.has(cable) }
}

// The ports have gained just what the repairs add, and nothing else has changed.
pub spec fn is_applied(repaired: Diagram, diagram: Diagram, repairs: [Repair]) -> Bool {
  repaired.is_relabeling_of(diagram) and every at, was in diagram.cables {
    every id: NetworkId {
      repaired.cables[at].keeps_or_gains(was, id, adds(repairs, Size(at), id))
    }
  }
}

// A cable that no repair names is just as it was.
spec fn keeps_the_rest(repaired: Diagram, diagram: Diagram, repairs: [Repair]) -> Bool {
  repaired.cables.size == diagram.cables.size and every at, was in diagram.cables {
    repaired.cables[at] == was or any repair in repairs { repair.reasons.has(Size(at)) }
  }
}

pub fn applied(diagram: Diagram, repairs: [Repair]) -> Diagram {
  claim is_applied(result, diagram, repairs) and keeps_the_rest(result, diagram, repairs)

  var repaired = copy diagram
  for done, repair in repairs {
    invariant is_applied(repaired, diagram, repairs[..done])
    invariant keeps_the_rest(repaired, diagram, repairs)

    spec before = repaired
    cables = repair.reasons.keys()
    for count, cable in cables {
      invariant repaired.is_relabeling_of(diagram) and every at, was in before.cables {
        every id: NetworkId {
          is_added = id == repair.network.id and cables[..count].has(Size(at))
          repaired.cables[at].keeps_or_gains(was, id, is_added)
        }
      }

      repaired.allow(cable, repair.network.id)
    }
  }

  repaired
}
