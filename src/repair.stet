// Works out which ports need a network, so that its devices have it now and after any one cut.
// What a port allows never changes the links, so each device has just one way to open for each cut.
import ./allowed { NetworkId }
import ./diagram { Diagram, Network }
import ./survey
import ./tree { Tree, elect }
import ./words

pub type Reason = today(device: Size) | after_cut(device: Size, cut: Size) | stranded(switch: Size)

// The cables that lack a network and need it, and why. It's added to whichever of their ports lack
// it.
pub data Repair { network: Network, reasons: Map<Size, Reason> = Map() }

// Repairs several networks together, so that they share the election that follows each cut.
pub fn of_networks(diagram: Diagram, networks: [Network]) -> List<Repair> {
  tree = elect(diagram)
  nodes = words.nodes_by_name(diagram)
  var drafts = networks.map(network => Draft.new(diagram, tree, nodes, network))
  for cut in cuts_to_try(diagram, tree) {
    next = elect(diagram, cut)
    for edit draft in drafts { draft.serve(diagram, next, cut) }
  }

  for edit draft in drafts { draft.repair.reach_changed_switches(diagram, tree, nodes) }

  drafts.map(draft => copy draft.repair)
}

// Cutting an idle cable changes no links, and nothing can make up for a device's only cable.
fn cuts_to_try(diagram: Diagram, tree: Tree) -> List<Size> {
  owners = survey.lone_devices(diagram)
  words.cables_by_name(diagram).filter(at => tree.is_active(diagram, at) and owners[at] is none)
}

// Returns the cables from the source to a node, unless there's no way or a device's cable blocks
// it.
fn repairable_way(diagram: Diagram, tree: Tree, network: Network, node: Size) -> List<Size>? {
  way = try tree.way(network.source, node)
  is_repairable =
    way.all(at => diagram.is_between_switches(at) or diagram.cables[at].allows(network.id))
  if is_repairable { way } else { none }
}

// A repair that's under way, and the devices that it serves.
data Draft { repair: Repair, served: List<Size> }

// Serves each device that could have the network today, and opens its way.
fn Draft.new(diagram: Diagram, tree: Tree, nodes: [Size], network: Network) -> Draft {
  var repair = Repair { network }, served = List<Size>()
  for node in nodes {
    if diagram.nodes[node].is_switch() { continue }
    way = repairable_way(diagram, tree, network, node) else continue
    served.push(node)
    repair.open(diagram, way, :today(node))
  }

  Draft { repair, served }
}

// `next` is the tree after the cut.
fn Draft.serve(edit self, diagram: Diagram, next: Tree, cut: Size) {
  for device in @served {
    way = repairable_way(diagram, next, @repair.network, device) else continue
    @repair.open(diagram, way, :after_cut(device, cut))
  }
}

// A cable keeps the first reason that it's given.
fn Repair.open(edit self, diagram: Diagram, way: [Size], reason: Reason) {
  for cable in way {
    if not diagram.cables[cable].allows(@network.id) and not @reasons.has(cable) {
      @reasons[cable] = reason
    }
  }
}

// A switch that gains a port for the network would be stranded if it didn't have it today. One pass
// is enough, since the way to it is also the way to each switch that it passes through.
fn Repair.reach_changed_switches(edit self, diagram: Diagram, tree: Tree, nodes: [Size]) {
  is_changed = @changed_nodes(diagram)
  for node in nodes {
    if not is_changed[node] { continue }

    // One cut can't move both the source and a device that it serves to another part of the
    // diagram.
    way = repairable_way(diagram, tree, @network, node)
      else panic("a switch that's changed has a way from the source today")
    @open(diagram, way, :stranded(node))
  }
}

fn Repair.changed_nodes(self, diagram: Diagram) -> List<Bool> {
  var is_changed = List.filled(diagram.nodes.size, false)
  for at, _ in @reasons {
    cable = diagram.cables[at]
    if not cable.a.allows.has(@network.id) { is_changed[cable.a.node] = true }
    if not cable.b.allows.has(@network.id) { is_changed[cable.b.node] = true }
  }

  is_changed
}

spec fn adds(repairs: [Repair], cable: Size, id: NetworkId) -> Bool {
  any repair in repairs { repair.network.id == id and repair.reasons.has(cable) }
}

// The ports have gained just what the repairs add, and nothing else has changed.
pub spec fn is_applied(repaired: Diagram, diagram: Diagram, repairs: [Repair]) -> Bool {
  repaired.is_relabeling_of(diagram) and every at, was in diagram.cables {
    every id: NetworkId {
      repaired.cables[at].keeps_or_gains(was, id, adds(repairs, Size(at), id))
    }
  }
}

pub fn applied(diagram: Diagram, repairs: [Repair]) -> Diagram {
  claim is_applied(result, diagram, repairs)

  var repaired = copy diagram
  for done, repair in repairs {
    invariant is_applied(repaired, diagram, repairs[..done])

    spec before = repaired
    cables = repair.reasons.keys()
    for count, cable in cables {
      invariant repaired.is_relabeling_of(diagram) and every at, was in before.cables {
        every id: NetworkId {
          is_added = id == repair.network.id and cables[..count].has(Size(at))
          repaired.cables[at].keeps_or_gains(was, id, is_added)
        }
      }

      repaired.allow(cable, repair.network.id)
    }
  }

  repaired
}
