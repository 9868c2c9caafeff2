// Works out what one more cut would do to a network. It elects the tree again, because a spare that
// allows the network is no help if the switches would choose another.
import ./diagram { Diagram, Network }
import ./reach { both_ports_allow, is_reach, reached_nodes }
import ./tree { Tree, elect }

pub data Failover {
  // The nodes that have the network now, and would lose it.
  lost: List<Size>,
  // The spares that would keep the network going. There are none if anyone would lose it.
  backups: List<Size>,
  // The spares that would become active, but lack the network.
  misfits: List<Size>,
}

// With the failed cable gone, no working cable that allows the network leaves this group of nodes.
// This is about the wires alone, whichever of them are active.
spec fn is_walled_in(group: [Bool], diagram: Diagram, network: Network, failed: Size) -> Bool {
  group.size == diagram.nodes.size and group[network.source] and every at, cable in diagram.cables {
    if at != failed and not cable.is_cut and both_ports_allow(cable, network.id) {
      group[cable.a.node] == group[cable.b.node]
    }
  }
}

pub spec fn is_fit_spare(diagram: Diagram, tree: Tree, network: Network, cable: Int) -> Bool {
  0 <= cable < diagram.cables.size
    and both_ports_allow(diagram.cables[cable], network.id)
    and not diagram.cables[cable].is_cut
    and not tree.has_link(diagram, cable)
}

// `tree` and `reached` are how things stand before the cut.
pub fn predict(
  diagram: Diagram,
  tree: Tree,
  network: Network,
  reached: [Bool],
  failed: Size,
) -> Failover {
  proved require tree.fits(diagram, none) and network.source < diagram.nodes.size
  proved require reached.size == diagram.nodes.size

  // A backup that lacks the network is never counted.
  claim every backup in result.backups { is_fit_spare(diagram, tree, network, backup) }
  claim result.lost.is_empty() or result.backups.is_empty()

  // If a cut is said to be harmless, everyone still has a way to the source that allows the
  // network.
  claim if result.lost.is_empty() {
    every group: List<Bool> {
      if is_walled_in(group, diagram, network, failed) {
        every node in 0..reached.size {
          if reached[node] { group[node] }
        }
      }
    }
  }

  next = elect(diagram, failed)
  still_reached = reached_nodes(diagram, next, network)
  var lost = List<Size>(), backups = List<Size>(), misfits = List<Size>()
  for node, was_reached in reached {
    if was_reached and not still_reached[node] { lost.push(node) }
  }

  for node, uplink in next.uplinks {
    up = uplink else continue
    if tree.is_active(diagram, up.cable) { continue }
    if not diagram.cables[up.cable].allows(network.id) {
      misfits.push(up.cable)
    } else if lost.is_empty() and is_needed(next, reached, node) {
      backups.push(up.cable)
    }
  }

  Failover { lost, backups, misfits }
}

// A node's uplink is needed if some of the members are on each side of it.
fn is_needed(tree: Tree, is_member: [Bool], node: Size) -> Bool {
  var has_below = false, has_elsewhere = false
  for member in 0..is_member.size {
    if not is_member[member] { continue }
    if tree.is_under(member, node) { has_below = true } else { has_elsewhere = true }
  }

  has_below and has_elsewhere
}
