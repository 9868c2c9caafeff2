// All that the screen and the export say about a diagram, with one network lit or none.
import ./diagram { Cable, Diagram, Network }
import ./failover { Failover, is_fit_spare, predict }
import ./reach { are_stranded, both_ports_allow, is_reach, reached_nodes, stranded_nodes }
import ./tree { Tree }

// With no network lit, a cable is just cut, active or idle.
pub table Status | meaning: Str {
  cut            | "cut"
  active         | "active"
  idle           | "idle"
  carrying       | "carrying it"
  blocking       | "active but lacks it"
  backup         | "idle, would save it"
  misfit         | "idle and lacks it"
  passed_over    | "idle, would reach more"
}

pub data Trial { cable: Size, failover: Failover }

pub data Survey {
  statuses: List<Status>,  // for each cable
  reached: List<Bool>,     // for each node
  stranded: List<Bool>,    // for each node
  // The cuts that would strand someone, and those that a spare would make up for.
  risks: List<Trial> = [],
  rescues: List<Trial> = [],
}

// With no network lit, a node is stranded if it's stranded from any of them.
pub fn overview(diagram: Diagram, tree: Tree) -> Survey {
  proved require tree.fits(diagram, none)
  claim result.statuses.size == diagram.cables.size
  claim every at, status in result.statuses { (status is :active) == tree.has_link(diagram, at) }

  var stranded = List.filled(diagram.nodes.size, false)
  for network in diagram.networks {
    for node, is_stranded in stranded_from(diagram, tree, network) {
      if is_stranded { stranded[node] = true }
    }
  }

  statuses = List.filled_by(diagram.cables.size, at => link_status(diagram, tree, at))
  Survey { statuses, reached: List.filled(diagram.nodes.size, false), stranded }
}

pub fn link_status(diagram: Diagram, tree: Tree, cable: Size) -> Status {
  if diagram.cables[cable].is_cut { return :cut }
  if tree.is_active(diagram, cable) { :active } else { :idle }
}

pub fn stranded_from(diagram: Diagram, tree: Tree, network: Network) -> List<Bool> {
  proved require tree.fits(diagram, none) and network.source < diagram.nodes.size

  stranded_nodes(diagram, network.id, reached_nodes(diagram, tree, network))
}

spec fn is_honest(status: Status, diagram: Diagram, tree: Tree, network: Network, at: Int) -> Bool {
  cable = diagram.cables[at]
  (status is :cut) == cable.is_cut
    and (status is :active | :carrying | :blocking) == tree.has_link(diagram, at)
    and (if status is :carrying { both_ports_allow(cable, network.id) })
    and (if status is :backup { is_fit_spare(diagram, tree, network, at) })
}

pub fn of_network(diagram: Diagram, tree: Tree, network: Network) -> Survey {
  proved require tree.fits(diagram, none) and network.source < diagram.nodes.size
  claim is_reach(result.reached, diagram, tree, network)
  claim are_stranded(result.stranded, diagram, network.id, result.reached)
  claim every trial in result.rescues {
    trial.failover.lost.is_empty()
      and every backup in trial.failover.backups { is_fit_spare(diagram, tree, network, backup) }
  }

  claim result.statuses.size == diagram.cables.size
  claim every at, status in result.statuses { is_honest(status, diagram, tree, network, at) }

  reached = reached_nodes(diagram, tree, network)
  var risks = List<Trial>(), rescues = List<Trial>()
  for cable in cables_to_try(diagram, tree, network) {
    trial = Trial { cable, failover: predict(diagram, tree, network, reached, cable) }
    if not trial.failover.lost.is_empty() {
      risks.push(trial)
    } else if not trial.failover.backups.is_empty() {
      rescues.push(trial)
    }
  }

  backups = Set.of(rescues.flat_map(trial => copy trial.failover.backups))
  statuses = List<Status>.filled_by(diagram.cables.size, at => {
    cable = diagram.cables[at]
    if cable.is_cut { return :cut }
    status_of(
      tree.is_active(diagram, at),
      cable.allows(network.id),
      backups.has(at),
      reached[cable.a.node],
      reached[cable.b.node],
    )
  })

  Survey {
    statuses,
    stranded: stranded_nodes(diagram, network.id, reached),
    reached,
    risks,
    rescues,
  }
}

table status_of(
  is_active: Bool,
  allows: Bool,
  saves: Bool,
  reaches_a: Bool,
  reaches_b: Bool,
) -> Status {
  true  | false | _    | _     | _     => :blocking
  true  | true  | _    | true  | _     => :carrying
  true  | true  | _    | false | _     => :active
  false | false | _    | _     | _     => :misfit
  false | true  | true | _     | _     => :backup
  false | true  | _    | true  | false => :passed_over
  false | true  | _    | false | true  => :passed_over
  false | true  | _    | _     | _     => :idle
}

// Returns the active cables, apart from those that are a device's only one. Cutting one of those
// just strands that device, unless it's the source, and listing them would bury the real risks.
fn cables_to_try(diagram: Diagram, tree: Tree, network: Network) -> List<Size> {
  var cable_counts = List.filled(diagram.nodes.size, 0), chosen = List<Size>()
  for cable in diagram.cables {
    cable_counts[cable.a.node] += 1
    cable_counts[cable.b.node] += 1
  }

  for at, cable in diagram.cables {
    is_only_cable = [cable.a.node, cable.b.node].any(node => {
      cable_counts[node] == 1 and not diagram.nodes[node].is_switch() and node != network.source
    })

    if tree.is_active(diagram, at) and not is_only_cable { chosen.push(at) }
  }

  chosen
}
