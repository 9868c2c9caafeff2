// Works out all that the screen and the export say about a diagram, with one network lit or none.
// true_survey says which answer is the right one.
part true_survey, proofs/locks, proofs/partial, proofs/untried

import ./diagram { Cable, Diagram, Network, is_lone }
import ./failover {
  Failover, are_backups, are_lifelines, are_lost, counts_true_backups, has_lifeline, ignores_unused,
  is_fit_spare, one_tree_decides, predict, reaches_without, would_keep, would_reach, would_save,
}
import ./reach {
  are_stranded, both_ports_allow, is_reach, is_sealed, is_stranded, reached_nodes, stranded_nodes,
}
import ./tree { Tree, elect, has_one_outcome, ignores_idle_cut, only_cable_has_no_spare }

// With no network lit, a cable is just cut, active or idle.
pub table Status | meaning: Str {
  cut            | "cut"
  active         | "active"
  idle           | "idle"
  carrying       | "carrying it"
  blocking       | "active but lacks it"
  backup         | "idle, would save it"
  misfit         | "idle and lacks it"
  passed_over    | "idle, would reach more"
}

// A cable whose cut would strand someone.
pub data Trial { cable: Size, failover: Failover }

// A cable whose cut these spares would make up for. It leaves out whom each would keep, which
// nothing shows, and which would take far more memory on a large ring.
pub data Rescue { cable: Size, backups: List<Size> }

pub data Survey {
  statuses: List<Status>,  // for each cable
  reached: List<Bool>,     // for each node
  stranded: List<Bool>,    // for each node
  risks: List<Trial> = [],
  rescues: List<Rescue> = [],
  // The spares that protect no cable but would keep someone on the network, and whom each would.
  partial_backups: Map<Size, Set<Size>> = Map(),
}

// Returns everyone whom a partial backup would keep, in order, and nobody for any other cable.
pub fn Survey.kept_by(self, cable: Size) -> List<Size> {
  claim every node: Size { result.has(node) == keeps(@partial_backups, cable, node) }
  claim result.is_sorted()

  kept = @partial_backups.get(cable) else return []
  kept.keys().sorted()
}

pub fn overview(diagram: Diagram, tree: Tree) -> Survey {
  proved require tree.fits(diagram, none)
  claim result.is_overview(diagram, tree)

  var stranded = List.filled(diagram.nodes.size, false)
  for network in diagram.networks {
    for node, is_marked in stranded_from(diagram, tree, network) {
      if is_marked { stranded[node] = true }
    }
  }

  statuses = List.filled_by(diagram.cables.size, at => link_status(diagram, tree, at))
  Survey { statuses, reached: List.filled(diagram.nodes.size, false), stranded }
}

pub fn link_status(diagram: Diagram, tree: Tree, cable: Size) -> Status {
  if diagram.cables[cable].is_cut { return :cut }
  if tree.is_active(diagram, cable) { :active } else { :idle }
}

pub fn stranded_from(diagram: Diagram, tree: Tree, network: Network) -> List<Bool> {
  proved require tree.fits(diagram, none) and network.source < diagram.nodes.size
  claim result.size == diagram.nodes.size
  claim every node, is_marked in result { is_marked == is_stranded(diagram, tree, network, node) }

  stranded_nodes(diagram, network.id, reached_nodes(diagram, tree, network))
}

pub fn of_network(diagram: Diagram, tree: Tree, network: Network) -> Survey {
  proved require tree.is_settled(diagram, none) and network.source < diagram.nodes.size
  claim result.is_of_network(diagram, tree, network)

  // A spare that lacks the network is never counted as protection.
  claim every rescue in result.rescues {
    are_lost([], diagram, network, result.reached, rescue.cable)
      and every backup in rescue.backups { is_fit_spare(diagram, tree, network, backup) }
  }

  of_networks(diagram, tree, [network])[0]
}

// Surveys several networks together, so that they share the election that follows each cut.
pub fn of_networks(diagram: Diagram, tree: Tree, networks: [Network]) -> List<Survey> {
  proved require tree.is_settled(diagram, none)
  proved require every network in networks { network.source < diagram.nodes.size }
  claim result.size == networks.size
    and every at, network in networks { result[at].is_of_network(diagram, tree, network) }

  claim elect.calls.size <= diagram.cables.size

  var studies =
    networks.map(network => Study { network, reached: reached_nodes(diagram, tree, network) })
  for cable, owner in diagram.lone_devices() {
    invariant elect.calls.size <= cable
    invariant studies.size == networks.size and every at, study in studies {
      study.network == networks[at] and study.covers(diagram, tree, cable)
    }

    // Cutting a device's only cable just strands that device, unless it's the source, and listing
    // those cuts would bury the real risks.
    is_needed = networks.any(network => owner is none or owner == network.source)
    if not is_needed or not tree.is_active(diagram, cable) { continue }

    next = elect(diagram, cable)
    for done, edit study in studies {
      invariant studies.size == networks.size and every at, each in studies {
        each.network == networks[at]
          and each.covers(diagram, tree, if at < done { cable + 1 } else { cable })
      }

      if owner is none or owner == study.network.source {
        study.try_cut(diagram, tree, cable, next)
      }
    }
  }

  studies.map(study => study.survey(diagram, tree))
}

// What has been found so far for one network.
data Study {
  network: Network,
  reached: List<Bool>,
  risks: List<Trial> = [],
  rescues: List<Rescue> = [],
}

// Every active cable before `end` is listed with a true prediction, or is lone or harmless.
spec fn Study.covers(self, diagram: Diagram, tree: Tree, end: Int) -> Bool {
  @network.source < diagram.nodes.size
    and is_reach(@reached, diagram, tree, @network)
    and are_true_trials(@risks, @rescues, diagram, tree, @network, @reached)
    and every at, cable in diagram.cables {
      at >= end
        or not tree.has_link(diagram, at)
        or is_risk(@risks, at)
        or is_rescued(@rescues, at)
        or is_lone(diagram, @network, cable)
        or is_harmless(diagram, tree, @network, @reached, Size(at))
    }
}

// `next` is the tree after the cut.
fn Study.try_cut(edit self, diagram: Diagram, tree: Tree, cable: Size, next: Tree) {
  proved require tree.fits(diagram, none) and next.is_settled(diagram, cable)
  proved require cable < diagram.cables.size and tree.has_link(diagram, cable)
  proved require @covers(diagram, tree, cable)
    and not is_lone(diagram, @network, diagram.cables[cable])
  claim @network == old @network and @covers(diagram, tree, cable + 1)

  failover = predict(diagram, tree, @network, @reached, cable, next)
  proof counts_true_backups(failover, diagram, tree, @network, @reached, cable)
  backups = failover.backups()
  if not failover.lost.is_empty() {
    risk = Trial { cable, failover }
    prove risk.is_true(diagram, tree, @network, @reached)
    @risks.push(risk)
  } else if not backups.is_empty() {
    rescue = Rescue { cable, backups }
    prove rescue.is_true(diagram, tree, @network, @reached)
    @rescues.push(rescue)
  } else {
    prove is_harmless(diagram, tree, @network, @reached, cable)
  }
}

fn Study.survey(self, diagram: Diagram, tree: Tree) -> Survey {
  proved require tree.is_settled(diagram, none) and @covers(diagram, tree, diagram.cables.size)
  claim result.is_of_network(diagram, tree, @network)

  Study { network, reached, risks, rescues } = self
  prove every at in 0..diagram.cables.size {
    if not tree.has_link(diagram, at) { is_harmless(diagram, tree, network, reached, Size(at)) }
  } by {
    idle_cut_is_harmless(diagram, tree, network, reached, Size(at))
  }

  backups = Set.of(rescues.flat_map(rescue => copy rescue.backups))
  statuses = List<Status>.filled_by(diagram.cables.size, at => {
    cable = diagram.cables[at]
    if cable.is_cut { return :cut }
    status_of(
      tree.is_active(diagram, at),
      cable.allows(network.id),
      backups.has(at),
      reached[cable.a.node],
      could_extend(diagram, network, reached, cable),
    )
  })

  found = Survey {
    statuses,
    stranded: stranded_nodes(diagram, network.id, reached),
    partial_backups: partial_backups_of(risks, backups),
    reached,
    risks,
    rescues,
  }

  proof risks_tell_all(diagram, tree, network, found)
  found
}

spec fn is_kept_in(risks: [Trial], spare: Size, node: Size) -> Bool {
  any risk in risks { has_lifeline(risk.failover.lifelines, spare, node) }
}

fn partial_backups_of(risks: [Trial], backups: Set<Size>) -> Map<Size, Set<Size>> {
  claim every spare: Size {
    every node: Size {
      keeps(result, spare, node) == (not backups.has(spare) and is_kept_in(risks, spare, node))
    }
  }

  var found = Map<Size, Set<Size>>()
  for risk in risks {
    spec before = found
    for count, lifeline in risk.failover.lifelines {
      invariant every spare: Size {
        every node: Size {
          is_new = has_lifeline(risk.failover.lifelines[..count], spare, node)
          keeps(found, spare, node)
            == (keeps(before, spare, node) or (is_new and not backups.has(spare)))
        }
      }

      if not backups.has(lifeline.spare) {
        found.get_or_insert(lifeline.spare, Set()).extend(lifeline.kept)
      }
    }
  }

  found
}

// The network stops at one end of the cable, and the node there could send it on.
fn could_extend(diagram: Diagram, network: Network, reached: [Bool], cable: Cable) -> Bool {
  sender = if reached[cable.a.node] { cable.a.node } else { cable.b.node }
  reached[cable.a.node] != reached[cable.b.node]
    and (diagram.nodes[sender].is_switch() or sender == network.source)
}

table status_of(
  is_active: Bool,
  allows: Bool,
  saves: Bool,
  is_reached: Bool,
  extends: Bool,
) -> Status {
  true  | false | _    | _     | _    => :blocking
  true  | true  | _    | true  | _    => :carrying
  true  | true  | _    | false | _    => :active
  false | false | _    | _     | _    => :misfit
  false | true  | true | _     | _    => :backup
  false | true  | _    | _     | true => :passed_over
  false | true  | _    | _     | _    => :idle
}
