// All that a repair plan says: the ports to change, and what would remain afterward.
import ./allowed { Allowed }
import ./diagram { Diagram, End, Network }
import ./repair { Reason, Repair, is_repaired }
import ./survey { Survey }
import ./tree { elect }
import ./words { cables_by_name, marked, nodes_by_name }

pub data Addition { network: Network, reason: Reason }

// `port` is as it stands today.
pub data Change { port: End, will_allow: Allowed, additions: List<Addition> }

pub data Stranded { node: Size, networks: List<Network> }

// A network for which a cable is unprotected.
pub data Loss { network: Network, has_devices: Bool }

// An unprotected cable, and the devices that its cut would strand from any of those networks.
pub data Risk { cable: Size, losses: List<Loss>, devices: List<Size> }

// Each list is in the order of the page.
pub data Plan {
  repaired: Diagram,
  changes: List<Change>,
  stranded: List<Stranded>,
  device_risks: List<Risk>,
  switch_risks: List<Risk>,
  locked: List<Size>,
}

pub fn Plan.new(diagram: Diagram, networks: [Network]) -> Plan {
  proved require every network in networks { diagram.networks.has(network) }
  claim any repairs: List<Repair> {
    is_repaired(result.repaired, diagram, repairs)
      and repairs.size == networks.size
      and every at, each in repairs { each.network == networks[at] }
  }

  claim are_changes(result.changes, diagram, result.repaired, diagram.cables.size)

  // A plan never changes a locked cable.
  claim every at, cable in diagram.cables {
    if cable.is_locked { result.repaired.cables[at] == cable }
  }

  claim every at: Size {
    result.locked.has(at) == (at < diagram.cables.size and diagram.cables[at].is_locked)
  }

  repairs = repair.of_networks(diagram, networks)
  repaired = repair.applied(diagram, repairs)
  surveys = survey.of_networks(repaired, elect(repaired), networks)
  risks = risks_of(repaired, networks, surveys)
  Plan {
    changes: changes_of(diagram, repaired, repairs),
    stranded: stranded_of(repaired, networks, surveys),
    device_risks: risks
      .filter(risk => not risk.devices.is_empty())
      .sorted_by(risk => -risk.devices.size),
    switch_risks: risks.filter(risk => risk.devices.is_empty()),
    locked: cables_by_name(diagram).filter(cable => diagram.cables[cable].is_locked),
    repaired,
  }
}

spec fn Change.is_of(self, port: End, after: End) -> Bool {
  @port == port and @will_allow == after.allows and port != after
}

// These are just the ports that differ on the first `count` cables, before and after.
spec fn are_changes(changes: [Change], diagram: Diagram, repaired: Diagram, count: Int) -> Bool {
  0 <= count <= diagram.cables.size
    and repaired.cables.size == diagram.cables.size
    and (every change in changes {
      any at in 0..count {
        change.is_of(diagram.cables[at].a, repaired.cables[at].a)
          or change.is_of(diagram.cables[at].b, repaired.cables[at].b)
      }
    })
    and every at in 0..count {
      is_same_or_listed(changes, diagram.cables[at].a, repaired.cables[at].a)
        and is_same_or_listed(changes, diagram.cables[at].b, repaired.cables[at].b)
    }
}

spec fn is_same_or_listed(changes: [Change], port: End, after: End) -> Bool {
  port == after or any change in changes { change.is_of(port, after) }
}

fn changes_of(diagram: Diagram, repaired: Diagram, repairs: [Repair]) -> List<Change> {
  proved require repaired.cables.size == diagram.cables.size
  claim are_changes(result, diagram, repaired, diagram.cables.size)

  var changes = List<Change>()
  for at, cable in diagram.cables {
    after = repaired.cables[at]
    if cable.a != after.a {
      changes.push(Change.new(repairs, at, cable.a, after.a.allows))
    }

    if cable.b != after.b {
      changes.push(Change.new(repairs, at, cable.b, after.b.allows))
    }
  }

  changes.sorted_by(change => (diagram.nodes[change.port.node].name[..], change.port.number))
}

fn Change.new(repairs: [Repair], cable: Size, port: End, will_allow: Allowed) -> Change {
  claim result.port == port and result.will_allow == will_allow

  var additions = List<Addition>()
  for repair in repairs {
    if repair.reasons.get(cable) is some(reason) and not port.allows.has(repair.network.id) {
      additions.push(Addition { network: repair.network, reason })
    }
  }

  Change { port, will_allow, additions }
}

// There's a survey for each network.
fn stranded_of(diagram: Diagram, networks: [Network], surveys: [Survey]) -> List<Stranded> {
  var found = List<Stranded>()
  for node in nodes_by_name(diagram) {
    lacked = marked(surveys.map(survey => survey.stranded[node])).map(at => copy networks[at])
    if not lacked.is_empty() { found.push(Stranded { node, networks: lacked }) }
  }

  found
}

// Returns the unprotected cables by name.
fn risks_of(diagram: Diagram, networks: [Network], surveys: [Survey]) -> List<Risk> {
  var losses = List.filled(diagram.cables.size, List<Loss>())
  var devices = List.filled(diagram.cables.size, Set<Size>())
  for at, survey in surveys {
    for trial in survey.risks {
      lost = trial.failover.lost.filter(node => not diagram.nodes[node].is_switch())
      losses[trial.cable].push(Loss { network: networks[at], has_devices: not lost.is_empty() })
      devices[trial.cable].extend(lost)
    }
  }

  cables_by_name(diagram).filter(cable => not losses[cable].is_empty()).map(cable => Risk {
    cable,
    losses: losses[cable],
    devices: devices[cable].keys().sorted_by(node => diagram.nodes[node].name[..]),
  })
}
