// All that a repair plan says: the ports to change, and what would remain afterward.
import ./allowed { Allowed }
import ./diagram { Diagram, End, Network }
import ./repair { Reason, Repair }
import ./survey { Survey }
import ./tree { elect }
import ./words { cables_by_name, marked, nodes_by_name }

pub data Addition { network: Network, reason: Reason }

// `port` is as it stands today.
pub data Change { port: End, will_allow: Allowed, additions: List<Addition> = [] }

pub data Stranded { node: Size, networks: List<Network> }

// A network for which a cable is unprotected.
pub data Loss { network: Network, has_devices: Bool }

// An unprotected cable, and the devices that its cut would strand from any of those networks.
pub data Risk { cable: Size, losses: List<Loss> = [], devices: List<Size> = [] }

// Each list is in the order of the page.
pub data Plan {
  repaired: Diagram,
  changes: List<Change>,
  stranded: List<Stranded>,
  device_risks: List<Risk>,
  switch_risks: List<Risk>,
}

pub fn Plan.new(diagram: Diagram, networks: [Network]) -> Plan {
  proved require every network in networks { network.source < diagram.nodes.size }

  repairs = repair.of_networks(diagram, networks)
  repaired = repair.applied(diagram, repairs)
  surveys = survey.of_networks(repaired, elect(repaired), networks)
  risks = risks_of(repaired, networks, surveys)
  Plan {
    changes: changes_of(diagram, repaired, repairs),
    stranded: stranded_of(repaired, networks, surveys),
    device_risks: risks
      .filter(risk => not risk.devices.is_empty())
      .sorted_by(risk => -risk.devices.size),
    switch_risks: risks.filter(risk => risk.devices.is_empty()),
    repaired,
  }
}

fn changes_of(diagram: Diagram, repaired: Diagram, repairs: [Repair]) -> List<Change> {
  var changes = List<Change>()
  for at, cable in diagram.cables {
    for (port, after) in [(cable.a, repaired.cables[at].a), (cable.b, repaired.cables[at].b)] {
      if port == after { continue }
      var change = Change { port, will_allow: after.allows }
      for repair in repairs {
        if repair.reasons.get(at) is some(reason) and not port.allows.has(repair.network.id) {
          change.additions.push(Addition { network: repair.network, reason })
        }
      }

      changes.push(change)
    }
  }

  changes.sorted_by(change => (diagram.nodes[change.port.node].name[..], change.port.number))
}

// There's a survey for each network.
fn stranded_of(diagram: Diagram, networks: [Network], surveys: [Survey]) -> List<Stranded> {
  var found = List<Stranded>()
  for node in nodes_by_name(diagram) {
    lacked = marked(surveys.map(survey => survey.stranded[node])).map(at => copy networks[at])
    if not lacked.is_empty() { found.push(Stranded { node, networks: lacked }) }
  }

  found
}

// Returns the unprotected cables by name.
fn risks_of(diagram: Diagram, networks: [Network], surveys: [Survey]) -> List<Risk> {
  var losses = List.filled(diagram.cables.size, List<Loss>())
  var devices = List.filled(diagram.cables.size, Set<Size>())
  for at, survey in surveys {
    for trial in survey.risks {
      lost = trial.failover.lost.filter(node => not diagram.nodes[node].is_switch())
      losses[trial.cable].push(Loss { network: networks[at], has_devices: not lost.is_empty() })
      devices[trial.cable].extend(lost)
    }
  }

  cables_by_name(diagram).filter(cable => not losses[cable].is_empty()).map(cable => Risk {
    cable,
    losses: losses[cable],
    devices: devices[cable].keys().sorted_by(node => diagram.nodes[node].name[..]),
  })
}
