import ./model
import ./samples { cable_in, ports_of, positions, to_repair }

// The plan is for every network, or for all but the first.
fn any_plan(seed: u32) -> (Diagram, List<Network>, Plan) {
  diagram = each(to_repair(seed))
  networks = copy diagram.networks[Int(seed) % 2..]
  (diagram, networks, Plan.new(diagram, networks))
}

test "making just the listed changes by hand gives the repaired diagram" (seed: u32) {
  (diagram, _, plan) = any_plan(seed)
  var by_hand = copy diagram
  for change in plan.changes {
    added = change.additions.map(addition => addition.network.id)
    expect not added.is_empty() and added.is_sorted()
    expect not added.any(id => change.port.allows.has(id))

    typed = "{change.port.allows},{added.map(id => "{id}").join(",")}"
    expect Allowed.read(typed.trim_prefix("none,")) == change.will_allow

    at = by_hand.cables.find_where(cable => cable.a == change.port or cable.b == change.port)
      else panic("each port is listed once, as it stands")
    var cable = copy by_hand.cables[at]
    edit end = if cable.a == change.port { cable.a } else { cable.b }
    end.allows = change.will_allow
    by_hand.put_cable(at, cable)
  }

  expect by_hand == plan.repaired
  ports = plan.changes.map(each => (Text(diagram.nodes[each.port.node].name), each.port.number))
  expect ports.is_sorted()
}

test "each network that a port gains is given its own repair's reason" (seed: u32) {
  (diagram, _, plan) = any_plan(seed)
  repairs = repair.of_networks(diagram, diagram.networks)
  for change in plan.changes {
    cable = cable_in(diagram, diagram.nodes[change.port.node].name, change.port.number)
    for addition in change.additions {
      expect repairs.any(each => {
        each.network == addition.network and each.reasons.get(cable) == addition.reason
      })
    }
  }
}

fn in_name_order(diagram: Diagram, is_marked: [Bool]) -> List<Size> {
  positions(is_marked).map(at => (Text(diagram.nodes[at].name), at)).sorted().map(pair => pair.1)
}

test "those still stranded are the model's, once each and by name" (seed: u32) {
  (_, networks, plan) = any_plan(seed)
  marks = networks.map(network => model.stranded_nodes(plan.repaired, network))
  is_marked = List.filled_by(plan.repaired.nodes.size, node => marks.any(each => each[node]))
  expect plan.stranded == in_name_order(plan.repaired, is_marked).map(node => Stranded {
    node,
    networks: positions(marks.map(each => each[node])).map(at => copy networks[at]),
  })
}

test "the risks that remain are the model's, once each and the worst first" (seed: u32) {
  (_, networks, plan) = any_plan(seed)
  diagram = plan.repaired
  surveys = networks.map(network => model.lit_survey(diagram, network))
  var risks = List<Risk>()
  for cable in 0..diagram.cables.size {
    var losses = List<Loss>(), is_lost = diagram.nodes.map(_ => false)
    for at, survey in surveys {
      trial = survey.risks.first_where(trial => trial.cable == cable) else continue
      devices = trial.failover.lost.filter(node => diagram.nodes[node].role is :device)
      for device in devices { is_lost[device] = true }
      losses.push(Loss { network: networks[at], has_devices: devices.size > 0 })
    }

    if losses.size > 0 {
      risks.push(Risk { cable, losses, devices: in_name_order(diagram, is_lost) })
    }
  }

  expect plan.device_risks + plan.switch_risks
    == risks.sorted_by(risk => (-risk.devices.size, ports_of(diagram, risk.cable)))
  expect plan.device_risks.size == risks.count(risk => risk.devices.size > 0)
}
