// These check the two rules that must hold of a plan, by really cutting cables and closing ports.
import ./allowed { Allowed }
import ./diagram { Cable, End }
import ./model
import ./samples { add_switch, join, ports_of, positions, to_repair, triangle }

fn with_every_trunk_open(diagram: Diagram) -> Diagram {
  var opened = copy diagram
  for at, cable in diagram.cables {
    if [cable.a, cable.b].all(end => diagram.nodes[end.node].is_switch()) {
      (a, b) = (End { ..cable.a, allows: Allowed.all() }, End { ..cable.b, allows: Allowed.all() })
      opened.put_cable(at, Cable { ..cable, a, b })
    }
  }

  opened
}

// Today, or one more cut: the links then, and the served devices that could have the network.
data Outlook { cut: Size?, active: List<Bool>, devices: List<Size> }

fn reached_over(active: [Bool], diagram: Diagram, network: Network) -> List<Bool> {
  is_open = List.filled_by(active.size, at => active[at] and diagram.cables[at].allows(network.id))
  model.flood(diagram, network.source, is_open)
}

// Today's comes first. Every cable is cut in turn, even an idle one or a device's only one.
fn outlooks(diagram: Diagram, network: Network) -> List<Outlook> {
  opened = with_every_trunk_open(diagram)
  served =
    positions(model.reached_nodes(opened, network)).filter(at => not diagram.nodes[at].is_switch())
  var found: List<Outlook> = [
    Outlook { cut: none, active: model.active_cables(diagram), devices: served },
  ]
  for cut in 0..diagram.cables.size {
    var after = copy diagram
    after.set_cut(cut, true)
    active = model.active_cables(after)
    reached = reached_over(active, opened, network)
    found.push(Outlook { cut, active, devices: served.filter(at => reached[at]) })
  }

  found
}

// Returns the devices that could have the network, but don't in this diagram.
fn Outlook.let_down(self, diagram: Diagram, network: Network) -> List<Size> {
  reached = reached_over(@active, diagram, network)
  @devices.filter(at => not reached[at])
}

fn changed_switches(before: Diagram, after: Diagram) -> List<Size> {
  var found = List<Size>()
  for at, cable in before.cables {
    if cable.a != after.cables[at].a { found.push(cable.a.node) }
    if cable.b != after.cables[at].b { found.push(cable.b.node) }
  }

  found
}

test "a plan is enough, now and after any one cut" (seed: u32) {
  diagram = each(to_repair(seed))
  repaired = applied(diagram, of_networks(diagram, diagram.networks))
  for network in diagram.networks {
    for outlook in outlooks(diagram, network) {
      expect outlook.let_down(repaired, network).is_empty()
    }
  }
}

// Returns the repaired diagram, with one port as it was.
fn without_port(repaired: Diagram, at: Size, was: End) -> Diagram {
  var diagram = copy repaired, cable = copy repaired.cables[at]
  if cable.a.node == was.node { cable.a = was } else { cable.b = was }
  diagram.put_cable(at, cable)
  diagram
}

test "each port is needed, for the first reason of the most pressing kind" (seed: u32) {
  diagram = each(to_repair(seed))
  for repair in of_networks(diagram, diagram.networks) {
    (network, repaired) = (repair.network, applied(diagram, [copy repair]))
    found = outlooks(diagram, network)
      .sorted_by(outlook => outlook.cut.map(at => ports_of(diagram, at)) else "")
    for at, reason in repair.reasons {
      ports = [diagram.cables[at].a, diagram.cables[at].b]
      expect ports.any(end => not end.allows.has(network.id))
      for port in ports.filter(end => not end.allows.has(network.id)) {
        short = without_port(repaired, at, port)
        failing = found.first_where(outlook => not outlook.let_down(short, network).is_empty())
        if failing is some(outlook) {
          device =
            outlook.let_down(short, network).sorted_by(node => diagram.nodes[node].name[..])[0]
          expect reason
            == if outlook.cut is some(cut) { :after_cut(device, cut) } else { :today(device) }
        } else {
          expect reason is :stranded(switch)
            and changed_switches(diagram, short).has(switch)
            and model.stranded_nodes(short, network)[switch]
        }
      }
    }
  }
}

test "a plan takes a network from nobody, and strands nobody new" (seed: u32) {
  diagram = each(to_repair(seed))
  repaired = applied(diagram, of_networks(diagram, diagram.networks[each(0, 1)..]))
  for network in diagram.networks {
    (had, has) = (model.reached_nodes(diagram, network), model.reached_nodes(repaired, network))
    expect positions(had).all(node => has[node])

    was_stranded = model.stranded_nodes(diagram, network)
    expect positions(model.stranded_nodes(repaired, network)).all(node => was_stranded[node])
  }
}

test "a plan leaves devices' cables and cut cables alone, and nothing to plan" (seed: u32) {
  diagram = each(to_repair(seed))
  repaired = applied(diagram, of_networks(diagram, diagram.networks))
  for at, cable in diagram.cables {
    if cable.is_cut or [cable.a, cable.b].any(end => not diagram.nodes[end.node].is_switch()) {
      expect repaired.cables[at] == cable
    }
  }

  expect of_networks(repaired, diagram.networks).all(repair => repair.reasons.is_empty())
}

test "the generated sites have every kind of reason, and cuts of a device's cable" {
  var kinds = Map<Text, Int>()
  for diagram in List.filled_by(100, seed => u32(seed)).flat_map(seed => to_repair(seed)) {
    for repair in of_networks(diagram, diagram.networks) {
      for _, reason in repair.reasons {
        kinds.increment(match reason {
          :today(_) => "today"
          :after_cut(_, cut) => if diagram.is_between_switches(cut) { "trunk" } else { "device" }
          :stranded(_) => "stranded"
        })
      }
    }
  }

  expect kinds.size == 4 and kinds.all((_, count) => count >= 20)
}

test "a device's spare is provided for, unless it lacks the network itself" {
  var diagram = triangle()
  diagram.remove_cable(2)
  add_switch(edit diagram, "annex")
  join(edit diagram, "core", "annex", "10")
  allows = each("20", "10")
  join(edit diagram, "annex", "pump", allows)
  reasons = of_networks(diagram, diagram.networks)[1].reasons.values()
  expect reasons == if allows == "20" { [Reason.after_cut(3, 2)] } else { [] }
}
