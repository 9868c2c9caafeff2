// These check the rules that must hold of a plan, by really cutting cables and closing ports.
import ./allowed { Allowed }
import ./diagram { Cable, End }
import ./model
import ./samples {
  add_switch, join, laboratory, lock, locked_to_repair, ports_of, positions, relabel, to_repair,
  triangle,
}

fn with_trunks_open(diagram: Diagram, is_spared: fn(Cable) -> Bool) -> Diagram {
  var opened = copy diagram
  for at, cable in diagram.cables {
    if [cable.a, cable.b].all(end => diagram.nodes[end.node].is_switch()) and not is_spared(cable) {
      (a, b) = (End { ..cable.a, allows: Allowed.all() }, End { ..cable.b, allows: Allowed.all() })
      opened.put_cable(at, Cable { ..cable, a, b })
    }
  }

  opened
}

// Returns those whom opening every unlocked trunk would newly strand, only because of the locks.
fn endangered(diagram: Diagram, network: Network) -> List<Size> {
  today = model.stranded_nodes(diagram, network)
  with_locks = model.stranded_nodes(with_trunks_open(diagram, cable => cable.is_locked), network)
  without_locks = model.stranded_nodes(with_trunks_open(diagram, _ => false), network)
  positions(with_locks).filter(node => not today[node] and not without_locks[node])
}

// Today, or one more cut: the links then, and the served devices that could have the network.
data Outlook { cut: Size?, active: List<Bool>, devices: List<Size> }

fn reached_over(active: [Bool], diagram: Diagram, network: Network) -> List<Bool> {
  is_open = List.filled_by(active.size, at => active[at] and diagram.cables[at].allows(network.id))
  model.flood(diagram, network.source, is_open)
}

// Today's comes first. Every cable is cut in turn, even an idle one or a device's only one.
fn outlooks(diagram: Diagram, network: Network) -> List<Outlook> {
  spared = endangered(diagram, network)
  opened =
    with_trunks_open(diagram, cable => cable.is_locked or spared.any(node => cable.touches(node)))
  served =
    positions(model.reached_nodes(opened, network)).filter(at => not diagram.nodes[at].is_switch())
  var found: List<Outlook> = [
    Outlook { cut: none, active: model.active_cables(diagram), devices: served },
  ]
  for cut in 0..diagram.cables.size {
    var after = copy diagram
    after.set_cut(cut, true)
    active = model.active_cables(after)
    reached = reached_over(active, opened, network)
    found.push(Outlook { cut, active, devices: served.filter(at => reached[at]) })
  }

  found
}

// Returns the devices that could have the network, but don't in this diagram.
fn Outlook.let_down(self, diagram: Diagram, network: Network) -> List<Size> {
  reached = reached_over(@active, diagram, network)
  @devices.filter(at => not reached[at])
}

fn changed_switches(before: Diagram, after: Diagram) -> List<Size> {
  var found = List<Size>()
  for at, cable in before.cables {
    if cable.a != after.cables[at].a { found.push(cable.a.node) }
    if cable.b != after.cables[at].b { found.push(cable.b.node) }
  }

  found
}

test "a plan is enough, now and after any one cut" (seed: u32) {
  diagram = each(to_repair(seed))
  repaired = applied(diagram, of_networks(diagram, diagram.networks))
  for network in diagram.networks {
    for outlook in outlooks(diagram, network) {
      expect outlook.let_down(repaired, network).is_empty()
    }
  }
}

// Returns the repaired diagram, with one port as it was.
fn without_port(repaired: Diagram, at: Size, was: End) -> Diagram {
  var diagram = copy repaired, cable = copy repaired.cables[at]
  if cable.a.node == was.node { cable.a = was } else { cable.b = was }
  diagram.put_cable(at, cable)
  diagram
}

test "each port is needed, for the first reason of the most pressing kind" (seed: u32) {
  diagram = each(to_repair(seed))
  for repair in of_networks(diagram, diagram.networks) {
    (network, repaired) = (repair.network, applied(diagram, [copy repair]))
    found = outlooks(diagram, network)
      .sorted_by(outlook => outlook.cut.map(at => ports_of(diagram, at)) else "")
    for at, reason in repair.reasons {
      ports = [diagram.cables[at].a, diagram.cables[at].b]
      expect ports.any(end => not end.allows.has(network.id))
      for port in ports.filter(end => not end.allows.has(network.id)) {
        short = without_port(repaired, at, port)
        failing = found.first_where(outlook => not outlook.let_down(short, network).is_empty())
        if failing is some(outlook) {
          device =
            outlook.let_down(short, network).sorted_by(node => diagram.nodes[node].name[..])[0]
          expect reason
            == if outlook.cut is some(cut) { :after_cut(device, cut) } else { :today(device) }
        } else {
          expect reason is :stranded(switch)
            and changed_switches(diagram, short).has(switch)
            and model.stranded_nodes(short, network)[switch]
        }
      }
    }
  }
}

test "a plan takes a network from nobody, and strands nobody new" (seed: u32) {
  diagram = each(to_repair(seed))
  repaired = applied(diagram, of_networks(diagram, diagram.networks[each(0, 1)..]))
  for network in diagram.networks {
    (had, has) = (model.reached_nodes(diagram, network), model.reached_nodes(repaired, network))
    expect positions(had).all(node => has[node])

    was_stranded = model.stranded_nodes(diagram, network)
    expect positions(model.stranded_nodes(repaired, network)).all(node => was_stranded[node])
  }
}

test "a plan leaves cut, locked and devices' cables alone, and nothing to plan" (seed: u32) {
  diagram = each(to_repair(seed))
  repaired = applied(diagram, of_networks(diagram, diagram.networks))
  for at, cable in diagram.cables {
    has_device = [cable.a, cable.b].any(end => not diagram.nodes[end.node].is_switch())
    if cable.is_cut or cable.is_locked or has_device { expect repaired.cables[at] == cable }
  }

  expect of_networks(repaired, diagram.networks).all(repair => repair.reasons.is_empty())
}

test "the generated sites have every kind of reason, and cuts of a device's cable" {
  var kinds = Map<Text, Int>()
  for diagram in List.filled_by(100, seed => u32(seed)).flat_map(seed => to_repair(seed)) {
    for repair in of_networks(diagram, diagram.networks) {
      for _, reason in repair.reasons {
        kinds.increment(match reason {
          :today(_) => "today"
          :after_cut(_, cut) => if diagram.is_between_switches(cut) { "trunk" } else { "device" }
          :stranded(_) => "stranded"
        })
      }
    }
  }

  expect kinds.size == 4 and kinds.all((_, count) => count >= 20)
}

test "a device's spare is provided for, unless it lacks the network itself" {
  var diagram = triangle()
  diagram.remove_cable(2)
  add_switch(edit diagram, "annex")
  join(edit diagram, "core", "annex", "10")
  allows = each("20", "10")
  join(edit diagram, "annex", "pump", allows)
  reasons = of_networks(diagram, diagram.networks)[1].reasons.values()
  expect reasons == if allows == "20" { [Reason.after_cut(3, 2)] } else { [] }
}

fn opened_cables(diagram: Diagram) -> List<Text> {
  of_networks(diagram, diagram.networks)[0].reasons.keys().map(at => ports_of(diagram, at)).sorted()
}

test "a way gets no ports if they'd strand a switch that's behind a lock" {
  var diagram = laboratory()
  lock(edit diagram, "hub", 4)
  expect opened_cables(diagram).is_empty()
}

test "a way through a switch that's stranded already gets its ports, though a lock keeps it so" {
  var diagram = laboratory()
  lock(edit diagram, "hub", 4)
  relabel(edit diagram, "annex", each(1, 2, 3), "10,20")
  expect opened_cables(diagram) == ["annex:2 ↔ lab:3", "core:2 ↔ annex:3"]
}

test "a locked cable that has the network is used to reach a switch that's changed" {
  var diagram = laboratory()
  diagram.allow(3, 20)
  lock(edit diagram, "hub", 4)
  expect opened_cables(diagram) == ["annex:2 ↔ lab:3", "core:2 ↔ annex:3"]
}

test "a device that a lock blocks today gets no ports for its way after a cut" {
  var diagram = triangle()
  diagram.remove_network(0)
  relabel(edit diagram, "east", 1, "10")
  expect opened_cables(diagram) == ["core:1 ↔ east:1", "east:2 ↔ west:2"]
  lock(edit diagram, "east", 1)
  expect opened_cables(diagram).is_empty()
}

test "the generated sites have switches behind locks that are spared, and others that are changed" {
  var spared = 0, changed = 0
  for diagram in List.filled_by(200, seed => u32(seed)).flat_map(seed => locked_to_repair(seed)) {
    opened = with_trunks_open(diagram, cable => cable.is_locked)
    for repair in of_networks(diagram, diagram.networks) {
      (network, repaired) = (repair.network, applied(diagram, [copy repair]))
      stranded = model.stranded_nodes(repaired, network)
      if changed_switches(diagram, repaired).any(node => stranded[node]) { changed += 1 }

      // Some device would be better off if those switches weren't spared.
      if endangered(diagram, network).is_empty() { continue }
      reached = model.reached_nodes(repaired, network)
      is_worse_off = outlooks(diagram, network).any(outlook => {
        positions(reached_over(outlook.active, opened, network)).any(node => {
          reached[node] and not diagram.nodes[node].is_switch() and not outlook.devices.has(node)
        })
      })

      if is_worse_off { spared += 1 }
    }
  }

  expect spared >= 10 and changed >= 10
}
