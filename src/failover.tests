import ./diagram { Cable }
import ./model
import ./samples { add_network, add_switch, allowing, generated, join, triangle }
import ./tree { elect }

fn after_cutting(diagram: Diagram, position: Size, cable: Size) -> Failover {
  (tree, network) = (elect(diagram), diagram.networks[position])
  predict(
    diagram,
    tree,
    network,
    reached_nodes(diagram, tree, network),
    cable,
    elect(diagram, cable),
  )
}

test "a spare saves the network that it allows, and not the one that it lacks" {
  expect after_cutting(triangle(), 0, 0)
    == Failover { lost: [], lifelines: [Lifeline { spare: 2, kept: [0, 3] }], misfits: [] }
  expect after_cutting(triangle(), 0, 0).backups() == [2]
  expect after_cutting(triangle(), 1, 0) == Failover { lost: [0, 3], lifelines: [], misfits: [2] }
}

test "a spare that allows the network isn't counted if the switches would choose another" {
  var diagram = triangle()
  join(edit diagram, "east", "west", speed: :megabit_100)
  expect after_cutting(diagram, 1, 0) == Failover { lost: [0, 3], lifelines: [], misfits: [2] }
}

test "a spare isn't counted if a link beyond it lacks the network" {
  var diagram = triangle(), to_west = copy diagram.cables[1]
  to_west.b.allows = allowing("20")
  diagram.put_cable(1, to_west)
  expect after_cutting(diagram, 0, 0) == Failover { lost: [0, 3], lifelines: [], misfits: [] }
}

test "cutting a cable that doesn't carry the network can still strand someone" {
  var diagram = Diagram.new()
  for name in ["a", "b", "c", "d"] { add_switch(edit diagram, name) }
  join(edit diagram, "a", "b", "none", "none", :gigabit_10)
  join(edit diagram, "b", "c", speed: :gigabit_10)
  join(edit diagram, "a", "d", "none", "none", :gigabit_10)
  join(edit diagram, "d", "b", "none", "none")
  join(edit diagram, "d", "c", "none", "none")
  add_network(edit diagram, 10, "b")
  expect after_cutting(diagram, 0, 0) == Failover { lost: [2], lifelines: [], misfits: [3, 4] }
}

test "no spare is said to take over from the only cable to a building" {
  var diagram = Diagram.new()
  for name in ["core", "icu", "lab", "lobby"] { add_switch(edit diagram, name) }
  join(edit diagram, "core", "lobby")
  join(edit diagram, "lobby", "icu")
  join(edit diagram, "lobby", "lab")
  join(edit diagram, "icu", "lab", "20", "20")
  add_network(edit diagram, 10, "core")

  // The spare does become active, but only because icu would be the building's new root.
  expect elect(diagram, 0).is_active(diagram, 3)
  expect after_cutting(diagram, 0, 0) == Failover { lost: [1, 2, 3], lifelines: [], misfits: [] }
}

test "a prediction is what happens when the cable is really cut" (seed: u32) {
  diagram = each(generated(seed))
  for failed in 0..diagram.cables.size {
    found = after_cutting(diagram, 0, failed)
    real = model.after_cutting(diagram, diagram.networks[0], failed)
    expect model.in_order(found) == real and found.backups().sorted() == model.backups(real)
  }
}

// Returns who has the first network after a cut, once every cable but `kept` has been labeled
// "all".
fn reach_when_relabeled(take diagram: Diagram, failed: Size, kept: Size?) -> List<Bool> {
  for at in 0..diagram.cables.size {
    var cable = copy diagram.cables[at]
    (cable.a.allows, cable.b.allows) = (allowing("all"), allowing("all"))
    if kept != at { diagram.put_cable(at, cable) }
  }

  diagram.set_cut(failed, true)
  reached_nodes(diagram, elect(diagram), diagram.networks[0])
}

test "a spare is blamed just when it would have to be relabeled to save someone" (seed: u32) {
  diagram = each(generated(seed))
  tree = elect(diagram)
  for failed in 0..diagram.cables.size {
    found = after_cutting(diagram, 0, failed)
    at_best = reach_when_relabeled(diagram, failed, none)
    for spare in 0..diagram.cables.size {
      if tree.is_active(diagram, spare) { continue }
      as_labeled = reach_when_relabeled(diagram, failed, spare)
      expect found.misfits.has(spare)
        == found.lost.any(node => at_best[node] and not as_labeled[node])
    }
  }
}
