import random
import ./diagram { End, Speed }
import ./model
import ./samples { Sketch, add_switch, generated, index_of, join, positions, triangle }

fn active_cables(diagram: Diagram, failed: Size? = none) -> List<Bool> {
  tree = elect(diagram, failed)
  List.filled_by(diagram.cables.size, cable => tree.is_active(diagram, cable))
}

test "the link that's farthest from the root is idled, until another is cut" {
  var diagram = triangle()
  expect active_cables(diagram) == [true, true, false, true]
  diagram.set_cut(0, true)
  expect active_cables(diagram) == [false, true, true, true]
}

test "a lower priority moves the root" {
  var diagram = triangle()
  diagram.put_node(2, Node { ..diagram.nodes[2], role: :switch(0) })
  expect active_cables(diagram) == [false, true, true, true]
}

test "two fast cables beat one slow one" {
  var diagram = triangle()
  diagram.put_cable(0, Cable { ..diagram.cables[0], speed: :megabit_100 })
  expect active_cables(diagram) == [false, true, true, true]
}

test "each speed has the standard's cost" {
  speed = each(Speed.all)
  expect speed.cost == model.cost_of(speed)
}

test "between parallel cables, the lower port on the root's side wins" {
  var diagram = Diagram.new()
  add_switch(edit diagram, "b")
  add_switch(edit diagram, "a")
  join(edit diagram, "a", "b")
  join(edit diagram, "a", "b")
  first = copy diagram.cables[0]
  diagram.put_cable(0, Cable { ..first, a: End { ..first.a, number: 9 } })
  expect active_cables(diagram) == [false, true]
}

test "a device uses one cable, and never joins two switches" {
  var diagram = triangle()
  join(edit diagram, "core", "pump")
  expect active_cables(diagram) == [true, true, false, true, false]
  expect active_cables(diagram, failed: 3) == [true, true, false, false, true]

  diagram.set_cut(0, true)
  diagram.set_cut(2, true)
  expect elect(diagram).uplinks[index_of(diagram, "east")] is none
}

test "the tree is the one that switches agree on by swapping messages" (sketch: Sketch, seed: u32) {
  for diagram in generated(seed) + [sketch.diagram()] {
    expect active_cables(diagram) == model.active_cables(diagram)
  }
}

test "idling a link never parts two switches" (seed: u32) {
  diagram = each(generated(seed))
  active = active_cables(diagram)
  for cable in diagram.cables {
    if not cable.is_cut and [cable.a, cable.b].all(end => diagram.nodes[end.node].is_switch()) {
      expect model.flood(diagram, cable.a.node, active)[cable.b.node]
    }
  }
}

test "the order of drawing doesn't change which links are chosen" (seed: u32) {
  diagram = each(generated(seed))
  var rng = random.new(seed), nodes = copy diagram.nodes, redrawn = Diagram.new()
  var order = List.filled_by(diagram.cables.size, at => at)
  rng.shuffle(edit nodes)
  rng.shuffle(edit order)
  for node in nodes { redrawn.put_node(none, node) }
  for at in order {
    var cable = copy diagram.cables[at]
    cable.a.node = index_of(redrawn, diagram.nodes[cable.a.node].name)
    cable.b.node = index_of(redrawn, diagram.nodes[cable.b.node].name)
    if rng.below(2) == 0 { swap(edit cable.a, edit cable.b) }
    redrawn.put_cable(none, cable)
  }

  active = active_cables(diagram)
  expect active_cables(redrawn) == order.map(at => active[at])
}

test "a way has just the active cables without which two nodes are apart" (seed: u32, pick: Size) {
  diagram = each(generated(seed))
  (tree, active) = (elect(diagram), model.active_cables(diagram))
  start = pick % diagram.nodes.size
  joined = model.flood(diagram, start, active)
  joined_without = List.filled_by(active.size, gone => {
    model.flood(diagram, start, List.filled_by(active.size, at => active[at] and at != gone))
  })

  for node, is_joined in joined {
    needed = positions(joined_without.map(reached => not reached[node]))
    expect tree.way(start, node).map(way => way.sorted()) == if is_joined { needed } else { none }
  }
}
