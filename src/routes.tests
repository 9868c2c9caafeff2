import ./diagram { Node }
import ./samples { add_device, add_switch, busy_sketch, join, triangle }

fn is_in_box(cell: Cell, spot: Spot) -> Bool { distance(cell, corner(spot)) == 0 }

// Each route starts and ends on its own boxes, has no gaps, and goes through no box.
fn expect_sound_routes(diagram: Diagram) {
  for at, route in route_cables(diagram) {
    (cells, cable) = (route.cells, diagram.cables[at])
    expect is_in_box(cells[0], diagram.nodes[cable.a.node].spot)
    expect is_in_box(cells[cells.size - 1], diagram.nodes[cable.b.node].spot)
    for i in 1..cells.size {
      expect (cells[i].x - cells[i - 1].x).abs() + (cells[i].y - cells[i - 1].y).abs() == 1
      expect i + 1 == cells.size or not diagram.nodes.any(node => is_in_box(cells[i], node.spot))
    }
  }
}

test "neighbors are joined by straight lines" {
  routes = route_cables(triangle())
  expect routes[1].cells == List.filled_by(6, i => Cell { x: 33 + i, y: 3 })
  expect routes[3].cells == List.filled_by(5, i => Cell { x: 8, y: 4 + i })
}

test "parallel cables don't share a cell" {
  var diagram = triangle()
  join(edit diagram, "core", "west")
  join(edit diagram, "core", "west")
  routes = route_cables(diagram)
  cells = [1, 4, 5].flat_map(at => copy routes[at].cells)
  expect Set.of(cells).size == cells.size
}

test "routes go around the boxes" (seed: u32) { expect_sound_routes(busy_sketch(seed).diagram()) }

test "a switch can have more cables than its box has room for" {
  var diagram = Diagram.new()
  add_switch(edit diagram, "hub")
  for number in 0..48 {
    add_device(edit diagram, "bed {number}")
    join(edit diagram, "hub", "bed {number}")
  }

  expect_sound_routes(diagram)
}

test "a cable can cross the whole sheet" {
  var diagram = triangle()
  diagram.put_node(3, Node { ..diagram.nodes[3], spot: Spot { column: 99, row: 99 } })
  expect_sound_routes(diagram)
}
