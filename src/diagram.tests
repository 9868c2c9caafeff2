import ./samples { add_device, add_network, allowing, index_of, join, triangle }

fn cable_names(diagram: Diagram) -> List<Text> {
  diagram.cables.map(
    cable => "{diagram.nodes[cable.a.node].name}-{diagram.nodes[cable.b.node].name}"
  )
}

test "two nodes can't share a name or a spot, but a node can keep its own" {
  var diagram = triangle()
  east = copy diagram.nodes[0]
  expect diagram.put_node(none, Node { ..east, spot: Spot { column: 9, row: 9 } }) fails Refusal {
    message: "The name east is taken.",
  }

  expect diagram.put_node(1, Node { ..east, name: "north" }) fails Refusal {
    message: "east is already there.",
  }

  diagram.put_node(0, east)
  expect diagram == triangle()
}

test "a name is one line, and isn't blank" {
  expect Name.of(each("", "  ", "a\nb", "a\x1b[2J")) is none
  expect Name.of("Röntgen 2") is not none
}

test "a cable joins two nodes, of which one is a switch" {
  var diagram = triangle()
  add_device(edit diagram, "scale")
  expect join(edit diagram, "pump", "scale") fails Refusal {
    message: "A cable needs a switch at one end.",
  }

  expect join(edit diagram, "core", "core") fails Refusal {
    message: "A cable joins two different things.",
  }
}

test "a port takes one cable" {
  var diagram = triangle()
  used = End { node: 1, number: 2, allows: allowing("all") }
  free = End { node: 0, number: 7, allows: allowing("all") }
  cable = each(Cable { a: used, b: free }, Cable { a: free, b: used })
  expect diagram.put_cable(none, cable) fails Refusal { message: "Port 2 of core is in use." }
  expect diagram == triangle()

  diagram.put_cable(1, cable)
  expect diagram.cables_at(0) == [0, 2, 3, 1]
}

test "networks stay in order, and don't share a number" {
  var diagram = triangle()
  add_network(edit diagram, 15, "west")
  expect diagram.networks.map(network => network.id) == [10, 15, 20]
  expect add_network(edit diagram, 10, "west") fails Refusal { .. }
}

test "removing a node takes its cables, and leaves the rest joined as they were" {
  var diagram = triangle()
  diagram.remove_node(index_of(diagram, "east"))
  expect cable_names(diagram) == ["core-west"]
  expect diagram.networks.all(network => diagram.nodes[network.source].name == "core")
}

test "a network's source can't be removed" {
  var diagram = triangle()
  expect diagram.remove_node(index_of(diagram, "core")) fails Refusal { .. }
  expect diagram == triangle()
}

test "allowing a network on a cable changes just the ports that lack it" {
  var diagram = triangle(), expected = triangle()
  diagram.allow(2, 20)
  cable = expected.cables[2]
  expected.put_cable(2, Cable { ..cable, b: End { ..cable.b, allows: allowing("10,20") } })
  expect diagram == expected
}
