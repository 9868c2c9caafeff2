import ./model
import ./samples { add_device, add_network, generated, join, names, triangle }
import ./tree { elect }

// Returns who a network reaches, and who is stranded.
fn outcome(diagram: Diagram, position: Size) -> (Text, Text) {
  network = diagram.networks[position]
  reached = reached_nodes(diagram, elect(diagram), network)
  (names(diagram, reached), names(diagram, stranded_nodes(diagram, network.id, reached)))
}

test "a cut strands the network that the backup lacks, and not the other" {
  var diagram = triangle()
  expect outcome(diagram, 1) == ("east core west pump", "")
  diagram.set_cut(0, true)
  expect outcome(diagram, 0) == ("east core west pump", "")
  expect outcome(diagram, 1) == ("core west", "east pump")
}

test "one port isn't enough, whichever end it's at" {
  var diagram = triangle()
  add_device(edit diagram, "wants")
  add_device(edit diagram, "offered")
  join(edit diagram, "west", "wants", "20", "10")
  join(edit diagram, "west", "offered", "10", "20")
  expect outcome(diagram, 0) == ("east core west pump", "wants")
}

test "an idle cable carries nothing, even if it's the only one that allows the network" {
  var diagram = triangle()
  add_device(edit diagram, "scanner")
  join(edit diagram, "core", "scanner", "10", "10")
  join(edit diagram, "west", "scanner", "20", "20")
  expect outcome(diagram, 1) == ("east core west pump", "scanner")
}

test "a network can come from a device, and needn't get to the root" {
  var diagram = triangle()
  add_device(edit diagram, "server")
  join(edit diagram, "east", "server", "10", "10")
  diagram.remove_network(0)
  add_network(edit diagram, 10, "server")
  diagram.set_cut(0, true)
  diagram.set_cut(1, true)
  expect outcome(diagram, 0) == ("east west pump server", "core")
}

test "a network reaches what a flood from its source would" (seed: u32) {
  diagram = each(generated(seed))
  for network in diagram.networks {
    expect reached_nodes(diagram, elect(diagram), network) == model.reached_nodes(diagram, network)
  }
}
