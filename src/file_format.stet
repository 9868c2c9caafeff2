// A diagram as it's saved, which is JSON.
import json { Json }
import ./diagram { Cable, Diagram, Network, Node, Refusal }

data Saved { nodes: List<Node>, cables: List<Cable>, networks: List<Network> }
Saved is Json { is_saved = true }

pub fn encode(diagram: Diagram) -> Text {
  saved = Saved { nodes: diagram.nodes, cables: diagram.cables, networks: diagram.networks }
  json.pretty(json.encode(saved)) + "\n"
}

// A file may have been edited by hand, so it has to pass the same checks as what's drawn.
pub fn decode(bytes: [u8]) -> Diagram {
  saved = json.decode_saved<Saved>(bytes) catch e { fail Refusal { message: "{e}" } }
  var diagram = Diagram.new()
  for node in saved.nodes { diagram.put_node(none, node) }
  for cable in saved.cables { diagram.put_cable(none, cable) }
  for network in saved.networks { diagram.put_network(none, network) }
  diagram
}
