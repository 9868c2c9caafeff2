// What the user is told after a key, and above all whom a cut or a removal has hurt.
import ./diagram { Diagram }
import ./scene { Scene }
import ./words

// A line for the user, which stays until the next key.
pub data Notice { text: Text, is_problem: Bool = false }

// An edit whose notice names those who lose a network by it. A removal is of a node, or else of a
// cable.
pub type Damage = cut | removal(node: Size?)

// The scenes are from just before the edit and just after it.
pub fn Damage.notice(self, before: Scene, after: Scene) -> Notice {
  match self {
    :cut => cut_notice(before, after)
    :removal(node) => removal_notice(before, after, node)
  }
}

// Says who has just lost what, for every network, since the lit one may not be the one that's hurt.
// `lost_from` takes a network's position. Returns none if nobody has lost any.
fn loss_list(diagram: Diagram, lost_from: fn(Size) -> List<Size>) -> Text? {
  var losses = List<Text>()
  for at, network in diagram.networks {
    lost = lost_from(at)
    if not lost.is_empty() {
      losses.push("{words.network_name(network)}: {words.short_node_list(diagram, lost)}.")
    }
  }

  if losses.is_empty() { none } else { losses.join(" From ") }
}

fn cut_notice(before: Scene, after: Scene) -> Notice {
  if after.diagram.networks.is_empty() {
    return Notice { text: "Cut. Add a network to see who is stranded." }
  }

  losses = loss_list(after.diagram, at => after.newly_stranded(before, after.diagram.networks[at]))
    else return Notice { text: "Cut. It strands nobody." }
  Notice { text: "Cut. Stranded from {losses}", is_problem: true }
}

fn removal_notice(before: Scene, after: Scene, node: Size?) -> Notice {
  removed = "Removed. Press u to undo."
  losses = loss_list(after.diagram, at => after.cut_off(before, at, node))
    else return Notice { text: removed }
  Notice { text: "{removed} Cut off from {losses}", is_problem: true }
}
