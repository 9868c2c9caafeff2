// The export: the drawing, what was found for each network, and a list of the ports.
import unicode
import ./diagram { Diagram, Network }
import ./drawing
import ./scene { Scene }
import ./survey { Status, Survey }
import ./tree { Tree }
import ./words { cable_name, marked, network_name, node_list, nodes_by_name, outcome }

pub fn export(scene: Scene) -> Text {
  lit = scene.lit_network()
  title = if lit is some(network) {
    "DIAGRAM, with network {network_name(network)} lit"
  } else {
    "DIAGRAM"
  }

  key = drawing.legend(scene).map(entry => "  {entry.text}\n").join("")
  "{title}\n\n{drawing.as_text(scene).trim_end()}\n\n{key}\n{findings(scene.diagram)}"
}

// This is the export without its drawing, and it covers every network, whichever is lit.
pub fn findings(diagram: Diagram) -> Text {
  // The links don't depend on the network, so more networks don't mean more elections.
  claim tree.elect.calls.size <= 1 + diagram.cables.size

  elected = tree.elect(diagram)
  var sections = List<Text>()
  for at, found in survey.of_networks(diagram, elected, diagram.networks) {
    sections.push(network_section(diagram, diagram.networks[at], found))
  }

  sections.push(switch_list(diagram, elected))
  sections.push(port_list(diagram, elected))
  sections.join("\n")
}

fn network_section(diagram: Diagram, network: Network, found: Survey) -> Text {
  stranded = marked(found.stranded)
  var lines: List<Text> = [
    "NETWORK {network_name(network)}, from {diagram.nodes[network.source].name}",
    "Reaches: {node_list(diagram, marked(found.reached))}",
    "Stranded: {if stranded.is_empty() { "nobody" } else { node_list(diagram, stranded) }}",
  ]
  for risk in found.risks {
    name = cable_name(diagram, risk.cable)
    lines.push("Unprotected: {name}. If cut, {outcome(diagram, risk.failover)}")
  }

  for rescue in found.rescues {
    name = cable_name(diagram, rescue.cable)
    lines.push("Protected: {name}. If cut, {words.saved_by(diagram, rescue.backups)}")
  }

  for cable, status in found.statuses {
    kept = found.kept_by(cable)
    if not kept.is_empty() {
      name = cable_name(diagram, cable)
      lines.push("Partial backup: {name} would keep {node_list(diagram, kept)}.")
    } else if status is :misfit | :passed_over | :idle {
      lines.push("No protection: {cable_name(diagram, cable)} is {spare_fault(status)}.")
    }
  }

  lines.map(line => wrapped(line)).join("")
}

// Wraps a line so that it fits the page on a screen of 80 columns, and indents its later rows.
fn wrapped(line: Str) -> Text { words.wrap(line, 72).join("\n  ") + "\n" }

fn spare_fault(status: Status) -> Str {
  if status is :idle { "idle, and would save no single cut" } else { status.meaning }
}

fn switch_list(diagram: Diagram, tree: Tree) -> Text {
  var rows: List<List<Text>> = [["Switch", "Priority", "Root port"]]
  for at in nodes_by_name(diagram) {
    :switch(priority) = diagram.nodes[at].role else continue
    root_port: Text = if tree.uplinks[at] is some(up) {
      "{diagram.cables[up.cable].near_end(at).number}"
    } else {
      "is a root"
    }

    rows.push([diagram.nodes[at].name, "{priority}", root_port])
  }

  "SWITCHES\n{unicode.format_table(rows, [:left, :right]).trim_end()}\n"
}

fn port_list(diagram: Diagram, tree: Tree) -> Text {
  var rows: List<List<Text>> = [
    ["Node", "Port", "Label", "Allows", "Speed", "Link", "To", "Far end allows"],
  ]
  for node in nodes_by_name(diagram) {
    for at in diagram.cables_at(node) {
      cable = diagram.cables[at]
      (near, far) = (cable.near_end(node), cable.far_end(node))
      rows.push([
        diagram.nodes[node].name,
        "{near.number}",
        near.label,
        "{near.allows}",
        cable.speed.label,
        survey.link_status(diagram, tree, at).meaning,
        words.end_name(diagram, far),
        "{far.allows}",
      ])
    }
  }

  "PORTS\n{unicode.format_table(rows, [:left, :right]).trim_end()}\n"
}
