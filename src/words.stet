// How things are named, on the screen and in the report.
import extra/tui
import ./diagram { Diagram, End, Network }
import ./failover { Failover }

pub fn end_name(diagram: Diagram, end: End) -> Text {
  "{diagram.nodes[end.node].name}:{end.number}"
}

pub fn labeled_end_name(diagram: Diagram, end: End) -> Text {
  label: Text = if end.label.is_empty() { "" } else { " ({end.label})" }
  "{end_name(diagram, end)}{label}"
}

pub fn cable_name(diagram: Diagram, at: Size) -> Text {
  "{end_name(diagram, diagram.cables[at].a)} ↔ {end_name(diagram, diagram.cables[at].b)}"
}

pub fn network_name(network: Network) -> Text {
  if network.name.is_empty() { "{network.id}" } else { "{network.id} {network.name}" }
}

// Names are compared byte by byte.
pub fn nodes_by_name(diagram: Diagram) -> List<Size> {
  claim every node: Size { result.has(node) == (node < diagram.nodes.size) }

  List<Size>.filled_by(diagram.nodes.size, at => at).sorted_by(at => diagram.nodes[at].name[..])
}

pub fn cables_by_name(diagram: Diagram) -> List<Size> {
  claim every cable: Size { result.has(cable) == (cable < diagram.cables.size) }

  names = List.filled_by(diagram.cables.size, at => cable_name(diagram, at))
  List<Size>.filled_by(names.size, at => at).sorted_by(at => names[at][..])
}

pub fn node_list(diagram: Diagram, nodes: [Size]) -> Text {
  nodes.map(node => Text(diagram.nodes[node].name)).join(", ")
}

pub fn short_node_list(diagram: Diagram, nodes: [Size]) -> Text {
  if nodes.size <= 4 { return node_list(diagram, nodes) }
  "{node_list(diagram, nodes[..3])} and {nodes.size - 3} more"
}

fn cable_list(diagram: Diagram, cables: [Size]) -> Text {
  cables.map(cable => cable_name(diagram, cable)).join(" and ")
}

// Breaks a line into rows of at most `width` columns.
pub fn wrap(line: Str, width: Size) -> List<Text> {
  rows = tui.wrap([tui.Run { text: line }], width).map(row => row.map(run => run.text).join(""))
  rows.map(row => Text(row.trim_end()))
}

// Returns the positions that are marked.
pub fn marked(flags: [Bool]) -> List<Size> {
  claim every at in result { at < flags.size }
  claim every at, flag in flags { result.has(Size(at)) == flag }

  List<Size>.filled_by(flags.size, at => at).filter(at => flags[at])
}

pub fn saved_by(diagram: Diagram, backups: [Size]) -> Text {
  "saved by {cable_list(diagram, backups)}."
}

// Says what a cut would do.
pub fn outcome(diagram: Diagram, failover: Failover) -> Text {
  backups = failover.backups()
  if not backups.is_empty() { return saved_by(diagram, backups) }
  if failover.lost.is_empty() { return "nobody would lose it." }

  loss = "strands {node_list(diagram, failover.lost)}."
  if failover.misfits.is_empty() { return loss }
  "{loss} {cable_list(diagram, failover.misfits)} would take over without it."
}
