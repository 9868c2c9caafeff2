// Puts a repair plan into words, for its page and for its file.
import extra/tui
import ./diagram { Diagram }
import ./plan { Change, Plan, Risk }
import ./repair { Reason }
import ./words { cable_name, network_name, node_list }

// `scope` says which networks the plan is for.
pub fn page(plan: Plan, scope: Str) -> Text {
  (diagram, count) = (plan.repaired, plan.changes.size)
  var text: Text = if count == 0 {
    "No ports to change.\n"
  } else {
    "{count.with_noun("port", "ports")} to change.\n\n"
  }

  for change in plan.changes { text += entry(diagram, change) }

  text += "\n" + line(0, "What would remain, for {scope}:")
  text += "\nStill stranded ({plan.stranded.size})\n"
  for stranded in plan.stranded {
    networks = stranded.networks.map(network => network_name(network)).join(", ")
    text += line(2, "{diagram.nodes[stranded.node].name}, from {networks}")
  }

  text += "\nStill a risk to devices ({plan.device_risks.size})\n"
  for risk in plan.device_risks { text += risk_entry(diagram, risk) }

  text += "\nA risk only to switches ({plan.switch_risks.size})\n"
  for risk in plan.switch_risks { text += risk_entry(diagram, risk) }

  if not plan.locked.is_empty() { text += "\nLocked cables ({plan.locked.size})\n" }
  for cable in plan.locked { text += line(2, cable_name(diagram, cable)) }

  text
}

fn entry(diagram: Diagram, change: Change) -> Text {
  port = words.labeled_end_name(diagram, change.port)
  var text = line(0, "{port} goes from {change.port.allows} to {change.will_allow}")
  for addition in change.additions {
    text += line(2, "{network_name(addition.network)} is {why(diagram, addition.reason)}.")
  }

  text
}

fn why(diagram: Diagram, reason: Reason) -> Text {
  match reason {
    :today(device) => "for {diagram.nodes[device].name}"
    :after_cut(device, cut) =>
      "for {diagram.nodes[device].name}, if {cable_name(diagram, cut)} is cut"
    :stranded(switch) => "there because {diagram.nodes[switch].name} would be stranded"
  }
}

fn risk_entry(diagram: Diagram, risk: Risk) -> Text {
  networks = risk.losses.map(loss => {
    is_exception = not loss.has_devices and not risk.devices.is_empty()
    network_name(loss.network) + if is_exception { " (switches only)" } else { "" }
  })

  cable = line(2, "{cable_name(diagram, risk.cable)}, for {networks.join(", ")}")
  if risk.devices.is_empty() { return cable }

  count = risk.devices.size.with_noun("device", "devices")
  cable + line(4, "{count}: {node_list(diagram, risk.devices)}")
}

// This fits the page on a screen of 80 columns.
const max_row_width = 74

// Indents a line, and breaks it into rows. It breaks only at a space or after a comma, unlike
// `words.wrap`, since half of a network's number would look like another network.
fn line(indent: Size, content: Str) -> Text {
  var text = "", row = " ".repeat(indent)
  for piece in pieces(content) {
    if not row.is_blank() and tui.display_width(row + piece.trim_end()) > max_row_width {
      text += "{row.trim_end()}\n"
      row = " ".repeat(indent + 4)
    }

    row += piece
  }

  "{text}{row}\n"
}

// Each piece has the spaces that follow it.
fn pieces(content: Str) -> List<Str> {
  var found = List<Str>(), start = 0
  for at in 1..content.size {
    if content[at - 1] is ' ' | ',' and content[at] != ' ' {
      found.push(content[start..at])
      start = at
    }
  }

  found.push(content[start..])
  found
}
