// The parts of the screen that only show things: the sheet, and the panels around it.
import extra/term_ui as ui
import extra/tui { Frame, Run, Style }
import ./app { App }
import ./diagram { Cable, Diagram, End }
import ./drawing { alarm, caution }
import ./routes
import ./scene { Scene }
import ./words { cable_name, marked, network_name, node_list }

const heading = Style { bold: true }
const muted = Style { dim: true }

pub fn title_bar(app: App, file_name: Str) {
  cuts = app.diagram().cables.count(cable => cable.is_cut)
  ui.row(gap: 3, padding: (1, 0), style: Style { reverse: true }, () => {
    if app.scene.lit_network() is some(network) {
      ui.label(
        "Network {network_name(network)}, from {app.diagram().nodes[network.source].name}",
        style: heading,
      )
    } else {
      ui.label("All links", style: heading)
    }

    if cuts > 0 { ui.label("{cuts.with_noun("cable", "cables")} cut") }
    ui.label(file_name, align: :right, width: :fill)
  })
}

pub fn sheet(edit frame: Frame, app: App) {
  node = if app.cable is none { app.node() } else { none }
  frame = drawing.paint(app.scene, (frame.columns, frame.rows), app.origin, node, app.cable)
  if app.node() is not none { return }

  box = routes.corner(app.cursor)
  (x, y) = (box.x - app.origin.x, box.y - app.origin.y)
  (right, bottom) = (x + routes.box_width - 1, y + routes.box_height - 1)
  for (column, row, glyph) in [
    (x, y, "▛"),
    (right, y, "▜"),
    (x, bottom, "▙"),
    (right, bottom, "▟"),
  ] {
    frame.put(column, row, glyph, Style { color: :cyan })
  }
}

// The list of networks shows this many around the lit one.
const listed_networks = 6

pub fn side_panel(app: App, width: Size) {
  ui.column(width: :fixed(width), () => {
    network_list(app)
    ui.label("")
    findings(app.scene)
    ui.spacer()
    for entry in drawing.legend(app.scene) { ui.label(entry.text, style: entry.style) }
  })
}

fn network_list(app: App) {
  networks = app.diagram().networks
  first = ((app.lit_position() else 0) - listed_networks / 2).clamp(
    0,
    max(networks.size - listed_networks, 0),
  )
  ui.label(
    if networks.size > listed_networks { "Networks ({networks.size})" } else { "Networks" },
    style: heading,
  )
  if networks.is_empty() { ui.label("None yet. Press n.", style: muted) }
  for at in first..min(first + listed_networks, networks.size) {
    ui.row(gap: 1, style: Style { reverse: app.lit_position() == at }, () => {
      ui.label(if at < 9 { "{at + 1}" } else { " " }, style: muted)
      ui.label(network_name(networks[at]), width: :fill)
      if app.scene.stranded_counts[at] > 0 {
        ui.label("{app.scene.stranded_counts[at]} !", style: alarm)
      }
    })
  }
}

// No panel has room for more than this, and the report has them all.
const listed_findings = 100

fn findings(scene: Scene) {
  stranded = marked(scene.survey.stranded)
  if not stranded.is_empty() {
    ui.label("Stranded ({stranded.size})", style: alarm)
    ui.text(node_list(scene.diagram, stranded.first_items(listed_findings)))
  } else if not scene.diagram.networks.is_empty() {
    ui.label("Nobody is stranded.", style: Style { color: :green })
  }

  backups = marked(scene.survey.statuses.map(status => status is :backup))
  cable_list(scene.diagram, "Would save it", drawing.status_style(:backup), backups)
  cable_list(scene.diagram, "Unprotected", caution, scene.survey.risks.map(trial => trial.cable))
}

fn cable_list(diagram: Diagram, title: Str, style: Style, cables: [Size]) {
  if cables.is_empty() { return }
  ui.label("{title} ({cables.size})", style: Style { ..style, bold: true })
  for cable in cables.first_items(listed_findings) { ui.label(cable_name(diagram, cable)) }
}

// Describes what's at the cursor.
pub fn inspector(app: App) {
  ui.column(height: :fixed(4), padding: (1, 0), () => {
    if app.mode is :moving(node) {
      ui.text(
        "Moving {app.diagram().nodes[node].name}. Take the cursor to an empty spot.",
        style: heading,
      )
    } else if app.mode is :wiring(from) {
      ui.text(
        "A cable from {app.diagram().nodes[from].name}. Take the cursor to its other end.",
        style: heading,
      )
    } else if app.cable is some(cable) {
      describe_cable(app.scene, cable)
    } else if app.node() is some(node) {
      describe_node(app.scene, node)
    } else {
      ui.label(
        "An empty spot, at column {app.cursor.column + 1} and row {app.cursor.row + 1}.",
        style: muted,
      )
    }
  })
}

fn describe_node(scene: Scene, at: Size) {
  (diagram, node) = (scene.diagram, scene.diagram.nodes[at])
  role: Text = match node.role {
    :switch(priority) if scene.tree.uplinks[at] is none => "root switch, priority {priority}"
    :switch(priority) => "switch, priority {priority}"
    :device => "device"
  }

  var runs: List<Run> = [Run { text: node.name, style: heading }, Run { text: "  {role}  " }]
  if scene.survey.stranded[at] { runs.push(Run { text: "stranded", style: alarm }) }
  ui.styled_text(runs, wraps: false)

  ports = diagram.cables_at(at).map(cable => {
    (near, far) = (diagram.cables[cable].near_end(at), diagram.cables[cable].far_end(at))
    "{near.number} → {diagram.nodes[far.node].name} [{near.allows}]"
  })

  if not ports.is_empty() { ui.text("Ports: {ports.join("   ")}") }
}

fn describe_cable(scene: Scene, at: Size) {
  (diagram, cable, status) = (scene.diagram, scene.diagram.cables[at], scene.survey.statuses[at])
  ui.styled_text(
    [
      Run { text: cable_name(diagram, at), style: heading },
      Run { text: "  {cable.speed.label}  " },
      Run { text: status.meaning, style: drawing.status_style(status) },
    ],
    wraps: false,
  )
  ui.label("{describe_end(diagram, cable.a)}   {describe_end(diagram, cable.b)}")

  network = scene.lit_network() else return
  if scene.tree.is_active(diagram, at) and scene.if_cut(at) is some(failover) {
    ui.text("If cut, {words.outcome(diagram, failover)}")
  } else if status is :backup {
    covered = scene.survey.rescues.filter(trial => trial.failover.backups.has(at))
    ui.text("Protects {covered.map(trial => cable_name(diagram, trial.cable)).join(", ")}.")
  } else if status is :passed_over {
    ui.text(why_idle(diagram, cable))
  } else if status is not :cut {
    ui.text("It isn't counted as protection for network {network.id}.")
  }
}

fn why_idle(diagram: Diagram, cable: Cable) -> Text {
  for end in [cable.a, cable.b] {
    node = diagram.nodes[end.node]
    if not node.is_switch() { return "{node.name} uses its lowest working port." }
  }

  "The switches prefer other links. A priority or a speed could change that."
}

fn describe_end(diagram: Diagram, end: End) -> Text {
  label: Text = if end.label.is_empty() { "" } else { " ({end.label})" }
  "{words.end_name(diagram, end)}{label} allows {end.allows}."
}
