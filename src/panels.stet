// The parts of the screen that only show things: the sheet, and the panels around it.
import extra/term_ui as ui
import extra/tui { Frame, Run, Style }
import ./app { App }
import ./diagram { Cable, Diagram, End }
import ./drawing { alarm, caution }
import ./routes
import ./scene { Scene }
import ./words { cable_name, marked, network_name, node_list }

const heading = Style { bold: true }
const muted = Style { dim: true }

pub fn title_bar(scene: Scene, file_name: Str) {
  cuts = scene.diagram.cables.count(cable => cable.is_cut)
  ui.row(gap: 3, padding: (1, 0), style: Style { reverse: true }, () => {
    if scene.lit_network() is some(network) {
      ui.label(
        "Network {network_name(network)}, from {scene.diagram.nodes[network.source].name}",
        style: heading,
      )
    } else {
      ui.label("All links", style: heading)
    }

    if cuts > 0 { ui.label("{cuts.with_noun("cable", "cables")} cut") }
    ui.label(file_name, align: :right, width: :fill)
  })
}

pub fn sheet(edit frame: Frame, app: App, scene: Scene) {
  node = if app.cable is none { app.node() } else { none }
  frame = drawing.paint(scene, (frame.columns, frame.rows), app.origin, node, app.cable)
  if app.node() is not none { return }

  box = routes.corner(app.cursor)
  (x, y) = (box.x - app.origin.x, box.y - app.origin.y)
  (right, bottom) = (x + routes.box_width - 1, y + routes.box_height - 1)
  for (column, row, glyph) in [
    (x, y, "▛"),
    (right, y, "▜"),
    (x, bottom, "▙"),
    (right, bottom, "▟"),
  ] {
    frame.put(column, row, glyph, Style { color: :cyan })
  }
}

// The counts of the stranded, the unprotected, the spares and the signs that have no room.
pub const side_panel_min_height = 4

// The counts get their rows first. The rest go to the networks, to each list, and to the legend.
pub fn side_panel(app: App, scene: Scene, width: Size, height: Size) {
  (lists, warning) = (findings(scene, width, height), drawing.missing_signs(scene))
  var room: Size = max(height - lists.size - (if warning is none { 0 } else { 1 }), 0)
  ui.column(width: :fixed(width), () => {
    network_list(app, scene, edit room)
    for list in lists {
      heading_row(list.title, is_cut_short: room == 0 and not list.rows.is_empty())
      fitted_rows(list.rows, "… p has the rest", edit room)
    }

    ui.spacer()
    fitted_rows(drawing.key(scene), "… ? has the legend", edit room)
    if warning is some(line) { ui.label(line.text, style: line.style) }
  })
}

fn heading_row(title: Run, is_cut_short: Bool) {
  ui.label(if is_cut_short { "{title.text} …" } else { title.text }, style: title.style)
}

// Shows the rows that there's room for. If that isn't all of them, the last one is `mark`.
fn fitted_rows(rows: [Run], mark: Str, edit room: Size) {
  if rows.size <= room {
    for row in rows { ui.label(row.text, style: row.style) }
    room -= rows.size
  } else if room > 0 {
    for row in rows[..room - 1] { ui.label(row.text, style: row.style) }
    ui.label(mark, style: muted)
    room = 0
  }
}

// The list of networks shows up to this many around the lit one.
const listed_networks = 6

fn network_list(app: App, scene: Scene, edit room: Size) {
  // It needs a heading, at least one row, and a blank one.
  if room < 3 { return }

  networks = scene.diagram.networks
  count = min(networks.size, min(listed_networks, room - 2))
  first = ((app.lit_position() else 0) - count / 2).clamp(0, networks.size - count)
  is_cut_short = count < networks.size
  title: Text = if is_cut_short { "Networks ({networks.size})" } else { "Networks" }
  heading_row(Run { text: title, style: heading }, is_cut_short)
  if networks.is_empty() { ui.label("None yet. Press n.", style: muted) }
  for at in first..first + count {
    ui.row(gap: 1, style: Style { reverse: app.lit_position() == at }, () => {
      ui.label(if at < 9 { "{at + 1}" } else { " " }, style: muted)
      ui.label(network_name(networks[at]), width: :fill)
      if scene.stranded_counts[at] > 0 { ui.label("{scene.stranded_counts[at]} !", style: alarm) }
    })
  }

  ui.label("")
  room -= max(count, 1) + 2
}

// The title has the true count. A very long list has only enough rows to overflow the panel.
data Finding { title: Run, rows: List<Run> = [] }

// The risks come first.
fn findings(scene: Scene, width: Size, height: Size) -> List<Finding> {
  claim result.size < side_panel_min_height

  if scene.diagram.networks.is_empty() { return [] }
  stranded = stranded_list(scene, width, height)
  if scene.lit is none { return [stranded] }

  risks = scene.survey.risks.map(trial => trial.cable)
  backups = marked(scene.survey.statuses.map(status => status is :backup))
  [
    stranded,
    cable_list(scene.diagram, "Unprotected", caution, risks, height),
    cable_list(scene.diagram, "Would save it", drawing.status_style(:backup), backups, height),
  ]
}

fn stranded_list(scene: Scene, width: Size, height: Size) -> Finding {
  nodes = marked(scene.survey.stranded)
  if nodes.is_empty() {
    return Finding { title: Run { text: "Nobody is stranded.", style: Style { color: :green } } }
  }

  names = node_list(scene.diagram, nodes.first_items(width * height))
  Finding {
    title: Run { text: "Stranded ({nodes.size})", style: alarm },
    rows: words.wrap(names, width).map(row => Run { text: row }),
  }
}

fn cable_list(diagram: Diagram, title: Str, style: Style, cables: [Size], height: Size) -> Finding {
  Finding {
    title: Run { text: "{title} ({cables.size})", style: Style { ..style, bold: true } },
    rows: cables.first_items(height).map(cable => Run { text: cable_name(diagram, cable) }),
  }
}

pub const inspector_height = 4

// Describes what's at the cursor.
pub fn inspector(app: App, scene: Scene) {
  ui.column(height: :fixed(inspector_height), padding: (1, 0), () => {
    if app.mode is :moving(node) {
      ui.text(
        "Moving {scene.diagram.nodes[node].name}. Take the cursor to an empty spot.",
        style: heading,
      )
    } else if app.mode is :wiring(from) {
      ui.text(
        "A cable from {scene.diagram.nodes[from].name}. Take the cursor to its other end.",
        style: heading,
      )
    } else if app.cable is some(cable) {
      describe_cable(scene, cable)
    } else if app.node() is some(node) {
      describe_node(scene, node)
    } else {
      ui.label(
        "An empty spot, at column {app.cursor.column + 1} and row {app.cursor.row + 1}.",
        style: muted,
      )
    }
  })
}

fn describe_node(scene: Scene, at: Size) {
  (diagram, node) = (scene.diagram, scene.diagram.nodes[at])
  role: Text = match node.role {
    :switch(priority) if scene.tree.uplinks[at] is none => "root switch, priority {priority}"
    :switch(priority) => "switch, priority {priority}"
    :device => "device"
  }

  var runs: List<Run> = [Run { text: node.name, style: heading }, Run { text: "  {role}  " }]
  if scene.survey.stranded[at] { runs.push(Run { text: "stranded", style: alarm }) }
  ui.styled_text(runs, wraps: false)

  ports = diagram.cables_at(at).map(cable => {
    (near, far) = (diagram.cables[cable].near_end(at), diagram.cables[cable].far_end(at))
    "{near.number} → {diagram.nodes[far.node].name} [{near.allows}]"
  })

  if not ports.is_empty() { ui.text("Ports: {ports.join("   ")}") }
}

fn describe_cable(scene: Scene, at: Size) {
  (diagram, cable, status) = (scene.diagram, scene.diagram.cables[at], scene.survey.statuses[at])
  ui.styled_text(
    [
      // This comes first, so that long names can't push it off the screen.
      Run { text: if cable.is_locked { "locked  " } else { "" }, style: caution },
      Run { text: cable_name(diagram, at), style: heading },
      Run { text: "  {cable.speed.label}  " },
      Run { text: status.meaning, style: drawing.status_style(status) },
    ],
    wraps: false,
  )
  ui.label("{describe_end(diagram, cable.a)}   {describe_end(diagram, cable.b)}")

  network = scene.lit_network() else return
  if scene.tree.is_active(diagram, at) and scene.if_cut(at) is some(failover) {
    ui.text("If cut, {words.outcome(diagram, failover)}")
  } else if status is :backup {
    covered = scene.survey.rescues.filter(rescue => rescue.backups.has(at))
    ui.text("Protects {covered.map(rescue => cable_name(diagram, rescue.cable)).join(", ")}.")
  } else if status is :passed_over {
    ui.text(partial_backup_note(scene, at) + why_idle(diagram, cable))
  } else if status is not :cut {
    ui.text(
      "{partial_backup_note(scene, at)}It isn't counted as protection for network {network.id}."
    )
  }
}

fn partial_backup_note(scene: Scene, cable: Size) -> Text {
  kept = scene.survey.kept_by(cable)
  if kept.is_empty() { return "" }
  "It's a partial backup, and would keep {words.short_node_list(scene.diagram, kept)}. "
}

fn why_idle(diagram: Diagram, cable: Cable) -> Text {
  for end in [cable.a, cable.b] {
    node = diagram.nodes[end.node]
    if not node.is_switch() {
      return "{node.name} uses its lowest working port. "
        + "If it uses several at once, draw a device for each cable."
    }
  }

  "The switches prefer other links. A priority or a speed could change that."
}

fn describe_end(diagram: Diagram, end: End) -> Text {
  "{words.labeled_end_name(diagram, end)} allows {end.allows}."
}
