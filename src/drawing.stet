// Paints the diagram on a frame, for the screen and for the export. Whatever a color says, a line
// or a mark says too, so that it reads without color.
import extra/tui { Color, Frame, Run, Style }
import ./allowed { NetworkId }
import ./diagram { Cable, Diagram, End }
import ./routes { Cell, Direction, Route, box_width, corner }
import ./scene { Scene }
import ./signs { Sign, Tag, sign_of }
import ./survey { Status }

// Each line has a character for each set of directions.
table Line | glyphs: Str {
  heavy    | " ┃━┗┃┃┏┣━┛━┻┓┫┳╋"
  light    | " │─└││┌├─┘─┴┐┤┬┼"
  dashed   | " ╎╌╰╎╎╭├╌╯╌┴╮┤┬┼"
  dotted   | " ···············"
}

// Where cables meet, the higher layer is on top.
data Look { line: Line, color: Color, layer: Int }

const gray = Color.numbered(244)

table look(status: Status) -> Look {
  :idle        => Look { line: :dashed, color: gray, layer: 0 }
  :misfit      => Look { line: :dashed, color: :yellow, layer: 1 }
  :passed_over => Look { line: :dashed, color: :magenta, layer: 2 }
  :backup      => Look { line: :dashed, color: :cyan, layer: 3 }
  :blocking    => Look { line: :light, color: gray, layer: 4 }
  :active      => Look { line: :light, color: :usual, layer: 5 }
  :carrying    => Look { line: :heavy, color: :green, layer: 6 }
  :cut         => Look { line: :dotted, color: :red, layer: 7 }
}

pub const alarm = Style { color: :red, bold: true }
pub const caution = Style { color: :yellow }

pub fn status_style(status: Status) -> Style { Style { color: look(status).color } }

pub fn legend(scene: Scene) -> List<Run> {
  var entries = key(scene)
  if missing_signs(scene) is some(warning) { entries.push(warning) }
  entries
}

// Explains the lines and marks that a scene has.
pub fn key(scene: Scene) -> List<Run> {
  found = scene.survey
  var entries = List<Run>()
  for status in Status.all.filter(status => found.statuses.has(status)) {
    dash = glyph(look(status).line, Direction.left.bit)
    middle = sign_of(status).map(sign => Text(sign.glyph)) else dash
    entries.push(Run { text: "{dash}{middle}{dash} {status.meaning}", style: status_style(status) })
  }

  if not found.risks.is_empty() {
    entries.push(Run { text: " {Sign.risk.glyph}  unprotected cable", style: caution })
  }

  if found.statuses.any(status => status is :blocking | :misfit) {
    entries.push(Run { text: " ø  port lacks it", style: caution })
  }

  if found.stranded.has(true) { entries.push(Run { text: " !  stranded", style: alarm }) }
  if scene.diagram.nodes.any(node => node.is_switch()) {
    entries.push(Run { text: " *  root switch" })
  }

  entries
}

// Says how many signs the drawing lacks, if it lacks any.
pub fn missing_signs(scene: Scene) -> Run? {
  if scene.signs.left_out.is_empty() { return none }
  Run { text: "No room for {scene.signs.left_out.size.with_noun("sign", "signs")}", style: alarm }
}

fn glyph(line: Line, arms: u8) -> Text { "{line.glyphs.char_list()[arms]}" }

// The part of the sheet that a frame shows, and the directions of the lines in each of its cells.
type Painter { frame: Frame, origin: Cell, arms: Map<Cell, u8> = Map(), shared: Set<Cell> = Set() }

fn Painter.shows(self, cell: Cell) -> Bool {
  0 <= cell.x - @origin.x < @frame.columns and 0 <= cell.y - @origin.y < @frame.rows
}

fn Painter.put(edit self, cell: Cell, text: Str, style: Style) {
  @frame.put(cell.x - @origin.x, cell.y - @origin.y, text, style)
}

// Returns the part of the sheet that starts at `origin`, with a node or a cable highlighted.
pub fn paint(
  scene: Scene,
  size: (Int, Int),
  origin: Cell,
  node: Size? = none,
  cable: Size? = none,
) -> Frame {
  var painter = Painter { frame: Frame.new(size), origin }
  statuses = scene.survey.statuses
  order =
    List.filled_by(statuses.size, at => at).sorted_by(at => (cable == at, look(statuses[at]).layer))
  for at in order { painter.line(scene.routes[at], statuses[at], cable == at) }
  for at in 0..scene.diagram.nodes.size { painter.box(scene, at, node == at) }
  for at in order { painter.sockets(scene, at) }
  for at in order { painter.blocked_ports(scene, at) }
  for cell, tag in scene.signs.placed { painter.sign(scene, cell, tag) }
  take painter.frame
}

fn Painter.line(edit self, route: Route, status: Status, is_selected: Bool) {
  style = Style { ..status_style(status), reverse: is_selected }
  for at, cell in route.cells {
    if not @shows(cell) { continue }

    // Cables that run together are drawn as merging, and those that cross as one over the other.
    own = route.arms(at)
    below = @arms.get(cell) else 0
    if below != 0 { @shared.add(cell) }
    @arms[cell] = own | below
    @put(
      cell,
      glyph(
        look(status).line,
        if own & below != 0 and not is_selected { own | below } else { own },
      ),
      style,
    )
  }
}

fn node_style(scene: Scene, node: Size) -> Style {
  if scene.survey.stranded[node] { return alarm }
  if scene.survey.reached[node] { return Style { color: :green } }
  Style { color: if scene.lit is none { :usual } else { gray } }
}

fn Painter.box(edit self, scene: Scene, at: Size, is_selected: Bool) {
  node = scene.diagram.nodes[at]
  (box, style) = (corner(node.spot), node_style(scene, at))
  if not (-box_width < box.x - @origin.x < @frame.columns
      and -3 < box.y - @origin.y < @frame.rows) {
    return
  }

  rows = if node.is_switch() {
    ["╔════════════╗", "║            ║", "╚════════════╝"]
  } else {
    ["╭────────────╮", "│            │", "╰────────────╯"]
  }

  for y, row in rows { @put(Cell { x: box.x, y: box.y + y }, row, style) }
  @put(Cell { x: box.x + 1, y: box.y + 1 }, fitted(node.name, box_width - 2), Style {
    ..style,
    reverse: is_selected,
  })

  if node.is_switch() and scene.tree.uplinks[at] is none {
    @put(box, "*", Style { ..style, bold: true })
  }

  if scene.survey.stranded[at] {
    @put(Cell { x: box.x + box_width - 1, y: box.y }, "!", Style { ..alarm, reverse: true })
  }
}

// Centers a name. One that's too long loses its middle, since names often differ only at the end.
fn fitted(name: Str, width: Size) -> Text {
  var text = Text(name)
  if tui.display_width(name) > width {
    var tail = name.char_list().last_items(5).map(char => "{char}")
    while tui.display_width(tail.join("")) > 5 { _ = tail.remove(0) }
    text = tui.truncate(name, width - 5) + tail.join("")
  }

  spare = width - tui.display_width(text)
  " ".repeat(spare / 2) + text + " ".repeat(spare - spare / 2)
}

table socket_glyph(is_switch: Bool, heading: Direction) -> Str {
  true  | :up    => "╧"
  true  | :right => "╟"
  true  | :down  => "╤"
  true  | :left  => "╢"
  false | :up    => "┴"
  false | :right => "├"
  false | :down  => "┬"
  false | :left  => "┤"
}

// Returns each end of a cable, with its cell on the border and the next one out.
fn ends(cable: Cable, route: Route) -> [(End, Cell, Cell); 2] {
  (cells, last) = (route.cells, route.cells.size - 1)
  [(cable.a, cells[0], cells[1]), (cable.b, cells[last], cells[last - 1])]
}

fn Painter.sockets(edit self, scene: Scene, at: Size) {
  for (end, socket, outside) in ends(scene.diagram.cables[at], scene.routes[at]) {
    if not @shows(socket) { continue }
    (node, heading) = (scene.diagram.nodes[end.node], socket.direction_to(outside))
    style = node_style(scene, end.node)
    @put(socket, socket_glyph(node.is_switch(), heading), style)

    // The port's number is left out if it has no room, or if other cables leave by the same cell.
    // Part of a number would read as another port's, so the frame has to show all of it.
    number = "{end.number}"
    start = match heading {
      :up | :down => socket.step(:right)
      :right => outside.step(:up)
      :left => Cell { x: socket.x - number.size, y: socket.y + 1 }
    }

    is_clear = every i in 0..number.size {
      cell = Cell { x: start.x + i, y: start.y }
      @shows(cell) and not @arms.has(cell)
    }

    fits = heading.dy == 0 or start.x + number.size < corner(node.spot).x + box_width
    if is_clear and fits and not @shared.has(socket) { @put(start, number, style) }
  }
}

fn Painter.blocked_ports(edit self, scene: Scene, at: Size) {
  (cable, route, status) = (scene.diagram.cables[at], scene.routes[at], scene.survey.statuses[at])
  if scene.lit is some(id)
      and status is :blocking | :misfit
      and is_telling(scene.diagram, cable, id) {
    for (end, _, outside) in ends(cable, route) {
      if not end.allows.has(id) and not @shared.has(outside) { @put(outside, "ø", caution) }
    }
  }
}

fn Painter.sign(edit self, scene: Scene, cell: Cell, tag: Tag) {
  color = if tag.sign is :risk {
    caution.color
  } else {
    look(scene.survey.statuses[tag.cable]).color
  }

  @put(cell, tag.sign.glyph, Style { color, bold: true, reverse: true })
}

// Most devices have nothing to do with the lit network, and marking their ports would be noise.
fn is_telling(diagram: Diagram, cable: Cable, id: NetworkId) -> Bool {
  cable.a.allows.has(id)
    or cable.b.allows.has(id)
    or (diagram.nodes[cable.a.node].is_switch() and diagram.nodes[cable.b.node].is_switch())
}

// Returns the whole diagram as lines of text.
pub fn as_text(scene: Scene) -> Text {
  paint(scene, routes.extent(scene.diagram), Cell { x: 0, y: 0 }).text()
}
