import ./diagram { Node, PortNumber, Spot }
import ./samples { add_network, add_switch, allowing, campus, generated, join, positions, triangle }

test "a lit network is heavy, and its backup is marked" {
  expect as_text(Scene.new(triangle(), 10)).trim_end() == """
               ╭╌╌╌╌╌╌╌╌╌╌╌╌╌╌+╌╌╌╌╌╌╌╌╌╌╌╌╌╌╮
               ╎                             ╎
      ╔════════╧2══╗1   *════════════╗2   ╔══╧2════════╗
      ║    east    ╟━━━━╢    core    ╟━━━━╢    west    ║
      ╚═════╤3═════╝   1╚════════════╝   1╚════════════╝
            ┃
            ┃
            ┃
      ╭─────┴1─────╮
      │    pump    │
      ╰────────────╯
    """
}

test "a cut shows the stranded, the port that stops the network, and the next risk" {
  var diagram = triangle()
  diagram.set_cut(0, true)
  expect as_text(Scene.new(diagram, 20)).trim_end() == """
               ┌─────────────────────────────┐
               │                             ø
      ╔════════╧2══!1   *════════════╗2   ╔══╧2════════╗
      ║    east    ╟·X··╢    core    ╟━━▲━╢    west    ║
      ╚═════╤3═════╝   1╚════════════╝   1╚════════════╝
            │
            │
            │
      ╭─────┴1─────!
      │    pump    │
      ╰────────────╯
    """
}

test "a long name keeps both of its ends" {
  expect fitted("icu-bedside-monitor-12", 12) == "icu-be…or-12"
  expect tui.display_width(fitted(each("集中治療室のモニター", "é", "👩‍⚕️👩‍⚕️👩‍⚕️👩‍⚕️👩‍⚕️👩‍⚕️👩‍⚕️"), 12)) == 12
}

test "any name fills its box exactly" (name: diagram.Name) {
  expect tui.display_width(fitted(name, 12)) == 12
}

test "a scrolled frame shows its part of the whole" {
  scene = Scene.new(triangle(), 10)
  expect paint(scene, (12, 1), Cell { x: 12, y: 3 }).text().trim_end() == "   ╟━━━━╢"
}

// Each sign that the survey calls for is drawn on its own cable, and there are no others. Each box
// has the marks of its own node.
fn expect_all_marks(scene: Scene) {
  (text, found) = (as_text(scene), scene.survey)
  rows = text.lines().map(line => line.char_list())
  for (glyph, cables) in [
    ('X', positions(found.statuses.map(status => status is :cut))),
    ('▲', found.risks.map(trial => trial.cable)),
    ('+', positions(found.statuses.map(status => status is :backup))),
    ('?', positions(found.statuses.map(status => status is :passed_over))),
  ] {
    expect text.count("{glyph}") == cables.size
    for cable in cables {
      expect scene.routes[cable].cells.any(cell => rows[cell.y][cell.x] == glyph)
    }
  }

  for at, node in scene.diagram.nodes {
    box = corner(node.spot)
    expect (rows[box.y][box.x + box_width - 1] == '!') == found.stranded[at]
    expect (rows[box.y][box.x] == '*') == (node.is_switch() and scene.tree.uplinks[at] is none)
  }

  expect not legend(scene).any(entry => entry.text.contains("No room"))
}

test "a drawing has all of its marks" (seed: u32) {
  expect_all_marks(
    Scene.new(each(generated(seed)), if seed % 4 == 0 { none } else { NetworkId(10) })
  )
}

test "so does a crowded one, with any number of cuts" {
  (switches, devices) = each((30, 12), (60, 24))
  var diagram = campus(switches, devices), scene = Scene.new(diagram, 10)
  expect scene.survey.statuses.count(status => status is :backup) == switches * 2 / 3
  expect_all_marks(scene)

  for step in [7, 2, 1] {
    for cable in 0..diagram.cables.size by step { diagram.set_cut(cable, true) }
    scene = scene.changed(Frozen.of(diagram), 10)
    expect_all_marks(scene)
  }
}

test "if signs outnumber the cells, the most urgent are drawn and the legend counts the rest" {
  var diagram = Diagram.new()
  for name in ["a", "b", "c"] { add_switch(edit diagram, name) }
  for _ in 0..300 { join(edit diagram, "a", "b") }
  for cable in 2..300 { diagram.set_cut(cable, true) }
  add_network(edit diagram, 10, "a")

  scene = Scene.new(diagram, 10)
  (text, left_out) = (as_text(scene), scene.signs.left_out)
  expect left_out.size > 0 and text.count("X") + text.count("+") + left_out.size == 299
  expect legend(scene).any(entry => entry.text == "No room for {left_out.size} signs")

  rows = text.lines().map(line => line.char_list())
  for tag in left_out {
    cells = scene.routes[tag.cable].cells
    expect cells[1..cells.size - 1].all(cell => rows[cell.y][cell.x] == 'X')
  }
}

test "scrolling doesn't move a sign" (seed: u32) {
  scene = Scene.new(each(generated(seed)), 10)
  origin = Cell { x: Int(seed) % 30, y: Int(seed) % 11 }
  whole = as_text(scene).lines().map(line => line.char_list())
  part = paint(scene, (20, 8), origin).text().lines().map(line => line.char_list())
  for y in 0..8 {
    for x in 0..20 {
      pair = [part.get(y)?.get(x), whole.get(origin.y + y)?.get(origin.x + x)]
      if pair.any(glyph => glyph is some('X' | '▲' | '+' | '?')) { expect pair[0] == pair[1] }
    }
  }
}

test "a port's number is drawn whole or not at all, even at an edge" {
  // The cable has to go around b, by the sheet's margin.
  var diagram = Diagram.new()
  for row, name in ["a", "b", "c"] {
    diagram.put_node(none, Node {
      name: Text(name),
      role: :switch(0),
      spot: Spot { column: 0, row },
    })
  }

  for (number, to) in [(101, 1), (102, 2), (103, 2)] {
    end = End { node: 0, number: PortNumber(number), allows: allowing("all") }
    diagram.put_cable(none, Cable { a: end, b: End { ..end, node: Size(to) } })
  }

  scene = Scene.new(diagram, none)
  text = each(as_text(scene), paint(scene, (12, 18), Cell { x: each(0..12), y: 0 }).text())
  digits = text.char_list().map(char => if char.is_digit() { "{char}" } else { " " }).join("")
  for word in digits.words() { expect word.to_int() is some(101..=103) }
}
