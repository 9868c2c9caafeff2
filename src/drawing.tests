import ./samples { triangle }

test "a lit network is heavy, and its backup is marked" {
  expect as_text(Scene.new(triangle(), 10)).trim_end() == """
               ╭╌╌╌╌╌╌╌╌╌╌╌╌╌╌+╌╌╌╌╌╌╌╌╌╌╌╌╌╌╮
               ╎                             ╎
      ╔════════╧2══╗1   *════════════╗2   ╔══╧2════════╗
      ║    east    ╟━━━━╢    core    ╟━━━━╢    west    ║
      ╚═════╤3═════╝   1╚════════════╝   1╚════════════╝
            ┃
            ┃
            ┃
      ╭─────┴1─────╮
      │    pump    │
      ╰────────────╯
    """
}

test "a cut shows the stranded, the port that stops the network, and the next risk" {
  var diagram = triangle()
  diagram.set_cut(0, true)
  expect as_text(Scene.new(diagram, 20)).trim_end() == """
               ┌─────────────────────────────┐
               │                             ø
      ╔════════╧2══!1   *════════════╗2   ╔══╧2════════╗
      ║    east    ╟·X··╢    core    ╟━━▲━╢    west    ║
      ╚═════╤3═════╝   1╚════════════╝   1╚════════════╝
            │
            │
            │
      ╭─────┴1─────!
      │    pump    │
      ╰────────────╯
    """
}

test "a long name keeps both of its ends" {
  expect fitted("icu-bedside-monitor-12", 12) == "icu-be…or-12"
  expect tui.display_width(fitted(each("集中治療室のモニター", "é", "👩‍⚕️👩‍⚕️👩‍⚕️👩‍⚕️👩‍⚕️👩‍⚕️👩‍⚕️"), 12)) == 12
}

test "any name fills its box exactly" (name: diagram.Name) {
  expect tui.display_width(fitted(name, 12)) == 12
}

test "a scrolled frame shows its part of the whole" {
  scene = Scene.new(triangle(), 10)
  expect paint(scene, (12, 1), Cell { x: 12, y: 3 }).text().trim_end() == "   ╟━━━━╢"
}
