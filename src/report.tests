import ./samples { triangle }

test "the findings cover each network, switch and port" {
  expect findings(triangle()) == """
    NETWORK 10, from core
    Reaches: east, core, west, pump
    Stranded: nobody
    Protected: core:1 ↔ east:1. If cut, saved by east:2 ↔ west:2.
    Protected: core:2 ↔ west:1. If cut, saved by east:2 ↔ west:2.

    NETWORK 20, from core
    Reaches: east, core, west, pump
    Stranded: nobody
    Unprotected: core:1 ↔ east:1. If cut, strands east, pump. east:2 ↔
      west:2 would take over without it.
    Unprotected: core:2 ↔ west:1. If cut, strands west. east:2 ↔ west:2
      would take over without it.
    No protection: east:2 ↔ west:2 is idle and lacks it.

    SWITCHES
    Switch  Priority  Root port
    core        4096  is a root
    east       32768  1
    west       32768  1

    PORTS
    Node  Port  Label  Allows  Speed  Link    To      Far end allows
    core     1         all     1G     active  east:1  all
    core     2         all     1G     active  west:1  all
    east     1         all     1G     active  core:1  all
    east     2         10,20   1G     idle    west:2  10
    east     3         10,20   1G     active  pump:1  10,20
    pump     1         10,20   1G     active  east:3  10,20
    west     1         all     1G     active  core:2  all
    west     2         10      1G     idle    east:2  10,20

    """
}

test "an export shows the cuts and the lit network, with a legend" {
  var diagram = triangle()
  diagram.set_cut(0, true)
  text = export(Scene.new(diagram, 20))
  expect text.starts_with("DIAGRAM, with network 20 lit\n") and text.contains("╟·X··╢")
  expect text.contains("·X· cut\n") and text.contains("Stranded: east, pump\n")
  expect text.contains("core     1         all     1G     cut     east:1")
}

test "an empty diagram can be exported" {
  expect export(Scene.new(Diagram.new(), none)).contains("PORTS")
}
