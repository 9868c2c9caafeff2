import ./allowed { NetworkId }
import ./desk { Desk }
import ./diagram { Diagram }
import ./file_format
import ./samples { add_network, closets, join }

const hospital: [u8] = embed "../examples/hospital.json"

// Returns the rows of the side panel.
fn panel_rows(screen: Str) -> List<Text> {
  screen.lines().filter_map(line => line.cut_last_text("│").1.map(row => Text(row.trim_end())))
}

// Returns the part of the side panel that's below the list of networks.
fn below_networks(screen: Str) -> Text {
  rest = panel_rows(screen).join("\n").cut_text("\n\n").1 else panic("a blank row ends that list")
  rest.trim_end()
}

test "the unprotected cables aren't pushed out by the spares" {
  var desk = Desk.new(closets(30, lacking: 10))
  expect below_networks(desk.press("2")) == """
    Nobody is stranded.
    Unprotected (11)
    core-a:1 ↔ core-b:1
    core-a:2 ↔ idf-1:1
    core-a:3 ↔ idf-2:1
    core-a:4 ↔ idf-3:1
    core-a:5 ↔ idf-4:1
    core-a:6 ↔ idf-5:1
    core-a:7 ↔ idf-6:1
    core-a:8 ↔ idf-7:1
    core-a:9 ↔ idf-8:1
    … p has the rest
    Would save it (20) …
    """
}

test "the three counts show with many networks, during a cut's notice and after it" {
  var diagram = closets(30, lacking: 10)
  for id in [NetworkId(30), 40, 50, 60, 70] { add_network(edit diagram, id, "core-a") }

  var desk = Desk.new(diagram)
  expect desk.press("2\t" + "\tx".repeat(5)).contains("Cut. Stranded from 20: idf-5, dev-5.")
  screen = desk.press(each("", " "))
  expect panel_rows(screen)[0] == "Networks (7) …"
  expect below_networks(screen) == """
    Stranded (10)
    idf-1, dev-1, idf-2,
    dev-2, idf-3, dev-3,
    idf-4, dev-4, idf-5, dev-5
    Unprotected (6)
    core-a:1 ↔ core-b:1
    core-a:7 ↔ idf-6:1
    … p has the rest
    Would save it (20) …
    """
}

test "a large window has every list whole, and then the legend" {
  var expected: List<Text> = ["Nobody is stranded.", "Unprotected (11)", "core-a:1 ↔ core-b:1"]
  for number in 1..=10 { expected.push("core-a:{number + 1} ↔ idf-{number}:1") }
  expected.push("Would save it (20)")
  for number in 11..=30 { expected.push("core-b:{number + 1} ↔ idf-{number}:2") }

  var desk = Desk.new(closets(30, lacking: 10), (120, 70))
  screen = desk.press("2")
  expect below_networks(screen).lines().filter(row => not row.is_empty()).join("\n")
    == (expected + drawing.legend(desk.app.scene).map(entry => entry.text)).join("\n")
  expect not panel_rows(screen).any(row => row.contains("…"))
}

test "the sample's risks come before its spares" {
  var desk = Desk.new(file_format.decode(hospital))
  expect below_networks(desk.press("1")).starts_with("""
    Nobody is stranded.
    Unprotected (2)
    core-a:1 ↔ core-b:1
    core-a:4 ↔ nurse-desk:1
    Would save it (1)
    icu:2 ↔ wards:2
    """)
}

test "a count of 0 shows, but only with a network lit" {
  var desk = Desk.new(file_format.decode(hospital))
  expect below_networks(desk.press("3")).contains("Unprotected (0)\nWould save it (2)\n")
  expect desk.press("2").contains("Unprotected (3)")
    and desk.press("").contains("Would save it (0)")
  expect not desk.press("0").contains("Unprotected") and not desk.press("").contains("Would save")
}

test "a tall window has all of a list of more than 100" {
  var diagram = closets(110, lacking: 110), desk = Desk.new(diagram, (120, 150))
  expect below_networks(desk.press("2")).contains("core-a:111 ↔ idf-110:1")

  for cable in diagram.cables_at(0) { diagram.set_cut(cable, true) }
  desk = Desk.new(diagram, (120, 150))
  expect below_networks(desk.press("2")).contains("dev-110")
}

// The cores have so many cut cables between them that some signs have no room.
fn crowded() -> Diagram {
  var diagram = closets(2, lacking: 1)
  for _ in 0..120 {
    join(edit diagram, "core-a", "core-b")
    diagram.set_cut(diagram.cables.size - 1, true)
  }

  diagram
}

test "the signs that have no room are counted, lit or not" {
  var desk = Desk.new(crowded())
  screen = desk.press(each("2", "0"))
  expect panel_rows(screen).has("No room for {desk.app.scene.signs.left_out.size} signs")
}

test "a long path in Not saved doesn't push out the counts" {
  var desk = Desk.new(closets(3, lacking: 1))
  desk.app.save_problem = "{"folder/".repeat(200)}site.json: the disk is full"
  screen = desk.press("2")
  expect screen.contains("Not saved: folder/") and screen.contains("Unprotected (2)")
}
