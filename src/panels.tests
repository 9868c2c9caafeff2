import random
import ./allowed { NetworkId }
import ./desk { Desk, single_spaced }
import ./diagram { Diagram, Network }
import ./model
import ./notices { Notice }
import ./report
import ./samples {
  add_device, add_network, add_switch, closets, generated, hospital, index_of, join, name_list,
  ports_of, positions,
}

// Returns the rows of the side panel.
fn panel_rows(screen: Str) -> List<Text> {
  screen.lines().filter_map(line => line.cut_last_text("│").1.map(row => Text(row.trim_end())))
}

// Returns the part of the side panel that's below the list of networks.
fn below_networks(screen: Str) -> Text {
  rest = panel_rows(screen).join("\n").cut_text("\n\n").1 else panic("a blank row ends that list")
  rest.trim_end()
}

test "the unprotected cables aren't pushed out by the spares" {
  var desk = Desk.new(closets(30, lacking: 10))
  expect below_networks(desk.press("2")) == """
    Nobody is stranded.
    Unprotected (11)
    core-a:1 ↔ core-b:1
    core-a:2 ↔ idf-1:1
    core-a:3 ↔ idf-2:1
    core-a:4 ↔ idf-3:1
    core-a:5 ↔ idf-4:1
    core-a:6 ↔ idf-5:1
    core-a:7 ↔ idf-6:1
    core-a:8 ↔ idf-7:1
    core-a:9 ↔ idf-8:1
    … p has the rest
    Would save it (20) …
    """
}

test "the three counts show with many networks, during a cut's notice and after it" {
  var diagram = closets(30, lacking: 10)
  for id in [NetworkId(30), 40, 50, 60, 70] { add_network(edit diagram, id, "core-a") }

  var desk = Desk.new(diagram)
  expect desk.press("2\t" + "\tx".repeat(5)).contains("Cut. Stranded from 20: idf-5, dev-5.")

  // The notice has two rows, and the keys' hints only one.
  (keys, extra_row) = each(("", ""), (" ", "\ncore-a:7 ↔ idf-6:1"))
  screen = desk.press(keys)
  expect panel_rows(screen)[0] == "Networks (7) …"
  expect below_networks(screen) == """
    Stranded (10)
    idf-1, dev-1, idf-2,
    dev-2, idf-3, dev-3,
    idf-4, dev-4, idf-5, dev-5
    Unprotected (6)
    core-a:1 ↔ core-b:1{extra_row}
    … p has the rest
    Would save it (20) …
    """
}

test "a large window has every list whole, and then the legend" {
  var expected: List<Text> = ["Nobody is stranded.", "Unprotected (11)", "core-a:1 ↔ core-b:1"]
  for number in 1..=10 { expected.push("core-a:{number + 1} ↔ idf-{number}:1") }
  expected.push("Would save it (20)")
  for number in 11..=30 { expected.push("core-b:{number + 1} ↔ idf-{number}:2") }

  var desk = Desk.new(closets(30, lacking: 10), (120, 70))
  screen = desk.press("2")
  expect below_networks(screen).lines().filter(row => not row.is_empty()).join("\n")
    == (expected + drawing.legend(desk.scene()).map(entry => entry.text)).join("\n")
  expect not panel_rows(screen).any(row => row.contains("…"))
}

test "the sample's risks come before its spares" {
  var desk = Desk.new(hospital())
  expect below_networks(desk.press("1")).starts_with("""
    Nobody is stranded.
    Unprotected (2)
    core-a:1 ↔ core-b:1
    core-a:4 ↔ nurse-desk:1
    Would save it (1)
    icu:2 ↔ wards:2
    """)
}

test "a count of 0 shows, but only with a network lit" {
  var desk = Desk.new(hospital())
  expect below_networks(desk.press("3")).contains("Unprotected (0)\nWould save it (2)\n")
  expect desk.press("2").contains("Unprotected (3)")
    and desk.press("").contains("Would save it (0)")
  expect not desk.press("0").contains("Unprotected") and not desk.press("").contains("Would save")
}

test "a tall window has all of a list of more than 100" {
  var diagram = closets(110, lacking: 110), desk = Desk.new(diagram, (120, 150))
  expect below_networks(desk.press("2")).contains("core-a:111 ↔ idf-110:1")

  for cable in diagram.cables_at(0) { diagram.set_cut(cable, true) }
  desk = Desk.new(diagram, (120, 150))
  expect below_networks(desk.press("2")).contains("dev-110")
}

// The cores have so many cut cables between them that some signs have no room.
fn crowded() -> Diagram {
  var diagram = closets(2, lacking: 1)
  for _ in 0..120 {
    join(edit diagram, "core-a", "core-b")
    diagram.set_cut(diagram.cables.size - 1, true)
  }

  diagram
}

test "the signs that have no room are counted, lit or not" {
  var desk = Desk.new(crowded())
  screen = desk.press(each("2", "0"))
  expect panel_rows(screen).has("No room for {desk.scene().signs.left_out.size} signs")
}

test "a long path in Not saved doesn't push out the counts" {
  var desk = Desk.new(closets(3, lacking: 1))
  desk.app.save_problem = "{"folder/".repeat(200)}site.json: the disk is full"
  screen = desk.press("2")
  expect screen.contains("Not saved: folder/") and screen.contains("Unprotected (2)")
}

test "in a smaller window, the list of networks gives way to the counts" {
  var desk = Desk.new(closets(30, lacking: 10), (80, 13))
  counts: List<Text> = ["Nobody is stranded.", "Unprotected (11) …", "Would save it (20) …"]
  expect panel_rows(desk.press("2")) == ["Networks (2) …", "2 20", ""] + counts
  desk.session.resize((80, 10))
  expect panel_rows(desk.press("")) == counts
}

test "the side panel counts and lists what the model finds" (seed: u32) {
  diagram = each(generated(seed))
  lit = Int(seed) % (diagram.networks.size + 1)
  found = if lit == 0 {
    model.unlit_survey(diagram)
  } else {
    model.lit_survey(diagram, diagram.networks[lit - 1])
  }

  var expected: List<Text> = ["Networks"]
  for at, network in diagram.networks {
    count = positions(model.stranded_nodes(diagram, network)).size
    expected.push("{at + 1} {network.id}")
    if count > 0 { expected.push("{count} !") }
  }

  stranded = positions(found.stranded)
  expected.push(
    if stranded.is_empty() {
      "Nobody is stranded."
    } else {
      "Stranded ({stranded.size}) {name_list(diagram, stranded)}"
    }
  )

  for (title, cables) in [
    ("Unprotected", found.risks.map(trial => trial.cable)),
    ("Would save it", positions(found.statuses.map(status => status is :backup))),
  ] {
    if lit > 0 { expected.push("{title} ({cables.size})") }
    for cable in cables { expected.push(ports_of(diagram, cable)) }
  }

  var desk = Desk.new(diagram, (120, 80))
  above_legend = panel_rows(desk.press("{lit}"))[..49].join(" ")
  expect single_spaced(above_legend) == expected.join(" ")
}

// What the panel has to say of one list. The counts of risks are read from the findings.
data Truth { heading: Text, items: Text }

fn truths(scene: Scene) -> List<Truth> {
  (diagram, stranded) = (scene.diagram, positions(scene.survey.stranded))
  first = Truth {
    heading: if stranded.is_empty() { "Nobody is stranded." } else { "Stranded ({stranded.size})" },
    items: name_list(diagram, stranded),
  }

  id = scene.lit else return [first]
  section = report.findings(diagram)
      .split_text("\n\n")
      .first_where(text => { text.starts_with("NETWORK {id},") })
    else panic("the findings cover every network")
  named = if stranded.is_empty() { "nobody" } else { first.items }
  expect squeezed(section).contains(squeezed("Stranded: {named}"))

  spares = positions(scene.survey.statuses.map(status => status is :backup))
  [
    first,
    Truth {
      heading: "Unprotected ({section.count("\nUnprotected: ")})",
      items: scene.survey.risks.map(trial => ports_of(diagram, trial.cable)).join(""),
    },
    Truth {
      heading: "Would save it ({spares.size})",
      items: spares.map(spare => ports_of(diagram, spare)).join(""),
    },
  ]
}

// Drops the spaces, so that it doesn't matter where a list wraps.
fn squeezed(text: Str) -> Text { text.words().list().join("") }

// Expects a list to be whole and unmarked, or else to be its start and a mark. Returns whether it's
// whole.
fn expect_honest(shown: Str, whole: Str) -> Bool {
  (start, mark) = shown.cut_text("…")
  expect squeezed(whole).starts_with(squeezed(start))
  expect (mark is none) == (squeezed(start) == squeezed(whole))
  mark is none
}

fn expect_true_panel(screen: Str, scene: Scene, lists: [Truth]) {
  var rows = panel_rows(screen), legend = drawing.legend(scene).map(entry => entry.text)
  if not scene.signs.left_out.is_empty() { expect rows.pop() == legend.pop() }

  // Every count shows, in order.
  starts = lists.filter_map(list => rows.find_where(row => row.starts_with(list.heading)))
  expect starts.size == lists.size and starts.is_sorted()

  networks = rows[..starts[0]].filter(row => not row.is_empty())
  if networks.first() is some(title) {
    expect title.contains("…") == (networks.size - 1 < scene.diagram.networks.size)
  }

  // A list only gets rows if all those before it are whole.
  legend_start = rows.find_where(row => row == legend[0] or row.contains("legend")) else rows.size
  var is_whole = true
  for at, list in lists {
    end = starts.get(at + 1) else legend_start
    shown = rows[starts[at]..end].join(" ").trim_prefix(list.heading)
    if not is_whole { expect end == starts[at] + 1 }
    is_whole = expect_honest(shown, list.items) and is_whole
  }

  if legend_start < rows.size {
    expect is_whole
    is_whole = expect_honest(rows[legend_start..].join(" "), legend.join(""))
  } else {
    is_whole = false
  }

  // Nothing is left out while there's a row to spare.
  if not is_whole { expect not rows[starts[0]..].has("") }
}

// Returns a site with up to 35 closets, some cuts, and up to 12 networks.
fn busy_closets(seed: u32) -> Diagram {
  var rng = random.new(seed)
  count = rng.below(36)
  var diagram = closets(count, lacking: rng.below(count + 1))
  for _ in 0..rng.below(2) * rng.below(40) { diagram.set_cut(rng.below(diagram.cables.size), true) }

  for id in 21..21 + rng.below(11) { add_network(edit diagram, NetworkId(id), "core-a") }
  diagram
}

fn expect_true_in_any_window(diagram: Diagram, seed: u32) {
  var desk = Desk.new(diagram), rng = random.new(seed)
  desk.press(["0", "1", "2", "2", "["][rng.below(5)])
  lists = truths(desk.scene())
  for _ in 0..8 {
    desk.session.resize((80 + rng.below(2) * rng.below(60), 24 + rng.below(2) * rng.below(70)))
    path = "folder/".repeat([0, 15, 40, 580][rng.below(4)])
    desk.app.save_problem = if rng.below(2) == 0 { none } else { some("{path}site.json: denied") }
    notice = Notice { text: "Cut. ".repeat(1 + rng.below(60)) }
    desk.app.notice = if rng.below(2) == 0 { none } else { some(notice) }
    expect_true_panel(desk.press(""), desk.scene(), lists)
  }
}

test "from 80 by 24 up, every count shows and no list is cut short without a mark" (seed: u32) {
  set_time_limit(120s)
  for diagram in generated(seed) + [busy_closets(seed)] { expect_true_in_any_window(diagram, seed) }
}

test "the same holds of a crowded site, and of one with very long lists" {
  diagram = each(crowded(), closets(110, lacking: 0))
  for seed in 0..u32(8) { expect_true_in_any_window(diagram, seed) }
}

test "the inspector and a notice end in a mark if their lists don't fit" {
  var diagram = closets(30, lacking: 30)
  diagram.set_cut(0, true)
  diagram.put_network(1, Network { id: 20, name: "", source: index_of(diagram, "dev-1") })
  for id in 21..40 { add_network(edit diagram, NetworkId(id), "core-a") }

  // These list core-a's ports, whom a cut would strand, and who has just lost each network.
  (keys, start, row_count) =
    each(("", "Ports: ", 3), ("2\t\t", "If cut, ", 2), ("\t\t\tx", "Cut. ", 3))
  var desk = Desk.new(diagram)
  rest = desk.press(keys).cut_text(start).1 else panic("the screen has {start}")
  expect rest.lines()[row_count - 1].ends_with("…")
}

// Network 10 goes to core from the first device, and network 20 from the second, which may be the
// same one.
fn with_gateways(first: Str, second: Str) -> Diagram {
  var diagram = Diagram.new()
  add_device(edit diagram, first)
  if second != first { add_device(edit diagram, second) }
  add_switch(edit diagram, "core")
  add_device(edit diagram, "scanner")
  join(edit diagram, first, "core", "10", "10")
  join(edit diagram, second, "core", "20", "20")
  join(edit diagram, "core", "scanner", "20", "20")
  add_network(edit diagram, 20, second)
  diagram
}

test "a gateway with a cable for each network is told to be drawn as a device for each" {
  var desk = Desk.new(with_gateways("gw", "gw"))
  expect below_networks(desk.press("1")).starts_with("Stranded (2)\ncore, scanner\n")
  expect single_spaced(desk.press("\t\t")).contains(
    "gw uses its lowest working port. If it uses several at once, draw a device for each cable."
  )

  desk = Desk.new(with_gateways("gw-10", "gw-20"))
  expect desk.press("1").contains("Nobody is stranded.")
}
