// The state of the interface, and what the user can do to it. There are no ports here.
import unicode
import extra/tui { Editor }
import ./board { Board }
import ./diagram { Coordinate, Diagram, Node, Refusal, Spot }
import ./notices { Damage, Notice }
import ./plan { Plan }
import ./plan_text
import ./report
import ./words
import ./forms { Form }
import ./routes { Cell, Direction }

// A diagram to go back to, and where it differs.
pub data Version { diagram: Frozen<Diagram>, cursor: Spot }

pub type Mode = browsing | moving(node: Size) | wiring(from: Size) | reading(Page)

// A dialog is drawn over the drawing or a page, and takes all the keys until it's closed.
pub type Dialog =
  | filling(Form)
  | finding(typed: Editor)
  | naming_export(typed: Editor)
  | confirming_export(name: Text)

// Text that takes the drawing's place and its keys, so the diagram can't change under it.
pub data Page {
  title: Text,
  lines: Frozen<List<Text>>,
  proposal: Proposal?,     // if it's a repair plan
  first_column: Size = 0,  // It scrolls sideways, for a wide table.
}

// What applying a repair plan would do.
pub data Proposal { repaired: Frozen<Diagram>, port_count: Size }

// Long work that a key has asked for.
pub type Job = findings | plan | export(name: Text, may_replace: Bool)

// A file that's ready for main to write.
pub data Export { name: Text, text: Text, may_replace: Bool }

// The whole state is copied for each key, so its large parts are frozen.
pub data App {
  board: Board,
  job: Job? = none,
  mode: Mode = :browsing,
  dialog: Dialog? = none,
  cursor: Spot,
  // The selected cable, which is one of those at the cursor.
  cable: Size? = none,
  // The cell of the sheet that's at the top left of the screen.
  origin: Cell = Cell { x: 0, y: 0 },
  notice: Notice? = none,
  past: List<Version> = [],
  future: List<Version> = [],
  // This goes up whenever the diagram changes, so that main knows to save it.
  revision: Size = 0,
  // Why the last save failed, if it did.
  save_problem: Text? = none,
}

pub fn App.new(diagram: Diagram) -> App {
  App {
    board: Board.new(diagram),
    cursor: diagram.nodes.first()?.spot else Spot { column: 0, row: 0 },
  }
}

pub fn App.diagram(self) -> read Diagram { @board.diagram().value }

// A key does no long work itself. It leaves the app busy, and main has the work done before the
// next key, in a way that lets it go on saving and see a signal.
pub fn App.is_busy(self) -> Bool { @board.scene() is none or @job is not none }

// Returns the app with its long work done, and the file to write if that was an export.
pub fn App.after_work(self) -> (App, Export?) {
  claim not result.0.is_busy() and result.0.diagram() == @diagram()

  var app = App { ..self, job: none }
  if app.board.catch_up() is some(notice) { app.notice = notice }

  job = @job else return (app, none)
  match job {
    :findings => app.open_page("Findings and ports", report.findings(@diagram()))
    :plan => app.open_plan()
    :export(name, may_replace) =>
      return (app, Export { name, text: app.export_text(), may_replace })
  }

  (app, none)
}

pub fn App.node(self) -> Size? { @diagram().node_at(@cursor) }

fn App.required_node(self) -> Size {
  @node() else fail Refusal { message: "Put the cursor on a switch or a device first." }
}

fn App.required_cable(self) -> Size {
  @cable else fail Refusal { message: "Choose a cable with Tab first." }
}

// The cursor stops at the edge of the sheet.
pub fn App.step(edit self, direction: Direction) {
  column = Coordinate.of(@cursor.column + direction.dx) else return
  row = Coordinate.of(@cursor.row + direction.dy) else return
  (@cursor, @cable) = (Spot { column, row }, none)
}

// Returns the next or the previous of `count` positions, in a ring that also has none.
fn cycled(position: Int?, count: Size, step: Int) -> Size? {
  next = ((position else count) + step).floor_mod(count + 1)
  if next == count { none } else { Size(next) }
}

// Goes through the cables of the node at the cursor, and then back to the node.
pub fn App.select_cable(edit self, step: Int) {
  cables = @diagram().cables_at(@required_node())
  if cables.is_empty() { fail Refusal { message: "It has no cables yet." } }
  @cable =
    cycled(cables.find_where(cable => @cable == cable), cables.size, step).map(at => cables[at])
}

pub fn App.lit_position(self) -> Size? {
  lit = @board.lit()
  @diagram().networks.find_where(network => lit == network.id)
}

// Lights the network at this position in the list, or none of them.
pub fn App.light(edit self, position: Size?) {
  if position is some(at) and at >= @diagram().networks.size {
    fail Refusal { message: "The list has no network at {at + 1}." }
  }

  @board.light(position.map(at => @diagram().networks[at].id))
}

pub fn App.light_next(edit self, step: Int) {
  @light(cycled(@lit_position().map(at => Int(at)), @diagram().networks.size, step))
}

// Scrolls as little as it takes to show the cursor's spot, with its margins if there's room.
pub fn App.keep_cursor_in_view(edit self, columns: Size, rows: Size) {
  box = routes.corner(@cursor)
  @origin.x = scrolled(@origin.x, columns, box.x, routes.box_width)
  @origin.y = scrolled(@origin.y, rows, box.y, routes.box_height)
}

fn scrolled(start: Int, room: Size, box_start: Int, box_size: Int) -> Int {
  margin = ((room - box_size) / 2).clamp(0, routes.margin)
  min(max(start, box_start + box_size + margin - room), box_start - margin)
}

fn App.version(self) -> Version { Version { diagram: @board.diagram(), cursor: @cursor } }

fn App.show(edit self, take diagram: Frozen<Diagram>, damage: Damage? = none) {
  @board.set_diagram(diagram, damage)
  @revision += 1
}

// Every edit goes through here, so each can be undone, and one that's refused changes nothing.
fn App.change(edit self, damage: Damage? = none, apply: fn(edit Diagram) fails Refusal) {
  var next = copy @diagram()
  apply(edit next)
  if next == @diagram() { return }
  @past.push(@version())
  @future.clear()
  @show(Frozen.of(next), damage)
}

pub fn App.undo(edit self) {
  version = @past.pop() else fail Refusal { message: "There's nothing to undo." }
  @future.push(Version { ..@version(), cursor: version.cursor })
  @restore(version)
}

pub fn App.redo(edit self) {
  version = @future.pop() else fail Refusal { message: "There's nothing to redo." }
  @past.push(Version { ..@version(), cursor: version.cursor })
  @restore(version)
}

fn App.restore(edit self, version: Version) {
  (@cursor, @cable) = (version.cursor, none)
  @show(version.diagram)
}

// Cuts the selected cable, or mends it if it's cut.
pub fn App.toggle_cut(edit self) {
  cable = @required_cable()
  is_cut = not @diagram().cables[cable].is_cut
  damage: Damage? = if is_cut { :cut } else { none }
  @change(damage, (edit diagram) => diagram.set_cut(cable, is_cut))
}

pub fn App.mend_all(edit self) {
  @change((edit diagram) => for cable in 0..diagram.cables.size { diagram.set_cut(cable, false) })
}

// Locks the selected cable, or unlocks it if it's locked.
pub fn App.toggle_lock(edit self) {
  cable = @required_cable()
  is_locked = not @diagram().cables[cable].is_locked
  @change((edit diagram) => diagram.set_locked(cable, is_locked))
  @notice = Notice {
    text: if is_locked { "Locked. A repair plan leaves this cable alone." } else { "Unlocked." },
  }
}

// Removes the selected cable, or else the node at the cursor.
pub fn App.remove(edit self) {
  if @cable is some(cable) {
    @change(:removal(none), (edit diagram) => diagram.remove_cable(cable))
  } else {
    node = @required_node()
    @change(:removal(node), (edit diagram) => diagram.remove_node(node))
  }

  @cable = none
}

pub fn App.begin_node(edit self, is_switch: Bool) {
  if @node() is not none {
    fail Refusal { message: "Move the cursor to an empty spot first." }
  }

  @dialog = :filling(forms.new_node(@diagram(), is_switch, @cursor))
}

pub fn App.begin_edit(edit self) {
  if @cable is some(cable) {
    @dialog = :filling(forms.edit_cable(@diagram(), cable))
  } else {
    @dialog = :filling(forms.edit_node(@diagram(), @required_node()))
  }
}

pub fn App.begin_cable(edit self) { (@mode, @cable) = (:wiring(@required_node()), none) }

pub fn App.finish_cable(edit self, from: Size) {
  to = @required_node()
  @diagram().check_pair(from, to)
  (@mode, @dialog) = (:browsing, :filling(forms.new_cable(@diagram(), from, to, @board.lit())))
}

// A form that's refused stays open, and says why.
pub fn App.submit(edit self, form: Form) {
  @change((edit diagram) => form.apply(edit diagram)) catch refusal {
    @dialog = :filling(Form { ..form, problem: refusal.message })
    return
  }

  @dialog = none
  if form.network_id() is some(id) { @board.light(id) }
}

pub fn App.begin_move(edit self) { (@mode, @cable) = (:moving(@required_node()), none) }

pub fn App.finish_move(edit self, node: Size) {
  spot = @cursor
  @change((edit diagram) => diagram.put_node(node, Node { ..diagram.nodes[node], spot }))
  @mode = :browsing
}

pub fn App.begin_network(edit self) {
  source = @node() else fail Refusal {
    message: "Put the cursor on the network's source first, such as its gateway.",
  }

  @dialog = :filling(forms.new_network(@diagram().nodes[source]))
}

fn App.required_network(self) -> Size {
  @lit_position() else fail Refusal { message: "Light a network first." }
}

pub fn App.begin_network_edit(edit self) {
  @dialog = :filling(forms.edit_network(@diagram(), @required_network()))
}

pub fn App.remove_network(edit self) {
  network = @required_network()
  @change((edit diagram) => diagram.remove_network(network))
  @notice = Notice { text: "Removed from the list. The ports still allow it. Press u to undo." }
}

pub fn App.open_page(edit self, title: Str, text: Str, take proposal: Proposal? = none) {
  lines = Frozen.of(text.lines().map(line => Text(line)))
  @mode = :reading(Page { title, lines, proposal })
}

pub fn App.begin_plan(edit self) {
  if @diagram().networks.is_empty() {
    fail Refusal { message: "There are no networks to plan for. Press n to add one." }
  }

  @job = :plan
}

// Plans for the lit network, or for every network if none is lit.
fn App.open_plan(edit self) {
  lit = @board.lit()
  networks = @diagram().networks.filter(network => lit is none or lit == network.id)
  scope: Text = if lit is none {
    "every network"
  } else {
    "network {words.network_name(networks[0])}"
  }

  plan = Plan.new(@diagram(), networks)
  text = plan_text.page(plan, scope)
  proposal = Proposal { port_count: plan.changes.size, repaired: Frozen.of(plan.repaired) }
  @open_page("Repair plan for {scope}", text, proposal)
}

pub fn App.apply_plan(edit self, proposal: Proposal) {
  if proposal.port_count == 0 { return }
  @change((edit diagram) => { diagram = proposal.repaired.value })
  @mode = :browsing
  @notice = Notice {
    text: "{proposal.port_count.with_noun("port", "ports")} changed. Press u to undo.",
  }
}

pub fn App.begin_export(edit self, name: Str, may_replace: Bool) {
  (@dialog, @job) = (none, :export(name, may_replace))
}

// An export is of the page while one is open, and otherwise of the diagram.
fn App.export_text(self) -> Text {
  if @mode is :reading(page) { return page.lines.join("\n") + "\n" }
  report.export(@board.scene() else panic("the scene is worked out before any job"))
}

// Goes to the node with this name, or else to the next one that has it in its name.
pub fn App.find(edit self, typed: Str) {
  @dialog = none
  (nodes, part) = (@diagram().nodes, unicode.lower(typed))
  matches = words.marked(nodes.map(node => unicode.lower(node.name).contains(part)))
  later = matches.filter(at => @node() is some(current) and at > current)
  found = @diagram().node_named(typed)
    else (later + matches).first()
    else fail Refusal { message: "No name has {typed} in it." }
  (@cursor, @cable) = (nodes[found].spot, none)
}
