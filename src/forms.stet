// The forms in which things are named and labeled: what each asks, and what its answers change.
import unicode
import extra/tui { Editor }
import ./allowed { Allowed, NetworkId, last_network }
import ./diagram {
  Cable, Diagram, End, Label, Name, Network, Node, PortNumber, Priority, Refusal, Speed, Spot,
  default_priority, last_port, max_priority,
}

// A field that's left blank stands for its default.
pub data Field { title: Text, value: Editor = Editor.new([]), default: Text = "" }

// Returns a value that starts as this text, with the cursor at its end.
pub fn filled(text: Str) -> Editor { Editor.with_text(text, []) }

// `at` is what's being edited, or none for something new.
pub type Subject =
  | node(at: Size?, is_switch: Bool, spot: Spot)
  | cable(at: Size?, a: Size, b: Size)
  | network(at: Size?)

pub data Form { subject: Subject, title: Text, fields: List<Field>, hint: Text, problem: Text = "" }

fn Field.answer(self) -> Text {
  text = @value.text()
  typed = unicode.trim(text)
  if typed.is_empty() { @default } else { typed }
}

fn Field.refusal(self, rule: Str) -> Refusal { Refusal { message: "{@title} {rule}." } }

fn Field.number(self, low: Int, high: Int) -> Int {
  claim if succeeds { low <= result <= high }

  if @answer().to_int() is some(number) and low <= number <= high { return number }
  fail @refusal("must be a number from {low} to {high}")
}

fn Field.label(self) -> Label {
  Label.of(@answer()) else fail @refusal("can't have control characters")
}

fn Field.allowed(self) -> Allowed {
  Allowed.read(@answer())
    else fail @refusal("takes all, none, or a list such as 10,20,30-39 of networks from 1 to 4094")
}

fn unused_name(diagram: Diagram, kind: Str) -> Text {
  var number = 1
  while diagram.node_named("{kind}-{number}") is not none { number += 1 }
  "{kind}-{number}"
}

const priority_hint = "The lowest priority is the root. In a tie, the first name wins."

pub fn new_node(diagram: Diagram, is_switch: Bool, spot: Spot) -> Form {
  kind = if is_switch { "switch" } else { "device" }
  var fields: List<Field> = [Field { title: "Name", default: unused_name(diagram, kind) }]
  if is_switch {
    fields.push(Field { title: "Priority", default: "{default_priority}" })
  }

  Form {
    subject: :node(none, is_switch, spot),
    title: "New {kind}",
    fields,
    hint: if is_switch { priority_hint } else { "" },
  }
}

pub fn edit_node(diagram: Diagram, at: Size) -> Form {
  node = diagram.nodes[at]
  var form = new_node(diagram, node.is_switch(), node.spot)
  form.subject = :node(at, node.is_switch(), node.spot)
  form.title = "Edit {node.name}"
  form.fields[0] = Field { title: "Name", value: filled(node.name), default: node.name }
  if node.role is :switch(priority) { form.fields[1].value = filled("{priority}") }
  form
}

fn read_node(fields: [Field], is_switch: Bool, spot: Spot) -> Node {
  name = Name.of(fields[0].answer()) else fail fields[0].refusal("can't have control characters")
  if not is_switch { return Node { name, role: :device, spot } }

  priority = Priority(fields[1].number(0, max_priority))
  Node { name, role: :switch(priority), spot }
}

const same = "the same"

fn free_port(diagram: Diagram, node: Size) -> Int {
  var number = 1
  for cable in diagram.cables_at(node) {
    if diagram.cables[cable].near_end(node).number == number { number += 1 }
  }

  number
}

fn speed_list() -> Text { Speed.all.map(speed => speed.label).join(", ") }

// A trunk starts out allowing everything, as on a real switch, and a device gets the lit network.
pub fn new_cable(diagram: Diagram, a: Size, b: Size, lit: NetworkId?) -> Form {
  (a_name, b_name) = (diagram.nodes[a].name, diagram.nodes[b].name)
  is_trunk = diagram.nodes[a].is_switch() and diagram.nodes[b].is_switch()
  allows = if lit is some(id) and not is_trunk { Allowed.only(id) } else { Allowed.all() }
  Form {
    subject: :cable(none, a, b),
    title: "Cable from {a_name} to {b_name}",
    fields: [
      Field { title: "Networks at {a_name}", default: "{allows}" },
      Field { title: "Networks at {b_name}", default: same },
      Field { title: "Speed", default: Speed.gigabit_1.label },
      Field { title: "Port at {a_name}", default: "{free_port(diagram, a)}" },
      Field { title: "Label at {a_name}" },
      Field { title: "Port at {b_name}", default: "{free_port(diagram, b)}" },
      Field { title: "Label at {b_name}" },
    ],
    hint: "Networks: all, none, or a list such as 10,20,30-39.\nSpeeds: {speed_list()}.",
  }
}

pub fn edit_cable(diagram: Diagram, at: Size) -> Form {
  Cable { a, b, speed, .. } = diagram.cables[at]
  var form = new_cable(diagram, a.node, b.node, none)
  form.subject = :cable(at, a.node, b.node)
  values: List<Text> = [
    "{a.allows}",
    "{b.allows}",
    speed.label,
    "{a.number}",
    a.label,
    "{b.number}",
    b.label,
  ]
  for index, value in values { form.fields[index].value = filled(value) }

  // Clearing a port's list mustn't open it to every network.
  form.fields[0].default = "{a.allows}"
  form
}

fn read_cable(fields: [Field], a: Size, b: Size, is_cut: Bool, is_locked: Bool) -> Cable {
  [a_allows, b_allows, speed, a_port, a_label, b_port, b_label] =
    fields else panic("a cable has seven fields")
  Cable {
    a: read_end(a, a_allows, a_port, a_label),
    b: read_end(b, if b_allows.answer() == same { a_allows } else { b_allows }, b_port, b_label),
    speed: Speed.all.first_where(each => each.label == speed.answer().upper_ascii())
      else fail speed.refusal("must be one of {speed_list()}"),
    is_cut,
    is_locked,
  }
}

fn read_end(node: Size, allows: Field, number: Field, label: Field) -> End {
  End {
    node,
    allows: allows.allowed(),
    number: PortNumber(number.number(1, last_port)),
    label: label.label(),
  }
}

pub fn new_network(source: Node) -> Form {
  Form {
    subject: :network(none),
    title: "New network",
    fields: [
      Field { title: "Number" },
      Field { title: "Name" },
      Field { title: "Source", default: source.name },
    ],
    hint: "Its reach is measured from the source, such as its gateway.",
  }
}

pub fn edit_network(diagram: Diagram, at: Size) -> Form {
  network = diagram.networks[at]
  var form = new_network(diagram.nodes[network.source])
  (form.subject, form.title) = (:network(at), "Edit network {network.id}")
  (form.fields[0].value, form.fields[1].value) = (filled("{network.id}"), filled(network.name))
  form
}

// Returns the network that a form is about, if it's about one.
pub fn Form.network_id(self) -> NetworkId? {
  if @subject is :network(_) { NetworkId.of(try @fields[0].answer().to_int()) } else { none }
}

fn read_network(fields: [Field], diagram: Diagram) -> Network {
  Network {
    id: NetworkId(fields[0].number(1, last_network)),
    name: fields[1].label(),
    source: diagram.node_named(fields[2].answer())
      else fail fields[2].refusal("must be the name of a switch or a device"),
  }
}

pub fn Form.apply(self, edit diagram: Diagram) {
  match @subject {
    :node(at, is_switch, spot) => diagram.put_node(at, read_node(@fields, is_switch, spot))
    :cable(at, a, b) => {
      is_cut = at is some(index) and diagram.cables[index].is_cut
      is_locked = at is some(index) and diagram.cables[index].is_locked
      diagram.put_cable(at, read_cable(@fields, a, b, is_cut, is_locked))
    }
    :network(at) => diagram.put_network(at, read_network(@fields, diagram))
  }
}
