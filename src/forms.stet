// The forms in which things are named and labeled: what each asks, and what its answers change.
import unicode
import extra/tui { Editor }
import ./allowed { Allowed, NetworkId, last_network }
import ./diagram {
  Cable, Diagram, End, Label, Name, Network, Node, PortNumber, Priority, Refusal, Speed, Spot,
  default_priority, last_port, max_priority,
}

// One of a cable's two ends.
pub type Side = a | b

// What a field asks for. No form asks for the same thing twice.
pub type Topic = name | priority | number | source | speed | allows(Side) | port(Side) | label(Side)

// A field that's left blank stands for its default.
pub data Field { topic: Topic, title: Text, value: Editor = Editor.new([]), default: Text = "" }

// Returns a value that starts as this text, with the cursor at its end.
pub fn filled(text: Str) -> Editor { Editor.with_text(text, []) }

// `at` is what's being edited, or none for something new.
pub type Subject =
  | node(at: Size?, is_switch: Bool, spot: Spot)
  | cable(at: Size?, a: Size, b: Size)
  | network(at: Size?)

pub data Form { subject: Subject, title: Text, fields: List<Field>, hint: Text, problem: Text = "" }

fn Form.field(self, topic: Topic) -> edit Field {
  @fields[@fields.find_where(field => field.topic == topic) else panic("the form asks for that")]
}

fn Form.fill(edit self, topic: Topic, text: Str) { @field(topic).value = filled(text) }

fn Field.answer(self) -> Text {
  text = @value.text()
  typed = unicode.trim(text)
  if typed.is_empty() { @default } else { typed }
}

fn Field.refusal(self, rule: Str) -> Refusal { Refusal { message: "{@title} {rule}." } }

fn Field.number(self, low: Int, high: Int) -> Int {
  claim if succeeds { low <= result <= high }

  if @answer().to_int() is some(number) and low <= number <= high { return number }
  fail @refusal("must be a number from {low} to {high}")
}

fn Field.label(self) -> Label {
  Label.of(@answer()) else fail @refusal("can't have control characters")
}

fn Field.allowed(self) -> Allowed {
  Allowed.read(@answer())
    else fail @refusal("takes all, none, or a list such as 10,20,30-39 of networks from 1 to 4094")
}

fn speed_list() -> Text { Speed.all.map(speed => speed.label).join(", ") }

fn Field.speed(self) -> Speed {
  Speed.all.first_where(speed => speed.label == @answer().upper_ascii())
    else fail @refusal("must be one of {speed_list()}")
}

fn unused_name(diagram: Diagram, kind: Str) -> Text {
  var number = 1
  while diagram.node_named("{kind}-{number}") is not none { number += 1 }
  "{kind}-{number}"
}

const priority_hint = "The lowest priority is the root. In a tie, the first name wins."

pub fn new_node(diagram: Diagram, is_switch: Bool, spot: Spot) -> Form {
  kind = if is_switch { "switch" } else { "device" }
  var fields: List<Field> = [
    Field { topic: :name, title: "Name", default: unused_name(diagram, kind) },
  ]
  if is_switch {
    fields.push(Field { topic: :priority, title: "Priority", default: "{default_priority}" })
  }

  Form {
    subject: :node(none, is_switch, spot),
    title: "New {kind}",
    fields,
    hint: if is_switch { priority_hint } else { "" },
  }
}

pub fn edit_node(diagram: Diagram, at: Size) -> Form {
  node = diagram.nodes[at]
  var form = new_node(diagram, node.is_switch(), node.spot)
  form.subject = :node(at, node.is_switch(), node.spot)
  form.title = "Edit {node.name}"
  form.fill(:name, node.name)
  form.field(:name).default = node.name
  if node.role is :switch(priority) { form.fill(:priority, "{priority}") }
  form
}

fn Form.read_node(self, is_switch: Bool, spot: Spot) -> Node {
  name =
    Name.of(@field(:name).answer()) else fail @field(:name).refusal("can't have control characters")
  if not is_switch { return Node { name, role: :device, spot } }

  priority = Priority(@field(:priority).number(0, max_priority))
  Node { name, role: :switch(priority), spot }
}

const same = "the same"

fn free_port(diagram: Diagram, node: Size) -> Int {
  var number = 1
  for cable in diagram.cables_at(node) {
    if diagram.cables[cable].near_end(node).number == number { number += 1 }
  }

  number
}

// A trunk starts out allowing everything, as on a real switch, and a device gets the lit network.
pub fn new_cable(diagram: Diagram, a: Size, b: Size, lit: NetworkId?) -> Form {
  (a_name, b_name) = (diagram.nodes[a].name, diagram.nodes[b].name)
  is_trunk = diagram.nodes[a].is_switch() and diagram.nodes[b].is_switch()
  allows = if lit is some(id) and not is_trunk { Allowed.only(id) } else { Allowed.all() }
  Form {
    subject: :cable(none, a, b),
    title: "Cable from {a_name} to {b_name}",
    fields: [
      Field { topic: :allows(:a), title: "Networks at {a_name}", default: "{allows}" },
      Field { topic: :allows(:b), title: "Networks at {b_name}", default: same },
      Field { topic: :speed, title: "Speed", default: Speed.gigabit_1.label },
      Field { topic: :port(:a), title: "Port at {a_name}", default: "{free_port(diagram, a)}" },
      Field { topic: :label(:a), title: "Label at {a_name}" },
      Field { topic: :port(:b), title: "Port at {b_name}", default: "{free_port(diagram, b)}" },
      Field { topic: :label(:b), title: "Label at {b_name}" },
    ],
    hint: "Networks: all, none, or a list such as 10,20,30-39.\nSpeeds: {speed_list()}.",
  }
}

pub fn edit_cable(diagram: Diagram, at: Size) -> Form {
  Cable { a, b, speed, .. } = diagram.cables[at]
  var form = new_cable(diagram, a.node, b.node, none)
  form.subject = :cable(at, a.node, b.node)
  form.fill_end(:a, a)
  form.fill_end(:b, b)
  form.fill(:speed, speed.label)

  // Clearing a port's list mustn't open it to every network.
  form.field(:allows(:a)).default = "{a.allows}"
  form
}

fn Form.fill_end(edit self, side: Side, end: End) {
  @fill(:allows(side), "{end.allows}")
  @fill(:port(side), "{end.number}")
  @fill(:label(side), end.label)
}

// A cable that's being edited keeps all that the form doesn't ask about, such as a cut or a lock.
fn Form.read_cable(self, edited: Cable?, a_node: Size, b_node: Size) -> Cable {
  a = @read_end(:a, a_node)
  b = @read_end(:b, b_node)
  speed = @field(:speed).speed()
  if edited is some(cable) { Cable { ..cable, a, b, speed } } else { Cable { a, b, speed } }
}

fn Form.read_end(self, side: Side, node: Size) -> End {
  is_same = side is :b and @field(:allows(:b)).answer() == same
  End {
    node,
    allows: @field(:allows(if is_same { :a } else { side })).allowed(),
    number: PortNumber(@field(:port(side)).number(1, last_port)),
    label: @field(:label(side)).label(),
  }
}

pub fn new_network(source: Node) -> Form {
  Form {
    subject: :network(none),
    title: "New network",
    fields: [
      Field { topic: :number, title: "Number" },
      Field { topic: :name, title: "Name" },
      Field { topic: :source, title: "Source", default: source.name },
    ],
    hint: "Its reach is measured from the source, such as its gateway.",
  }
}

pub fn edit_network(diagram: Diagram, at: Size) -> Form {
  network = diagram.networks[at]
  var form = new_network(diagram.nodes[network.source])
  (form.subject, form.title) = (:network(at), "Edit network {network.id}")
  form.fill(:number, "{network.id}")
  form.fill(:name, network.name)
  form
}

// Returns the network that a form is about, if it's about one.
pub fn Form.network_id(self) -> NetworkId? {
  if @subject is :network(_) { NetworkId.of(try @field(:number).answer().to_int()) } else { none }
}

fn Form.read_network(self, diagram: Diagram) -> Network {
  Network {
    id: NetworkId(@field(:number).number(1, last_network)),
    name: @field(:name).label(),
    source: diagram.node_named(@field(:source).answer())
      else fail @field(:source).refusal("must be the name of a switch or a device"),
  }
}

pub fn Form.apply(self, edit diagram: Diagram) {
  match @subject {
    :node(at, is_switch, spot) => diagram.put_node(at, @read_node(is_switch, spot))
    :cable(at, a, b) => {
      edited = at.map(index => copy diagram.cables[index])
      diagram.put_cable(at, @read_cable(edited, a, b))
    }
    :network(at) => diagram.put_network(at, @read_network(diagram))
  }
}
