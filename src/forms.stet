// The forms in which things are named and labeled: what each asks, and what its answers change.
import unicode
import ./diagram { Diagram, Name, Node, Priority, Refusal, Spot, default_priority, max_priority }

// A field that's left blank stands for its default.
pub data Field { title: Text, value: Text = "", default: Text = "" }

// `at` is what's being edited, or none for something new.
pub type Subject = | node(at: Size?, is_switch: Bool, spot: Spot)

pub data Form { subject: Subject, title: Text, fields: List<Field>, hint: Text, problem: Text = "" }

fn Field.answer(self) -> Str {
  typed = unicode.trim(@value)
  if typed.is_empty() { @default } else { typed }
}

fn Field.refusal(self, rule: Str) -> Refusal { Refusal { message: "{@title} {rule}." } }

fn Field.number(self, low: Int, high: Int) -> Int {
  claim if succeeds { low <= result <= high }

  if @answer().to_int() is some(number) and low <= number <= high { return number }
  fail @refusal("must be a number from {low} to {high}")
}

fn unused_name(diagram: Diagram, kind: Str) -> Text {
  var number = 1
  while diagram.node_named("{kind}-{number}") is not none { number += 1 }
  "{kind}-{number}"
}

const priority_hint = "The lowest priority is the root. In a tie, the first name wins."

pub fn new_node(diagram: Diagram, is_switch: Bool, spot: Spot) -> Form {
  kind = if is_switch { "switch" } else { "device" }
  var fields: List<Field> = [Field { title: "Name", default: unused_name(diagram, kind) }]
  if is_switch {
    fields.push(Field { title: "Priority", default: "{default_priority}" })
  }

  Form {
    subject: :node(none, is_switch, spot),
    title: "New {kind}",
    fields,
    hint: if is_switch { priority_hint } else { "" },
  }
}

pub fn edit_node(diagram: Diagram, at: Size) -> Form {
  node = diagram.nodes[at]
  var form = new_node(diagram, node.is_switch(), node.spot)
  form.subject = :node(at, node.is_switch(), node.spot)
  form.title = "Edit {node.name}"
  form.fields[0] = Field { title: "Name", value: node.name, default: node.name }
  if node.role is :switch(priority) { form.fields[1].value = "{priority}" }
  form
}

fn read_node(fields: [Field], is_switch: Bool, spot: Spot) -> Node {
  name =
    Name.of(Text(fields[0].answer())) else fail fields[0].refusal("can't have control characters")
  if not is_switch { return Node { name, role: :device, spot } }

  priority = Priority(fields[1].number(0, max_priority))
  Node { name, role: :switch(priority), spot }
}

pub fn Form.apply(self, edit diagram: Diagram) {
  match @subject {
    :node(at, is_switch, spot) => diagram.put_node(at, read_node(@fields, is_switch, spot))
  }
}
