// The networks that a port allows, written as on a switch: "10,20,30-39", "all" or "none".
import bitset { BitSet }

// These are the numbers that 802.1Q has for virtual networks.
pub const last_network = 4094
pub type NetworkId = Int where 1 <= it <= last_network

// `listed` is none for all networks, which is common, and so needs no bits to be looked up. It's
// frozen so that the copies of a diagram, as for undo, share it.
pub type Allowed { listed: Frozen<BitSet>? }
pub Allowed is Equal

data Span { first: NetworkId, last: NetworkId }

fn Allowed.new(take networks: BitSet) -> Allowed {
  claim every id: NetworkId { lists(result, id) == networks.has(id) }

  for id in reverse 1..=last_network {
    if not networks.has(id) { return Allowed { listed: Frozen.of(networks) } }
  }

  Allowed.all()
}

pub fn Allowed.all() -> Allowed { Allowed { listed: none } }

pub fn Allowed.only(network: NetworkId) -> Allowed { Allowed.new(BitSet.of([network])) }

pub spec fn lists(allowed: Allowed, id: NetworkId) -> Bool {
  if allowed.listed is some(networks) { networks.has(id) }
}

// This is asked for each step of each way after each cut, so a long list mustn't slow it.
pub fn Allowed.has(self, network: NetworkId) -> Bool {
  claim result == lists(self, network)

  networks = @listed else return true
  networks.has(network)
}

pub fn Allowed.add(edit self, network: NetworkId) {
  claim every id: NetworkId { lists(self, id) == (id == network or lists(old self, id)) }
  claim if lists(old self, network) { self == old self }

  listed = @listed else return
  var networks = copy listed.value
  if networks.add(network) { self = Allowed.new(networks) }
}

pub fn parse_network(text: Str) -> NetworkId? { NetworkId.of(try text.trim().parse_digits(10)) }

fn parse_span(text: Str) -> Span? {
  (start, end) = text.cut('-')
  first = try parse_network(start)
  last = try parse_network(end else start)
  if first <= last { Span { first, last } } else { none }
}

// The spans are in order, and no two of them touch, so each set of networks has one spelling.
fn spans_of(networks: BitSet) -> List<Span> {
  gaps = networks.complement(last_network + 2)
  var spans = List<Span>(), end = 0
  while networks.first_from(end) is some(first) {
    end = gaps.first_from(first) else panic("there's a gap after the last network")
    spans.push(Span { first: NetworkId(first), last: NetworkId(end - 1) })
  }

  spans
}

pub Allowed is Shown {
  fn text(self) -> Text {
    networks = @listed else return "all"
    if networks.is_empty() { return "none" }
    spans_of(networks.value).map(span => span.text()).join(",")
  }
}

fn Span.text(self) -> Text {
  if @first == @last { "{@first}" } else { "{@first}-{@last}" }
}

pub Allowed is FromText {
  misfit = "must be all, none, or networks from 1 to 4094 such as 10,20,30-39"

  fn read(text: Str) -> Allowed? {
    word = text.trim().lower_ascii()
    if word == "all" { return Allowed.all() }
    if word == "none" { return Allowed.new(BitSet.new()) }

    var networks = BitSet.new()
    for part in word.split(',') {
      span = try parse_span(part)
      _ = networks.add_range(span.first, span.last + 1)
    }

    Allowed.new(networks)
  }
}
