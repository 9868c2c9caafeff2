// The networks that a port allows, written as on a switch: "10,20,30-39", "all" or "none".
import cost

// These are the numbers that 802.1Q has for virtual networks.
pub const last_network = 4094
pub type NetworkId = Int where 1 <= it <= last_network

pub data Span { first: NetworkId, last: NetworkId }

// The spans are in order, and no two of them touch, so each set of networks has one spelling.
pub type Allowed { pub readonly spans: List<Span> }

pub fn Allowed.all() -> Allowed { Allowed { spans: [Span { first: 1, last: last_network }] } }

pub fn Allowed.only(network: NetworkId) -> Allowed {
  Allowed { spans: [Span { first: network, last: network }] }
}

spec fn includes(spans: [Span], id: NetworkId) -> Bool {
  any span in spans { span.first <= id <= span.last }
}

pub spec fn lists(allowed: Allowed, id: NetworkId) -> Bool { includes(allowed.spans, id) }

pub fn Allowed.has(self, network: NetworkId) -> Bool {
  claim result == any span in @spans { span.first <= network <= span.last }

  // This is asked for each step of each way after each cut, so a long list mustn't slow it.
  claim cost.steps() <= 20

  @spans.any(span => span.first <= network <= span.last)
}

pub fn Allowed.add(edit self, network: NetworkId) {
  claim every id: NetworkId { lists(self, id) == (id == network or lists(old self, id)) }
  claim if lists(old self, network) { self == old self }

  if not @has(network) {
    @spans = merged(@spans + [Span { first: network, last: network }])
  }
}

pub fn parse_network(text: Str) -> NetworkId? { NetworkId.of(try text.trim().parse_digits(10)) }

fn parse_span(text: Str) -> Span? {
  (start, end) = text.cut('-')
  first = try parse_network(start)
  last = try parse_network(end else start)
  if first <= last { Span { first, last } } else { none }
}

fn merged(spans: [Span]) -> List<Span> {
  claim every id: NetworkId { includes(result, id) == includes(spans, id) }

  var joined = List<Span>()
  spec sorted = spans.sorted_by(span => span.first)
  spec var done = 0
  for span in spans.sorted_by(span => span.first) {
    invariant every id: NetworkId { includes(joined, id) == includes(sorted[..done], id) }
    invariant if joined.last() is some(previous) {
      done > 0 and previous.first <= sorted[done - 1].first
    }

    spec done += 1
    if joined.last() is some(previous) and span.first <= previous.last + 1 {
      joined[joined.size - 1].last = max(previous.last, span.last)
    } else {
      joined.push(span)
    }
  }

  joined
}

pub Allowed is Shown {
  fn text(self) -> Text {
    if @spans.is_empty() { return "none" }
    if self == Allowed.all() { return "all" }
    @spans.map(span => span.text()).join(",")
  }
}

fn Span.text(self) -> Text {
  if @first == @last { "{@first}" } else { "{@first}-{@last}" }
}

pub Allowed is FromText {
  misfit = "must be all, none, or networks from 1 to 4094 such as 10,20,30-39"

  fn read(text: Str) -> Allowed? {
    word = text.trim().lower_ascii()
    if word == "all" { return Allowed.all() }
    if word == "none" { return Allowed { spans: [] } }

    var spans = List<Span>()
    for part in word.split(',') { spans.push(try parse_span(part)) }
    Allowed { spans: merged(spans) }
  }
}
