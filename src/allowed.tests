fn respelled(text: Str) -> Text? { Allowed.read(text).map(allowed => "{allowed}") }

test "a list is sorted and merged" {
  expect respelled(" 30 - 39, 10,20, 35-41 ,42,10") == "10,20,30-42"
  expect respelled("1-100,5-6") == "1-100"
  expect respelled("2-4094,1") == "all"
  expect respelled("ALL") == "all" and respelled("none") == "none"
}

test "a list with a mistake is refused whole" {
  text = each("", "0", "4095", "10,", "10 20", "20-10", "10-", "-10", "1-2-3", "all,10", "+5", "x")
  expect Allowed.read(text) is none
  expect Allowed.read("99999999999999999999999") is none
}

test "a port allows just what was typed" (pairs: List<(NetworkId, NetworkId)>, other: NetworkId) {
  ranges = pairs.map(((a, b)) => (min(a, b), max(a, b)))
  typed: Text = if ranges.is_empty() { "none" } else { ranges.map(((a, b)) => "{a}-{b}").join(",") }
  allowed = Allowed.read(typed) else panic("that's a valid list")
  for near in ranges.flat_map(((a, b)) => [a - 1, Int(a), Int(b), b + 1]) + [Int(other)] {
    network = NetworkId.of(near) else continue
    expect allowed.has(network) == ranges.any(((a, b)) => a <= network <= b)
  }

  expect Allowed.read("{allowed}") == allowed
}

test "a network that's added joins the spans beside it" {
  (before, network, after) = each(
    ("none", 20, "20"),
    ("10,30", 20, "10,20,30"),
    ("10-19,21", 20, "10-21"),
    ("10-30", 20, "10-30"),
    ("1-4093", 4094, "all"),
  )
  var allowed = Allowed.read(before) else panic("that's a valid list")
  allowed.add(NetworkId(network))
  expect "{allowed}" == after
}

test "a list is the same however it was put together" (ids: List<NetworkId>) {
  if ids.is_empty() { return }
  var added = Allowed.only(ids[0])
  for id in ids { added.add(id) }
  for order in [copy ids, ids.sorted(), ids.sorted().reversed()] {
    expect Allowed.read(order.map(id => "{id}").join(",")) == added
  }
}
