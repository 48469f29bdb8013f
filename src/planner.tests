import ./field { Field }

fn station(source_slots: Int) -> Field {
  var it = Field {}
  it.add_source("paris", source_slots)
  it
}

test "relays fill the slots nearest the source, and wait when there are none" {
  var it = station(2)
  for (name, slots) in [("a", 1), ("b", 0), ("c", 0), ("d", 0)] { it.add(name, slots) }
  expect ["a", "b", "c", "d"].map(name => Text(it.parent(name))) == ["paris", "paris", "a", "-"]
  expect it.call("d").again == 2s

  it.volunteers["b"].spare = 199
  for name in ["b", "d"] { it.check_in(name) }
  expect it.parent("d") == "b"
}

test "nobody is put beneath a relay until it says that it has the broadcast" {
  var it = station(1)
  it.volunteers["a"] = field.Volunteer { spare: 500 }
  orders = it.call("a")
  it.add("b", 0)
  expect it.parent("b") == "-"

  it.follow("a", orders)
  for name in ["a", "b"] { it.check_in(name) }
  expect it.parent("b") == "a"
}

test "a route is repeated until it's confirmed" {
  var it = station(2)
  it.volunteers["a"] = field.Volunteer { spare: 0 }
  lost = it.call("a")
  expect it.call("a") == lost and lost.again == 0s

  it.follow("a", lost)
  expect it.deliver("a", Report { ..it.report("a"), from: "elsewhere" }) == lost
  expect it.call("a").again == 5s
}

test "a relay that becomes a source lets go of its parent" {
  var it = station(1)
  it.add("a", 0)
  it.volunteers["a"].is_source = true
  it.check_in("a")
  expect it.parent("a") == "-" and it.call("paris").feed.is_empty()
}
