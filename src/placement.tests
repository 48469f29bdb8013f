import ./testing/field { Field, Volunteer }
import ./testing/stations { chain, fork, station }

// ## Delays and free slots

test "of two parents that are equally near the source, a newcomer gets the quicker" {
  var it = fork()
  it.volunteers["c"] = Volunteer { spare: 0 }
  it.measure("c", "b", :ms(30))
  it.check_in("c")
  expect it.parent("c") == "b"
}

test "a relay moves for a much shorter delay, but not for jitter" {
  var it = fork()
  it.add("c", 0)
  it.measure("c", "a", :ms(100))
  it.measure("c", "b", :ms(41))
  it.run(10s)
  expect it.parent("c") == "a"

  it.measure("c", "b", :ms(40))
  it.run(10s)
  expect it.parent("c") == "b"
}

test "a relay leaves a parent that it reports as down, and isn't sent back" {
  var it = fork()
  it.add("c", 0)
  it.measure("c", "a", :down)
  it.run(5s)
  expect it.parent("c") == "b"

  it.measure("c", "b", :down)
  it.run(5s)
  expect it.parent("c") == "-"
}

test "a relay moves up to a free slot, and holds its old one until it confirms" {
  var it = chain()
  it.volunteers["paris"].spare = 200
  it.check_in("paris")
  expect it.next_route("c") == "paris -" and it.call("b").feed.size == 1

  it.check_in("c")
  expect it.call("b").feed.is_empty()
}

test "a departed relay's slot goes to its child, whoever calls first" {
  var it = station(2)
  for name in ["a", "b", "c", "d"] { it.add(name, 1) }
  expect it.parents(["c", "d"]) == "a b"
  it.leave("a")
  for name in ["d", "c"] { it.check_in(name) }
  expect it.parents(["c", "d"]) == "paris b"
}

test "a departed relay's slot goes to its child, though a relay that was waiting calls first" {
  var it = station(1)
  it.add("a", 1)
  it.add("b", 0, listeners: 19)
  it.add("w", 0)
  expect it.parents(["a", "b", "w"]) == "paris a -"
  it.leave("a")
  for name in ["w", "b"] { it.check_in(name) }
  expect it.parents(["b", "w"]) == "paris -"
}

test "only the one slot is kept for a departed relay's children" {
  var it = chain()
  it.volunteers["paris"].spare = 200
  it.check_in("paris")
  it.leave("a")
  for name in ["v", "w"] { it.add(name, 0) }
  it.check_in("b")
  expect it.parents(["v", "w", "b"]) == "paris - paris"
}

// ## Standbys

test "a standby is on another branch, and the source's own children have none" {
  var it = fork()
  it.add("c", 5)
  expect it.parent("c") == "a" and it.standby("c") == "b"
  expect it.call("b").feed.size == 1

  it.run(10s)
  expect it.standby("a") == "-" and it.standby("b") == "-"
}

test "a second source is the standby of the first one's children" {
  var it = chain()
  it.add_source("lille", 1)
  it.check_in("a")
  expect it.standby("a") == "lille"
}

// Returns a station in which d is beneath c, and c and e are beneath a.
fn lopsided() -> Field {
  var it = station(2)
  for (name, slots) in [("a", 2), ("b", 0), ("c", 1), ("e", 1), ("d", 0)] { it.add(name, slots) }
  expect it.parents(["c", "e", "d"]) == "a a c"
  it
}

test "a standby on the same branch is replaced when a separate one has room" {
  var it = lopsided()
  expect it.standby("d") == "e"

  it.volunteers["b"].spare = 100
  it.check_in("b")
  it.add("f", 1)
  it.check_in("d")
  expect it.parent("f") == "b" and it.standby("d") == "f"
}

test "a relay that has switched to its standby is given that as its parent" {
  var it = lopsided()
  it.volunteers["d"].from = "e"
  it.check_in("d")
  expect it.parent("d") == "e" and it.standby("d") == "-"

  it.run(5s)
  expect it.parent("d") == "e" and it.standby("d") == "c"
}

test "nobody is sent to a parent that a child has just given up on, until it calls again" {
  var it = lopsided()
  it.measure("d", "c", :ms(5))
  it.measure("d", "e", :ms(90))
  it.crash("c")
  it.volunteers["d"].from = "e"
  it.check_in("d")
  it.add("f", 0)
  expect it.parents(["d", "f"]) == "e -"
}

test "a relay that's on the air isn't moved up to a server whose child has just found it down" {
  var it = station(2)
  for name in ["a", "b"] { it.add(name, 1) }
  for (name, slots) in [("c", 0), ("d", 1), ("e", 0)] { it.add(name, slots) }
  expect it.parents(["c", "d", "e"]) == "a b d"

  it.crash("a")
  it.lose("c", "a")
  for name in ["c", "e"] { it.check_in(name) }
  expect it.parent("e") == "d" and it.has_audio("e")
}

test "an orphan goes to its standby first" {
  var it = lopsided()
  it.leave("c")
  expect it.call("d").parent?.name == "e"
}

test "a standby that leaves, is down or is off the air is withdrawn" {
  var it = lopsided()
  match each(0..3) {
    0 => it.leave("e")
    1 => it.measure("d", "e", :down)
    else => {
      it.volunteers["e"].from = none
      it.check_in("e")
    }
  }

  orders = it.call("d")
  expect orders.parent?.name == "c" and orders.standby is none
}

test "a relay that has no parent takes a standby's slot" {
  var it = station(2)
  for (name, slots) in [("a", 2), ("b", 3), ("c", 0), ("d", 0), ("e", 0), ("f", 0)] {
    it.add(name, slots)
  }

  expect it.standby("c") == "b"
  it.add("g", 0)
  it.run(5s)
  expect it.parents(["c", "d", "e", "f", "g"]) == "a a b b b" and it.standby("c") == "-"
}

test "standbys don't make a tree of weak relays deeper" {
  var it = station(2)
  for n in 0..30 { it.add("r{n}", 2) }
  it.run(10s)
  trees = Survey(it.state)
  expect trees.on_air.size == 31 and trees.on_air.all(id => trees.depth(id) <= 4)
}

// ## When there aren't enough slots

test "a server whose bandwidth falls drops standbys first, and then its smallest audience" {
  var it = station(2)
  for (name, slots) in [("a", 3), ("b", 1)] { it.add(name, slots) }
  it.add("c", 0, listeners: 30)
  it.add("d", 1, listeners: 1)
  it.measure("d", "b", :down)
  it.volunteers["e"] = Volunteer { spare: 0, listeners: 500 }
  it.measure("e", "b", :ms(1))
  it.check_in("e")
  expect it.parents(["c", "d", "e"]) == "a a b" and it.standby("e") == "a"

  it.volunteers["a"].spare = 200
  expect it.call_for_feed("a") == "c d"

  it.add("f", 0, listeners: 40)
  expect it.parent("f") == "d"
  it.volunteers["a"].spare = 100
  expect it.call_for_feed("a") == "d"

  orders = it.call("c")
  expect orders.parent is none and orders.standby is none
}

test "a full tree lets in a relay that can feed the one that it replaces" {
  var it = station(2)
  it.add("a", 0, listeners: 20)
  it.add("b", 0, listeners: 10)
  it.add("c", 1, listeners: 0)
  it.run(5s)
  expect it.parents(["a", "b", "c"]) == "paris c paris"
}

test "a full tree gives a slot to a relay with over twice the listeners" {
  var it = station(1)
  it.add("a", 0, listeners: 10)
  it.add("b", 0, listeners: 20)
  expect it.parents(["a", "b"]) == "paris -"

  it.volunteers["b"].listeners = 21
  it.run(10s)
  expect it.parents(["a", "b"]) == "- paris"
}
