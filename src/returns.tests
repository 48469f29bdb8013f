// A relay that comes back, after leaving, going silent or restarting.
import ./report { Report }
import ./routes
import ./survey { Survey }
import ./testing/field { Field, Volunteer }
import ./testing/stations { chain, fork, metz_with_a_standby, station }

// Returns a station in which lyon has the source's only slot, and feeds nice and metz. Of those,
// only nice has a slot.
fn lyon_with_two_children() -> Field {
  var it = station(1)
  for (name, slots) in [("lyon", 2), ("nice", 1), ("metz", 0)] { it.add(name, slots) }
  expect it.parents(["lyon", "nice", "metz"]) == "paris lyon lyon"
  it
}

test "a relay that comes back isn't sent to the parent at which another has taken its place" {
  var it = lyon_with_two_children()
  if each(true, false) {
    it.leave("lyon")
  } else {
    it.crash("lyon")
    it.run(20s)
    it.now += 1s
  }

  it.check_in("nice")
  expect it.parent("nice") == "paris"

  orders = it.restart("lyon")
  expect orders.parent?.name != "paris"
  it.follow("lyon", orders)
  for name in ["lyon", "metz"] { it.check_in(name) }
  expect it.parents(["lyon", "nice", "metz"]) == "nice paris lyon"
  expect it.call_for_feed("lyon") == "metz" and it.call_for_feed("paris") == "nice"
}

test "a relay that comes back at once gets its place again, and keeps its children" {
  var it = lyon_with_two_children()
  it.leave("lyon")
  it.follow("lyon", it.restart("lyon"))
  for name in ["lyon", "nice", "metz"] { it.check_in(name) }
  expect it.parents(["lyon", "nice", "metz"]) == "paris lyon lyon"
}

test "a standby that's given to a relay that comes back isn't then put beneath its parent" {
  var it = metz_with_a_standby()
  it.volunteers["brest"] = Volunteer { spare: 0 }
  for host in ["lyon", "nice"] { it.measure("brest", host, :down) }
  it.check_in("brest")
  expect it.parent("brest") == "metz"

  it.leave("metz")
  var orders = it.restart("metz")

  // It's told to let go, then given a parent, and then a standby. It stops at one of those replies.
  confirmed = each(0..3)
  for _ in 0..confirmed {
    it.follow("metz", orders)
    orders = it.call("metz")
  }

  expect (orders.standby?.name == "nice") == (confirmed == 2)
  it.volunteers["brest"].delays.clear()
  for host in ["metz", "lyon"] { it.lose("brest", host) }
  it.lose("nice", "paris")
  for name in ["brest", "nice"] {
    it.check_in(name)
    var above: Text = orders.standby?.name else "-"
    while above != "-" {
      expect orders.parent?.name != above
      above = it.parent(above)
    }
  }
}

test "a relay that comes back keeps its children and its old slot from others while it confirms" {
  var it = fork()
  for name in ["c", "d", "e"] { it.add(name, 0) }
  expect it.parents(["c", "d", "e"]) == "a a b"
  it.leave("a")
  orders = it.restart("a")
  expect it.listing("a").contains("depth=off parent=- standby=- ")
  for name in ["c", "d", "e"] { it.check_in(name) }

  it.follow("a", orders)
  it.check_in("a")
  expect it.parents(["a", "c", "d", "e"]) == "paris a a b"
}

test "a relay that left partway through a move can come back" {
  var it = chain()
  for (name, slots) in [("e", 1), ("d", 0)] { it.add(name, slots) }
  it.volunteers["paris"].spare = 200
  it.check_in("paris")
  expect it.call("b").parent?.name == "paris"
  it.leave("b")

  // The slot that b was moving to is kept for orphans, so it takes one to fill it.
  it.leave("e")
  it.check_in("d")
  expect it.parent("d") == "paris"

  it.follow("b", it.restart("b"))
  for name in ["b", "c"] { it.check_in(name) }
  expect it.parents(["b", "c"]) == "a b" and it.call_for_feed("paris") == "a d"
}

test "a delayed call with route 0 doesn't let a silent relay's parent be put beneath it" {
  var it = chain()
  it.volunteers["b"].is_up = false
  it.run(20s)
  it.now += 1s
  _ = it.deliver("b", Report { ..it.report("b"), route: 0, from: none })

  // b never saw the reply, so it still has the parent a, and feeds c.
  [a, c] = ["a", "c"].filter_map(name => it.state.id_of(name))[..] else panic("both are known")
  trees = Survey(it.state)
  expect routes.barred_for(trees.plan, trees.covered_plan(), a)[c]
}

test "a relay that comes back but never confirms is given up on, and can still come back" {
  var it = lyon_with_two_children()
  it.volunteers["paris"].spare = 0
  it.leave("lyon")
  first = it.call("lyon")
  for _ in 0..4 {
    it.run(5s)
    expect it.call("lyon") == first
  }

  it.now += 1s
  expect it.call("lyon") == first and it.listing("lyon").contains("depth=gone")
  it.check_in("nice")
  expect it.parent("nice") == "-"

  it.volunteers["paris"].spare = 100
  it.check_in("paris")
  it.follow("lyon", first)
  for name in ["lyon", "nice", "metz"] { it.check_in(name) }
  expect it.parents(["lyon", "nice", "metz"]) == "paris lyon lyon"
}

test "a relay that restarts without leaving keeps its route and its children" {
  var it = lyon_with_two_children()
  route = it.volunteers["lyon"].route
  it.crash("lyon")
  orders = it.restart("lyon")
  expect orders.route == route and orders.parent?.name == "paris"
  expect orders.feed.map(peer => peer.name) == ["nice", "metz"]
}

test "the standby that's told again after a restart isn't put beneath the parent before it confirms" {
  var it = metz_with_a_standby()
  it.crash("metz")
  orders = it.restart("metz")
  expect orders.parent?.name == "lyon" and orders.standby?.name == "nice"

  // The only room that nice can reach is at lyon.
  it.volunteers["lyon"].spare = 200
  it.measure("nice", "paris", :down)
  for name in ["lyon", "nice"] { it.check_in(name) }
  expect it.parent("nice") == "-"

  it.follow("metz", orders)
  for name in ["metz", "nice"] { it.check_in(name) }
  expect it.standby("metz") == "-" and it.parent("nice") == "lyon"
}
