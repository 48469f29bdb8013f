// Who may be sent to a server that has given notice. handovers.tests has where its children go.
import ./planner
import ./testing/field { Volunteer }
import ./testing/stations {
  chain, late_arrival, metz_with_a_standby, nice_is_told_to_move, station, the_three,
  the_three_and_brest,
}

test "notice is recorded by the calls that record an address, and by no others" {
  var it = station(1)
  it.volunteers["lyon"] = Volunteer { spare: 0, is_leaving: true }
  orders = it.call("lyon")
  it.volunteers["lyon"].is_leaving = false
  expect it.call("lyon") == orders and it.listing("lyon").ends_with(" listeners=10 leaving=yes")

  it.follow("lyon", orders)
  it.check_in("lyon")
  expect it.listing("lyon").ends_with(" listeners=10")

  it.volunteers["lyon"].networks = ["ovh"]
  it.give_notice("lyon")
  expect it.listing("lyon").ends_with(" networks=ovh leaving=yes")
}

test "notice is recorded by a call that has a move called off" {
  (start, move) = nice_is_told_to_move()
  var it = start
  it.stay("nice", move)
  it.volunteers["nice"].is_leaving = true
  expect it.call("nice").parent?.name == "lyon" and it.listing("nice").ends_with(" leaving=yes")
}

test "a leaving server is given to nobody new, until it says that it's staying" {
  var it = the_three()
  it.give_notice("lyon")
  it.enlist("brest", ["lyon", "nice", "metz"])
  it.check_in("brest")
  expect it.parent("brest") == "nice" and it.standby("brest") == "metz"

  it.volunteers["lyon"].is_leaving = false
  it.check_in("lyon")
  expect it.listing("lyon").ends_with(" listeners=10") and it.keeps_its_route("brest")

  it.volunteers["caen"] = Volunteer { spare: 0, delays: it.volunteers["brest"].delays }
  expect it.next_route("caen") == "lyon -"
}

test "a leaving standby is replaced, or else withdrawn" {
  var it = the_three_and_brest()
  it.give_notice("nice")
  expect it.next_route("brest") == "lyon metz" and it.call_for_feed("nice") == "brest"
  it.check_in("brest")
  expect it.call_for_feed("nice") == ""

  it.give_notice("metz")
  expect it.next_route("brest") == "lyon -"
}

test "a leaving standby whose bandwidth dipped doesn't feed the relay again" {
  var it = metz_with_a_standby()
  for spare in [0, 100] {
    it.volunteers["nice"].spare = spare
    it.give_notice("nice")
  }

  expect it.next_route("metz") == "lyon -" and it.call_for_feed("nice") == ""
}

test "nobody moves up to a leaving server, but it moves up itself" {
  var it = chain()
  it.volunteers["paris"].spare = 200
  it.check_in("paris")
  (leaver, parent) = each(("paris", "b"), ("c", "paris"))
  it.give_notice(leaver)
  it.check_in("c")
  expect it.parent("c") == parent
}

test "an orphan only goes to a leaving server if no other has room, and then to its standby" {
  var it = the_three_and_brest()
  it.measure("brest", "metz", :ms(15))
  it.give_notice("nice")
  is_metz_leaving = each(false, true)
  if is_metz_leaving { it.give_notice("metz") }
  it.leave("lyon")
  it.measure("brest", "paris", :down)
  expect it.next_route("brest") == if is_metz_leaving { "nice -" } else { "metz -" }
}

test "a leaving server's free slot is room for an orphan, but not for a newcomer" {
  var it = station(2)
  for name in ["lyon", "nice"] { it.put(name, 1, "paris") }
  it.put("brest", 0, "lyon")
  it.give_notice("nice")
  it.add("caen", 0)
  it.leave("lyon")
  it.reach_only("brest", ["nice"])
  expect it.next_route("brest") == "nice -" and it.parent("caen") == "-"
}

test "a leaving server's slots are room for the children of one that crashes, but not for a newcomer" {
  var it = station(2)
  for (name, slots) in [("lyon", 3), ("nice", 2)] { it.put(name, slots, "paris") }
  for name in ["brest", "caen"] { it.put(name, 0, "nice") }
  it.forget_delays()
  it.give_notice("lyon")
  it.crash("nice")
  for name in ["brest", "caen"] {
    it.lose(name, "nice")
    expect it.next_route(name) == "lyon -"
  }

  it.enlist("dijon", [])
  for _ in 0..2 { expect it.next_route("dijon") == "- -" }
}

test "a relay may use a leaving server however long it has waited, but not once it has come back" {
  var it = station(2)
  for name in ["lyon", "nice"] { it.put(name, 1, "paris") }
  for (name, parent) in [("brest", "nice"), ("caen", "brest")] { it.put(name, 1, parent) }
  it.give_notice("lyon")
  it.volunteers["nice"].spare = 0
  it.check_in("nice")
  it.run(each(0s, 1h))

  // It isn't forgotten, since it has a child. It comes back with its old route, or with none.
  is_back = each(false, true)
  if is_back { planner.leave(edit it.state, "brest") }
  if each(false, true) { it.volunteers["brest"].route = 0 }
  it.reach_only("brest", ["lyon", "nice"])
  for _ in 0..2 { it.check_in("brest") }
  expect it.parent("brest") == if is_back { "-" } else { "lyon" }
}

test "the child of a source that has left only goes to a leaving one once it reports it down" {
  var it = station(1)
  it.add_source("lille", 1)
  it.put("brest", 0, "paris")
  it.forget_delays()
  it.give_notice("lille")
  it.leave("paris")
  it.volunteers["brest"].from = none
  expect it.next_route("brest") == "paris -"

  it.lose("brest", "paris")
  expect it.next_route("brest") == "lille -"
}

test "a relay that has lost its parent makes another give way before it uses its leaving standby" {
  var it = station(3)
  for (name, slots) in [("lyon", 1), ("nice", 1), ("caen", 0)] { it.put(name, slots, "paris") }
  it.put("brest", 0, "nice", standby: "lyon")
  it.forget_delays()
  it.give_notice("lyon")

  (listeners, route, fed) =
    each((21, "paris -", "lyon nice brest"), (20, "lyon -", "lyon nice caen"))
  it.volunteers["brest"].listeners = listeners
  it.lose("brest", "nice")
  expect it.next_route("brest") == route and it.call_for_feed("paris") == fed
}

test "a leaving relay's slots get it into a full tree, though a newcomer can't use them" {
  var it = station(1)
  it.add("brest", 0, listeners: 500)
  it.volunteers["lyon"] = Volunteer { spare: 200, is_leaving: true }
  for _ in 0..2 { expect it.next_route("lyon") == "paris -" }

  it.volunteers["brest"].from = none
  expect it.next_route("brest") == "lyon -"
  it.check_in("brest")
  it.add("caen", 0)
  expect it.parent("caen") == "-"
}

test "a tree is full though a leaving server has a free slot, and nobody gives way at that server" {
  var it = station(2)
  it.put("lyon", 2, "paris")
  it.add("nice", 0, listeners: 20)
  it.put("brest", 0, "lyon")
  it.give_notice("lyon")
  it.add("caen", 1)
  expect it.call_for_feed("paris") == "lyon caen" and it.call_for_feed("lyon") == "brest"
}

test "no swap is begun for a slot at a leaving server, or if all the room is at such servers" {
  var it = late_arrival(4)
  it.run(295s)
  for name in each("paris", "c d e f").words() { it.give_notice(name) }
  it.now += 5s
  it.check_in("c")
  expect it.state.swaps.is_empty()
}

test "a swap ends if its slot is at a server that begins leaving" {
  var it = late_arrival(4)
  it.run(5m)
  expect it.state.swaps.size == 1
  it.give_notice("paris")
  it.check_in("c")
  expect it.state.swaps.is_empty()
}

test "a relay that's making way in a swap doesn't move to a leaving server" {
  var it = late_arrival(4)
  it.run(5m)
  weaker = it.state.relay(it.state.swaps[0].weaker).name
  for name in ["c", "d", "e", "f"] { it.give_notice(name) }
  expect it.keeps_its_route(weaker) and it.state.swaps.size == 1
}
