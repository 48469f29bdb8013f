import random
import sim
import tasks
import ./testing/field { Field }
import ./testing/stations { metz_with_a_standby, station }

test "relays fill the slots nearest the source, and wait when there are none" {
  var it = station(2)
  for (name, slots) in [("a", 1), ("b", 0), ("c", 0), ("d", 0)] { it.add(name, slots) }
  expect it.parents(["a", "b", "c", "d"]) == "paris paris a -"
  expect it.call("d").again == 2s

  it.volunteers["b"].spare = 199
  for name in ["b", "d"] { it.check_in(name) }
  expect it.parent("d") == "b"
}

test "nobody is put beneath a relay until it says that it has the broadcast" {
  var it = station(1)
  it.volunteers["a"] = field.Volunteer { spare: 500 }
  orders = it.call("a")
  it.add("b", 0)
  expect it.parent("b") == "-"

  it.follow("a", orders)
  for name in ["a", "b"] { it.check_in(name) }
  expect it.parent("b") == "a"
}

test "a route is repeated until it's confirmed" {
  var it = station(2)
  it.enlist("a", [])
  lost = it.call("a")
  expect it.call("a") == lost and lost.again == 0s

  it.follow("a", lost)
  expect it.deliver("a", Report { ..it.report("a"), from: "elsewhere" }) == lost
  expect it.call("a").again == 5s
}

test "a relay that becomes a source lets go of its parent" {
  var it = station(1)
  it.add("a", 0)
  it.volunteers["a"].is_source = true
  it.check_in("a")
  expect it.parent("a") == "-" and it.call("paris").feed.is_empty()
}

// ## When the plan is full

// Returns a station that has room for this many servers. The rest of the plan is taken by relays
// that are waiting for a parent.
fn crowded(places: Int) -> Field {
  var it = Field {}
  for n in 0..max_relays - places {
    _ = it.state.add(Relay {
      name: "waiting{n}",
      address: "a:1",
      is_source: false,
      listeners: 0,
      feed: Feed(0, field.bitrate, []),
      route_number: 0,
      up_since: 0s,
      heard_at: 0s,
    })
  }

  it
}

fn Field.is_let_in(edit self, name: Name) -> Bool {
  @try_to_deliver(name, @report(name)) is not none
}

test "a source that restarts gets back into a full plan, though a relay was waiting for a place" {
  var it = crowded(1)
  it.add_source("paris", 1)
  it.leave("paris")
  it.enlist("a", [])
  _ = it.is_let_in("a")
  expect it.is_let_in("paris")
}

test "whoever comes and goes, every source has a place, and relays get all the others" {
  var rng = random.new(u64(each(0..12))), it = crowded(4), relays_in = Set<Name>()
  sources = 1 + rng.below(3)
  names = List.filled_by(7, n => Name("r{n}"))
  for n, name in names {
    it.volunteers[name] = field.Volunteer { is_source: n < sources, spare: 0 }
  }

  for _ in 0..24 {
    name = names[rng.below(names.size)]
    if rng.below(4) == 0 {
      it.leave(name)
      _ = relays_in.swap_remove(name)
    } else if it.volunteers[name].is_source {
      expect it.is_let_in(name)
    } else {
      if relays_in.size < 4 - sources { relays_in.add(name) }
      expect it.is_let_in(name) == relays_in.has(name)
    }
  }
}

// ## A standby's slot that was lost

fn Field.expect_nice_to_stand_by_again(edit self) {
  @check_in("metz")
  expect @parent("metz") == "lyon" and @standby("metz") == "nice"
  expect @call_for_feed("nice") == "metz" and @listing("nice").contains("slots=1/1")
}

test "a standby whose bandwidth dipped feeds the relay again" {
  var it = metz_with_a_standby()
  it.volunteers["nice"].spare = 0
  expect it.call_for_feed("nice") == ""
  it.volunteers["nice"].spare = 100
  it.check_in("nice")
  it.expect_nice_to_stand_by_again()
}

test "a standby feeds the relay again once the newcomer that took its slot has left" {
  var it = metz_with_a_standby()
  it.add("brest", 0)
  expect it.parent("brest") == "nice" and it.call_for_feed("nice") == "brest"
  it.leave("brest")
  it.expect_nice_to_stand_by_again()
}

test "a relay that's off the air keeps its standby's slot" {
  var it = station(2)
  for (name, slots) in [("lyon", 1), ("nice", 1), ("metz", 0)] { it.add(name, slots) }
  it.run(6s)
  expect it.parent("metz") == "lyon" and it.standby("metz") == "nice"

  it.volunteers["lyon"].from = none
  it.check_in("lyon")
  it.add("brest", 0)
  expect it.parent("brest") == "-" and it.call_for_feed("nice") == "metz"
}

test "a standby that still has no room is replaced, or else withdrawn" {
  var it = metz_with_a_standby()
  it.volunteers["nice"].spare = 0
  it.check_in("nice")
  it.add_source("lille", 1)
  (slots, standby) = each((0, "-"), (1, "caen"))
  it.volunteers["caen"] = field.Volunteer { spare: slots * 100 }
  it.measure("caen", "metz", :down)  // Or caen would have metz as its own standby.
  it.check_in("caen")
  it.check_in("metz")
  expect it.parent("metz") == "lyon" and it.standby("metz") == standby
}

test "no reply can confirm a route that has lost a slot, though the clock hasn't moved" {
  var it = metz_with_a_standby()
  metz = it.state.id_of("metz") else panic("it's known")
  expect can_confirm(it.state, metz)

  host = each("lyon", "nice")
  it.volunteers[host].spare = 0
  it.check_in(host)
  sim.allow_panics(1)
  expect it.state.clock == 0s and not can_confirm(it.state, metz)
}

fn can_confirm(state: State, id: Id) -> Bool {
  _ = tasks.isolated(() => orders_for(state, id, is_confirmed: true)) catch _ { return false }
  true
}
