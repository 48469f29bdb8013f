import random
import sim
import tasks
import ./testing/field { Field, towns }
import ./testing/stations { chain, fork, late_arrival, metz_with_a_standby, station }

test "relays fill the slots nearest the source, and wait when there are none" {
  var it = station(2)
  for (name, slots) in [("a", 1), ("b", 0), ("c", 0), ("d", 0)] { it.add(name, slots) }
  expect it.parents(["a", "b", "c", "d"]) == "paris paris a -"
  expect it.call("d").again == 2s

  it.volunteers["b"].spare = 199
  for name in ["b", "d"] { it.check_in(name) }
  expect it.parent("d") == "b"
}

test "nobody is put beneath a relay until it says that it has the broadcast" {
  var it = station(1)
  it.volunteers["a"] = field.Volunteer { spare: 500 }
  orders = it.call("a")
  it.add("b", 0)
  expect it.parent("b") == "-"

  it.follow("a", orders)
  for name in ["a", "b"] { it.check_in(name) }
  expect it.parent("b") == "a"
}

test "a route is repeated until it's confirmed" {
  var it = station(2)
  it.enlist("a", [])
  lost = it.call("a")
  expect it.call("a") == lost and lost.again == 0s

  it.follow("a", lost)
  expect it.deliver("a", Report { ..it.report("a"), from: "elsewhere" }) == lost
  expect it.call("a").again == 5s
}

test "a relay that becomes a source lets go of its parent" {
  var it = station(1)
  it.add("a", 0)
  it.volunteers["a"].is_source = true
  it.check_in("a")
  expect it.parent("a") == "-" and it.call("paris").feed.is_empty()
}

// ## Delays and free slots

test "of two parents that are equally near the source, a newcomer gets the quicker" {
  var it = fork()
  it.volunteers["c"] = field.Volunteer { spare: 0 }
  it.measure("c", "b", :ms(30))
  it.check_in("c")
  expect it.parent("c") == "b"
}

test "a relay moves for a much shorter delay, but not for jitter" {
  var it = fork()
  it.add("c", 0)
  it.measure("c", "a", :ms(100))
  it.measure("c", "b", :ms(41))
  it.run(10s)
  expect it.parent("c") == "a"

  it.measure("c", "b", :ms(40))
  it.run(10s)
  expect it.parent("c") == "b"
}

test "a relay leaves a parent that it reports as down, and isn't sent back" {
  var it = fork()
  it.add("c", 0)
  it.measure("c", "a", :down)
  it.run(5s)
  expect it.parent("c") == "b"

  it.measure("c", "b", :down)
  it.run(5s)
  expect it.parent("c") == "-"
}

test "a relay moves up to a free slot, and holds its old one until it confirms" {
  var it = chain()
  it.volunteers["paris"].spare = 200
  it.check_in("paris")
  expect it.next_route("c") == "paris -" and it.call("b").feed.size == 1

  it.check_in("c")
  expect it.call("b").feed.is_empty()
}

test "a departed relay's slot goes to its child, whoever calls first" {
  var it = station(2)
  for name in ["a", "b", "c", "d"] { it.add(name, 1) }
  expect it.parents(["c", "d"]) == "a b"
  it.leave("a")
  for name in ["d", "c"] { it.check_in(name) }
  expect it.parents(["c", "d"]) == "paris b"
}

test "a departed relay's slot goes to its child, though a relay that was waiting calls first" {
  var it = station(1)
  it.add("a", 1)
  it.add("b", 0, listeners: 19)
  it.add("w", 0)
  expect it.parents(["a", "b", "w"]) == "paris a -"
  it.leave("a")
  for name in ["w", "b"] { it.check_in(name) }
  expect it.parents(["b", "w"]) == "paris -"
}

test "only the one slot is kept for a departed relay's children" {
  var it = chain()
  it.volunteers["paris"].spare = 200
  it.check_in("paris")
  it.leave("a")
  for name in ["v", "w"] { it.add(name, 0) }
  it.check_in("b")
  expect it.parents(["v", "w", "b"]) == "paris - paris"
}

// ## Standbys

test "a standby is on another branch, and the source's own children have none" {
  var it = fork()
  it.add("c", 5)
  expect it.parent("c") == "a" and it.standby("c") == "b"
  expect it.call("b").feed.size == 1

  it.run(10s)
  expect it.standby("a") == "-" and it.standby("b") == "-"
}

test "a second source is the standby of the first one's children" {
  var it = chain()
  it.add_source("lille", 1)
  it.check_in("a")
  expect it.standby("a") == "lille"
}

// Returns a station in which d is beneath c, and c and e are beneath a.
fn lopsided() -> Field {
  var it = station(2)
  for (name, slots) in [("a", 2), ("b", 0), ("c", 1), ("e", 1), ("d", 0)] { it.add(name, slots) }
  expect it.parents(["c", "e", "d"]) == "a a c"
  it
}

test "a standby on the same branch is replaced when a separate one has room" {
  var it = lopsided()
  expect it.standby("d") == "e"

  it.volunteers["b"].spare = 100
  it.check_in("b")
  it.add("f", 1)
  it.check_in("d")
  expect it.parent("f") == "b" and it.standby("d") == "f"
}

test "a relay that has switched to its standby is given that as its parent" {
  var it = lopsided()
  it.volunteers["d"].from = "e"
  it.check_in("d")
  expect it.parent("d") == "e" and it.standby("d") == "-"

  it.run(5s)
  expect it.parent("d") == "e" and it.standby("d") == "c"
}

test "nobody is sent to a parent that a child has just given up on, until it calls again" {
  var it = lopsided()
  it.measure("d", "c", :ms(5))
  it.measure("d", "e", :ms(90))
  it.crash("c")
  it.volunteers["d"].from = "e"
  it.check_in("d")
  it.add("f", 0)
  expect it.parents(["d", "f"]) == "e -"
}

test "a relay that's on the air isn't moved up to a server whose child has just found it down" {
  var it = station(2)
  for name in ["a", "b"] { it.add(name, 1) }
  for (name, slots) in [("c", 0), ("d", 1), ("e", 0)] { it.add(name, slots) }
  expect it.parents(["c", "d", "e"]) == "a b d"

  it.crash("a")
  it.lose("c", "a")
  for name in ["c", "e"] { it.check_in(name) }
  expect it.parent("e") == "d" and it.has_audio("e")
}

test "an orphan goes to its standby first" {
  var it = lopsided()
  it.leave("c")
  expect it.call("d").parent?.name == "e"
}

test "a standby that leaves, is down or is off the air is withdrawn" {
  var it = lopsided()
  match each(0..3) {
    0 => it.leave("e")
    1 => it.measure("d", "e", :down)
    else => {
      it.volunteers["e"].from = none
      it.check_in("e")
    }
  }

  orders = it.call("d")
  expect orders.parent?.name == "c" and orders.standby is none
}

test "a relay that has no parent takes a standby's slot" {
  var it = station(2)
  for (name, slots) in [("a", 2), ("b", 3), ("c", 0), ("d", 0), ("e", 0), ("f", 0)] {
    it.add(name, slots)
  }

  expect it.standby("c") == "b"
  it.add("g", 0)
  it.run(5s)
  expect it.parents(["c", "d", "e", "f", "g"]) == "a a b b b" and it.standby("c") == "-"
}

test "standbys don't make a tree of weak relays deeper" {
  var it = station(2)
  for n in 0..30 { it.add("r{n}", 2) }
  it.run(10s)
  trees = Survey(it.state)
  expect trees.on_air.size == 31 and trees.on_air.all(id => trees.depth(id) <= 4)
}

// ## When there aren't enough slots

test "a server whose bandwidth falls drops standbys first, and then its smallest audience" {
  var it = station(2)
  for (name, slots) in [("a", 3), ("b", 1)] { it.add(name, slots) }
  it.add("c", 0, listeners: 30)
  it.add("d", 1, listeners: 1)
  it.measure("d", "b", :down)
  it.volunteers["e"] = field.Volunteer { spare: 0, listeners: 500 }
  it.measure("e", "b", :ms(1))
  it.check_in("e")
  expect it.parents(["c", "d", "e"]) == "a a b" and it.standby("e") == "a"

  it.volunteers["a"].spare = 200
  expect it.call_for_feed("a") == "c d"

  it.add("f", 0, listeners: 40)
  expect it.parent("f") == "d"
  it.volunteers["a"].spare = 100
  expect it.call_for_feed("a") == "d"

  orders = it.call("c")
  expect orders.parent is none and orders.standby is none
}

test "a full tree lets in a relay that can feed the one that it replaces" {
  var it = station(2)
  it.add("a", 0, listeners: 20)
  it.add("b", 0, listeners: 10)
  it.add("c", 1, listeners: 0)
  it.run(5s)
  expect it.parents(["a", "b", "c"]) == "paris c paris"
}

test "a full tree gives a slot to a relay with over twice the listeners" {
  var it = station(1)
  it.add("a", 0, listeners: 10)
  it.add("b", 0, listeners: 20)
  expect it.parents(["a", "b"]) == "paris -"

  it.volunteers["b"].listeners = 21
  it.run(10s)
  expect it.parents(["a", "b"]) == "- paris"
}

// ## When the plan is full

// Returns a station that has room for this many servers. The rest of the plan is taken by relays
// that are waiting for a parent.
fn crowded(places: Int) -> Field {
  var it = Field {}
  for n in 0..max_relays - places {
    _ = it.state.add(Relay {
      name: "waiting{n}",
      address: "a:1",
      is_source: false,
      listeners: 0,
      feed: Feed(0, field.bitrate, []),
      route_number: 0,
      up_since: 0s,
      heard_at: 0s,
    })
  }

  it
}

fn Field.is_let_in(edit self, name: Name) -> Bool {
  @try_to_deliver(name, @report(name)) is not none
}

test "a source that restarts gets back into a full plan, though a relay was waiting for a place" {
  var it = crowded(1)
  it.add_source("paris", 1)
  it.leave("paris")
  it.enlist("a", [])
  _ = it.is_let_in("a")
  expect it.is_let_in("paris")
}

test "whoever comes and goes, every source has a place, and relays get all the others" {
  var rng = random.new(u64(each(0..12))), it = crowded(4), relays_in = Set<Name>()
  sources = 1 + rng.below(3)
  names = List.filled_by(7, n => Name("r{n}"))
  for n, name in names {
    it.volunteers[name] = field.Volunteer { is_source: n < sources, spare: 0 }
  }

  for _ in 0..24 {
    name = names[rng.below(names.size)]
    if rng.below(4) == 0 {
      it.leave(name)
      _ = relays_in.swap_remove(name)
    } else if it.volunteers[name].is_source {
      expect it.is_let_in(name)
    } else {
      if relays_in.size < 4 - sources { relays_in.add(name) }
      expect it.is_let_in(name) == relays_in.has(name)
    }
  }
}

// ## A standby's slot that was lost

fn Field.expect_nice_to_stand_by_again(edit self) {
  @check_in("metz")
  expect @parent("metz") == "lyon" and @standby("metz") == "nice"
  expect @call_for_feed("nice") == "metz" and @listing("nice").contains("slots=1/1")
}

test "a standby whose bandwidth dipped feeds the relay again" {
  var it = metz_with_a_standby()
  it.volunteers["nice"].spare = 0
  expect it.call_for_feed("nice") == ""
  it.volunteers["nice"].spare = 100
  it.check_in("nice")
  it.expect_nice_to_stand_by_again()
}

test "a standby feeds the relay again once the newcomer that took its slot has left" {
  var it = metz_with_a_standby()
  it.add("brest", 0)
  expect it.parent("brest") == "nice" and it.call_for_feed("nice") == "brest"
  it.leave("brest")
  it.expect_nice_to_stand_by_again()
}

test "a relay that's off the air keeps its standby's slot" {
  var it = station(2)
  for (name, slots) in [("lyon", 1), ("nice", 1), ("metz", 0)] { it.add(name, slots) }
  it.run(6s)
  expect it.parent("metz") == "lyon" and it.standby("metz") == "nice"

  it.volunteers["lyon"].from = none
  it.check_in("lyon")
  it.add("brest", 0)
  expect it.parent("brest") == "-" and it.call_for_feed("nice") == "metz"
}

test "a standby that still has no room is replaced, or else withdrawn" {
  var it = metz_with_a_standby()
  it.volunteers["nice"].spare = 0
  it.check_in("nice")
  it.add_source("lille", 1)
  (slots, standby) = each((0, "-"), (1, "caen"))
  it.volunteers["caen"] = field.Volunteer { spare: slots * 100 }
  it.measure("caen", "metz", :down)  // Or caen would have metz as its own standby.
  it.check_in("caen")
  it.check_in("metz")
  expect it.parent("metz") == "lyon" and it.standby("metz") == standby
}

test "no reply can confirm a route that has lost a slot, though the clock hasn't moved" {
  var it = metz_with_a_standby()
  metz = it.state.id_of("metz") else panic("it's known")
  expect can_confirm(it.state, metz)

  host = each("lyon", "nice")
  it.volunteers[host].spare = 0
  it.check_in(host)
  sim.allow_panics(1)
  expect it.state.clock == 0s and not can_confirm(it.state, metz)
}

fn can_confirm(state: State, id: Id) -> Bool {
  _ = tasks.isolated(() => orders_for(state, id, is_confirmed: true)) catch _ { return false }
  true
}

// ## Swaps

test "a relay that's twice as strong as one above takes its place, once it has lasted five minutes" {
  var it = late_arrival(4)
  it.run_without_a_gap(295s)
  expect it.parent("c") == "a"

  it.run_without_a_gap(30s)
  expect it.parent("c") == "paris" and it.state.swaps.is_empty()
}

test "a relay that's only a little stronger stays where it is" {
  var it = late_arrival(3)
  it.run_without_a_gap(10m)
  expect it.parents(["a", "b", "c"]) == "paris paris a"
}

test "a relay that keeps restarting gives way to a steady one of the same strength" {
  var it = late_arrival(2)
  for _ in 0..13 {
    it.crash("b")
    it.volunteers["b"].is_up = true
    it.run(2m)
  }

  expect it.parents(["a", "b", "c"]) == "paris c paris"
}

test "a relay doesn't outrank one of the same strength that came a little later" {
  var it = station(1)
  for name in ["a", "c"] { it.add(name, 1) }
  it.run(1m)
  it.volunteers["paris"].spare = 200
  it.check_in("paris")
  it.add("b", 1)
  it.run(5s)
  settled = copy it.volunteers
  it.run(65m)
  expect it.volunteers == settled and it.parents(["a", "b", "c"]) == "paris paris a"
}

test "a swap ends once the climber has got as near by another way" {
  var it = late_arrival(4)
  it.run(5m)
  expect it.state.swaps.size == 1
  it.add_source("lille", 1)
  it.check_in("c")
  expect it.parent("c") == "lille" and it.state.swaps.is_empty()
}

test "no swap begins if the weaker relay would have nowhere to go" {
  var it = chain()
  it.volunteers["c"].spare = 5_000
  it.run(5m)
  for _ in 0..5 {
    it.run_without_a_gap(5s)
    expect it.state.swaps.is_empty()
  }
}

test "a swap ends if one of its relays leaves, or can't move" {
  var it = late_arrival(4)
  it.run(5m)
  expect it.state.swaps.size == 1
  weaker = it.state.relay(it.state.swaps[0].weaker).name
  if each(true, false) {
    it.leave("c")
  } else {
    for host in ["b", "c", "d", "e", "f"] { it.measure(weaker, host, :down) }
    it.run_without_a_gap(60s)
  }

  expect it.state.swaps.is_empty() and it.parent(weaker) == "paris"
}

test "a strong relay takes another's place, once the weakest has failed to move aside" {
  var it = station(3)
  for (name, slots) in [("lyon", 1), ("nice", 2), ("metz", 2)] { it.put(name, slots, "paris") }
  it.forget_delays()
  it.reach_only("lyon", ["paris"])
  it.enlist("brest", ["nice", "metz"])
  it.volunteers["brest"].spare = 2_000
  it.enlist("caen", ["metz", "lyon"])
  for name in ["brest", "caen"] { it.check_in(name) }

  it.run_without_a_gap(595s)
  expect it.parent("brest") == "nice" and it.state.swaps.is_empty()
  it.run_without_a_gap(65s)
  expect it.parents(["brest", "lyon"]) == "paris paris"
}

// Runs the station for five minutes, and returns the relays whose places this one tried for.
fn Field.next_tries(edit self, climber: Name) -> List<Name> {
  var tried = List<Name>()
  for _ in 0..60 {
    @run(5s)
    swap = @state.swaps.first_where(it => it.climber == @state.id_of(climber)) else continue
    tried.push_unique(@state.relay(swap.weaker).name)
  }

  tried
}

test "whichever relays can't move aside, a strong one tries each place in turn until it has one" {
  var rng = random.new(u64(each(0..40)))
  weak = List.filled_by(2 + rng.below(4), n => Name(towns[1 + n]))
  var it = station(weak.size)
  for name in weak { it.put(name, 1 + rng.below(3), "paris") }
  it.add("nancy", 20)
  it.run(295s)

  // None of them can reach another parent, until one can from some try on.
  (freed, freed_at) = (weak[rng.below(weak.size)], rng.below(weak.size + 2))
  order = weak.sorted_by(name => it.volunteers[name].spare)
  for turn in 0..freed_at + weak.size {
    if turn == freed_at { it.volunteers[freed].delays.clear() }
    next = order[turn % order.size]
    expect it.next_tries("nancy") == [next]
    if turn >= freed_at and next == freed { break }
  }

  expect it.parent("nancy") == "paris"
}

test "a relay has failed to move aside if its move is only called off after the swap has ended" {
  var it = station(2)
  for (name, slots) in [("lyon", 1), ("nice", 2)] { it.put(name, slots, "paris") }
  it.put("brest", 20, "nice")
  it.reach_only("brest", ["nice", "paris"])
  it.run(355s)
  it.volunteers["lyon"].delays.clear()
  it.stay("lyon", it.call("lyon"))
  it.run(5s)
  expect it.parent("lyon") == "paris" and it.next_tries("brest") == ["nice"]
}

test "the slot that a swap frees isn't taken by a relay that's making way in another" {
  var it = station(2)
  for n in 0..14 { it.add("weak{n}", 2) }
  for n in 0..6 { it.add("strong{n}", 4) }
  it.run(295s)
  for _ in 0..12 {
    it.run_without_a_gap(5s)
    for name, volunteer in it.volunteers {
      if volunteer.parent == "paris" {
        expect name is "weak0" | "weak1" or name.starts_with("strong")
      }
    }
  }

  expect it.call("paris").feed.all(peer => peer.name.starts_with("strong"))
}
