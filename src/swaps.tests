import random
import ./report { Name }
import ./testing/field { Field, towns }
import ./testing/stations { chain, late_arrival, station }

test "a relay that's twice as strong as one above takes its place, once it has lasted five minutes" {
  var it = late_arrival(4)
  it.run_without_a_gap(295s)
  expect it.parent("c") == "a"

  it.run_without_a_gap(30s)
  expect it.parent("c") == "paris" and it.state.swaps.is_empty()
}

test "a relay that's only a little stronger stays where it is" {
  var it = late_arrival(3)
  it.run_without_a_gap(10m)
  expect it.parents(["a", "b", "c"]) == "paris paris a"
}

test "a relay that keeps restarting gives way to a steady one of the same strength" {
  var it = late_arrival(2)
  for _ in 0..13 {
    it.crash("b")
    it.volunteers["b"].is_up = true
    it.run(2m)
  }

  expect it.parents(["a", "b", "c"]) == "paris c paris"
}

test "a relay doesn't outrank one of the same strength that came a little later" {
  var it = station(1)
  for name in ["a", "c"] { it.add(name, 1) }
  it.run(1m)
  it.volunteers["paris"].spare = 200
  it.check_in("paris")
  it.add("b", 1)
  it.run(5s)
  settled = copy it.volunteers
  it.run(65m)
  expect it.volunteers == settled and it.parents(["a", "b", "c"]) == "paris paris a"
}

test "a swap ends once the climber has got as near by another way" {
  var it = late_arrival(4)
  it.run(5m)
  expect it.state.swaps.size == 1
  it.add_source("lille", 1)
  it.check_in("c")
  expect it.parent("c") == "lille" and it.state.swaps.is_empty()
}

test "no swap begins if the weaker relay would have nowhere to go" {
  var it = chain()
  it.volunteers["c"].spare = 5_000
  it.run(5m)
  for _ in 0..5 {
    it.run_without_a_gap(5s)
    expect it.state.swaps.is_empty()
  }
}

test "a swap ends if one of its relays leaves, or can't move" {
  var it = late_arrival(4)
  it.run(5m)
  expect it.state.swaps.size == 1
  weaker = it.state.relay(it.state.swaps[0].weaker).name
  if each(true, false) {
    it.leave("c")
  } else {
    for host in ["b", "c", "d", "e", "f"] { it.measure(weaker, host, :down) }
    it.run_without_a_gap(60s)
  }

  expect it.state.swaps.is_empty() and it.parent(weaker) == "paris"
}

test "a strong relay takes another's place, once the weakest has failed to move aside" {
  var it = station(3)
  for (name, slots) in [("lyon", 1), ("nice", 2), ("metz", 2)] { it.put(name, slots, "paris") }
  it.forget_delays()
  it.reach_only("lyon", ["paris"])
  it.enlist("brest", ["nice", "metz"])
  it.volunteers["brest"].spare = 2_000
  it.enlist("caen", ["metz", "lyon"])
  for name in ["brest", "caen"] { it.check_in(name) }

  it.run_without_a_gap(595s)
  expect it.parent("brest") == "nice" and it.state.swaps.is_empty()
  it.run_without_a_gap(65s)
  expect it.parents(["brest", "lyon"]) == "paris paris"
}

// Runs the station for five minutes, and returns the relays whose places this one tried for.
fn Field.next_tries(edit self, climber: Name) -> List<Name> {
  var tried = List<Name>()
  for _ in 0..60 {
    @run(5s)
    swap = @state.swaps.first_where(it => it.climber == @state.id_of(climber)) else continue
    tried.push_unique(@state.relay(swap.weaker).name)
  }

  tried
}

test "whichever relays can't move aside, a strong one tries each place in turn until it has one" {
  var rng = random.new(u64(each(0..40)))
  weak = List.filled_by(2 + rng.below(4), n => Name(towns[1 + n]))
  var it = station(weak.size)
  for name in weak { it.put(name, 1 + rng.below(3), "paris") }
  it.add("nancy", 20)
  it.run(295s)

  // None of them can reach another parent, until one can from some try on.
  (freed, freed_at) = (weak[rng.below(weak.size)], rng.below(weak.size + 2))
  order = weak.sorted_by(name => it.volunteers[name].spare)
  for turn in 0..freed_at + weak.size {
    if turn == freed_at { it.volunteers[freed].delays.clear() }
    next = order[turn % order.size]
    expect it.next_tries("nancy") == [next]
    if turn >= freed_at and next == freed { break }
  }

  expect it.parent("nancy") == "paris"
}

test "a relay has failed to move aside if its move is only called off after the swap has ended" {
  var it = station(2)
  for (name, slots) in [("lyon", 1), ("nice", 2)] { it.put(name, slots, "paris") }
  it.put("brest", 20, "nice")
  it.reach_only("brest", ["nice", "paris"])
  it.run(355s)
  it.volunteers["lyon"].delays.clear()
  it.stay("lyon", it.call("lyon"))
  it.run(5s)
  expect it.parent("lyon") == "paris" and it.next_tries("brest") == ["nice"]
}

test "the slot that a swap frees isn't taken by a relay that's making way in another" {
  var it = station(2)
  for n in 0..14 { it.add("weak{n}", 2) }
  for n in 0..6 { it.add("strong{n}", 4) }
  it.run(295s)
  for _ in 0..12 {
    it.run_without_a_gap(5s)
    for name, volunteer in it.volunteers {
      if volunteer.parent == "paris" {
        expect name is "weak0" | "weak1" or name.starts_with("strong")
      }
    }
  }

  expect it.call("paris").feed.all(peer => peer.name.starts_with("strong"))
}
