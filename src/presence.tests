import ./planner
import ./report { Name }
import ./testing/drawn { cramped, Drawn }
import ./testing/field { Volunteer }
import ./testing/stations { chain, station }

// ## Leaving and silence

test "when a relay leaves, its child takes its place on the next call, and keeps its own child" {
  var it = chain()
  it.leave("a")
  it.check_in("c")
  expect it.parent("c") == "b"
  expect it.call("b").parent?.name == "paris"

  it.run(30s)
  expect it.parents(["b", "c"]) == "paris b" and it.state.id_of("a") is none
}

test "a relay is given up on after twenty seconds of silence" {
  var it = chain()
  it.crash("a")
  it.run(20s)
  expect it.parent("b") == "a"
  it.run(5s)
  expect it.parents(["b", "c"]) == "paris b"
}

test "an orphan waits instead of taking the only free slot, if that's beneath it" {
  var it = chain()
  it.volunteers["paris"].spare = 0
  it.leave("a")
  it.run(30s)
  expect it.parents(["b", "c"]) == "- b"
}

test "a relay that returns before it's forgotten carries on with its children" {
  var it = chain()
  planner.leave(edit it.state, "a")
  it.check_in("a")
  it.run(30s)
  expect it.parents(["a", "b", "c"]) == "paris a b"
}

test "a relay that was forgotten starts again, and is told to drop its old children" {
  var it = chain()
  it.volunteers["a"].is_up = false
  it.run(40s)
  it.check_in("a")
  expect it.parents(["a", "b", "c"]) == "c paris b" and it.volunteers["a"].feed.is_empty()
}

test "a relay that calls but never confirms its route is given up on" {
  var it = station(1)
  it.volunteers["a"] = Volunteer { spare: 0, is_up: false }
  for _ in 0..4 {
    _ = it.call("a")
    it.run(5s)
  }

  _ = it.call("a")
  expect it.call("paris").feed.size == 1
  it.run(5s)
  it.add("b", 0)
  expect it.call_for_feed("paris") == "b"
}

test "a branch whose top never gets the broadcast moves away from it" {
  var it = chain()
  it.volunteers["paris"].spare = 200
  it.volunteers["a"].from = none
  it.run(10s)
  expect it.parent("b") == "a"
  it.run(5s)
  expect it.parents(["b", "c"]) == "paris b"
}

test "a silent source keeps its tree, unless another source has room" {
  var it = chain()
  it.volunteers["paris"].is_up = false
  it.run(60s)
  expect it.parents(["a", "b", "c"]) == "paris a b"

  it.add_source("lille", 1)
  it.run(5s)
  expect it.parents(["a", "b", "c"]) == "lille a b"
}

test "nobody is moved after the planner's own outage, or a jump of its clock" {
  var it = chain()
  it.run(5s)
  before = copy it.volunteers
  it.now += each(1h, -1h, 24h * 365 * 100)
  it.run(30s)
  expect it.volunteers == before
}

test "nobody is given up on while only the source can reach the planner" {
  var it = chain()
  it.run(5s)
  before = copy it.volunteers
  for name in ["a", "b", "c"] { it.volunteers[name].is_up = false }
  it.run(10m)
  for name in ["a", "b", "c"] { it.volunteers[name].is_up = true }
  it.run(30s)
  expect it.volunteers == before
}

// ## When most relays are silent

test "nobody is cut off while only the source and one relay can reach the planner" {
  var it = station(5)
  silent: List<Name> = ["nice", "metz", "brest", "caen"]
  for name in silent + ["lyon"] { it.add(name, 0) }
  it.run(6s)
  before = copy it.volunteers
  for name in silent { it.volunteers[name].is_up = false }
  it.run(40s)
  expect it.call_for_feed("paris") == "nice metz brest caen lyon"

  for name in silent {
    it.now += 1s
    it.volunteers[name].is_up = true
    it.check_in(name)
  }

  it.run(5s)
  expect it.volunteers == before
}

test "when most relays die, one that has lost the broadcast is still given a parent" {
  var it = station(4)
  dead: List<Name> = ["nice", "metz", "brest", "caen"]
  for name in dead {
    it.add(name, if name == "nice" { 1 } else { 0 })
  }

  it.add("lyon", 0)
  it.run(6s)
  expect it.parent("lyon") == "nice"

  for name in dead { it.crash(name) }
  it.run(each(0s, 1m))  // It may take lyon a while to notice.
  it.lose("lyon", "nice")
  it.run(25s)
  expect it.parent("lyon") == "paris"
}

test "silence counts unless over half of the relays, and four, are silent and none is off the air" {
  relays = each(1..=9)
  (silent, is_one_off) = (each(0..relays), each(true, false))
  var it = station(relays)
  for n in 0..relays { it.add("r{n}", 0) }

  // The other sources make no difference, whether or not they call.
  are_sources_up = each(true, false)
  for name in ["lille", "dijon"] {
    it.add_source(name, 0)
    it.volunteers[name].is_up = are_sources_up
  }

  for n in 0..silent { it.volunteers["r{n}"].is_up = false }
  if is_one_off { it.volunteers["r{silent}"].from = none }
  it.run(25s)
  is_counted = silent < 4 or 2 * silent <= relays or is_one_off
  expect it.call("paris").feed.size == if is_counted { relays - silent } else { relays }
}

test "ten seconds of a fault are counted, and only an off-air relay that calls makes it more" {
  var it = station(5)
  names: List<Name> = ["a", "b", "c", "d", "waiting"]
  for name in ["lyon"] + names { it.add(name, 0) }
  expect it.parent("waiting") == "-"
  for name in names { it.volunteers[name].is_up = false }
  it.now += each(0s, 1ms, 3s)
  it.check_in("lyon")
  it.run(10m)
  expect it.state.clock == 10s

  it.volunteers["waiting"].is_up = true
  it.run(20s)
  expect it.call_for_feed("paris") == "lyon waiting"
}

test "in a drawn station, a fault that keeps most relays from the planner cuts nobody off" {
  set_time_limit(120s)
  var it = Drawn(cramped, seed: each(0..100))
  it.check_a_broken_tunnel()
}

// Most relays, and perhaps some sources, can't reach the planner for a while, and the rest have the
// broadcast. Each server tries every five seconds, at a moment of its own. Nobody may be cut off.
fn Drawn.check_a_broken_tunnel(edit self) {
  @field.run(30s)
  @rng.shuffle(edit @names)
  relays = @names.filter(name => not @field.volunteers[name].is_source)
  most = max(4, relays.size / 2 + 1)
  if relays.size < most { return }

  on_air = @names.filter(name => @field.has_audio(name))
  lucky = on_air.first_items(@rng.below(relays.size - most + 1))
  moments = @names.map(_ => @rng.below(5))
  begins = 5 + @rng.below(5)
  ends = begins + @rng.below(90)
  for second in 0..ends + 10 {
    @field.now += 1s
    for n, name in @names {
      is_blocked = begins <= second < ends and not lucky.has(name)
      if second % 5 == moments[n] and not is_blocked { @field.check_in(name) }
    }

    expect @names.all(name => @field.is_present(name))
    expect on_air.all(name => @field.has_audio(name))
  }
}
