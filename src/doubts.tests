// A server dies without a word, and its relays find that out before the planner does.
import ./report { Name }
import ./testing/drawn { cramped, Drawn, one_of }
import ./testing/field { bitrate }
import ./testing/model { ancestors }
import ./testing/stations { station }

test "a relay that switches to a standby that has dropped it isn't sent back, and nor is a newcomer" {
  var it = station(3)
  for (name, slots) in [("lyon", 2), ("nice", 1), ("metz", 4)] { it.put(name, slots, "paris") }
  it.forget_delays()
  it.enlist("brest", ["lyon", "nice", "metz"])
  it.check_in("brest")
  expect it.parent("brest") == "lyon" and it.standby("brest") == "nice"

  it.crash("lyon")
  is_slot_taken = each(true, false)
  if is_slot_taken {
    it.enlist("dijon", ["nice"])
    expect it.next_route("dijon") == "nice -"
  } else {
    for spare in [0, 100] {
      it.volunteers["nice"].spare = spare
      it.check_in("nice")
    }
  }

  it.volunteers["brest"].from = "nice"
  expect it.next_route("brest") == if is_slot_taken { "metz -" } else { "nice -" }
  it.enlist("caen", ["lyon", "nice", "metz"])
  expect it.next_route("caen") == "metz -"
}

test "the relay that first reports a dead parent doesn't take its sibling's standby's slot" {
  var it = station(2)
  for (name, slots) in [("lyon", 2), ("nice", 1)] { it.put(name, slots, "paris") }
  it.forget_delays()
  for (name, listeners) in [("brest", 100), ("caen", 50)] {
    it.enlist(name, ["lyon", "nice"], listeners)
    it.check_in(name)
  }

  expect it.parents(["brest", "caen"]) == "lyon lyon"
  expect it.standby("brest") == "nice" and it.standby("caen") == "-"

  it.crash("lyon")
  it.lose("caen", "lyon")
  expect it.next_route("caen") == "- -" and it.call_for_feed("nice") == "brest"
  it.volunteers["brest"].from = "nice"
  expect it.next_route("brest") == "nice -"
}

test "a standby's slot isn't idle while a server further up is doubted, and is once that calls" {
  var it = station(2)
  for (name, slots) in [("lyon", 2), ("dijon", 1)] { it.put(name, slots, "paris") }
  it.put("nice", 1, "dijon")
  for (name, slots) in [("metz", 1), ("caen", 0)] { it.put(name, slots, "lyon") }
  it.put("brest", 0, "metz", standby: "nice")
  it.forget_delays()

  it.lose("caen", "lyon")
  expect it.next_route("caen") == "- -"
  it.check_in("lyon")
  expect it.next_route("caen") == "nice -"
}

// ## Drawn stations

test "in a drawn station, nobody is sent to a dead server once a relay has found it failing" {
  set_time_limit(120s)
  var it = Drawn(cramped, seed: each(0..100))
  it.check_a_death()
}

test "in a drawn station, the relays beneath a server that's reported dead keep their standbys" {
  set_time_limit(120s)
  var it = Drawn(cramped, seed: each(0..100))
  it.check_late_switches()
}

test "in a drawn station, nobody is sent to a parent that a relay has switched away from" {
  set_time_limit(120s)
  var it = Drawn(cramped, seed: each(0..100))
  it.check_a_switch()
}

// A server dies without a word, and everyone else checks in, in a drawn order. Once a relay has
// told the planner that it's failing, nobody may be sent to it.
fn Drawn.check_a_death(edit self) {
  dead = one_of(edit @rng, @names)
  @field.crash(dead)
  var is_reported = false
  @rng.shuffle(edit @names)
  for name in copy @names {
    if name == dead { continue }
    was_reported = is_reported
    had_it = @holds(name, dead)
    if had_it {
      @notice(name, dead)
      is_reported = true
    }

    @field.check_in(name)
    if was_reported or had_it { expect not @holds(name, dead) }
  }
}

// A server dies, and one of its children says so. Newcomers then take all the room that they can.
// The relays that are still beneath the dead server must keep their standbys' slots.
fn Drawn.check_late_switches(edit self) {
  @rng.shuffle(edit @names)
  first: Name = @names.first_where(it => @field.volunteers[it].parent is not none) else return
  dead = Name(@field.parent(first))
  @field.crash(dead)
  saved = @names.filter(name => {
    name != first
      and ancestors(@field, name).has(dead)
      and not ancestors(@field, name).has(first)
      and @has_a_standby_slot(name)
  })

  @notice(first, dead)
  @field.check_in(first)
  for n in 0..10 { @field.add("new{n}", 0, listeners: 0) }
  expect saved.all(name => @has_a_standby_slot(name))
}

fn Drawn.has_a_standby_slot(self, name: Name) -> Bool {
  @field.volunteers[name].standby is some(standby) and @field.has_slot_for(standby, name)
}

fn Drawn.holds(self, name: Name, host: Name) -> Bool {
  @field.volunteers[name].parent == host or @field.volunteers[name].standby == host
}

// A relay that switches to its standby needn't say why. Any other reports the server as down.
fn Drawn.notice(edit self, name: Name, dead: Name) {
  @field.tune_in(name)
  edit it = @field.volunteers[name]
  has_switched = it.parent == dead and it.from is not none
  if not has_switched or @rng.below(2) == 0 { it.delays[dead] = :down }
}

// A relay switches to its standby, and doesn't say why. Whatever becomes of that standby before it
// calls, neither it nor a newcomer may be sent to its old parent.
fn Drawn.check_a_switch(edit self) {
  @rng.shuffle(edit @names)
  name: Name = @names.first_where(it => @field.volunteers[it].standby is not none) else return
  (dead, standby) = (Name(@field.parent(name)), Name(@field.standby(name)))
  @field.crash(dead)
  @field.volunteers[name].from = standby
  match @rng.below(4) {
    0 => @field.leave(standby)
    1 => @field.volunteers[name].delays[standby] = :down
    else => for spare in [0, @rng.below(2) * bitrate] {
      @field.volunteers[standby].spare = spare
      @field.check_in(standby)
    }
  }

  @field.check_in(name)
  expect not @holds(name, dead)
  for n in 0..3 {
    @field.add("new{n}", @rng.below(2))
    expect not @holds("new{n}", dead)
  }
}
