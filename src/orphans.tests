// Takes servers out of a station, and judges what their children are told.
import ./planner { Orders }
import ./report { Name, Report }
import ./routes { Route }
import ./testing/drawn { cramped, Drawn, one_of }
import ./testing/field { Field }
import ./testing/model { ancestors, has_room, is_on_offer, path_up_from }
import ./testing/stations { nice_stands_by_for_caen, station }

test "in a drawn station, an orphan gets a parent on its next call whenever there's room" {
  set_time_limit(120s)
  var it = Drawn(cramped, seed: each(0..300))
  it.strike()
  for _ in 0..12 { round(edit it) }
  it.check_nobody_is_left_out()
}

// Up to three servers leave or go silent.
fn Drawn.strike(edit self) {
  for _ in 0..1 + @rng.below(3) {
    name = one_of(edit @rng, @names)
    @take_out(name, says_goodbye: @rng.below(2) == 0)
  }
}

// Everyone who's up checks in, in a drawn order.
pub fn round(edit it: Drawn) {
  it.field.now += 5s
  it.rng.shuffle(edit it.names)
  for name in copy it.names {
    if it.field.volunteers[name].is_up and not it.silent.has(name) { it.check_in(name) }
  }
}

fn Drawn.check_in(edit self, name: Name) {
  // The planner takes a relay's word for whether a silent source is broadcasting.
  if @field.volunteers[name].parent is some(parent) and @field.volunteers[parent].is_source {
    has_died = not @field.volunteers[parent].is_up and @field.standings.has(parent)
    if has_died { @field.volunteers[name].from = none }
  }

  before = copy @field
  orders = @field.call(name)
  if before.volunteers[name].parent is some(parent) and not @field.is_present(parent) {
    trouble = @trouble()
    if @names.any(host => has_room(before, trouble, host, name)) {
      new_parent = orders.parent?.name else panic("{name} was left without a parent")
      expect @field.is_present(new_parent)
    }
  }

  if @silent.all(source => not @field.is_present(source)) {
    if orders.parent is some(new) and new.name != before.volunteers[name].parent {
      expect is_on_offer(before, @silent, new.name, name)
    }

    expect orders.standby is not some(standby) or not @silent.has(standby.name)
  }

  @field.follow(name, orders)
  if orders.again == 0s { @field.check_in(name) }
}

// ## Who calls first

test "a departed relay's slot is kept for its child from a relay that lost its parent another way" {
  var it = station(2)
  for name in ["lyon", "nice"] { it.put(name, 1, "paris") }
  for (name, parent) in [("brest", "lyon"), ("caen", "nice")] { it.put(name, 0, parent) }
  it.forget_delays()
  it.leave("lyon")
  it.lose("caen", "nice")
  for _ in 0..2 { expect it.next_route("caen") == "- -" }

  it.volunteers["brest"].from = none
  expect it.next_route("brest") == "paris -"
}

test "in a drawn station, an orphan that calls last still has the room that its parent left" {
  set_time_limit(120s)
  var it = Drawn(cramped, seed: each(0..100))
  it.check_a_late_orphan()
}

// A relay leaves, and one of its children is the last to call, after some newcomers too. If it
// would have had the departed relay's slot by calling at once, there must still be room for it.
fn Drawn.check_a_late_orphan(edit self) {
  @rng.shuffle(edit @names)
  orphan: Name = @names.first_where(name => @grandparent(name) is not none) else return
  host = @grandparent(orphan) else panic("it was just found")
  departed = @field.volunteers[orphan].parent else panic("it was just found")
  @field.leave(departed)
  var at_once = copy @field
  if at_once.call(orphan).parent?.name != host { return }

  for name in copy @names {
    if name != departed and @field.parent(name) != departed { @field.check_in(name) }
  }

  for n in 0..@rng.below(20) { @field.add("new{n}", 0, listeners: @rng.below(100)) }
  expect has_room(@field, @trouble(), host, orphan) and @field.call(orphan).parent is not none
}

fn Drawn.grandparent(self, name: Name) -> Name? {
  @field.volunteers[try @field.volunteers[name].parent].parent
}

// ## The standby of a relay that's gone

// Has metz leave, and returns what nice is then told if it can reach these servers.
fn Field.orphan_nice(edit self, hosts: [Name]) -> Orders {
  @leave("metz")
  @volunteers["nice"].from = none
  @reach_only("nice", hosts)
  @call("nice")
}

test "an orphan doesn't wait on a gone relay's standby, which isn't given out again" {
  var it = nice_stands_by_for_caen(2)
  it.put("brest", 0, "caen")
  it.run(6s)
  old_call = it.report("caen")
  if each(true, false) {
    it.leave("caen")
  } else {
    it.crash("caen")
    it.run(20s)
    it.now += 1s
  }

  orders = it.orphan_nice(["lyon", "metz", "caen", "brest"])
  expect orders.parent?.name == "lyon"
  it.follow("nice", orders)
  it.check_in("nice")

  var reply = it.deliver("caen", old_call)
  for _ in 0..3 {
    expect reply.parent?.name == "lyon" and reply.standby is none
    it.follow("caen", reply)
    reply = it.deliver("caen", Report { ..it.report("caen"), delays: old_call.delays })
  }
}

test "an orphan doesn't wait on the old standby of a relay that has only just come back" {
  var it = nice_stands_by_for_caen(2)
  it.put("brest", 0, "caen")
  old_call = it.report("caen")
  it.leave("caen")
  _ = it.deliver("caen", Report { ..old_call, route: each(0, old_call.route) })
  expect it.orphan_nice(["lyon"]).parent?.name == "lyon"
}

// Returns a station in which pau has the parent dijon and the standby brest. That's beneath caen,
// which has left, and whose standby was nice.
fn pau_leans_on_a_gone_standby() -> Field {
  var it = nice_stands_by_for_caen(3)
  it.put("dijon", 2, "paris")
  it.put("brest", 1, "caen")
  it.put("pau", 0, "dijon", standby: "brest")
  it.leave("caen")
  it
}

test "an orphan waits on a present relay's standby, though the path is a gone relay's standby" {
  var it = pau_leans_on_a_gone_standby()
  expect it.orphan_nice(["dijon"]).parent is none
}

test "an orphan that waits on a path through a silent relay is placed once the standby is withdrawn" {
  var it = station(3)
  for (name, slots) in [("lyon", 2), ("metz", 1), ("dijon", 1)] { it.put(name, slots, "paris") }
  for (name, parent) in [("nice", "metz"), ("caen", "nice")] { it.put(name, 1, parent) }
  it.put("brest", 1, "dijon", standby: "caen")
  it.put("lille", 1, "brest")
  it.put("nancy", 0, "lyon", standby: "lille")

  it.volunteers["brest"].is_up = false
  it.run(15s)
  for name in ["caen", "lille", "nancy"] { it.volunteers[name].is_up = false }
  it.run(10s)
  expect it.listing("brest").contains(" depth=gone ")

  it.leave("metz")
  it.volunteers["nice"].delays.clear()
  for host in ["paris", "dijon"] { it.lose("nice", host) }
  it.check_in("nice")
  expect it.parent("nice") == "-"

  expect it.next_route("nancy") == "lyon -" and it.call("nice").parent is none
  it.check_in("nancy")
  expect it.call("nice").parent?.name == "lyon"
}

test "a relay that an older build put across such a path can still be given a standby" {
  var it = pau_leans_on_a_gone_standby()
  it.follow("nice", it.orphan_nice(["dijon"]))
  it.check_in("nice")
  [nice, dijon] = ["nice", "dijon"].filter_map(name => it.state.id_of(name))[..] else never
  it.state.update(dijon, relay => relay.feed.add(nice))
  it.state.offer(nice, Route { parent: dijon })

  it.add_source("lille", 1)
  it.put("nancy", 1, "lille")
  it.reach_only("nice", ["dijon", "nancy"])
  it.check_in("nice")
  expect it.parent("nice") == "dijon" and it.standby("nice") == "nancy"
}

test "an orphan still waits on a present relay's standby" {
  var it = nice_stands_by_for_caen(2)
  expect it.orphan_nice(["lyon"]).parent is none
}

test "an orphan isn't put beneath itself by way of a gone relay's standby" {
  var it = nice_stands_by_for_caen(3)
  it.put("dijon", 1, "paris")
  it.put("brest", 1, "dijon", standby: "caen")
  it.leave("caen")
  orders = it.orphan_nice(["brest"])
  expect orders.parent is none

  it.follow("nice", orders)
  for name in ["brest", "nice"] { it.check_in(name) }
  expect it.parent("nice") == "brest"
}

test "in a drawn station, a gone relay's own standby keeps no orphan from room, and others' stay safe" {
  set_time_limit(120s)
  var it = Drawn(cramped, seed: each(0..100))
  it.check_a_gone_standby()
}

// A relay that has a standby leaves, and so does a server above that standby. Each orphan of the
// second can reach just one server. Then the first comes back, and must be given a safe route.
fn Drawn.check_a_gone_standby(edit self) {
  @rng.shuffle(edit @names)
  gone: Name = @names.first_where(name => {
    @field.volunteers[name].standby is not none
      and @field.volunteers.any((_, it) => it.parent == name)
  }) else return

  above = ancestors(@field, @field.volunteers[gone].standby else panic("it was just found"))
  if above.is_empty() { return }
  departed = above[@rng.below(above.size)]
  orphans = @names.filter(name => @field.volunteers[name].parent == departed and name != gone)
  for name in [gone, departed] { @take_out(name, says_goodbye: true) }

  for host in @names {
    var trial = copy self
    for orphan in orphans {
      for other in @names {
        if other != host { trial.field.volunteers[orphan].delays[other] = :down }
      }

      trial.check_in(orphan)
      trial.check_standbys()
    }

    trial.check_return(gone)
  }
}

fn Drawn.check_return(edit self, name: Name) {
  for _ in 0..3 {
    @field.follow(name, @field.call(name))
    expect @field.volunteers.all((each, it) => {
      it.parent is not some(parent) or not path_up_from(@field.volunteers, parent).has(each)
    })

    @check_standbys()
  }
}

// Rule 3, for every relay that's present.
fn Drawn.check_standbys(self) {
  for name, it in @field.volunteers {
    (some(parent), some(standby)) = (it.parent, it.standby) else continue
    expect not @field.is_present(name) or not path_up_from(@field.volunteers, standby).has(parent)
  }
}
