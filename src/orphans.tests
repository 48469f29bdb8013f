// Takes servers out of a drawn station, and judges what their children are told by a model of where
// there's room. The model reads what the volunteers hold, and asks the planner only who is doubted.
import ./report { Name }
import ./testing/drawn { cramped, Drawn, one_of }
import ./testing/field { bitrate }
import ./testing/model { ancestors, has_room, is_on_offer, path_up_from }

// Up to three servers leave or go silent.
fn Drawn.strike(edit self) {
  for _ in 0..1 + @rng.below(3) {
    name = one_of(edit @rng, @names)
    @take_out(name, says_goodbye: @rng.below(2) == 0)
  }
}

// Everyone who's up checks in, in a drawn order.
pub fn round(edit it: Drawn) {
  it.field.now += 5s
  it.rng.shuffle(edit it.names)
  for name in copy it.names {
    if it.field.volunteers[name].is_up and not it.silent.has(name) { it.check_in(name) }
  }
}

fn Drawn.check_in(edit self, name: Name) {
  // The planner takes a relay's word for whether a silent source is broadcasting.
  if @field.volunteers[name].parent is some(parent) and @field.volunteers[parent].is_source {
    has_died = not @field.volunteers[parent].is_up and @field.standings.has(parent)
    if has_died { @field.volunteers[name].from = none }
  }

  before = copy @field
  orders = @field.call(name)
  if before.volunteers[name].parent is some(parent) and not @field.is_present(parent) {
    trouble = @trouble()
    if @names.any(host => has_room(before, trouble, host, name)) {
      new_parent = orders.parent?.name else panic("{name} was left without a parent")
      expect @field.is_present(new_parent)
    }
  }

  if @silent.all(source => not @field.is_present(source)) {
    if orders.parent is some(new) and new.name != before.volunteers[name].parent {
      expect is_on_offer(before, @silent, new.name, name)
    }

    expect orders.standby is not some(standby) or not @silent.has(standby.name)
  }

  @field.follow(name, orders)
  if orders.again == 0s { @field.check_in(name) }
}

// ## Who calls first

// A relay leaves, and one of its children is the last to call, after some newcomers too. If it
// would have had the departed relay's slot by calling at once, there must still be room for it.
fn Drawn.check_a_late_orphan(edit self) {
  @rng.shuffle(edit @names)
  orphan: Name = @names.first_where(name => @grandparent(name) is not none) else return
  host = @grandparent(orphan) else panic("it was just found")
  departed = @field.volunteers[orphan].parent else panic("it was just found")
  @field.leave(departed)
  var at_once = copy @field
  if at_once.call(orphan).parent?.name != host { return }

  for name in copy @names {
    if name != departed and @field.parent(name) != departed { @field.check_in(name) }
  }

  for n in 0..@rng.below(20) { @field.add("new{n}", 0, listeners: @rng.below(100)) }
  expect has_room(@field, @trouble(), host, orphan) and @field.call(orphan).parent is not none
}

fn Drawn.grandparent(self, name: Name) -> Name? {
  @field.volunteers[try @field.volunteers[name].parent].parent
}

// ## A server that dies

// A server dies without a word, and everyone else checks in, in a drawn order. Once a relay has
// told the planner that it's failing, nobody may be sent to it.
fn Drawn.check_a_death(edit self) {
  dead = one_of(edit @rng, @names)
  @field.crash(dead)
  var is_reported = false
  @rng.shuffle(edit @names)
  for name in copy @names {
    if name == dead { continue }
    was_reported = is_reported
    had_it = @holds(name, dead)
    if had_it {
      @notice(name, dead)
      is_reported = true
    }

    @field.check_in(name)
    if was_reported or had_it { expect not @holds(name, dead) }
  }
}

// A server dies, and one of its children says so. Newcomers then take all the room that they can.
// The relays that are still beneath the dead server must keep their standbys' slots.
fn Drawn.check_late_switches(edit self) {
  @rng.shuffle(edit @names)
  first: Name = @names.first_where(it => @field.volunteers[it].parent is not none) else return
  dead = Name(@field.parent(first))
  @field.crash(dead)
  saved = @names.filter(name => {
    name != first
      and ancestors(@field, name).has(dead)
      and not ancestors(@field, name).has(first)
      and @has_a_standby_slot(name)
  })

  @notice(first, dead)
  @field.check_in(first)
  for n in 0..10 { @field.add("new{n}", 0, listeners: 0) }
  expect saved.all(name => @has_a_standby_slot(name))
}

fn Drawn.has_a_standby_slot(self, name: Name) -> Bool {
  @field.volunteers[name].standby is some(standby) and @field.has_slot_for(standby, name)
}

fn Drawn.holds(self, name: Name, host: Name) -> Bool {
  @field.volunteers[name].parent == host or @field.volunteers[name].standby == host
}

// A relay that switches to its standby needn't say why. Any other reports the server as down.
fn Drawn.notice(edit self, name: Name, dead: Name) {
  @field.tune_in(name)
  edit it = @field.volunteers[name]
  has_switched = it.parent == dead and it.from is not none
  if not has_switched or @rng.below(2) == 0 { it.delays[dead] = :down }
}

// A relay switches to its standby, and doesn't say why. Whatever becomes of that standby before it
// calls, neither it nor a newcomer may be sent to its old parent.
fn Drawn.check_a_switch(edit self) {
  @rng.shuffle(edit @names)
  name: Name = @names.first_where(it => @field.volunteers[it].standby is not none) else return
  (dead, standby) = (Name(@field.parent(name)), Name(@field.standby(name)))
  @field.crash(dead)
  @field.volunteers[name].from = standby
  match @rng.below(4) {
    0 => @field.leave(standby)
    1 => @field.volunteers[name].delays[standby] = :down
    else => for spare in [0, @rng.below(2) * bitrate] {
      @field.volunteers[standby].spare = spare
      @field.check_in(standby)
    }
  }

  @field.check_in(name)
  expect not @holds(name, dead)
  for n in 0..3 {
    @field.add("new{n}", @rng.below(2))
    expect not @holds("new{n}", dead)
  }
}

// ## The standby of a relay that's gone

// A relay that has a standby leaves, and so does a server above that standby. Each orphan of the
// second can reach just one server. Then the first comes back, and must be given a safe route.
fn Drawn.check_a_gone_standby(edit self) {
  @rng.shuffle(edit @names)
  gone: Name = @names.first_where(name => {
    @field.volunteers[name].standby is not none
      and @field.volunteers.any((_, it) => it.parent == name)
  }) else return

  above = ancestors(@field, @field.volunteers[gone].standby else panic("it was just found"))
  if above.is_empty() { return }
  departed = above[@rng.below(above.size)]
  orphans = @names.filter(name => @field.volunteers[name].parent == departed and name != gone)
  for name in [gone, departed] { @take_out(name, says_goodbye: true) }

  for host in @names {
    var trial = copy self
    for orphan in orphans {
      for other in @names {
        if other != host { trial.field.volunteers[orphan].delays[other] = :down }
      }

      trial.check_in(orphan)
      trial.check_standbys()
    }

    trial.check_return(gone)
  }
}

fn Drawn.check_return(edit self, name: Name) {
  for _ in 0..3 {
    @field.follow(name, @field.call(name))
    expect @field.volunteers.all((each, it) => {
      it.parent is not some(parent) or not path_up_from(@field.volunteers, parent).has(each)
    })

    @check_standbys()
  }
}

// Rule 3, for every relay that's present.
fn Drawn.check_standbys(self) {
  for name, it in @field.volunteers {
    (some(parent), some(standby)) = (it.parent, it.standby) else continue
    expect not @field.is_present(name) or not path_up_from(@field.volunteers, standby).has(parent)
  }
}

// ## Room

test "in a drawn station, an orphan gets a parent on its next call whenever there's room" {
  set_time_limit(120s)
  var it = Drawn(cramped, seed: each(0..300))
  it.strike()
  for _ in 0..12 { round(edit it) }
  it.check_nobody_is_left_out()
}

test "in a drawn station, an orphan that calls last still has the room that its parent left" {
  set_time_limit(120s)
  var it = Drawn(cramped, seed: each(0..100))
  it.check_a_late_orphan()
}

test "in a drawn station, nobody is sent to a dead server once a relay has found it failing" {
  set_time_limit(120s)
  var it = Drawn(cramped, seed: each(0..100))
  it.check_a_death()
}

test "in a drawn station, the relays beneath a server that's reported dead keep their standbys" {
  set_time_limit(120s)
  var it = Drawn(cramped, seed: each(0..100))
  it.check_late_switches()
}

test "in a drawn station, nobody is sent to a parent that a relay has switched away from" {
  set_time_limit(120s)
  var it = Drawn(cramped, seed: each(0..100))
  it.check_a_switch()
}

test "in a drawn station, a gone relay's own standby keeps no orphan from room, and others' stay safe" {
  set_time_limit(120s)
  var it = Drawn(cramped, seed: each(0..100))
  it.check_a_gone_standby()
}
