// Puts a station through lost and late calls, half-finished and failed moves, crashes and changes
// of bandwidth. The rules are judged by what the volunteers hold, not by the planner's records.
import random
import ./handovers
import ./planner { Orders }
import ./replies
import ./report { Name, Report }
import ./testing/drawn { Drawn, one_of, Shape, stormy }
import ./testing/field { bitrate, Field }
import ./testing/risk_model { slow_risk }

data Storm {
  rng: random.Rng,
  field: Field = Field {},
  names: List<Name> = [],

  // Orders that have arrived. The relay is connected by both its old and its new route.
  half_done: Map<Name, Orders> = Map(),
  late_calls: List<(Name, Report)> = [],
}

fn Storm.new(shape: Shape, seed: Int) -> Storm {
  station = Drawn(shape, seed)
  Storm { rng: station.rng, field: station.field, names: station.names }
}

// Runs a storm between two calms, and checks the rules after each step. `take_step` is given the
// step's number.
fn Storm.run(edit self, take_step: fn(edit Storm, Int)) {
  @calm(290s)  // The first swaps will begin during the storm.
  for n in 0..600 {
    take_step(edit self, n)
    @check_rules()
  }

  @calm(15m)
  @check_no_server_is_overbooked()
  @check_trees_have_settled()
}

test "the rules hold throughout a storm, and afterward the trees fill up and stop changing" {
  set_time_limit(120s)
  var it = Storm(stormy, seed: each(0..200))
  it.run((storm, _) => storm.step())
  it.check_no_slot_is_wasted()
}

test "the rules hold throughout a storm where servers give notice, and the trees settle" {
  set_time_limit(120s)
  var it = Storm(stormy, seed: each(0..60))
  it.run((storm, n) => {
    if n % 40 == 0 { storm.change_a_mind() }
    storm.step()
  })

  handovers.check_none_is_held_up(it.field)
}

test "in a storm where servers name networks, RISK agrees with a slow model, and the trees settle" {
  set_time_limit(120s)
  var it = Storm(Shape { ..stormy, names_networks: true }, seed: each(0..40))
  it.run((storm, _) => {
    storm.step()
    expect replies.risk(storm.field.state) == slow_risk(storm.field)
  })

  it.check_no_slot_is_wasted()
}

// ## What can happen

// Takes a relay one step on: it either finishes a move, or calls and begins the next.
fn Storm.advance(edit self, name: Name) {
  if not @field.volunteers[name].is_up { return }
  if @half_done.swap_remove(name) is some(orders) { return @field.follow(name, orders) }
  @field.tune_in(name)
  @half_done[name] = @field.deliver(name, @field.report(name))
}

// If the relay is partway through a move, it stays on its old parent, and says so. That call may be
// late, or get no reply.
fn Storm.fail_move(edit self, name: Name) {
  orders = copy (@half_done.get(name) else return)
  it = @field.volunteers[name]
  if orders.route == it.route or it.parent is none or it.from != it.parent { return }
  if orders.parent is none or orders.parent?.name == it.parent { return }

  @field.stay(name, orders)
  match @rng.below(3) {
    0 => @late_calls.push((name, @field.report(name)))
    1 => _ = @field.call(name)
    else => {}
  }

  @half_done[name] = @field.call(name)
}

fn Storm.stop(edit self, name: Name, says_goodbye: Bool) {
  if says_goodbye { @field.leave(name) } else { @field.crash(name) }
  _ = @half_done.swap_remove(name)
}

// Someone gives notice, or takes it back.
fn Storm.change_a_mind(edit self) {
  name = one_of(edit @rng, @names)
  @field.volunteers[name].is_leaving = not @field.volunteers[name].is_leaving
}

fn Storm.step(edit self) {
  (name, other) = (one_of(edit @rng, @names), one_of(edit @rng, @names))
  (slots, delay_ms) = (one_of(edit @rng, stormy.relay_slots), @rng.below(300))
  match @rng.below(100) {
    0 => @stop(name, says_goodbye: true)
    1 => @stop(name, says_goodbye: false)
    2..=7 => @field.volunteers[name].is_up = true
    8..=9 => @field.volunteers[name].spare = slots * bitrate
    10 => @field.volunteers[name].delays[other] = :down
    11..=13 => @field.volunteers[name].delays[other] = :ms(delay_ms)
    14..=16 => @late_calls.push((name, @field.report(name)))
    17..=19 => if not @late_calls.is_empty() {
      (caller, report) = @late_calls.swap_remove(@rng.below(@late_calls.size))
      _ = @field.deliver(caller, report)
    }
    20..=22 => _ = @field.deliver(name, @field.report(name))  // The reply is lost.
    23..=24 => {
      edit it = @field.volunteers[name]
      it.from = it.standby else it.from
    }
    25..=27 => @field.now += 1s * @rng.below(6)
    28..=37 => @fail_move(name)
    else => @advance(name)
  }
}

// ## The rules

// Each is a route's number, its parent and its standby.
fn Storm.routes_held(self, name: Name) -> List<(Int, Name?, Name?)> {
  it = @field.volunteers[name]
  var held: List<(Int, Name?, Name?)> = [(it.route, it.parent, it.standby)]
  if @half_done.get(name) is some(new) {
    held.push((new.route, new.parent?.name, new.standby?.name))
  }

  held
}

fn Storm.may_receive_through(self, name: Name) -> Set<Name> {
  var found = Set<Name>(), todo: List<Name> = [name]
  while todo.pop() is some(next) {
    for (_, parent, standby) in @routes_held(next) {
      if parent is some(host) and found.add(host) { todo.push(host) }
      if standby is some(host) and found.add(host) { todo.push(host) }
    }
  }

  found
}

// The servers that a relay may connect to without asking, and that haven't had to drop it.
fn Storm.servers_relied_on(self, name: Name) -> Set<Name> {
  var servers = Set<Name>()
  for (number, parent, standby) in @routes_held(name) {
    if not @field.answers_for(name, number) { continue }
    for host in [parent, standby].filter_map(it => it) {
      if not @field.cut_off.has((host, name)) { servers.add(host) }
    }
  }

  servers
}

fn Storm.check_bandwidth(self) {
  var loads = Map<Name, Int>()
  for name in @names {
    for host in @servers_relied_on(name) { loads.increment(host) }
  }

  for host, load in loads { expect load <= @field.reported_slots[host] }
}

fn Storm.check_rules(self) {
  @check_bandwidth()
  for name in @names {
    expect not @may_receive_through(name).has(name)

    for held in @routes_held(name) {
      (number, some(parent), held_standby) = held else continue
      if not @field.answers_for(name, number) { continue }

      // Later moves can't respect a route that's been forgotten, though few of them would cross it.
      expect @field.state.id_of(name) is not none
      standby = held_standby else continue
      expect standby != parent and not @may_receive_through(standby).has(parent)
    }
  }
}

// ## Afterward

// The network recovers, and everyone who's up calls on time.
fn Storm.calm(edit self, duration: Duration) {
  for name in @names {
    @field.volunteers[name].delays.retain((_, delay) => delay != :down)
  }

  end = @field.now + duration
  while @field.now < end {
    @field.now += 5s
    for name in copy @names {
      var calls = 0
      while @field.volunteers[name].is_up {
        if not @half_done.has(name) { @advance(name) }
        is_settled = @half_done[name].again > 0s
        @advance(name)
        if is_settled { break }
        calls += 1
        expect calls < 10
      }
    }

    @check_rules()
  }
}

fn Storm.check_trees_have_settled(self) {
  var later = copy self
  later.calm(30s)
  expect later.field.highest_route == @field.highest_route
}

// Once the trees have settled, nobody still holds a server that has dropped it.
fn Storm.check_no_server_is_overbooked(self) {
  for host, server in @field.volunteers {
    holders = @field.volunteers.count((_, it) => it.parent == host or it.standby == host)
    if server.is_up { expect holders * bitrate <= server.spare }
  }
}

fn Storm.check_no_slot_is_wasted(self) {
  up = @names.filter(name => @field.volunteers[name].is_up)
  if up.all(name => @field.has_audio(name)) { return }
  for host in up {
    if not @field.has_audio(host) { continue }
    children = up.count(name => @field.volunteers[name].from == host)
    expect children == @field.volunteers[host].spare / bitrate
  }
}
