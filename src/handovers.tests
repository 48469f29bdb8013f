// Has servers in a drawn station give notice, and judges each reply by a slow model of the rules
// for handing over. The model reads what the volunteers hold, and not the planner's records.
import ./networks
import ./planner { Orders }
import ./report { Name }
import ./testing/drawn { Drawn, networked }
import ./testing/field { Field }
import ./testing/model { delay_ms, has_room, is_ruled_out_by_a_notice, path, Trouble }

// Everyone checks in, in a drawn order. Some give notice, and some take it back. Nobody who has the
// broadcast may lose it by a handover.
fn round(edit it: Drawn) {
  it.field.now += 5s
  it.rng.shuffle(edit it.names)
  for name in copy it.names {
    if it.rng.below(8) == 0 {
      it.field.volunteers[name].is_leaving = not it.field.volunteers[name].is_leaving
    }

    check_in(edit it, name)
  }
}

// Some servers give notice, and then everyone goes on calling for a minute.
fn wait_for_handovers(edit it: Drawn) {
  for name in copy it.names {
    it.field.volunteers[name].is_leaving = it.rng.below(5) == 0
    it.field.check_in(name)
  }

  for _ in 0..12 { networks.round(edit it) }
}

// Rule 13: in a station that has settled, a leaving server only has a child if other children fill
// every server that it could go to. No standby is an excuse.
pub fn check_none_is_held_up(station: Field) {
  on_air = station.volunteers.keys().filter(name => station.has_audio(name))
  leavers = on_air.filter(name => station.volunteers[name].is_leaving)
  if not on_air.any(name => leavers.any(leaver => station.parent(name) == leaver)) { return }
  for host in on_air {
    if path(station, host).any(server => leavers.has(server)) { continue }
    children = on_air.count(name => station.parent(name) == host)
    expect children == station.reported_slots[host]
  }
}

fn check_in(edit it: Drawn, name: Name) {
  for _ in 0..20 {
    before = copy it
    had = before.field.volunteers[name]
    var orders = it.field.call(name)
    check_reply(before, name, orders)

    is_handed_over = is_fed_by_a_leaver(before, name) and orders.parent?.name != had.parent
    if is_handed_over {
      expect_no_gap(before, it)
      if it.rng.below(4) == 0 {
        it.field.stay(name, orders)
        orders = it.field.call(name)
        expect orders.parent?.name == had.parent
        expect_no_gap(before, it)
        return recover(edit it, name, orders)
      }
    }

    it.field.follow(name, orders)
    if is_handed_over { expect_no_gap(before, it) }
    if orders.again > 0s { return }
  }

  panic("the planner keeps changing its mind")
}

// After a move has failed, the server that didn't answer calls, so that it's no longer doubted.
fn recover(edit it: Drawn, name: Name, orders: Orders) {
  it.field.follow(name, orders)
  it.field.check_in(name)
  for host, delay in copy it.field.volunteers[name].delays {
    if delay == :down { it.field.check_in(host) }
  }
}

// Rule 8.
fn expect_no_gap(before: Drawn, after: Drawn) {
  expect before.names.all(name => after.field.has_audio(name) or not before.field.has_audio(name))
}

fn check_reply(it: Drawn, name: Name, orders: Orders) {
  had = it.field.volunteers[name]
  parent = orders.parent?.name
  if orders.standby is some(standby) and parent is some(kept) {
    expect not is_ruled_out_by_a_notice(it.field, standby.name, kept)
  }

  expect parent == had.parent or parent is not some(new) or not is_leaving(it, new)
  if not is_fed_by_a_leaver(it, name) { return }

  choices = it.names.filter(host => {
    has_room(it.field, Trouble {}, host, name)
      and not path(it.field, host).any(server => is_leaving(it, server))
  })

  if choices.is_empty() {
    expect parent == had.parent
  } else if had.standby is some(standby) and choices.has(standby) {
    expect parent == standby
  } else {
    new = parent else panic("{name} was left without a parent")
    expect choices.has(new) and choices.all(host => rank(it, name, new) <= rank(it, name, host))
  }
}

fn is_leaving(it: Drawn, name: Name) -> Bool { it.field.volunteers[name].is_leaving }

fn is_fed_by_a_leaver(it: Drawn, name: Name) -> Bool {
  it.field.has_audio(name)
    and it.field.volunteers[name].parent is some(parent)
    and is_leaving(it, parent)
}

// The usual order is by hops and then by delay. But once children have half of a server's slots, or
// two if that's more, a standby's slot there comes last.
fn rank(it: Drawn, name: Name, host: Name) -> (Bool, Int, Int) {
  fed = it.names.filter(other => not it.field.cut_off.has((host, other)))
  children = fed.count(other => it.field.volunteers[other].parent == host)
  standbys = fed.count(other => it.field.volunteers[other].standby == host)
  slots = it.field.reported_slots[host]
  comes_last = children + standbys == slots and (2 * children >= slots and children >= 2)
  (comes_last, path(it.field, host).size, delay_ms(it.field, name, host))
}

test "in a drawn station, children are handed over as a slow model says, and keep the broadcast" {
  set_time_limit(120s)
  var it = Drawn(networked, seed: each(0..200))
  for _ in 0..8 { round(edit it) }
}

test "in a drawn station, no standby holds up a handover for good, and each is the best allowed" {
  set_time_limit(120s)
  var it = Drawn(networked, seed: each(0..100))
  wait_for_handovers(edit it)
  check_none_is_held_up(it.field)
}
