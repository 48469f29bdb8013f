// Where a leaving server's children go. Drawn stations are judged by a slow model of the rules for
// handing over, which reads what the volunteers hold, and not the planner's records.
import ./networks
import ./planner { Orders }
import ./report { Name }
import ./testing/drawn { Drawn, networked }
import ./testing/field { Field }
import ./testing/model { delay_ms, has_room, is_ruled_out_by_a_notice, path, Trouble }
import ./testing/stations { chain, nice_stands_by_for_caen, station, the_three_and_brest }

test "a leaving server's child goes to its standby, and is fed until it confirms" {
  var it = the_three_and_brest()
  it.volunteers["lyon"].is_leaving = true
  expect it.keeps_its_route("lyon") and it.listing("lyon").ends_with(" listeners=10 leaving=yes")

  it.measure("brest", "metz", :ms(each(30, 5)))
  orders = it.call("brest")
  expect orders.parent?.name == "nice" and orders.standby is none and orders.again == 0s
  expect it.call_for_feed("lyon") == "brest"

  it.follow("brest", orders)
  expect it.next_route("brest") == "nice metz" and it.call_for_feed("lyon") == ""
}

test "children that have nowhere to go stay, and are handed over once there's room" {
  var it = station(1)
  it.put("lyon", 2, "paris")
  for (name, slots) in [("nice", 1), ("brest", 0)] { it.put(name, slots, "lyon") }
  before = it.highest_route
  it.give_notice("lyon")
  it.forget_delays()
  it.run_without_a_gap(25s)
  expect it.highest_route == before

  it.volunteers["paris"].spare = 200
  it.check_in("paris")
  for (name, route) in [("nice", "paris -"), ("brest", "nice -")] {
    expect it.next_route(name) == route
    it.check_in(name)
  }

  expect it.call_for_feed("lyon") == ""
}

test "a child that's handed over takes an idle standby's slot, and its branch goes with it" {
  var it = station(3)
  for name in ["lyon", "nice", "metz"] { it.put(name, 1, "paris") }
  it.put("caen", 1, "lyon")
  it.put("dijon", 0, "caen")
  it.put("brest", 0, "metz", standby: "nice")
  it.give_notice("lyon")
  it.forget_delays()
  expect it.next_route("caen") == "nice -"
  it.check_in("caen")
  expect it.next_route("brest") == "metz -" and it.keeps_its_route("dijon")
}

test "a child isn't handed over to a standby that's leaving, doubted, down or off the air" {
  var it = the_three_and_brest()
  it.give_notice("lyon")
  match each(0..4) {
    0 => it.give_notice("nice")
    1 => it.doubt("nice")
    2 => it.measure("brest", "nice", :down)
    else => {
      it.volunteers["nice"].from = none
      it.check_in("nice")
    }
  }

  expect it.next_route("brest") == "metz -"
}

test "a child is handed over to a standby that had dropped it, if that has room again" {
  var it = the_three_and_brest()
  it.give_notice("lyon")
  for spare in [0, 100] {
    it.volunteers["nice"].spare = spare
    it.check_in("nice")
  }

  it.measure("brest", "metz", :ms(5))
  expect it.next_route("brest") == "nice -"
}

test "a child isn't handed over or moved up to a server that's beneath another leaving one" {
  var it = station(2)
  for name in ["lyon", "nice"] { it.put(name, 1, "paris") }
  for (name, parent) in [("metz", "nice"), ("caen", "lyon"), ("dijon", "caen")] {
    it.put(name, 1, parent)
  }

  it.put("brest", 0, "dijon")
  for name in ["nice", "dijon"] { it.give_notice(name) }
  it.volunteers["brest"].delays.clear()
  it.measure("brest", "metz", :ms(10))
  for _ in 0..3 { expect it.next_route("brest") == "dijon -" }

  // It goes there once it has no parent to stay with.
  if each(true, false) { it.leave("dijon") } else { it.measure("brest", "dijon", :down) }
  expect it.next_route("brest") == "metz -"
}

test "a child that has been handed over may move sideways, back beneath the leaving server" {
  var it = station(2)
  for (name, slots) in [("lyon", 2), ("nice", 1)] { it.put(name, slots, "paris") }
  it.put("metz", 1, "nice")
  for (name, slots) in [("brest", 0), ("caen", 1)] { it.put(name, slots, "lyon") }
  it.forget_delays()
  it.give_notice("lyon")
  expect it.next_route("brest") == "metz -"

  for (host, ms) in [("caen", 10), ("metz", 40)] { it.measure("brest", host, :ms(ms)) }
  expect it.next_route("brest") == "caen -"
}

test "a leaving source hands its children over to another source's tree" {
  var it = chain()
  it.give_notice("paris")
  expect it.keeps_its_route("a")
  it.add_source("lille", 1)
  it.run_without_a_gap(5s)
  expect it.parents(["a", "b", "c"]) == "lille a b" and it.call_for_feed("paris") == ""
}

test "a child stays while its handover would put another relay's standby beneath that one's parent" {
  var it = nice_stands_by_for_caen(2)
  it.give_notice("metz")
  it.reach_only("nice", ["metz", "lyon"])
  expect it.keeps_its_route("nice")
  it.run_without_a_gap(30s)
  expect it.parent("nice") == "lyon" and it.standby("caen") == "-"
}

test "a leaving standby isn't replaced by its own child, which could then not be handed over" {
  var it = station(2)
  for (name, slots) in [("lyon", 2), ("nice", 1)] { it.put(name, slots, "paris") }
  it.put("caen", 1, "lyon")
  it.put("brest", 5, "nice", standby: "lyon")
  it.forget_delays()
  it.give_notice("lyon")
  for (name, route) in [("brest", "nice -"), ("caen", "brest -")] {
    expect it.next_route(name) == route
    it.check_in(name)
  }

  expect it.call_for_feed("lyon") == ""
}

// Returns a station in which lyon feeds caen, and brest has the parent nice and the standby caen.
fn caen_stands_by_for_brest() -> Field {
  var it = station(2)
  for (name, slots) in [("lyon", 1), ("nice", 2)] { it.put(name, slots, "paris") }
  it.put("caen", 1, "lyon")
  it.put("brest", 0, "nice", standby: "caen")
  it.forget_delays()
  it
}

test "a standby beneath a leaving server is withdrawn, and the child keeps its parent till then" {
  var it = caen_stands_by_for_brest()
  it.give_notice("lyon")
  expect it.keeps_its_route("caen")
  expect it.next_route("brest") == "nice -" and it.keeps_its_route("caen")
  it.check_in("brest")
  expect it.next_route("caen") == "nice -"
}

test "a standby beneath a leaving server is kept if the parent is beneath that server too" {
  var it = caen_stands_by_for_brest()
  it.give_notice("paris")
  for name in ["caen", "brest", "caen"] { expect it.keeps_its_route(name) }
}

test "a child is only handed over to a failing network if no other server has room" {
  var it = station(3)
  it.put("lyon", 1, "paris")
  it.put("nice", 1, "paris", on: ["ovh"])
  (slots, route) = each((1, "metz -"), (0, "nice -"))
  it.put("metz", slots, "paris")
  it.put("brest", 0, "lyon")
  it.give_notice("lyon")
  it.fail_ovh()
  it.forget_delays()
  expect it.next_route("brest") == route
}

test "a child whose new parent doesn't answer stays with the leaving server, and then tries another" {
  var it = the_three_and_brest()
  it.give_notice("lyon")
  it.stay("brest", it.call("brest"))
  for route in ["lyon -", "metz -"] {
    expect it.next_route("brest") == route and it.call_for_feed("lyon") == "brest"
  }
}

test "a relay that has switched to a leaving standby keeps it until it's handed over" {
  var it = the_three_and_brest()
  it.give_notice("nice")
  it.crash("lyon")
  it.tune_in("brest")
  for route in ["nice -", "metz -"] {
    expect it.next_route("brest") == route and it.call_for_feed("nice") == "brest"
  }
}

test "a child doesn't give way in a full tree while it's being handed over" {
  var it = station(2)
  for name in ["lyon", "nice"] { it.put(name, 1, "paris") }
  it.put("brest", 0, "lyon", standby: "nice")
  it.give_notice("lyon")
  expect it.next_route("brest") == "nice -"
  it.add("caen", 0, listeners: 100)
  expect it.has_audio("brest") and it.keeps_its_route("brest")
}

// ## Drawn stations

test "in a drawn station, children are handed over as a slow model says, and keep the broadcast" {
  set_time_limit(120s)
  var it = Drawn(networked, seed: each(0..200))
  for _ in 0..8 { round(edit it) }
}

test "in a drawn station, no standby holds up a handover for good, and each is the best allowed" {
  set_time_limit(120s)
  var it = Drawn(networked, seed: each(0..100))
  wait_for_handovers(edit it)
  check_none_is_held_up(it.field)
}

// Everyone checks in, in a drawn order. Some give notice, and some take it back. Nobody who has the
// broadcast may lose it by a handover.
fn round(edit it: Drawn) {
  it.field.now += 5s
  it.rng.shuffle(edit it.names)
  for name in copy it.names {
    if it.rng.below(8) == 0 {
      it.field.volunteers[name].is_leaving = not it.field.volunteers[name].is_leaving
    }

    check_in(edit it, name)
  }
}

// Some servers give notice, and then everyone goes on calling for a minute.
fn wait_for_handovers(edit it: Drawn) {
  for name in copy it.names {
    it.field.volunteers[name].is_leaving = it.rng.below(5) == 0
    it.field.check_in(name)
  }

  for _ in 0..12 { networks.round(edit it) }
}

// Rule 13: in a station that has settled, a leaving server only has a child if other children fill
// every server that it could go to. No standby is an excuse.
pub fn check_none_is_held_up(station: Field) {
  on_air = station.volunteers.keys().filter(name => station.has_audio(name))
  leavers = on_air.filter(name => station.volunteers[name].is_leaving)
  if not on_air.any(name => leavers.any(leaver => station.parent(name) == leaver)) { return }
  for host in on_air {
    if path(station, host).any(server => leavers.has(server)) { continue }
    children = on_air.count(name => station.parent(name) == host)
    expect children == station.reported_slots[host]
  }
}

fn check_in(edit it: Drawn, name: Name) {
  for _ in 0..20 {
    before = copy it
    had = before.field.volunteers[name]
    var orders = it.field.call(name)
    check_reply(before, name, orders)

    is_handed_over = is_fed_by_a_leaver(before, name) and orders.parent?.name != had.parent
    if is_handed_over {
      expect_no_gap(before, it)
      if it.rng.below(4) == 0 {
        it.field.stay(name, orders)
        orders = it.field.call(name)
        expect orders.parent?.name == had.parent
        expect_no_gap(before, it)
        return recover(edit it, name, orders)
      }
    }

    it.field.follow(name, orders)
    if is_handed_over { expect_no_gap(before, it) }
    if orders.again > 0s { return }
  }

  panic("the planner keeps changing its mind")
}

// After a move has failed, the server that didn't answer calls, so that it's no longer doubted.
fn recover(edit it: Drawn, name: Name, orders: Orders) {
  it.field.follow(name, orders)
  it.field.check_in(name)
  for host, delay in copy it.field.volunteers[name].delays {
    if delay == :down { it.field.check_in(host) }
  }
}

// Rule 8.
fn expect_no_gap(before: Drawn, after: Drawn) {
  expect before.names.all(name => after.field.has_audio(name) or not before.field.has_audio(name))
}

fn check_reply(it: Drawn, name: Name, orders: Orders) {
  had = it.field.volunteers[name]
  parent = orders.parent?.name
  if orders.standby is some(standby) and parent is some(kept) {
    expect not is_ruled_out_by_a_notice(it.field, standby.name, kept)
  }

  expect parent == had.parent or parent is not some(new) or not is_leaving(it, new)
  if not is_fed_by_a_leaver(it, name) { return }

  choices = it.names.filter(host => {
    has_room(it.field, Trouble {}, host, name)
      and not path(it.field, host).any(server => is_leaving(it, server))
  })

  if choices.is_empty() {
    expect parent == had.parent
  } else if had.standby is some(standby) and choices.has(standby) {
    expect parent == standby
  } else {
    new = parent else panic("{name} was left without a parent")
    expect choices.has(new) and choices.all(host => rank(it, name, new) <= rank(it, name, host))
  }
}

fn is_leaving(it: Drawn, name: Name) -> Bool { it.field.volunteers[name].is_leaving }

fn is_fed_by_a_leaver(it: Drawn, name: Name) -> Bool {
  it.field.has_audio(name)
    and it.field.volunteers[name].parent is some(parent)
    and is_leaving(it, parent)
}

// The usual order is by hops and then by delay. But once children have half of a server's slots, or
// two if that's more, a standby's slot there comes last.
fn rank(it: Drawn, name: Name, host: Name) -> (Bool, Int, Int) {
  fed = it.names.filter(other => not it.field.cut_off.has((host, other)))
  children = fed.count(other => it.field.volunteers[other].parent == host)
  standbys = fed.count(other => it.field.volunteers[other].standby == host)
  slots = it.field.reported_slots[host]
  comes_last = children + standbys == slots and (2 * children >= slots and children >= 2)
  (comes_last, path(it.field, host).size, delay_ms(it.field, name, host))
}
