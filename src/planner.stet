// What the planner does when a relay calls. Nothing here waits, so its tests need no fakes.
//
// A relay's route only changes during its own call, and it's only sent to a new server once it has
// confirmed the last one.
part promises, proofs/planner

import ./feed { Feed }
import ./placement { Search }
import ./presence { call_interval }
import ./report { Address, Bitrate, Caller, Delay, Kbps, Name, Report }
import ./routes { Id, Links, max_relays, Route }
import ./state {
  adding_no_link_is_safe, damaged_plan, Relay, State, telling_nobody_is_allowed,
  telling_one_is_allowed,
}
import ./survey { Survey }
import ./swaps

const call_interval_without_parent = 2s

// When the broadcast is cut further up, a relay waits this long for that to be mended, so that one
// failure doesn't scatter a whole branch.
const patience = 10s

// What the planner is started with.
pub data Station { bitrate: Bitrate, sources: List<Text> }

pub data Peer { name: Name, address: Address }

// What a relay is told to do.
pub data Orders {
  route: Int,
  parent: Peer?,
  standby: Peer?,
  feed: List<Peer>,  // The only relays that it may send the broadcast to.
  again: Duration,   // When to call next, once it has followed these orders.
}

// Returns none if the caller is new and the plan has no place for it.
pub fn call(
  edit state: State,
  caller: Caller,
  report: Report,
  station: Station,
  now: Moment,
  clock_limit: Duration,
) -> Orders? {
  // Rules 1 and 3 go on holding, and the store refuses nothing.
  claim if (old state).is_valid() { state.is_valid() and state.may_follow(old state) }
  claim if (old state).is_sound() { damaged_plan never called }

  // Only a newcomer is turned away, and only if the plan is full, apart from the sources' places.
  claim if result is none {
    every id: Int { state.row(id)?.name != caller.name }
  }

  claim if result is none {
    (every id in 0..max_relays { state.knows(id) })
      or (not caller.is_source and state.free_places() <= station.sources.size)
  }

  // Rule 2: the caller is never told to feed more than the bandwidth that it has just reported.
  claim if result is some(orders) { orders.feed.size * station.bitrate <= report.spare }

  // The reply says what's stored. If it confirms a route, that has its slots (rule 7), and its
  // parent isn't a relay that's gone (rule 4).
  claim if result is some(orders) {
    any id: Id {
      state.row(id) is some(it)
        and it.name == caller.name
        and it.feed.spare == report.spare
        and it.feed.bitrate == station.bitrate
        and orders.are_true_of(state, id)
        and (orders.again == 0s or state.is_served(id))
        and (orders.again == 0s or not (old state).is_sound() or state.is_not_orphaned(id))
    }
  }

  // Rule 3 covers any standby that the caller is told, even if it has just come back.
  claim if (old state).is_valid() and result is some(orders) and orders.standby is not none {
    every id: Int {
      if state.row(id) is some(it) and it.name == caller.name { not it.has_lapsed() }
    }
  }

  // Rule 5: however long the planner was out, the gap counts as 5 seconds at most, and no number of
  // calls takes the clock past its limit. Nobody is given up on within 20 seconds of being heard.
  claim state.clock <= old state.clock + if caller.is_source { 0s } else { 5s }
  claim state.clock <= max(old state.clock, clock_limit)
  claim every id: Int {
    if (old state).was_heard_since(id, state.clock - 20s) { state.is_present(id) }
  }

  // Rule 6: nobody else's route changes, and nor does anything that it reported.
  claim every id: Int {
    if state.row(id) is some(it) and it.name != caller.name {
      state.has_the_same_record(old state, id)
        and (old state).row(id)?.feed.bitrate == it.feed.bitrate
    }
  }

  tidy(edit state, caller, now, clock_limit)
  spec tidied = state
  proof telling_nobody_is_allowed(old state, state)

  known = state.id_of(caller.name)
  id = try (known else join(edit state, caller, report, station))
  set_bandwidth(edit state, id, report.spare, station.bitrate)
  prove state.leaves_others(tidied, id)
  prove state.adds_no_link(tidied)
  proof adding_no_link_is_safe(tidied, state)
  act_on(edit state, id, caller, report, is_newcomer: known is none)
  prove state.leaves_others(tidied, id)
  proof telling_one_is_allowed(old state, tidied, state, id)

  // This shows that the reply is the caller's, which is otherwise slow to prove.
  prove state.row(id) is some(it)
    and it.name == caller.name
    and it.feed.spare == report.spare
    and it.feed.bitrate == station.bitrate
  orders_for(state, id, follows_latest_route(state, id, report))
}

fn tidy(edit state: State, caller: Caller, now: Moment, clock_limit: Duration) {
  claim state.clock <= old state.clock + if caller.is_source { 0s } else { 5s }
  claim state.clock <= max(old state.clock, clock_limit)
  claim every id: Int {
    if (old state).was_heard_since(id, state.clock - 20s) { state.is_present(id) }
  }

  claim if (old state).is_sound() { damaged_plan never called }
  claim if (old state).is_sound() { state.is_sound() }
  claim state.tells_nobody(old state) and state.keeps_bitrates(old state)

  // A source may sit beside the planner, and go on calling while no volunteer can get through.
  if not caller.is_source { presence.advance_clock(edit state, now, clock_limit) }
  presence.sweep(edit state)
  swaps.tidy(edit state)
}

fn act_on(edit state: State, id: Id, caller: Caller, report: Report, is_newcomer: Bool) {
  proved require state.knows(id)
  proved require not is_newcomer or (state.is_placeable(id) and state.links_of(id) == Links {})
  claim if (old state).is_present(id) { state.is_present(id) }
  claim if (old state).is_sound() { state.is_sound() }
  claim if (old state).is_sound() { damaged_plan never called }
  claim if (old state).is_valid() { state.is_valid() and state.revives_no_standby(old state, id) }
  claim if is_newcomer or follows(state, id, report) { state.is_served(id) }
  claim if (old state).is_sound()
      and (follows(old state, id, report) or follows(state, id, report)) {
    state.is_not_orphaned(id)
  }

  claim if not is_newcomer
      and not follows(old state, id, report)
      and not may_stay(old state, id, report) {
    state.links_of(id) == (old state).links_of(id)
  }

  claim state.is_present(id) or state.row(id)?.is_starting_over == true
  claim state.has_told_the_same(old state, id) or state.is_served(id)
  claim state.leaves_others(old state, id) and state.leaves_an_old_route(old state, id)
  claim state.keeps_name_and_bandwidth(old state, id)

  if follows_latest_route(state, id, report) {
    confirm(edit state, id, caller, report)
    replan(edit state, id, report)
  } else if is_newcomer {
    // Whatever a newcomer is still connected to, nobody is put beneath it until it confirms.
    replan(edit state, id, report)
  } else if may_stay(state, id, report) {
    stay(edit state, id, caller, report)
  } else if state.relay(id).stage() is :gone {
    // This happens once, or a relay that never confirms could hold on to its children forever.
    presence.take_back(edit state, id)
  } else if report.route == 0 {
    note_restart(edit state, id)
  }
}

pub fn leave(edit state: State, name: Name) {
  // Rule 6: nobody else is taken out, and no route changes.
  claim every id: Int {
    state.is_present(id) == ((old state).is_present(id) and (old state).row(id)?.name != name)
      or not (old state).is_sound()
  }

  claim state.tells_nobody(old state) and state.keeps_bitrates(old state)
  claim if (old state).is_sound() { damaged_plan never called }
  claim if (old state).is_valid() { state.is_valid() and state.may_follow(old state) }

  if state.id_of(name) is some(id) { presence.give_up_on(edit state, id, has_left: true) }
  proof telling_nobody_is_allowed(old state, state)
}

// The plan may have been saved under another bitrate, which gave each server more or fewer slots.
pub fn set_bitrate(edit state: State, bitrate: Bitrate) {
  claim every id: Int { state.row(id) is not some(it) or it.feed.bitrate == bitrate }
  claim if (old state).is_sound() { damaged_plan never called }
  claim if (old state).is_valid() { state.is_valid() and state.may_follow(old state) }

  rows = state.all_relays()
  for at, (id, relay) in rows {
    invariant every done in 0..at { state.row(rows[done].0)?.feed.bitrate == bitrate }
    invariant every other: Int {
      state.row(other)?.feed.bitrate is some(rate) and rate == bitrate
        or state.row(other)?.feed.bitrate == (old state).row(other)?.feed.bitrate
    }

    invariant state.tells_nobody(old state)
    invariant if (old state).is_sound() { state.is_sound() }

    if relay.feed.bitrate != bitrate { set_bandwidth(edit state, id, relay.feed.spare, bitrate) }
  }

  proof telling_nobody_is_allowed(old state, state)
}

fn join(edit state: State, caller: Caller, report: Report, station: Station) -> Id? {
  proved require every id: Int { state.row(id)?.name != caller.name }
  claim if (old state).is_sound() { state.is_sound() }
  claim if result is some(id) { state.is_placeable(id) and state.links_of(id) == Links {} }
  claim if result is some(id) {
    state.leaves_others(old state, id) and state.adds_no_link(old state)
  }

  // If relays filled the plan while a source was away, it could never bring them the broadcast.
  absent_sources = station.sources.count(name => not state.has_name(name))
  if not caller.is_source and state.free_places() <= absent_sources { return none }

  route_number = state.new_route_number()
  state.add(Relay {
    name: caller.name,
    address: report.address,
    networks: report.networks,
    is_leaving: report.is_leaving,
    is_source: caller.is_source,
    listeners: report.listeners,
    feed: Feed(report.spare, station.bitrate, []),
    route_number,
    up_since: state.clock,
    heard_at: state.clock,
  })
}

fn set_bandwidth(edit state: State, id: Id, spare: Kbps, bitrate: Bitrate) {
  claim if (old state).is_sound() { state.is_sound() }
  claim state.leaves_others(old state, id)
  claim state.row(id) is some(it)
    and (old state).row(id) is some(was)
    and it == Relay { ..was, feed: it.feed }
    and it.feed.spare == spare
    and it.feed.bitrate == bitrate

  var wanted = state.relay(id).feed.relays
  if wanted.size > feed.slots_in(spare, bitrate) {
    wanted = placement.in_order_of_need(Survey(state), id)
  }

  state.update(id, relay => { relay.feed = Feed(spare, bitrate, wanted) })
}

// A relay that's still receiving from somewhere else hasn't finished its move.
fn follows_latest_route(state: State, id: Id, report: Report) -> Bool {
  claim if state.has_sound_links() and state.knows(id) { damaged_plan never called }
  claim result == follows(state, id, report)

  relay = state.relay(id)
  if report.route != relay.route_number { return false }
  from = report.from else return true
  relay.route() is some(route) and route.hosts().any(host => state.relay(host).name == from)
}

fn confirm(edit state: State, id: Id, caller: Caller, report: Report) {
  proved require state.knows(id)
  claim if (old state).is_sound() { damaged_plan never called }
  claim if (old state).is_sound() { state.is_sound() }
  claim if (old state).is_valid() {
    state.is_safe()
      and state.has_no_lapsed_slot(id)
      and routes.is_old((old state).covered_links_of(id), state.covered_links_of(id).latest)
  }

  claim state.is_placeable(id)
    and state.links_of(id) == Links { latest: (old state).row(id)?.route() }
  claim state.leaves_others(old state, id) and state.keeps_name_and_bandwidth(old state, id)

  state.confirm(id)
  record(edit state, id, caller, report)
  prove if (old state).is_valid() {
    routes.is_old((old state).covered_links_of(id), state.covered_links_of(id).latest)
  }

  prove if (old state).is_valid() { state.adds_no_link(old state) }
  proof adding_no_link_is_safe(old state, state)
}

// Whether the relay has found its new parent down, and is still on an old one that can feed it.
fn may_stay(state: State, id: Id, report: Report) -> Bool {
  relay = state.relay(id)
  (some(new_route), some(old_route)) = (relay.route(), relay.links.previous) else return false
  old_parent = state.relay(old_route.parent)
  report.route == relay.route_number
    and report.from == old_parent.name
    and report.delays.get(state.relay(new_route.parent).name) == :down
    and old_parent.feed.relays.has(id)
    and (old_parent.is_source or not old_parent.is_gone)
}

fn stay(edit state: State, id: Id, caller: Caller, report: Report) {
  proved require state.knows(id) and may_stay(state, id, report)
  claim if (old state).is_sound() { damaged_plan never called }
  claim if (old state).is_sound() { state.is_sound() }
  claim if (old state).is_valid() { state.is_valid() and state.revives_no_standby(old state, id) }
  claim state.is_present(id) and state.is_served(id) and state.is_not_orphaned(id)
  claim state.leaves_others(old state, id) and state.leaves_an_old_route(old state, id)
  claim state.keeps_name_and_bandwidth(old state, id)

  Links { latest: some(new_route), previous: some(old_route) } = state.relay(id).links else never
  doubt(edit state, new_route.parent)
  state.turn_back(id, old_route, new_route)
  record(edit state, id, caller, report)
  proof adding_no_link_is_safe(old state, state)
}

// Only a call that confirms a route, or calls off a move, counts as being heard. Otherwise a relay
// that never finished its move could hold two routes' slots forever.
fn record(edit state: State, id: Id, caller: Caller, report: Report) {
  claim if (old state).is_sound() { state.is_sound() }
  claim state.is_placeable(id)

  now = state.clock
  state.update(id, relay => {
    if relay.is_gone { relay.up_since = now }
    relay.mark_heard()
    relay.is_doubted = false
    relay.heard_at = now
    relay.address = report.address
    relay.networks = report.networks
    relay.is_leaving = report.is_leaving
    relay.is_source = caller.is_source
    relay.listeners = report.listeners
    relay.has_broadcast = if caller.is_source {
      relay.links.latest is none
    } else {
      report.from is not none
    }
  })
}

// It keeps its place, but it's no longer a steady relay.
fn note_restart(edit state: State, id: Id) {
  now = state.clock
  state.update(id, relay => { relay.up_since = now })
}

fn replan(edit state: State, id: Id, report: Report) {
  proved require state.is_placeable(id) and state.links_of(id).previous is none
  claim if (old state).is_sound() { damaged_plan never called }
  claim if (old state).is_sound() { state.is_sound() }
  claim if (old state).is_safe() and (old state).has_no_lapsed_slot(id) {
    state.is_safe() and state.is_covered(id)
  }

  claim state.only_replans(old state, id) and state.leaves_an_old_route(old state, id)
  claim state.is_served(id)
  claim if (old state).is_sound() { state.is_not_orphaned(id) }

  // Rule 12: nobody beneath a doubted server loses a standby's slot, even if the doubt is new.
  claim every host: Id, other: Id, hops: Int {
    if (old state).is_sound()
        and (old state).lists(host, other)
        and (old state).links_of(other).latest?.parent != host
        and (old state).above(other, hops) is some(server)
        and state.row(server)?.is_doubted == true {
      state.lists(host, other)
    }
  }

  // A switch to the standby always casts doubt on the parent.
  claim if (old state).row(id)?.is_source == false
      and parent_switched_from(old state, id, report) is some(parent) {
    state.row(parent)?.is_doubted == true
  }

  relay = state.relay(id)
  if relay.is_source {
    // It has a route if it was a relay before the roster changed.
    if relay.links.latest is not none { state.offer(id, none) }
    proof adding_no_link_is_safe(old state, state)
    return
  }

  // The doubts have to come before the survey, since those of this call count too.
  delays = implied_delays(state, id, report)
  if relay.links.latest is some(route) { note_doubts(edit state, route, delays) }
  prove if parent_switched_from(old state, id, report) is some(parent) {
    state.row(parent)?.is_doubted == true
  }

  search = Search(Survey(state), id, delays, state.failing_networks())
  proof idle_standbys_have_no_doubt_above(search.survey, old state)
  note_stranding(edit state, search.survey, id)
  place(edit state, search, report)
  proof allowed_links_are_safe(search, old state, state)
}

fn place(edit state: State, search: Search, report: Report) {
  proved require is_current(search, state)
  claim if search.has_somewhere_to_go() { state.links_of(search.id).latest is not none }
  claim damaged_plan never called
  claim has_placed(search, old state, state)

  // Unless it has switched to its standby, it's kept off leaving servers, and is handed over
  // whenever there's somewhere to go.
  claim if search.survey.plan[search.id].latest?.standby is not some(standby)
      or report.from != search.survey.relay(standby).name {
    told = state.links_of(search.id).latest
    avoids_leavers(search, told)
      and (not search.can_be_handed_over()
        or (told is some(it)
          and search.survey.has(it.parent)
          and not search.is_closed_as_parent(it.parent)))
  }

  route = search.survey.plan[search.id].latest else return rescue(edit state, search)
  if standby_switched_to(state, route, report) is some(standby)
      and is_worth_keeping(search, standby) {
    proof placement.own_hosts_are_safe(search, standby)
    move(edit state, search, standby)
  } else if search.find_handover() is some(parent) {
    move(edit state, search, parent)
  } else if not is_working(state, search, route.parent) {
    rescue(edit state, search)
  } else {
    improve(edit state, search, route)
  }
}

fn improve(edit state: State, search: Search, route: Route) {
  proved require is_current(search, state) and can_keep(state, search.id, route)
  claim state.links_of(search.id).latest is not none
  claim damaged_plan never called
  claim has_placed(search, old state, state)
  claim avoids_leavers(search, state.links_of(search.id).latest)

  new_parent = if search.survey.swap_waiting_on(search.id) is some(swap) {
    search.find_way_aside(swap)
  } else {
    search.find_better_parent(route.parent)
  }

  if new_parent is some(parent) { return move(edit state, search, parent) }
  review_standby(edit state, search, route)
  swaps.reconsider(edit state, search.survey, search.id)
  swaps.consider(edit state, search)
}

fn rescue(edit state: State, search: Search) {
  proved require is_current(search, state)
  claim if search.has_somewhere_to_go() { state.links_of(search.id).latest is not none }
  claim damaged_plan never called
  claim has_placed(search, old state, state)
  claim avoids_leavers(search, state.links_of(search.id).latest)

  if search.find_parent(among: :staying) is some(parent) { return move(edit state, search, parent) }
  route = search.survey.plan[search.id].latest
  if route is some(it) and is_worth_keeping(search, it.parent) {
    review_standby(edit state, search, it)
  } else if search.find_parent_by_force() is some(parent) {
    move(edit state, search, parent)
  } else if search.survey.may_use_a_leaver(search.id)
      and search.find_parent(among: :leaving) is some(parent) {
    // Rule 4 promises it any room that there is.
    move(edit state, search, parent)
  } else if route is not none {
    state.offer(search.id, none)
  }
}

// The new route has no standby, since that might be beneath the old parent, which the relay is
// still using. It gets one when it confirms.
fn move(edit state: State, search: Search, parent: Id) {
  proved require is_current(search, state) and search.is_fit_parent(parent)
  proved require not state.is_sound() or state.may_broadcast(parent)
  claim state.links_of(search.id).latest == Route { parent }
  claim damaged_plan never called
  claim has_placed(search, old state, state)

  evicted = search.who_gives_up_a_slot(parent)
  state.update(parent, host => {
    if evicted is some(id) { host.feed.remove(id) }
    host.feed.add(search.id)
  })

  state.offer(search.id, Route { parent })
}

// The best standby may be one that's on the route already, but has dropped the relay from its feed.
fn review_standby(edit state: State, search: Search, route: Route) {
  proved require is_current(search, state) and can_keep(state, search.id, route)
  claim state.links_of(search.id).latest is not none
  claim damaged_plan never called
  claim has_placed(search, old state, state) and state.swaps == old state.swaps
  claim avoids_leavers(search, state.links_of(search.id).latest)

  standby = search.choose_standby(route)
  if standby is some(id) and not search.survey.feeds(id, search.id) {
    state.update(id, host => host.feed.add(search.id))
  }

  if standby != route.standby {
    proof placement.own_hosts_are_safe(search, route.parent)
    state.offer(search.id, Route { parent: route.parent, standby })
  }
}

// Returns the standby if the relay says that it's listening to it, even if it can't stay there.
fn standby_switched_to(state: State, route: Route, report: Report) -> Id? {
  standby = try route.standby
  if report.from == state.relay(standby).name { standby } else { none }
}

// A relay only switches to its standby if its parent fails, so that's a report that it's down.
fn implied_delays(state: State, id: Id, report: Report) -> Map<Name, Delay> {
  claim if parent_switched_from(state, id, report) is some(parent) {
    state.row(parent) is some(it) and result.get(it.name) == :down
  }

  var delays = copy report.delays
  if state.relay(id).links.latest is some(route)
      and standby_switched_to(state, route, report) is not none {
    delays[state.relay(route.parent).name] = :down
  }

  delays
}

// Only servers on the relay's own route count. It's about to give up its slots there, which others
// would take, and it can't go on casting doubt once it has.
fn note_doubts(edit state: State, route: Route, delays: Map<Name, Delay>) {
  claim state.is_sound() == (old state).is_sound()
  claim every id: Id { state.only_takes_notes(old state, id) }
  claim every id: Id { state.is_placeable(id) == (old state).is_placeable(id) }
  claim if every host in route.hosts() { (old state).knows(host) } { damaged_plan never called }
  claim every host in route.hosts() {
    if state.row(host) is some(it) and delays.get(it.name) == :down { it.is_doubted }
  }

  for host in route.hosts() {
    if delays.get(state.relay(host).name) == :down { doubt(edit state, host) }
  }
}

fn doubt(edit state: State, host: Id) {
  claim state.is_sound() == (old state).is_sound()
  claim every id: Id { state.only_takes_notes(old state, id) }

  state.update(host, relay => { relay.is_doubted = true })
}

fn note_stranding(edit state: State, survey: Survey, id: Id) {
  proved require survey.has(id)
  claim if (old state).is_sound() { state.is_sound() }
  claim state.is_placeable(id) == (old state).is_placeable(id)
  claim state.only_takes_notes(old state, id) and state.has_the_same_doubts(old state)

  is_stranded = survey.parent(id) is some(parent) and not survey.is_on_air(parent)
  now = state.clock
  state.update(id, relay => {
    relay.stranded_at = if is_stranded { relay.stranded_at else now } else { none }
  })
}

fn is_working(state: State, search: Search, parent: Id) -> Bool {
  proved require search.survey.has(parent)

  is_out_of_patience =
    state.relay(search.id).stranded_at is some(time) and state.clock - time >= patience
  is_worth_keeping(search, parent) and not state.relay(parent).is_gone and not is_out_of_patience
}

// Whether to stay when there's nowhere else to go. A source that can't reach the planner may well
// be broadcasting, but a relay that's gone has lost its own slot.
fn is_worth_keeping(search: Search, parent: Id) -> Bool {
  proved require search.survey.has(parent)

  host = search.survey.relay(parent)
  host.feed.relays.has(search.id)
    and search.can_reach(parent)
    and (host.is_source or not host.is_gone)
}

fn orders_for(state: State, id: Id, is_confirmed: Bool) -> Orders {
  proved require not is_confirmed or state.is_served(id)
  claim result.are_true_of(state, id) and (result.again > 0s) == is_confirmed
  claim if state.is_sound() and state.knows(id) { damaged_plan never called }

  relay = state.relay(id)
  route = relay.route()

  // This is proved, but it's still tested, since the store's check can miss a confirming call.
  if is_confirmed and route is some(it) and not state.has_slots(id, it) { never }

  Orders {
    route: relay.route_number,
    parent: route.map(it => peer(state, it.parent)),
    standby: route?.standby.map(standby => peer(state, standby)),
    feed: relay.feed.relays.map(child => peer(state, child)),
    again: next_call(is_confirmed, relay.is_source or route is not none),
  }
}

table next_call(is_confirmed: Bool, is_placed: Bool) -> Duration {
  false | _     => 0s
  true  | false => call_interval_without_parent
  true  | true  => call_interval
}

fn peer(state: State, id: Id) -> Peer {
  relay = state.relay(id)
  Peer { name: relay.name, address: relay.address }
}
