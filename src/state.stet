// The stored plan, and the rules that every change to it has to follow.
part stage, validity

import server/saved_state
import server/store
import ./feed { Feed }
import ./report { Address, Listeners, Name, Networks }
import ./routes { Id, Links, max_relays, Route }

pub data Relay {
  name: Name,
  address: Address,
  networks: Networks = [],
  is_source: Bool,
  listeners: Listeners,
  feed: Feed,
  links: Links = Links {},
  route_number: Int,            // The number that the relay quotes to confirm `route()`.
  has_broadcast: Bool = false,  // By its own account, when it was last heard.
  is_leaving: Bool = false,     // It has given notice, so that its children can move first.
  is_gone: Bool = false,        // It has left or been given up on.

  // Since it was last heard, a relay that had it as parent or standby has found it failing.
  is_doubted: Bool = false,

  // These and `is_gone` are how its stage is saved. stage.stet explains them, and sets them.
  is_starting_over: Bool = false,
  is_back: Bool = false,
  has_lost_a_parent: Bool = false,

  // These times are on the planner's clock. A relay is heard when it confirms its route, or has a
  // move called off.
  up_since: Duration,             // When it last joined, restarted or came back.
  heard_at: Duration,             // When it last joined, came back or was heard.
  stranded_at: Duration? = none,  // When its parent was first seen to be off the air.
  next_swap_at: Duration = 0s,

  // The relays that have failed to move aside for it, with the latest last. Ids would be reused.
  blocked_by: List<Name> = [],
}

// The route that the relay is told to follow.
pub fn Relay.route(self) -> Route? {
  if @is_starting_over { none } else { @links.latest }
}

// The routes that rule 3 protects.
pub fn Relay.covered_links(self) -> Links {
  if @has_lapsed() { @links.without_standbys() } else { @links }
}

// Whether it's a source that stopped calling without saying LEAVE, and hasn't confirmed since.
pub fn Relay.is_silent_source(self) -> Bool { @is_source and @has_broadcast and @has_departed() }

// Once a server has left, its children are orphans like any others.
pub fn Relay.is_handing_over(self) -> Bool { @is_leaving and (not @is_gone or @is_silent_source()) }

// The climber is to take the weaker relay's slot at `host`.
pub data Swap { climber: Id, weaker: Id, host: Id, ends_at: Duration }

pub fn Swap.involves(self, id: Id) -> Bool { id == @climber or id == @weaker or id == @host }

data RelayIndexes {
  name: store.Index<Text>,
  heard_ms: store.Index<Int>,
  gone: store.Index<Int>,
  doubted: store.Index<Int>,
}

RelayIndexes is store.Indexes<Int, Frozen<Relay>> {
  fn add_keys(edit self, id: Int, relay: Frozen<Relay>) {
    @name.add_unique(relay.name)
    if relay.is_gone { @gone.add(id) } else { @heard_ms.add(relay.heard_at.ms()) }
    if relay.is_doubted and not relay.is_gone { @doubted.add(id) }
  }
}

pub type State {
  // Most calls read every row, so the rows are shared and not copied.
  relays: store.Table<Int, Frozen<Relay>, store.InMemory, RelayIndexes> = store.Table(),

  // No number is used twice, so a call that was delayed can't confirm a newer route.
  last_route_number: Int = 0,

  pub swaps: List<Swap> = [],

  // The planner's clock, which is how long it has spent listening to relays.
  pub clock: Duration = 0s,
  pub last_call: Moment = Moment.epoch(),
}

pub State is store.Tables

pub const database = saved_state.Database<State>.new()

pub fn State.new() -> State { State {} }

pub State is saved_state.Stored {
  // This runs after every change. If a rule is broken, nothing is saved and no route is given out.
  fn rules(before: State, after: State, edit tx: saved_state.Tx) {
    is_safe = after.changes_routes_safely(before)
    tx.guard_rule(
      "no relay is beneath itself, and no standby is beneath the parent that it stands in for",
      is_safe,
    )

    has_slots = after.has_slots_for_those_told(before)
    tx.guard_rule("a relay is only sent to servers that have a slot for it", has_slots)

    keeps_hosts = after.forgets_no_host(before)
    tx.guard_rule("a relay isn't forgotten while another may be connected to it", keeps_hosts)

    // No change in the program breaks any of those. The checks stay for data from older builds.
    if not tx.skips_proof {
      proved require if before.is_valid() { after.is_valid() }
      proved require if before.is_valid() { is_safe and has_slots and keeps_hosts }
    }
  }
}

fn State.changes_routes_safely(self, before: State) -> Bool {
  claim if @has_sound_rows() and before.has_sound_rows() { damaged_plan never called }
  claim if @is_valid() and @has_one_mover(before) { result }

  adds_no_link = @relays.all_changes(before.relays, (_, was, now) => {
    was?.links == now?.links and (was?.has_lapsed() != true or now?.has_lapsed() != false)
  })

  if adds_no_link { return true }
  size = max(before.id_limit(), @id_limit())
  (was, was_covered) = before.plans(size)
  (now, now_covered) = @plans(size)
  proof routes.dropping_is_safe(@all_links(), @covered_links(), now, now_covered)
  prove if @is_sound() { routes.is_whole(now) }
  prove if @is_sound() { routes.is_whole(now_covered) }
  routes.is_safe_change(was, was_covered, now, now_covered)
}

// A server may drop a relay between that relay's calls, so this can't hold of every route. A
// confirming call leaves no trace here unless the clock has moved, so its reply is checked too.
fn State.has_slots_for_those_told(self, before: State) -> Bool {
  claim if @has_sound_rows() and @serves_those_told(before) { result }

  @relays.all_changes(before.relays, (key, was, now) => {
    route = now?.route() else return true
    is_new = was?.route() != route or was?.route_number != now?.route_number
    is_confirmed = was?.heard_at != now?.heard_at
    not (is_new or is_confirmed) or (Id.of(key) is some(id) and @has_slots(id, route))
  })
}

// A loop could pass through a forgotten relay without the first rule seeing it. A newcomer may get
// that relay's id in the same change, so this goes by names.
fn State.forgets_no_host(self, before: State) -> Bool {
  claim if @has_sound_links() and @has_the_same_hosts(before) { result }

  @relays.all_changes(before.relays, (_, was, now) => was is none or was?.name == now?.name)
    or @relays.all().all(row => row.value().links.hosts().all(host => {
      @relays.get(host) is some(relay) and before.relays.get(host)?.name == relay.name
    }))
}

// Returns each relay's links at the index of its id, and likewise the routes that rule 3 protects.
fn State.plans(self, size: Size) -> (List<Links>, List<Links>) {
  proved require every id: Int { not @knows(id) or id < size }
  claim if @has_sound_rows() { damaged_plan never called }
  claim result.0.size == size and every id in 0..size { result.0[id] == @links_of(id) }
  claim result.1.size == size and every id in 0..size { result.1[id] == @covered_links_of(id) }

  var all = List.filled(size, Links {}), covered = List.filled(size, Links {})
  for row in @relays.all() {
    id = as_id(row.key())
    all[id] = row.value().links
    covered[id] = row.value().covered_links()
  }

  (all, covered)
}

pub fn State.has_slots(self, id: Id, route: Route) -> Bool {
  @feeds(route.parent, id) and (route.standby is not some(standby) or @feeds(standby, id))
}

fn State.feeds(self, host: Id, id: Id) -> Bool {
  @relays.get(host) is some(relay) and relay.feed.relays.has(id)
}

// ## Relays

// A stored id is out of range, or belongs to a relay that has been forgotten.
pub fn damaged_plan() -> never { panic("the plan refers to a relay that it doesn't have") }

fn as_id(key: Int) -> Id { Id.of(key) else damaged_plan() }

// Every id that's in use is below this.
pub fn State.id_limit(self) -> Size {
  claim if @has_sound_rows() { damaged_plan never called }
  claim result <= max_relays and every id: Int { not @knows(id) or id < result }

  var from_last = @relays.all().reversed()
  if from_last.next() is some(row) { as_id(row.key()) + 1 } else { 0 }
}

pub fn State.id_of(self, name: Str) -> Id? {
  claim if @has_sound_rows() { damaged_plan never called }
  claim if result is some(id) { @row(id)?.name == name }
  claim if result is none {
    every id: Int { @row(id)?.name != name }
  }

  (key, _) = try @relays.find(it => it.name, name)
  as_id(key)
}

pub fn State.has_name(self, name: Str) -> Bool { @relays.find(it => it.name, name) is not none }

// How many more servers the plan can hold.
pub fn State.free_places(self) -> Int { max_relays - @relays.size() }

pub fn State.relay(self, id: Id) -> Frozen<Relay> { @relays.get(id) else damaged_plan() }

// These are in the order of their ids.
pub fn State.all_relays(self) -> List<(Id, Frozen<Relay>)> {
  claim if @has_sound_rows() { damaged_plan never called }
  claim every (id, relay) in result { @row(id) == relay.value }
  claim every id: Int {
    not @knows(id) or any row in result { row.0 == id }
  }

  // A `map` would copy each row's pointer again, which makes every call a tenth slower.
  stored = @relays.all().to_list()
  spec listed = stored
  var rows = List<(Id, Frozen<Relay>)>()
  rows.reserve(stored.size)
  for at, (key, relay) in take stored {
    invariant rows.size == at
      and every i in 0..at { rows[i].0 == listed[i].0 and rows[i].1 == listed[i].1 }

    rows.push((as_id(key), relay))
  }

  rows
}

// Returns the relays that aren't gone, but were last heard before this time.
pub fn State.silent_since(self, time: Duration) -> List<Id> {
  claim every id: Int {
    if @row(id) is some(it) and not it.is_gone and it.heard_at.ms() < time.ms() {
      any found in result { found == id }
    }
  }

  claim if @has_sound_rows() { damaged_plan never called }
  claim every id in result {
    @row(id) is some(it) and not it.is_gone and it.heard_at < time
  }

  @relays.all_by(it => it.heard_ms).before(time.ms()).keys().map(as_id)
}

pub fn State.gone_relays(self) -> List<Id> {
  claim if @has_sound_rows() { damaged_plan never called }
  claim every id in result { @row(id)?.is_gone == true }

  @relays.all_by(it => it.gone).keys().map(as_id)
}

// Returns the networks that are named by two or more present servers that are doubted.
pub fn State.failing_networks(self) -> Set<Name> {
  var named = Set<Name>(), failing = Set<Name>()
  for row in @relays.all_by(it => it.doubted) {
    for network in row.value().networks {
      if not named.add(network) { failing.add(network) }
    }
  }

  failing
}

pub fn State.update(edit self, id: Id, make_edit: fn(edit Relay)) {
  var relay = @relay(id).into_owned()
  make_edit(edit relay)
  @relays.put(id, Frozen.of(relay))
}

// Returns none if the plan is full.
pub fn State.add(edit self, take relay: Relay) -> Id? {
  claim if result is some(id) {
    not (old self).knows(id) and @row(id) == old relay and @differs_only_at(old self, id)
  } else {
    identical(self, old self) and every id in 0..max_relays { @knows(id) }
  }

  for id in 0..max_relays {
    if @relays.has(id) { continue }
    @relays.insert(id, Frozen.of(relay))
    return id
  }

  none
}

pub fn State.forget(edit self, id: Id) { @relays.remove(id) }

// ## Routes

pub fn State.new_route_number(edit self) -> Int {
  @last_route_number += 1
  @last_route_number
}

// Gives a relay a new route, or tells it to disconnect. It keeps its old slots until it confirms.
pub fn State.offer(edit self, id: Id, route: Route?) {
  proved require @links_of(id).previous is none

  number = @new_route_number()
  @update(id, relay => {
    if relay.links.previous is not none { never }
    relay.links = Links { latest: route, previous: relay.links.latest }
    relay.route_number = number
  })
}

// Calls off a move, for a relay that has let go of all but its old parent. The route that it was
// given counts as held until it confirms, since its call may be an old one that was delayed.
pub fn State.turn_back(edit self, id: Id, old_route: Route, new_route: Route) {
  proved require @links_of(id) == Links { latest: new_route, previous: old_route }
  claim if (old self).is_sound() { @is_sound() }

  links = Links { latest: Route { parent: old_route.parent }, previous: new_route }
  if old_route.standby is some(standby) and not links.hosts().has(standby) {
    @update(standby, relay => relay.feed.remove(id))
  }

  number = @new_route_number()
  @update(id, relay => {
    relay.links = links
    relay.route_number = number
  })
}

// Tells a relay that has lost its slots to let go of every server. Unlike an offer, this can be
// done partway through a move. Both of its routes still count as held until it confirms, since even
// a call that says it has restarted may be an old one that was delayed.
pub fn State.start_over(edit self, id: Id) {
  number = @new_route_number()
  @update(id, relay => {
    relay.mark_starting_over()
    relay.route_number = number
  })
}

// Records that a relay has let go of its previous route, which frees that route's slots.
pub fn State.confirm(edit self, id: Id) {
  claim @links_of(id) == Links { latest: (old self).row(id)?.route() }
  claim if (old self).is_sound() { @is_sound() }
  claim @leaves_others(old self, id)
  claim @keeps_name_and_bandwidth(old self, id) and @is_present(id) == (old self).is_present(id)

  if @relay(id).is_starting_over {
    return @update(id, relay => { relay.links = Links {} })
  }

  links = @relay(id).links
  previous = links.previous else return
  hosts = previous.hosts()
  for at, host in hosts {
    invariant @only_frees(old self, id)
    invariant every done in 0..at {
      routes.is_on(links.latest, hosts[done]) or not @lists(hosts[done], id)
    }

    if links.latest is some(route) and route.hosts().has(host) { continue }
    @update(host, relay => relay.feed.remove(id))
  }

  @update(id, relay => {
    relay.links.previous = none
    if links.latest is none { relay.mark_parent_lost() }
  })
}
