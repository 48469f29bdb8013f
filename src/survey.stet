// The trees as they stand, worked out from the stored relays for one decision.
import ./branches { Branches }
import ./report { Name }
import ./routes { Id, Links, max_relays, Route }
import ./state { damaged_plan, Relay, State, Swap }

type Rows = List<Frozen<Relay>?>

pub type Survey {
  relays: Rows,
  pub readonly plan: List<Links>,

  // The relays that have the broadcast by an unbroken path from a source, nearest first. A source
  // that has gone silent isn't listed, so it gets nobody new, but its tree is.
  pub readonly on_air: List<Id> = [],
  depths: List<Size?>,

  // Every search needs these, so they're marked as the broadcast is traced, which saves two passes.
  beneath_silent_sources: Branches,
  beneath_doubts: Branches,

  departed_from: Map<Id, List<Id>>,  // For each server, the children that it has lately lost.
  leavers: Set<Id>,
  swaps: List<Swap>,
}
  claim @plan.size == @relays.size and @depths.size == @relays.size and @relays.size <= max_relays
  claim @beneath_doubts.marks.size == @relays.size
  claim @beneath_silent_sources.marks.size == @relays.size
  claim every id in 0..@relays.size { @plan[id] == (@relays[id]?.links else Links {}) }
  claim has_all_it_names(@relays, @swaps)
  // A server is only on the air if it says so, and is a source that calls, or has a parent that's
  // on the air or is a silent source.
  claim every id in @on_air { id < @depths.size and @depths[id] is not none }
  claim every id in 0..@depths.size {
    if @depths[id] is some(depth) {
      depth <= @on_air.size
        and @relays[id] is some(it)
        and it.has_broadcast
        and not it.is_silent_source()
        and (it.is_source
          or (it.links.latest is some(route)
            and (@depths.get(route.parent) is some(some(_))
              or (@relays.get(route.parent) is some(some(host)) and host.is_silent_source()))))
    }
  }
  claim every id in 0..@depths.size {
    @beneath_doubts.has(id)
      == (@depths[id] is not none
        and @relays[id]?.is_source == false
        and @plan[id].latest is some(route)
        and (@relays[route.parent]?.is_doubted == true or @beneath_doubts.has(route.parent)))
  }

pub fn Survey.new(state: State) -> Survey {
  claim if state.is_sound() { damaged_plan never called }
  claim result.matches(state) and every id: Int { result.row(id) == state.row(id) }
  claim if state.is_sound() { result.has_only_present_on_air(state) }

  size = state.id_limit()
  var relays: Rows = List.filled(size, none), plan = List.filled(size, Links {})
  var sources = List<Id>(), departed_from = Map<Id, List<Id>>(), leavers = Set<Id>()
  rows = state.all_relays()
  spec listed = rows
  for at, (id, relay) in take rows {
    invariant every i in 0..size { plan[i] == (relays[i]?.links else Links {}) }
    invariant every i in 0..size { relays[i] is not some(it) or state.row(i) == it.value }
    invariant every i in 0..at { relays[listed[i].0] is not none }

    plan[id] = relay.links
    if relay.is_source and relay.has_broadcast { sources.push(id) }
    if relay.is_leaving { leavers.add(id) }
    if relay.has_departed() and relay.links.latest is some(route) {
      departed_from.get_or_insert(route.parent, []).push(id)
    }

    relays[id] = relay
  }

  prove every id: Id { has(relays, id) == state.knows(id) }
  prove if state.is_sound() {
    every i in 0..size {
      relays[i] is not some(it)
        or (has_hosts(relays, it.links.latest) and has_hosts(relays, it.links.previous))
    }
  }

  // With this one check, nothing that reads a survey can meet an id that isn't in it.
  if not has_all_it_names(relays, state.swaps) { damaged_plan() }
  var survey = Survey {
    relays,
    plan,
    depths: List.filled(size, none),
    beneath_silent_sources: Branches(size),
    beneath_doubts: Branches(size),
    departed_from,
    leavers,
    swaps: state.swaps,
  }

  survey.trace_broadcast(sources)
  survey
}

fn has_all_it_names(relays: Rows, swaps: [Swap]) -> Bool {
  swaps.all(
    swap => has(relays, swap.climber) and has(relays, swap.weaker) and has(relays, swap.host)
  )
    and relays.all(row => {
      it = row else return true
      has_hosts(relays, it.links.latest)
        and has_hosts(relays, it.links.previous)
        and it.feed.relays.all(id => has(relays, id))
    })
}

fn has_hosts(relays: Rows, route: Route?) -> Bool {
  it = route else return true
  has(relays, it.parent) and (it.standby is not some(standby) or has(relays, standby))
}

fn has(relays: Rows, id: Id) -> Bool { id < relays.size and relays[id] is not none }

fn Survey.trace_broadcast(edit self, sources: [Id]) {
  proved require every id in sources { @row(id) is some(it) and it.is_source and it.has_broadcast }
  claim @relays == old @relays and @swaps == old @swaps

  for at, id in sources {
    // Without this, the proof needs a long search.
    invariant every done in 0..at {
      @is_on_air(sources[done]) or @relay(sources[done]).is_silent_source()
    }

    if not @relay(id).is_silent_source() { @add_on_air(id, 0) }
  }

  var next: Size = @on_air.size
  for id in sources { @add_children(id, 1) }
  while @on_air.get(next) is some(host) {
    @add_children(host, @depth(host) + 1)
    next += 1
  }
}

fn Survey.add_children(edit self, host: Id, depth: Size) {
  proved require depth <= @on_air.size + 1
  proved require @has(host) and (@is_on_air(host) or @relay(host).is_silent_source())
  claim @relays == old @relays and @swaps == old @swaps
  claim every id in 0..@depths.size { (old self).depths[id] is none or @depths[id] is not none }

  for id in @children(host) {
    if @relay(id).has_broadcast and not @relay(id).is_source { @add_on_air(id, depth) }
  }
}

inline fn Survey.add_on_air(edit self, id: Id, depth: Size) {
  proved require depth <= @on_air.size + 1
  proved require @row(id) is some(it)
    and it.has_broadcast
    and not it.is_silent_source()
    and (it.is_source
      or (@parent(id) is some(parent)
        and (@is_on_air(parent) or @relay(parent).is_silent_source())))

  if not @relay(id).is_source and @parent(id) is some(parent) {
    (is_silent, is_doubted) = (@relay(parent).is_silent_source(), @relay(parent).is_doubted)
    @beneath_silent_sources.visit(id, parent, _ => is_silent)
    @beneath_doubts.visit(id, parent, _ => is_doubted)
  }

  @on_air.push(id)
  @depths[id] = depth
}

pub fn Survey.has(self, id: Id) -> Bool { has(@relays, id) }

pub spec fn Survey.row(self, id: Int) -> Relay? {
  if @relays.get(id) is some(some(it)) { it.value } else { none }
}

pub spec fn Survey.lists(self, host: Id, id: Id) -> Bool {
  @row(host) is some(it) and it.feed.relays.has(id)
}

pub spec fn Survey.has_only_present_on_air(self, state: State) -> Bool {
  every id: Id {
    if @depths.get(id) is some(some(_)) { state.is_present(id) }
  }
}

// Whether the stored routes and slots are still as they were surveyed.
pub spec fn Survey.matches(self, state: State) -> Bool {
  @swaps == state.swaps and every id: Int {
    @row(id)?.name == state.row(id)?.name
      and @row(id)?.feed == state.row(id)?.feed
      and @row(id)?.links == state.row(id)?.links
      and @row(id)?.is_gone == state.row(id)?.is_gone
      and @row(id)?.has_lapsed() == state.row(id)?.has_lapsed()
      and @row(id)?.is_source == state.row(id)?.is_source
  }
}

pub spec fn Survey.covered(self) -> [Links] {
  opaque

  claim result.size == @plan.size
    and every id in 0..@plan.size { result[id] == (@row(id)?.covered_links() else Links {}) }

  range_list(0, @plan.size).map(id => @row(id)?.covered_links() else Links {})
}

// The routes that rule 3 protects.
pub fn Survey.covered_plan(self) -> List<Links> {
  claim result == @covered() and routes.is_whole(result)

  @relays.map(row => row?.covered_links() else Links {})
}

pub inline fn Survey.relay(self, id: Id) -> read Relay {
  relay = @relays[id] else never
  relay.value
}

pub inline fn Survey.parent(self, id: Id) -> Id? { @plan[id].latest?.parent }

pub inline fn Survey.feeds(self, host: Id, id: Id) -> Bool { @relay(host).feed.relays.has(id) }

pub inline fn Survey.is_leaving(self, id: Id) -> Bool { @relay(id).is_leaving }

pub fn Survey.children(self, host: Id) -> List<Id> {
  proved require @has(host)
  claim every id in result { @has(id) and @feeds(host, id) and @parent(id) == host }
  claim every id in @relay(host).feed.relays { @parent(id) != host or result.has(id) }

  @relay(host).feed.relays.filter(id => @parent(id) == host)
}

// The sources that have the broadcast, including any that have gone silent.
pub fn Survey.sources(self) -> List<Id> {
  claim every id in result {
    @has(id) and @relay(id).is_source and @relay(id).has_broadcast
  }

  var sources = List<Id>()
  for id, row in @relays {
    if row is some(it) and it.is_source and it.has_broadcast { sources.push(id) }
  }

  sources
}

pub inline fn Survey.is_on_air(self, id: Id) -> Bool { @depths[id] is not none }

// Whether it's on the air from a source that has gone silent.
pub fn Survey.is_in_a_silent_tree(self, id: Id) -> Bool { @beneath_silent_sources.has(id) }

// The number of hops from its source.
pub inline fn Survey.depth(self, id: Id) -> Size { @depths[id] else never }

// The slot of a relay that's gone is kept for its children, so that a relay that happens to call
// first doesn't take it from them. That goes on while the relay is starting over.
pub fn Survey.is_kept_for_orphans(self, host: Id) -> Bool { @departed_from.has(host) }

// Whether those slots are all the room that the server has.
pub fn Survey.is_all_kept_for_orphans(self, host: Id) -> Bool {
  proved require @has(host)

  departed = @departed_from.get(host) else return false
  feed = @relay(host).feed
  feed.slots() - feed.relays.size + @idle_standbys(host).size <= departed.size
}

pub inline fn Survey.is_orphan(self, id: Id) -> Bool {
  @parent(id) is some(parent) and @relay(parent).has_departed()
}

// Whether room at a leaving server counts for this relay. It doesn't for a newcomer.
pub inline fn Survey.may_use_a_leaver(self, id: Id) -> Bool {
  @relay(id).has_had_a_parent() or @is_orphan(id)
}

pub inline fn Survey.has_a_leaving_parent(self, id: Id) -> Bool {
  @parent(id) is some(parent) and @relay(parent).is_handing_over()
}

// Whether it has yet to confirm a move away from a leaving server.
pub inline fn Survey.is_being_handed_over(self, id: Id) -> Bool {
  @plan[id].previous is some(route)
    and route.parent != @parent(id)
    and @relay(route.parent).is_handing_over()
}

// Whether a server's free slots are being kept for some climber other than `id`.
pub fn Survey.is_kept_for_a_swap(self, host: Id, id: Id) -> Bool {
  @swaps.any(swap => swap.host == host and swap.climber != id)
}

// If this relay has yet to move out of a climber's way, returns the swap.
pub fn Survey.swap_waiting_on(self, id: Id) -> Swap? {
  @swaps.first_where(swap => swap.weaker == id and @parent(id) == swap.host)
}

// For each relay that's on the air, finds the nearest one on its path that a swap is about to move.
pub fn Survey.movers_above(self) -> List<Id?> {
  claim result.size == @plan.size

  var movers: List<Id?> = List.filled(@plan.size, none)
  for swap in @swaps {
    movers[swap.climber] = swap.climber
    if @swap_waiting_on(swap.weaker) is not none { movers[swap.weaker] = swap.weaker }
  }

  for id in @on_air {
    if movers[id] is none and @parent(id) is some(parent) { movers[id] = movers[parent] }
  }

  movers
}

// Whether there's a slot that's free, or that only holds an idle standby.
pub fn Survey.has_free_or_idle_slot(self, host: Id) -> Bool {
  proved require @has(host)
  claim result == @some_slot_is_free_or_idle(host)

  @relay(host).feed.has_free_slot() or not @idle_standbys(host).is_empty()
}

// The same, as claims say it.
pub spec fn Survey.some_slot_is_free_or_idle(self, host: Id) -> Bool {
  @row(host) is some(it)
    and (it.feed.has_free_slot() or any id in it.feed.relays { @is_idle_standby(host, id) })
}

pub fn Survey.idle_standbys(self, host: Id) -> List<Id> {
  proved require @has(host)
  claim every id in result { @has(id) and @feeds(host, id) and @is_idle_standby(host, id) }
  claim result.is_empty() == every id in @relay(host).feed.relays { not @is_idle_standby(host, id) }

  @relay(host).feed.relays.filter(id => @is_idle_standby(host, id))
}

// Whether this relay's slot at `host` is only for a standby that it doesn't need right now.
inline fn Survey.is_idle_standby(self, host: Id, id: Id) -> Bool {
  @parent(id) != host
    and @plan[id].previous?.parent != host
    and @is_on_air(id)
    and not @beneath_doubts.has(id)
}

// A standby is only idle if no server above its relay is doubted, however far up.
pub proof fn doubts_reach_down(survey: Survey, state: State, id: Id, hops: Int) {
  require state.has_sound_rows(), survey.has_the_paths_of(state)
  claim if survey.is_clear_of_doubt(id) and state.above(id, hops) is some(server) {
    survey.row(server)?.is_doubted == false
  }

  decreases hops

  if hops > 0 and state.links_of(id).latest is some(route) {
    doubts_reach_down(survey, state, route.parent, hops - 1)
  }
}

pub spec fn Survey.has_the_paths_of(self, state: State) -> Bool {
  every id: Int {
    @row(id)?.links == state.row(id)?.links
      and @row(id)?.is_source == state.row(id)?.is_source
      and @row(id)?.has_broadcast == state.row(id)?.has_broadcast
  }
}

pub spec fn Survey.is_clear_of_doubt(self, id: Id) -> Bool {
  @has(id) and @is_on_air(id) and not @beneath_doubts.has(id)
}

// Returns this server, and then each one above it by parents.
pub fn Survey.path(self, id: Id) -> List<Id> {
  proved require @has(id)
  claim every server in result { @has(server) }

  var servers = List<Id>(), next: Id? = id
  while next is some(server) {
    servers.push(server)
    next = @parent(server)
  }

  servers
}

// For each relay that's on the air, counts the servers that its path shares with this one.
pub fn Survey.shared_servers(self, path: [Id]) -> List<Int> {
  proved require every server in path { @has(server) }
  claim result.size == @plan.size

  var counts = List.filled(@plan.size, 0)
  for server in path { counts[server] = 1 }
  for server in @on_air {
    if @parent(server) is some(parent) { counts[server] = plus(counts[server], counts[parent]) }
  }

  counts
}

// Likewise counts the networks that both paths name, apart from those that are `ignored`.
pub fn Survey.shared_networks(self, path: [Id], ignored: [Name]) -> List<Int> {
  proved require every server in path { @has(server) }
  claim result.size == @plan.size

  var networks = Set<Name>()
  for server in path { networks.extend(@relay(server).networks) }
  for network in ignored { networks.swap_remove(network) }
  var counts = List.filled(@plan.size, 0)
  if networks.is_empty() { return counts }
  for source in @sources() { @count_networks(source, 0, edit networks, edit counts) }
  counts
}

// Fills in the counts of a branch. `unmet` has the networks that nothing above it names, so that
// each counts once on a path. This takes one pass, however deep the tree is.
fn Survey.count_networks(self, top: Id, above: Int, edit unmet: Set<Name>, edit counts: List<Int>) {
  proved require @has(top) and counts.size == @plan.size
  claim counts.size == @plan.size

  var met = List<Name>()
  for network in @relay(top).networks {
    if unmet.swap_remove(network) { met.push(network) }
  }

  count = plus(above, met.size)
  counts[top] = count

  // allow(may-not-terminate): a source has no parent, so its branch is a tree.
  for child in @children(top) { @count_networks(child, count, edit unmet, edit counts) }
  unmet.extend(met)
}

// Finds the servers that are on the air, or are silent sources, whose paths name one of these.
pub fn Survey.dependents_of(self, networks: Set<Name>) -> Branches {
  if networks.is_empty() { return Branches.empty() }
  @branches_of(id => @relay(id).networks.any(network => networks.has(network)))
}

// Likewise finds those that have a leaving server on their paths.
pub fn Survey.leaving_branches(self) -> Branches { @branches_of(id => @is_leaving(id)) }

// The same, but a leaving server doesn't count if it's on the path of `id` too.
pub fn Survey.leaving_branches_apart_from(self, id: Id) -> Branches {
  proved require @has(id)

  if @leavers.is_empty() { return Branches.empty() }
  var leavers = copy @leavers
  for server in @path(id) { leavers.swap_remove(server) }
  if leavers.is_empty() { return Branches.empty() }
  @branches_of(server => leavers.has(server))
}

fn Survey.branches_of(self, is_top: fn(Id) -> Bool) -> Branches {
  var found = Branches(@plan.size)
  for id in @sources() + @on_air { found.visit(id, @parent(id), is_top) }
  found
}

// Counts the listeners of a relay and of everything beneath it.
pub fn Survey.audience(self, id: Id) -> Int {
  proved require @has(id)
  claim result >= 0

  var total = 0, todo: List<Id> = [id]
  while todo.pop() is some(next) {
    invariant total >= 0 and every other in todo { @has(other) }

    total = plus(total, @relay(next).listeners)
    todo.append(@children(next))
  }

  total
}

// Adds counts of servers or listeners. That these fit in 64 bits isn't proved.
pub fn plus(a: Int, b: Int) -> Int { a.checked_add(b) else panic("a count is too large") }
