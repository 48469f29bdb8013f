// Chooses where a relay should go. These are only proposals, since State.rules has the last word.
import ./branches { Branches }
import ./report { Delay, Name }
import ./routes { Id, Links, Route }
import ./state { Swap }
import ./survey { Survey }

// What's assumed of a server that the relay hasn't measured.
const assumed_delay_ms = 100

// The trees as one relay sees them.
pub type Search {
  pub readonly survey: Survey,
  pub readonly id: Id,
  delays: Map<Name, Delay>,
  at_risk: Branches,  // The servers whose paths name a failing network.

  // If the relay's parent is leaving, the servers that have a leaving one on their paths. It would
  // gain nothing by moving there.
  closed_as_parent: Branches,

  // The servers whose paths have a leaving one that isn't on the path of the relay's parent. A
  // standby there could hold up a handover, since by rule 3 a branch can't move beneath the parent
  // of a relay whose standby is in that branch.
  closed_as_standby: Branches,
} where survey.has(id)

pub fn Search.new(
  take survey: Survey,
  id: Id,
  take delays: Map<Name, Delay>,
  failing_networks: Set<Name>,
) -> Search {
  proved require survey.has(id)
  claim identical(result.survey, old survey) and result.id == id

  at_risk = survey.dependents_of(failing_networks)
  closed_as_parent = if survey.has_a_leaving_parent(id) {
    survey.leaving_branches()
  } else {
    Branches.empty()
  }

  closed_as_standby = if survey.parent(id) is some(parent) {
    survey.leaving_branches_apart_from(parent)
  } else {
    Branches.empty()
  }

  Search { survey, id, delays, at_risk, closed_as_parent, closed_as_standby }
}

pub inline fn Search.is_at_risk(self, host: Id) -> Bool { @at_risk.has(host) }

// Whether a notice of leaving keeps the relay from moving to this server, while it has a parent.
pub inline fn Search.is_closed_as_parent(self, host: Id) -> Bool {
  @survey.is_leaving(host) or @closed_as_parent.has(host)
}

// Whether a notice of leaving keeps this server from being the relay's standby.
pub inline fn Search.is_closed_as_standby(self, host: Id) -> Bool {
  @survey.is_leaving(host) or @closed_as_standby.has(host)
}

spec fn Search.is_on_air(self, host: Id) -> Bool { @survey.has(host) and @survey.is_on_air(host) }

// Whether the relay may connect to this server, if it has a slot.
spec fn Search.is_open(self, host: Id) -> Bool {
  @is_on_air(host)
    and @can_reach(host)
    and not @survey.relay(host).is_doubted
    and not @would_crowd_out_orphans(host)
    and not @is_barred(host)
}

// Whether connecting to this server would break rule 1 or rule 3.
pub spec fn Search.is_unsafe(self, host: Id) -> Bool {
  routes.is_barred(@survey.plan, @survey.covered(), @id, host)
}

spec fn Search.is_barred(self, host: Id) -> Bool {
  @is_unsafe(host)
    or (not @is_in_need() and routes.is_barred(@survey.plan, @survey.plan, @id, host))
}

// Whether the plan is safe to begin with.
pub spec fn Search.starts_safe(self) -> Bool { routes.is_safe(@survey.plan, @survey.covered()) }

// The room that rule 4 speaks of is a free or idle slot, at a server that the relay may go to.
spec fn Search.is_room(self, host: Id) -> Bool {
  @survey.some_slot_is_free_or_idle(host) and @is_open(host) and not @is_no_gain(host)
}

// Rule 4: this takes no account of failing networks.
pub spec fn Search.has_somewhere_to_go(self) -> Bool {
  any host in @survey.on_air {
    @is_room(host) and (not @survey.is_leaving(host) or @survey.may_use_a_leaver(@id))
  }
}

pub spec fn Search.can_be_handed_over(self) -> Bool {
  @survey.has_a_leaving_parent(@id) and any host in @survey.on_air {
    @survey.some_slot_is_free_or_idle(host) and @is_open(host) and not @is_closed_as_parent(host)
  }
}

// Whether this server has a slot for the relay, or can take one from another.
pub spec fn Search.can_be_fed_by(self, host: Id) -> Bool {
  @some_slot_is_free_idle_or_own(host) or @has_outranked_child(host)
}

// What every parent that's proposed has to be.
pub spec fn Search.is_fit_parent(self, host: Id) -> Bool {
  @survey.has(host) and @can_be_fed_by(host) and (not @starts_safe() or not @is_unsafe(host))
}

// Whether these links are the relay's present ones, or add a route to them that's safe.
pub spec fn Search.allows(self, links: Links) -> Bool {
  was = @survey.plan[@id]
  links == was
    or (links.previous == was.latest
      and (links.latest is not some(route)
        or not @starts_safe()
        or routes.may_take(@survey.plan, @survey.covered(), @id, route)))
}

// A relay may always be sent again to a server on its route.
pub proof fn own_hosts_are_safe(search: Search, host: Id) {
  claim if search.starts_safe() and routes.is_on(search.survey.plan[search.id].latest, host) {
    not search.is_unsafe(host)
  }

  routes.links_are_not_barred(search.survey.plan, search.survey.covered(), search.id, host)
}

// ## Delays

inline fn Search.measured(self, host: Id) -> Delay? { @delays.get(@survey.relay(host).name) }

pub inline fn Search.can_reach(self, host: Id) -> Bool { @measured(host) != :down }

inline fn Search.delay_ms(self, host: Id) -> Int {
  if @measured(host) is some(:ms(ms)) { ms } else { assumed_delay_ms }
}

// The margin keeps jitter from moving a relay back and forth.
inline fn Search.is_much_quicker(self, host: Id, than: Id) -> Bool {
  @measured(host) is some(:ms(new)) and @measured(than) is some(:ms(now)) and 2 * new + 20 <= now
}

// ## Slots
// These only look at who holds a server's slots. It takes more for a slot to be *room* (`is_room`).

spec fn Search.some_slot_is_free_idle_or_own(self, host: Id) -> Bool {
  @survey.lists(host, @id) or @survey.some_slot_is_free_or_idle(host)
}

// Whether this server could feed the relay without dropping a child, or a standby that's needed.
fn Search.can_get_a_slot_at(self, host: Id) -> Bool {
  proved require @survey.has(host)
  claim result == @some_slot_is_free_idle_or_own(host)

  @survey.has_free_or_idle_slot(host) or @survey.feeds(host, @id)
}

// The same, but an idle standby's slot only counts while children have less than their share.
fn Search.can_get_a_preferred_slot_at(self, host: Id) -> Bool {
  proved require @survey.has(host)
  claim if result { @some_slot_is_free_idle_or_own(host) }

  feed = @survey.relay(host).feed
  feed.has_free_slot()
    or feed.relays.has(@id)
    or (@survey.children(host).size < slots_for_children(feed.slots())
      and @survey.has_free_or_idle_slot(host))
}

// A child can always push a standby out of this many of a server's slots. If it couldn't, standbys
// would turn a tree of weak relays into a long ladder.
fn slots_for_children(slots: Size) -> Size { min(slots, max(2, slots.ceil_div(2))) }

// ## Parents

pub type Servers = staying | leaving

inline fn Search.is_among(self, servers: Servers, host: Id) -> Bool {
  @survey.is_leaving(host) == (servers is :leaving)
}

// Finds a parent for a relay that has none.
pub fn Search.find_parent(self, among: Servers) -> Id? {
  claim if result is some(host) { @is_fit_parent(host) and @survey.is_on_air(host) }
  claim if result is some(host) {
    @is_among(among, host)
  } else {
    every host in @survey.on_air { not @is_room(host) or not @is_among(among, host) }
  }

  // Apart from its own standby, it's only sent to a server that's at risk if no other has room.
  claim if result is some(host) and @is_at_risk(host) {
    @survey.plan[@id].latest?.standby == host or every other in @survey.on_air {
      @is_at_risk(other) or not @is_room(other) or not @is_among(among, other)
    }
  }

  proof if @survey.plan[@id].latest?.standby is some(standby) { own_hosts_are_safe(self, standby) }

  if @survey.plan[@id].latest?.standby is some(standby) and @is_ready(standby) {
    if @is_among(among, standby) and not @is_no_gain(standby) { return standby }
  }

  @best_with_room(@possible_parents(among))
}

// Finds a new parent for a relay whose own is leaving.
pub fn Search.find_handover(self) -> Id? {
  claim if result is some(host) { @is_fit_parent(host) and @survey.is_on_air(host) }
  claim if @can_be_handed_over() { result is not none }

  // It's a working server, where no child has to give way.
  claim if result is some(host) {
    @survey.has_a_leaving_parent(@id)
      and not @is_closed_as_parent(host)
      and @can_reach(host)
      and not @survey.relay(host).is_doubted
      and @some_slot_is_free_idle_or_own(host)
  }

  if not @survey.has_a_leaving_parent(@id) { return none }
  standby = @survey.plan[@id].latest?.standby
  if standby is some(host)
      and @is_ready(host)
      and not @is_closed_as_parent(host)
      and not @survey.relay(host).is_doubted {
    proof own_hosts_are_safe(self, host)
    return host
  }

  // A standby that has dropped the relay still comes first, if it has room again.
  hosts = @survey.on_air.filter(host => not @is_closed_as_parent(host))
  @nearest_with_room(hosts.filter(host => host == standby)) else @best_with_room(hosts)
}

fn Search.best_with_room(self, hosts: [Id]) -> Id? {
  proved require every host in hosts { @is_on_air(host) }
  claim if result is some(host) {
    hosts.has(host) and @is_open(host) and @some_slot_is_free_idle_or_own(host)
  } else {
    every host in hosts {
      not @is_open(host) or not @survey.some_slot_is_free_or_idle(host)
    }
  }

  claim if result is some(host) and @is_at_risk(host) {
    every other in hosts {
      @is_at_risk(other) or not @is_open(other) or not @survey.some_slot_is_free_or_idle(other)
    }
  }

  @nearest_with_room(hosts.filter(host => not @is_at_risk(host)))
    else @nearest_with_room(hosts.filter(host => @is_at_risk(host)))
}

fn Search.nearest_with_room(self, hosts: [Id]) -> Id? {
  proved require every host in hosts { @is_on_air(host) }
  claim if result is some(host) {
    hosts.has(host) and @is_open(host) and @some_slot_is_free_idle_or_own(host)
  } else {
    every host in hosts {
      not @is_open(host) or not @survey.some_slot_is_free_or_idle(host)
    }
  }

  preferred = hosts.filter(
    host => @can_get_a_preferred_slot_at(host) and not @survey.is_kept_for_a_swap(host, @id)
  )
  if @nearest(preferred) is some(host) { return host }

  last_resorts = hosts.filter(host => @survey.has_free_or_idle_slot(host))
  prove every host in last_resorts { hosts.has(host) and @some_slot_is_free_idle_or_own(host) }
  prove every host in hosts {
    not @survey.some_slot_is_free_or_idle(host) or last_resorts.has(host)
  }

  @nearest(last_resorts)
}

// Finds a parent for a relay that has to make way in a swap. Beneath the climber, it will end up
// just one hop further from the source.
pub fn Search.find_way_aside(self, swap: Swap) -> Id? {
  claim if result is some(host) { @is_fit_parent(host) and @survey.is_on_air(host) }
  claim if result is some(host) { not @is_at_risk(host) and not @is_closed_as_parent(host) }

  hosts = @survey.on_air.filter(host => {
    not @survey.is_kept_for_a_swap(host, @id)
      and not @is_at_risk(host)
      and not @is_closed_as_parent(host)
      and @can_get_a_slot_at(host)
  })

  prove every host in hosts { @can_be_fed_by(host) }
  prove every host in hosts { not @is_at_risk(host) and not @is_closed_as_parent(host) }
  @safe_hosts(hosts).min_by(host => (host != swap.climber, @survey.depth(host), @delay_ms(host)))
}

// Finds a parent that's nearer the source than the present one, or as near and much quicker.
pub fn Search.find_better_parent(self, parent: Id) -> Id? {
  proved require @survey.has(parent)
  claim if result is some(host) { @is_fit_parent(host) and @survey.is_on_air(host) }
  claim if result is some(host) { not @is_at_risk(host) and not @is_closed_as_parent(host) }

  if not @survey.is_on_air(parent) { return none }
  depth = @survey.depth(parent)
  better = @survey.on_air.filter(host => {
    @survey.depth(host) <= depth
      and @can_get_a_preferred_slot_at(host)
      and not @is_reserved(host)
      and not @is_at_risk(host)
      and not @is_closed_as_parent(host)
      and (@survey.depth(host) < depth or @is_much_quicker(host, parent))
  })

  prove every host in better { @can_be_fed_by(host) }
  prove every host in better { not @is_at_risk(host) and not @is_closed_as_parent(host) }
  @nearest(better)
}

fn Search.is_reserved(self, host: Id) -> Bool {
  @survey.is_kept_for_orphans(host) or @survey.is_kept_for_a_swap(host, @id)
}

inline fn Search.would_crowd_out_orphans(self, host: Id) -> Bool {
  @survey.is_all_kept_for_orphans(host) and not @survey.is_orphan(@id)
}

fn Search.possible_parents(self, among: Servers) -> List<Id> {
  claim every host in result { @is_on_air(host) and @is_among(among, host) }
  claim every host in @survey.on_air {
    result.has(host) or @is_no_gain(host) or not @is_among(among, host)
  }

  @survey.on_air.filter(host => @is_among(among, host) and not @is_no_gain(host))
}

// A silent source's own child is as near to it as can be, and another silent source is no surer.
inline fn Search.is_no_gain(self, host: Id) -> Bool {
  @survey.parent(@id) is some(parent)
    and @survey.relay(parent).is_silent_source()
    and @survey.is_in_a_silent_tree(host)
}

fn Search.nearest(self, suitable: [Id]) -> Id? {
  proved require every host in suitable { @is_on_air(host) }
  claim if result is some(host) {
    suitable.has(host) and @is_open(host)
  } else {
    every host in suitable { not @is_open(host) }
  }

  @safe_hosts(suitable).min_by(host => (@survey.depth(host), @delay_ms(host)))
}

// Keeps the servers that the relay may connect to. One that's doubted has probably died, and would
// otherwise draw relays to the slots that its children left.
fn Search.safe_hosts(self, suitable: [Id]) -> List<Id> {
  proved require every host in suitable { @is_on_air(host) }
  claim every host in result { suitable.has(host) and @is_open(host) }
  claim every host in suitable { not @is_open(host) or result.has(host) }

  hosts = suitable.filter(host => {
    @can_reach(host) and not @survey.relay(host).is_doubted and not @would_crowd_out_orphans(host)
  })

  if hosts.is_empty() { return hosts }
  barred = @barred()
  hosts.filter(host => not barred[host])
}

// A gone relay may have yet to be cut off by its standby. So rule 3 is still kept for that link by
// a relay that loses nothing by waiting.
fn Search.barred(self) -> List<Bool> {
  claim result.size == @survey.plan.size
  claim every host in 0..@survey.plan.size { result[host] == @is_barred(host) }

  proof routes.exempting_bars_nobody(@survey.plan, @survey.covered(), @id)
  if not @is_in_need() { return routes.barred_for(@survey.plan, @survey.plan, @id) }
  routes.barred_for(@survey.plan, @survey.covered_plan(), @id)
}

inline fn Search.is_in_need(self) -> Bool { @survey.is_orphan(@id) or not @survey.is_on_air(@id) }

// ## Standbys

// Whether the relay could switch to this server right now.
inline fn Search.is_ready(self, standby: Id) -> Bool {
  @survey.is_on_air(standby) and @survey.feeds(standby, @id) and @can_reach(standby)
}

spec fn Search.could_stand_by(self, host: Id, route: Route) -> Bool {
  @is_open(host)
    and @has_a_standby_slot(host, route, @survey.movers_above())
    and not routes.is_in_branch(@survey.plan, host, route.parent)
}

// Returns the standby that the relay should have. That's the one whose path has least in common
// with the parent's, and in a tie it's the one that the relay has already.
pub fn Search.choose_standby(self, route: Route) -> Id? {
  proved require @survey.plan[@id].latest == route
  claim if result is some(host) {
    @survey.has(host) and (@survey.feeds(host, @id) or @survey.relay(host).feed.has_free_slot())
  }

  claim if result is some(host) and result != route.standby {
    not @is_unsafe(host)
      and not routes.is_in_branch(@survey.plan, host, route.parent)
      and not @is_at_risk(host)
  }

  claim if result is some(host) { not @is_closed_as_standby(host) }

  // Rule 10: no standby that the relay could have has less in common with its parent.
  claim every host in @survey.on_air {
    if @could_stand_by(host, route) {
      shared = @in_common_with(route.parent)
      result is some(chosen) and shared[chosen] <= shared[host]
    }
  }

  shared = @in_common_with(route.parent)
  movers = @survey.movers_above()
  var present = route.standby
  if present is some(standby)
      and (not @is_ready(standby)
        or @is_closed_as_standby(standby)
        or bars_a_swap(movers, route, standby)) {
    present = none
  }

  free = @survey.on_air.filter(host => @has_a_standby_slot(host, route, movers))
  better = if present is some(standby) {
    with_less_than(shared[standby], free, shared)
  } else {
    free
  }

  prove every host in better {
    @is_on_air(host) and @has_a_standby_slot(host, route, movers)
  }

  hosts = @independent_hosts(better, route.parent)
  prove every host in hosts {
    present is not some(standby) or shared[host] < shared[standby]
  }

  prove every host in @survey.on_air {
    not @could_stand_by(host, route)
      or hosts.has(host)
      or (present is some(standby) and shared[standby] <= shared[host])
  }

  hosts.min_by(host => (shared[host], @survey.depth(host), @delay_ms(host))) else present
}

// A server that's on the route already isn't a new standby, so it may be at risk.
inline fn Search.has_a_standby_slot(self, host: Id, route: Route, movers: [Id?]) -> Bool {
  @survey.relay(host).feed.has_free_slot()
    and not @is_closed_as_standby(host)
    and not @is_reserved(host)
    and (not @is_at_risk(host) or host == route.standby)
    and not bars_a_swap(movers, route, host)
}

fn with_less_than(limit: (Int, Int), hosts: [Id], shared: [(Int, Int)]) -> List<Id> {
  proved require every host in hosts { host < shared.size }
  claim every host in result { hosts.has(host) and shared[host] < limit }
  claim every host in hosts { result.has(host) or limit <= shared[host] }

  hosts.filter(host => shared[host] < limit)
}

// Keeps the servers that the relay may connect to, and that aren't in its parent's branch.
fn Search.independent_hosts(self, suitable: [Id], parent: Id) -> List<Id> {
  proved require @survey.has(parent) and every host in suitable { @is_on_air(host) }
  claim every host in result {
    suitable.has(host) and @is_open(host) and not routes.is_in_branch(@survey.plan, host, parent)
  }

  claim every host in suitable {
    result.has(host) or not @is_open(host) or routes.is_in_branch(@survey.plan, host, parent)
  }

  hosts = @safe_hosts(suitable)
  if hosts.is_empty() { return hosts }
  below_parent = routes.marks_beneath(@survey.plan, parent)
  hosts.filter(host => not below_parent[host])
}

// For each server that's on the air, counts the servers and then the networks that its path has in
// common with the parent's. A network that the relay names would stop it whatever its standby.
fn Search.in_common_with(self, parent: Id) -> List<(Int, Int)> {
  proved require @survey.has(parent)
  claim result.size == @survey.plan.size

  path = @survey.path(parent)
  servers = @survey.shared_servers(path)
  networks = @survey.shared_networks(path, ignored: @survey.relay(@id).networks)
  List.filled_by(servers.size, host => (servers[host], networks[host]))
}

// A standby that leads into a branch from outside limits where that branch can go.
inline fn bars_a_swap(movers: [Id?], route: Route, standby: Id) -> Bool {
  movers[standby] is not none and movers[standby] != movers[route.parent]
}

// ## When there aren't enough slots

// Finds a parent that can feed this relay in place of a child that deserves the slot less. It's the
// last resort, so it isn't used while there's a slot that this relay just can't take yet.
pub fn Search.find_parent_by_force(self) -> Id? {
  claim if result is some(host) { @is_fit_parent(host) and @survey.is_on_air(host) }
  claim if result is some(host) { not @survey.is_leaving(host) }

  has_a_slot_elsewhere = @survey.on_air.any(host => {
    @can_get_a_slot_at(host) and @can_reach(host) and not @survey.is_leaving(host)
  })

  if has_a_slot_elsewhere { return none }

  full = @possible_parents(:staying).filter(host => @outranked_child(host) is not none)
  prove every host in full { @is_on_air(host) and not @survey.is_leaving(host) }
  @with_least_to_lose(@safe_hosts(full))
}

// Finds the server whose outranked child has the fewest listeners.
fn Search.with_least_to_lose(self, hosts: [Id]) -> Id? {
  proved require every host in hosts { @survey.has(host) and @has_outranked_child(host) }
  claim if result is some(host) { hosts.has(host) }

  hosts.min_by(host => {
    child = @outranked_child(host) else never
    @survey.relay(child).listeners
  })
}

fn Search.outranked_child(self, host: Id) -> Id? {
  proved require @survey.has(host)
  claim (result is not none) == @has_outranked_child(host)
  claim if result is some(id) { @survey.has(id) and @survey.feeds(host, id) }
  claim if result is some(id) { @survey.parent(id) == host and @outranks(id) }

  @least_listened_to(@survey.children(host).filter(id => @outranks(id)))
}

spec fn Search.has_outranked_child(self, host: Id) -> Bool {
  @survey.row(host) is some(it)
    and any id in it.feed.relays { @survey.parent(id) == host and @outranks(id) }
}

// A child that can't pass the broadcast on gives way to a relay that can, which usually has room
// for it. It also gives way to one that has over twice its listeners.
inline fn Search.outranks(self, id: Id) -> Bool {
  me = @survey.relay(@id)
  child = @survey.relay(id)
  child.feed.slots() == 0
    and (me.feed.slots() > 0 or me.listeners > 2 * child.listeners)
    and not @survey.is_being_handed_over(id)
}

fn Search.least_listened_to(self, relays: [Id]) -> Id? {
  proved require every id in relays { @survey.has(id) }
  claim if result is some(id) { relays.has(id) } else { relays.is_empty() }

  relays.min_by(id => @survey.relay(id).listeners)
}

// Returns the relay that has to give up its slot, if this one is to be fed by `host`.
pub fn Search.who_gives_up_a_slot(self, host: Id) -> Id? {
  proved require @survey.has(host) and @can_be_fed_by(host)
  claim if result is some(id) {
    @survey.feeds(host, id)
  } else {
    @survey.feeds(host, @id) or @survey.relay(host).feed.has_free_slot()
  }

  // Apart from a child that's outranked, nobody loses a slot that it may be listening on, or that
  // it needs because it's off the air or beneath a doubted server.
  claim if result is some(id) {
    if @survey.parent(id) == host {
      @outranks(id)
    } else {
      @survey.plan[id].previous?.parent != host and @survey.is_clear_of_doubt(id)
    }
  }

  feed = @survey.relay(host).feed
  if feed.has_free_slot() or feed.relays.has(@id) { return none }
  @least_listened_to(@survey.idle_standbys(host)) else @outranked_child(host)
}

// Puts the relays that `host` feeds in the order of their need for it: children, then those that
// are moving away, and then standbys. Of each kind, the largest audience comes first.
pub fn in_order_of_need(survey: Survey, host: Id) -> List<Id> {
  proved require survey.has(host)
  claim every id in result { survey.feeds(host, id) }

  relays = survey.relay(host).feed.relays
  needs = relays.map(id => {
    (survey.parent(id) != host, not is_moving_away(survey, host, id), -survey.audience(id), id)
  })

  needs.sorted().map(((_, _, _, id)) => id)
}

inline fn is_moving_away(survey: Survey, host: Id, id: Id) -> Bool {
  survey.parent(id) != host and survey.plan[id].previous?.parent == host
}
