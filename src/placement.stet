// Chooses where a relay should go. These are only proposals, since State.rules has the last word.
import ./report { Delay, Name }
import ./routes { Id, Route }
import ./state { Swap }
import ./survey { Survey }

// What's assumed of a server that the relay hasn't measured.
const assumed_delay_ms = 100

// The trees as one relay sees them.
pub data Search { survey: Survey, id: Id, delays: Map<Name, Delay> }

// ## Delays

fn Search.measured(self, host: Id) -> Delay? { @delays.get(@survey.relay(host).name) }

pub fn Search.can_reach(self, host: Id) -> Bool { @measured(host) != :down }

fn Search.delay_ms(self, host: Id) -> Int {
  if @measured(host) is some(:ms(ms)) { ms } else { assumed_delay_ms }
}

// The margin keeps jitter from moving a relay back and forth.
fn Search.is_much_quicker(self, host: Id, than: Id) -> Bool {
  @measured(host) is some(:ms(new)) and @measured(than) is some(:ms(now)) and 2 * new + 20 <= now
}

// ## Parents

// Finds a parent for a relay that has none.
pub fn Search.find_parent(self) -> Id? {
  if @survey.plan[@id].latest?.standby is some(standby) and @is_ready(standby) { return standby }
  @nearest(host => @has_room(host) and not @survey.is_kept_for_a_swap(host, @id))
    else @nearest(host => @survey.can_take_a_child(host))
}

// Finds a parent for a relay that has to make way in a swap. Beneath the climber, it will end up
// just one hop further from the source.
pub fn Search.find_way_aside(self, swap: Swap) -> Id? {
  hosts = @safe_hosts(host => {
    not @survey.is_kept_for_a_swap(host, @id)
      and (@has_room(host) or @survey.can_take_a_child(host))
  })

  hosts.min_by(host => (host != swap.climber, @survey.depth(host), @delay_ms(host)))
}

// Finds a parent that's nearer the source than the present one, or as near and much quicker.
pub fn Search.find_better_parent(self, parent: Id) -> Id? {
  if not @survey.is_on_air(parent) { return none }
  depth = @survey.depth(parent)
  @nearest(host => {
    @survey.depth(host) <= depth
      and @has_room(host)
      and not @is_reserved(host)
      and (@survey.depth(host) < depth or @is_much_quicker(host, parent))
  })
}

fn Search.has_room(self, host: Id) -> Bool {
  feed = @survey.relay(host).feed
  feed.has_free_slot()
    or feed.relays.has(@id)
    or (@survey.children(host).size < slots_for_children(feed.slots())
      and @survey.can_take_a_child(host))
}

// A child can always push a standby out of this many of a server's slots. If it couldn't, standbys
// would turn a tree of weak relays into a long ladder.
fn slots_for_children(slots: Size) -> Size { min(slots, max(2, slots.ceil_div(2))) }

fn Search.is_reserved(self, host: Id) -> Bool {
  @survey.is_kept_for_orphans(host) or @survey.is_kept_for_a_swap(host, @id)
}

fn Search.nearest(self, is_suitable: fn(Id) -> Bool) -> Id? {
  @safe_hosts(is_suitable).min_by(host => (@survey.depth(host), @delay_ms(host)))
}

// Returns the suitable servers that are on the air, and that the relay may connect to. One that's
// doubted has probably died, and would otherwise draw relays to the slots that its children left.
fn Search.safe_hosts(self, is_suitable: fn(Id) -> Bool) -> List<Id> {
  hosts = @survey.on_air.filter(host => {
    is_suitable(host) and @can_reach(host) and not @survey.relay(host).is_doubted
  })

  if hosts.is_empty() { return hosts }
  barred = routes.barred_for(@survey.plan, @id)
  hosts.filter(host => not barred[host])
}

// ## Standbys

// Whether the relay could switch to this server right now.
fn Search.is_ready(self, standby: Id) -> Bool {
  @survey.is_on_air(standby) and @survey.feeds(standby, @id) and @can_reach(standby)
}

// Returns the standby that the relay should have. That's the one whose path has least in common
// with the parent's, and in a tie it's the one that the relay has already.
pub fn Search.choose_standby(self, route: Route) -> Id? {
  shared = @survey.shared_servers(route.parent)
  movers = @survey.movers_above()
  var present = route.standby
  if present is some(standby) and (not @is_ready(standby) or bars_a_swap(movers, route, standby)) {
    present = none
  }

  hosts = @safe_hosts(host => {
    @survey.relay(host).feed.has_free_slot()
      and not @is_reserved(host)
      and not bars_a_swap(movers, route, host)
      and (present is not some(standby) or shared[host] < shared[standby])
  })

  if hosts.is_empty() { return present }

  below_parent = routes.marks_beneath(@survey.plan, route.parent)
  independent = hosts.filter(host => not below_parent[host])
  independent.min_by(host => (shared[host], @survey.depth(host), @delay_ms(host))) else present
}

// A standby that leads into a branch from outside limits where that branch can go.
fn bars_a_swap(movers: [Id?], route: Route, standby: Id) -> Bool {
  movers[standby] is not none and movers[standby] != movers[route.parent]
}

// ## When there aren't enough slots

// Finds a parent that can feed this relay in place of a child that deserves the slot less. It's the
// last resort, so it isn't used while there's room that this relay just can't take yet.
pub fn Search.find_parent_by_force(self) -> Id? {
  has_room_elsewhere = @survey.on_air.any(host => {
    (@has_room(host) or @survey.can_take_a_child(host)) and @can_reach(host)
  })

  if has_room_elsewhere { return none }

  @safe_hosts(host => @outranked_child(host) is not none).min_by(host => {
    child = @outranked_child(host) else panic("this host has one")
    @survey.relay(child).listeners
  })
}

// A child that can't pass the broadcast on gives way to a relay that can, which usually has room
// for it. It also gives way to one that has over twice its listeners.
fn Search.outranked_child(self, host: Id) -> Id? {
  me = @survey.relay(@id)
  outranked = @survey.children(host).filter(id => {
    child = @survey.relay(id)
    child.feed.slots() == 0 and (me.feed.slots() > 0 or me.listeners > 2 * child.listeners)
  })

  outranked.min_by(id => @survey.relay(id).listeners)
}

// Returns the relay that has to give up its slot, if this one is to be fed by `host`.
pub fn Search.who_makes_room(self, host: Id) -> Id? {
  feed = @survey.relay(host).feed
  if feed.has_free_slot() or feed.relays.has(@id) { return none }
  @survey.idle_standbys(host).min_by(id => @survey.relay(id).listeners) else @outranked_child(host)
}

// Puts the relays that `host` feeds in the order of their need for it: children before standbys,
// and then the largest audience first.
pub fn in_order_of_need(survey: Survey, host: Id) -> List<Id> {
  relays = survey.relay(host).feed.relays
  needs = relays.map(id => (survey.parent(id) != host, -survey.audience(id), id))
  needs.sorted().map(((_, _, id)) => id)
}
