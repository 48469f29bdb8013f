// The trees as they stand, worked out from the stored relays for one decision.
import ./routes { Id, Links }
import ./state { Relay, State, Swap }

pub type Survey {
  relays: List<Frozen<Relay>?>,
  pub readonly plan: List<Links>,

  // The relays that have the broadcast by an unbroken path from a source, nearest first.
  pub readonly on_air: List<Id> = [],
  depths: List<Size?>,
  kept_for_orphans: Set<Id> = Set(),
  swaps: List<Swap>,
}

pub fn Survey.new(state: State) -> Survey {
  size = state.id_limit()
  var survey = Survey {
    relays: List.filled(size, none),
    plan: List.filled(size, Links {}),
    depths: List.filled(size, none),
    swaps: state.swaps,
  }

  for (id, relay) in take state.all_relays() {
    survey.plan[id] = relay.links
    if relay.is_source and relay.has_broadcast { survey.add_on_air(id, 0) }
    if (relay.is_gone or relay.is_starting_over) and relay.links.latest is some(route) {
      survey.kept_for_orphans.add(route.parent)
    }

    survey.relays[id] = relay
  }

  var next = 0
  while survey.on_air.get(next) is some(host) {
    for id in survey.children(host) {
      if survey.relay(id).has_broadcast { survey.add_on_air(id, survey.depth(host) + 1) }
    }

    next += 1
  }

  survey
}

fn Survey.add_on_air(edit self, id: Id, depth: Size) {
  @on_air.push(id)
  @depths[id] = depth
}

pub fn Survey.relay(self, id: Id) -> read Relay {
  relay = @relays[id] else panic("a relay is kept for as long as anything refers to it")
  relay.value
}

pub fn Survey.parent(self, id: Id) -> Id? { @plan[id].latest?.parent }

pub fn Survey.feeds(self, host: Id, id: Id) -> Bool { @relay(host).feed.relays.has(id) }

pub fn Survey.children(self, host: Id) -> List<Id> {
  @relay(host).feed.relays.filter(id => @parent(id) == host)
}

pub fn Survey.is_on_air(self, id: Id) -> Bool { @depths[id] is not none }

// The number of hops from its source.
pub fn Survey.depth(self, id: Id) -> Size { @depths[id] else panic("the relay is on the air") }

// The slot of a relay that's gone is kept for its children, so that a relay that happens to call
// first doesn't take it from them. That goes on while the relay is starting over.
pub fn Survey.is_kept_for_orphans(self, host: Id) -> Bool { @kept_for_orphans.has(host) }

// Whether a server's free slots are being kept for some climber other than `id`.
pub fn Survey.is_kept_for_a_swap(self, host: Id, id: Id) -> Bool {
  @swaps.any(swap => swap.host == host and swap.climber != id)
}

// If this relay has yet to move out of a climber's way, returns the swap.
pub fn Survey.swap_waiting_on(self, id: Id) -> Swap? {
  @swaps.first_where(swap => swap.weaker == id and @parent(id) == swap.host)
}

// For each relay that's on the air, finds the nearest one on its path that a swap is about to move.
pub fn Survey.movers_above(self) -> List<Id?> {
  var movers: List<Id?> = List.filled(@plan.size, none)
  for swap in @swaps {
    movers[swap.climber] = swap.climber
    if @swap_waiting_on(swap.weaker) is not none { movers[swap.weaker] = swap.weaker }
  }

  for id in @on_air {
    if movers[id] is none and @parent(id) is some(parent) { movers[id] = movers[parent] }
  }

  movers
}

// Whether there's a slot that's free, or that only holds an idle standby.
pub fn Survey.can_take_a_child(self, host: Id) -> Bool {
  @relay(host).feed.has_free_slot() or not @idle_standbys(host).is_empty()
}

// Returns the relays whose slot at `host` is only for a standby that they don't need right now.
pub fn Survey.idle_standbys(self, host: Id) -> List<Id> {
  @relay(host).feed.relays.filter(id => {
    @parent(id) != host and @plan[id].previous?.parent != host and @is_on_air(id)
  })
}

// For each relay that's on the air, counts the servers that its path shares with the path of `id`.
// A path includes both its source and the relay itself.
pub fn Survey.shared_servers(self, id: Id) -> List<Int> {
  var counts = List.filled(@plan.size, 0), next: Id? = id
  while next is some(server) {
    counts[server] = 1
    next = @parent(server)
  }

  for server in @on_air {
    if @parent(server) is some(parent) { counts[server] += counts[parent] }
  }

  counts
}

// Counts the listeners of a relay and of everything beneath it.
pub fn Survey.audience(self, id: Id) -> Int {
  var total = 0, todo: List<Id> = [id]
  while todo.pop() is some(next) {
    total += @relay(next).listeners
    todo.append(@children(next))
  }

  total
}
