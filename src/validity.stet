// What's true of the plan between calls, and how one call may change it. Only proofs use these.
part of state

// ## Reading the plan

pub spec fn State.row(self, id: Int) -> Relay? {
  if @relays.row(id) is some(it) { it.value } else { none }
}

pub spec fn State.knows(self, id: Int) -> Bool { @row(id) is not none }

pub spec fn State.is_present(self, id: Int) -> Bool { @row(id) is some(it) and not it.is_gone }

pub spec fn State.links_of(self, id: Int) -> Links { @row(id)?.links else Links {} }

// Whether `host` has this relay on its list of those to feed.
pub spec fn State.lists(self, host: Int, id: Id) -> Bool {
  @row(host) is some(it) and it.feed.relays.has(id)
}

// Whether each server on the route that this relay is told has a slot for it.
pub spec fn State.is_served(self, id: Id) -> Bool {
  @row(id)?.route() is not some(route)
    or (@lists(route.parent, id) and (route.standby is not some(standby) or @lists(standby, id)))
}

// Whether this relay is one that may hold slots.
pub spec fn State.is_placeable(self, id: Int) -> Bool {
  @row(id) is some(it) and not it.is_gone and not it.is_starting_over
}

pub spec fn State.differs_only_at(self, before: State, id: Id) -> Bool {
  @swaps == before.swaps and every other: Int { other == id or @row(other) == before.row(other) }
}

// Whether all that has changed is that some servers have taken this relay off their lists.
pub spec fn State.only_frees(self, before: State, id: Id) -> Bool {
  @swaps == before.swaps
    and every host: Int {
      @row(host)?.without_slots() == before.row(host)?.without_slots()
    }
    and every host: Int, other: Id {
      if other == id {
        not @lists(host, other) or before.lists(host, other)
      } else {
        @lists(host, other) == before.lists(host, other)
      }
    }
}

spec fn Relay.without_slots(self) -> Relay {
  Relay { ..self, feed: Feed(@feed.spare, @feed.bitrate, []) }
}

// Whether all that has changed, apart from slots and swaps, is this relay's route.
pub spec fn State.only_replans(self, before: State, id: Id) -> Bool {
  @row(id)?.as_reported() == before.row(id)?.as_reported() and @leaves_others(before, id)
}

// Whether the routes, the slots and the swaps are all as they were too.
pub spec fn State.only_takes_notes(self, before: State, id: Id) -> Bool {
  @only_replans(before, id) and @swaps == before.swaps and every other: Int {
    @row(other)?.feed == before.row(other)?.feed and @row(other)?.links == before.row(other)?.links
  }
}

// Whether the other relays are as they were, apart from their lists and any doubts about them.
pub spec fn State.leaves_others(self, before: State, id: Id) -> Bool {
  every other: Int {
    other == id or @row(other)?.own_part() == before.row(other)?.own_part()
  }
}

spec fn Relay.own_part(self) -> Relay { Relay { ..@without_slots(), is_doubted: false } }

spec fn Relay.as_reported(self) -> Relay {
  Relay { ..@own_part(), links: Links {}, route_number: 0, stranded_at: none, next_swap_at: 0s }
}

// ## Between calls

// Nothing refers to a relay that has been forgotten, or that could be.
pub spec fn State.is_sound(self) -> Bool {
  @has_sound_rows()
    and @has_sound_links()
    and @has_sound_feeds()
    and @has_sound_swaps()
    and @has_unique_names()
}

pub spec fn State.has_sound_rows(self) -> Bool {
  every id: Int {
    if @row(id) is some(it) {
      0 <= id < max_relays
        and not (it.has_broadcast and it.is_gone)
        and not (it.has_broadcast and it.is_source and it.links.latest is not none)
    }
  }
}

pub spec fn State.has_sound_links(self) -> Bool {
  every id: Int, host: Id {
    if @links_of(id).names(host) { @knows(host) }
  }
}

// No slot is held for a relay that's gone, or that has no route to that server.
pub spec fn State.has_sound_feeds(self) -> Bool {
  every host: Int, id: Id {
    if @lists(host, id) { @is_placeable(id) and @links_of(id).names(host) }
  }
}

pub spec fn State.has_sound_swaps(self) -> Bool {
  every swap in @swaps {
    @is_present(swap.climber) and @is_present(swap.weaker) and @is_present(swap.host)
  }
}

pub spec fn State.has_unique_names(self) -> Bool {
  every a: Int, b: Int {
    if @knows(a) and @row(a)?.name == @row(b)?.name { a == b }
  }
}

pub proof fn starts_sound() { claim State().is_sound() }
