// What's true of the plan between calls, and how one call may change it. Only proofs use these.
part of state

// ## Reading the plan

pub spec fn State.row(self, id: Int) -> Relay? {
  if @relays.row(id) is some(it) { it.value } else { none }
}

pub spec fn State.knows(self, id: Int) -> Bool { @row(id) is not none }

pub spec fn State.is_present(self, id: Int) -> Bool { @row(id) is some(it) and not it.is_gone }

pub spec fn State.was_heard_since(self, id: Int, time: Duration) -> Bool {
  @row(id) is some(it) and not it.is_gone and it.heard_at >= time
}

// A source that's gone may only have lost touch with the planner.
pub spec fn State.may_broadcast(self, id: Int) -> Bool {
  @row(id) is some(it) and (it.is_source or not it.is_gone)
}

pub spec fn State.is_not_orphaned(self, id: Id) -> Bool {
  @row(id)?.route() is not some(route) or @may_broadcast(route.parent)
}

pub spec fn State.links_of(self, id: Int) -> Links { @row(id)?.links else Links {} }

// The server that's this many hops above the relay's parent.
pub spec fn State.above(self, id: Id, hops: Int) -> Id? {
  decreases hops

  parent = try @links_of(id).latest?.parent
  if hops <= 0 { parent } else { @above(parent, hops - 1) }
}

pub spec fn State.all_links(self) -> [Links] {
  opaque

  claim result.size == max_relays and every id in 0..max_relays { result[id] == @links_of(id) }

  range_list(0, max_relays).map(id => @links_of(id))
}

pub spec fn State.covered_links_of(self, id: Int) -> Links {
  @row(id)?.covered_links() else Links {}
}

pub spec fn State.covered_links(self) -> [Links] {
  opaque

  claim result.size == max_relays
    and every id in 0..max_relays { result[id] == @covered_links_of(id) }

  range_list(0, max_relays).map(id => @covered_links_of(id))
}

// Whether `host` has this relay on its list of those to feed.
pub spec fn State.lists(self, host: Int, id: Id) -> Bool {
  @row(host) is some(it) and it.feed.relays.has(id)
}

// Whether each server on the route that this relay is told has a slot for it.
pub spec fn State.is_served(self, id: Id) -> Bool {
  @row(id)?.route() is not some(route)
    or (@lists(route.parent, id) and (route.standby is not some(standby) or @lists(standby, id)))
}

// Whether this relay is one that may hold slots.
pub spec fn State.is_placeable(self, id: Int) -> Bool {
  @row(id) is some(it) and not it.is_gone and not it.is_starting_over
}

pub spec fn State.differs_only_at(self, before: State, id: Id) -> Bool {
  @swaps == before.swaps and every other: Int { other == id or @row(other) == before.row(other) }
}

// Whether all that has changed is that some servers have taken this relay off their lists.
pub spec fn State.only_frees(self, before: State, id: Id) -> Bool {
  @swaps == before.swaps
    and every host: Int {
      @row(host)?.without_slots() == before.row(host)?.without_slots()
    }
    and every host: Int, other: Id {
      if other == id {
        not @lists(host, other) or before.lists(host, other)
      } else {
        @lists(host, other) == before.lists(host, other)
      }
    }
}

spec fn Relay.without_slots(self) -> Relay {
  Relay { ..self, feed: Feed(@feed.spare, @feed.bitrate, []) }
}

// Whether all that has changed, apart from slots and swaps, is this relay's route.
pub spec fn State.only_replans(self, before: State, id: Id) -> Bool {
  @row(id)?.as_reported() == before.row(id)?.as_reported() and @leaves_others(before, id)
}

// Whether the routes, the slots and the swaps are all as they were too.
pub spec fn State.only_takes_notes(self, before: State, id: Id) -> Bool {
  @only_replans(before, id) and @swaps == before.swaps and every other: Int {
    @row(other)?.feed == before.row(other)?.feed and @row(other)?.links == before.row(other)?.links
  }
}

// Whether the other relays are as they were, apart from their lists and any doubts about them.
pub spec fn State.leaves_others(self, before: State, id: Id) -> Bool {
  every other: Int {
    other == id or @row(other)?.own_part() == before.row(other)?.own_part()
  }
}

pub spec fn State.has_the_same_doubts(self, before: State) -> Bool {
  every id: Int { @row(id)?.is_doubted == before.row(id)?.is_doubted }
}

spec fn Relay.own_part(self) -> Relay { Relay { ..@without_slots(), is_doubted: false } }

spec fn Relay.as_reported(self) -> Relay {
  Relay { ..@own_part(), links: Links {}, route_number: 0, stranded_at: none, next_swap_at: 0s }
}

// ## Between calls

pub spec fn State.is_valid(self) -> Bool {
  @is_sound() and @is_safe() and every id: Int { @is_covered(id) }
}

// Rules 1 and 3.
pub spec fn State.is_safe(self) -> Bool { routes.is_safe(@all_links(), @covered_links()) }

// Only a relay that's gone has a route whose standby rule 3 doesn't cover.
pub spec fn State.is_covered(self, id: Int) -> Bool {
  @row(id) is not some(it)
    or it.has_departed()
    or not it.is_back
    or it.links.latest?.standby is none
}

// Whether a relay that has just come back holds no slot, as is so until it's placed.
pub spec fn State.has_no_lapsed_slot(self, id: Id) -> Bool {
  @row(id)?.has_lapsed() != true or every host: Int { not @lists(host, id) }
}

// Nothing refers to a relay that has been forgotten, or that could be.
pub spec fn State.is_sound(self) -> Bool {
  @has_sound_rows()
    and @has_sound_links()
    and @has_sound_feeds()
    and @has_sound_swaps()
    and @has_unique_names()
}

pub spec fn State.has_sound_rows(self) -> Bool {
  every id: Int {
    if @row(id) is some(it) {
      0 <= id < max_relays
        and not (it.has_broadcast and it.is_gone and not it.is_source)
        and not (it.has_broadcast and it.is_source and it.links.latest is not none)
    }
  }
}

pub spec fn State.has_sound_links(self) -> Bool {
  every id: Int, host: Id {
    if @links_of(id).names(host) { @knows(host) }
  }
}

// No slot is held for a relay that's gone, or that has no route to that server.
pub spec fn State.has_sound_feeds(self) -> Bool {
  every host: Int, id: Id {
    if @lists(host, id) { @is_placeable(id) and @links_of(id).names(host) }
  }
}

pub spec fn State.has_sound_swaps(self) -> Bool {
  every swap in @swaps {
    @is_present(swap.climber) and @is_present(swap.weaker) and @is_present(swap.host)
  }
}

pub spec fn State.has_unique_names(self) -> Bool {
  every a: Int, b: Int {
    if @knows(a) and @row(a)?.name == @row(b)?.name { a == b }
  }
}

pub proof fn starts_valid() {
  claim State().is_valid()

  routes.starts_safe(State().all_links(), State().covered_links())
}

// ## One change

// Whether the route that this relay may be leaving, if any, is one that it had before.
pub spec fn State.leaves_an_old_route(self, before: State, id: Id) -> Bool {
  previous = @links_of(id).previous
  previous is none
    or previous == before.links_of(id).latest
    or previous == before.links_of(id).previous
}

// Whether rule 3 protects no more of that route than it did.
pub spec fn State.revives_no_standby(self, before: State, id: Id) -> Bool {
  routes.is_old(before.covered_links_of(id), @covered_links_of(id).previous)
}

// Whether every relay was there before, with the same routes, and hasn't been heard from.
pub spec fn State.tells_nobody(self, before: State) -> Bool {
  every id: Int { not @knows(id) or @has_the_same_record(before, id) }
}

// Whether each server's slots are still counted at the same bitrate.
pub spec fn State.keeps_bitrates(self, before: State) -> Bool {
  every id: Int {
    not @knows(id) or @row(id)?.feed.bitrate == before.row(id)?.feed.bitrate
  }
}

pub spec fn State.keeps_name_and_bandwidth(self, before: State, id: Id) -> Bool {
  @row(id) is some(now)
    and before.row(id) is some(was)
    and now.name == was.name
    and now.feed.spare == was.feed.spare
    and now.feed.bitrate == was.feed.bitrate
}

pub spec fn State.has_the_same_record(self, before: State, id: Int) -> Bool {
  @has_told_the_same(before, id)
    and @row(id) is some(now)
    and before.row(id) is some(was)
    and now.address == was.address
    and now.networks == was.networks
    and now.is_leaving == was.is_leaving
    and now.is_source == was.is_source
    and now.listeners == was.listeners
    and now.feed.spare == was.feed.spare
}

pub spec fn State.has_told_the_same(self, before: State, id: Int) -> Bool {
  @row(id) is some(now)
    and before.row(id) is some(was)
    and now.name == was.name
    and now.links == was.links
    and now.route_number == was.route_number
    and now.is_starting_over == was.is_starting_over
    and now.is_back == was.is_back
    and (now.is_gone or not was.is_gone)
    and now.heard_at == was.heard_at
}

// This is what `State.rules` asks of a change, given that it leaves the plan valid.
pub spec fn State.may_follow(self, before: State) -> Bool {
  @has_one_mover(before) and @serves_those_told(before) and @has_the_same_hosts(before)
}

pub spec fn State.has_one_mover(self, before: State) -> Bool {
  any mover: Int {
    routes.only_moves(before.all_links(), @all_links(), mover)
      and routes.only_moves(before.covered_links(), @covered_links(), mover)
  }
}

pub spec fn State.serves_those_told(self, before: State) -> Bool {
  every id: Id { @has_told_the_same(before, id) or @is_served(id) }
}

pub spec fn State.has_the_same_hosts(self, before: State) -> Bool {
  every id: Int, host: Id {
    if @links_of(id).names(host) { @row(host)?.name == before.row(host)?.name }
  }
}

pub spec fn State.adds_no_link(self, before: State) -> Bool {
  routes.only_moves(before.all_links(), @all_links(), routes.nobody)
    and routes.only_moves(before.covered_links(), @covered_links(), routes.nobody)
}

pub proof fn adding_no_link_is_safe(before: State, after: State) {
  claim if before.is_safe() and after.adds_no_link(before) { after.is_safe() }

  if after.adds_no_link(before) {
    routes.dropping_is_safe(
      before.all_links(),
      before.covered_links(),
      after.all_links(),
      after.covered_links(),
    )
  }
}

pub proof fn telling_nobody_is_allowed(before: State, after: State) {
  require after.tells_nobody(before)
  claim if before.is_valid() and after.is_sound() { after.is_valid() and after.may_follow(before) }

  adding_no_link_is_safe(before, after)
}

// A call first tidies the plan, and then acts for one relay, which may be a newcomer.
pub proof fn telling_one_is_allowed(before: State, tidied: State, after: State, id: Id) {
  require tidied.tells_nobody(before), after.leaves_others(tidied, id)
  require tidied.row(id) is not some(was) or after.row(id)?.name == was.name
  require after.has_told_the_same(tidied, id)
    or (after.is_served(id) and after.leaves_an_old_route(tidied, id))
  claim if tidied.is_sound() and after.is_valid() and after.revives_no_standby(tidied, id) {
    after.may_follow(before)
  }

  prove every other: Int {
    other == id or not after.knows(other) or after.has_told_the_same(before, other)
  }

  prove routes.only_moves(before.all_links(), after.all_links(), id)
  prove if after.revives_no_standby(tidied, id) {
    routes.only_moves(before.covered_links(), after.covered_links(), id)
  }

  routes.link_is_a_path(after.all_links(), id, id)
  prove if tidied.is_sound() and after.is_valid() { after.has_the_same_hosts(before) }
}
