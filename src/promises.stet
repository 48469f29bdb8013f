// The terms in which `call` says what it promises. Only proofs use these.
part of planner

// ## The reply

// The orders say just what's stored for this relay.
pub spec fn Orders.are_true_of(self, state: State, id: Id) -> Bool {
  state.row(id) is some(relay)
    and @route == relay.route_number
    and @parent == peer_at(state, relay.route()?.parent)
    and @standby == peer_at(state, relay.route()?.standby)
    and @feed.size == relay.feed.relays.size
    and every i in 0..@feed.size { @feed[i] == peer_at(state, relay.feed.relays[i]) }
}

spec fn peer_at(state: State, id: Id?) -> Peer? {
  relay = try state.row(try id)
  Peer { name: relay.name, address: relay.address }
}

// Whether the report confirms the route that the relay is told.
spec fn follows(state: State, id: Id, report: Report) -> Bool {
  state.row(id) is some(relay)
    and report.route == relay.route_number
    and (report.from is none
      or (relay.route() is some(route)
        and (state.row(route.parent)?.name == report.from
          or (route.standby is some(standby) and state.row(standby)?.name == report.from))))
}

// ## Placing one relay

// Returns the relay's parent, if the report says that it's listening to its standby.
spec fn parent_switched_from(state: State, id: Id, report: Report) -> Id? {
  route = try state.links_of(id).latest
  standby = try state.row(try route.standby)
  if report.from == standby.name { route.parent } else { none }
}

// Whether the survey is up to date, and its relay has confirmed its latest route.
spec fn is_current(search: Search, state: State) -> Bool {
  search.survey.matches(state)
    and (not state.is_sound() or search.survey.has_only_present_on_air(state))
    and state.is_placeable(search.id)
    and state.row(search.id)?.is_source == false
    and state.links_of(search.id).previous is none
}

// Whether this parent still has a slot for the relay, and may still be broadcasting.
spec fn can_keep(state: State, id: Id, route: Route) -> Bool {
  state.links_of(id).latest == route
    and state.lists(route.parent, id)
    and state.may_broadcast(route.parent)
}

// Rule 8: being given a route costs a relay none of the slots that it has.
spec fn keeps_its_slots(id: Id, before: State, after: State) -> Bool {
  every host: Int { not before.lists(host, id) or after.lists(host, id) }
}

// Any other relay that loses a slot is a child that gives way, or has an idle standby.
spec fn takes_no_needed_standby(survey: Survey, before: State, after: State) -> Bool {
  every host: Id, id: Id {
    if before.lists(host, id) and not after.lists(host, id) {
      survey.has(id) and (survey.parent(id) == host or survey.is_clear_of_doubt(id))
    }
  }
}

// Whether the route has no standby that's closed to it, and gives no newcomer a leaving parent.
spec fn avoids_leavers(search: Search, route: Route?) -> Bool {
  it = route else return true
  survey = search.survey
  (it.standby is not some(standby)
      or (survey.has(standby) and not search.is_closed_as_standby(standby)))
    and (survey.row(it.parent)?.is_leaving == false
      or it.parent == survey.parent(search.id)
      or survey.may_use_a_leaver(search.id))
}

// The relay has been left with a safe route that has its slots, and nobody else has been moved.
spec fn has_placed(search: Search, before: State, after: State) -> Bool {
  after.only_replans(before, search.id)
    and search.allows(after.links_of(search.id))
    and after.is_served(search.id)
    and keeps_its_slots(search.id, before, after)
    and takes_no_needed_standby(search.survey, before, after)
    and after.has_the_same_doubts(before)
    and (not before.has_no_lapsed_slot(search.id) or after.is_covered(search.id))
    and (not before.is_sound() or (after.is_sound() and after.is_not_orphaned(search.id)))
}
