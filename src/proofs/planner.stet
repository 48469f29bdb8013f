// Why what the planner sees in a survey is true of the stored plan.
part of planner

proof fn allowed_links_are_safe(search: Search, before: State, after: State) {
  require search.survey.matches(before), after.only_replans(before, search.id)
  require search.allows(after.links_of(search.id))
  claim if before.is_safe() { after.is_safe() }

  spec plan = search.survey.plan
  spec covered = search.survey.covered()
  prove every id in 0..max_relays {
    before.all_links()[id] == if id < plan.size { plan[id] } else { Links {} }
  }

  prove every id in 0..max_relays {
    before.covered_links()[id] == if id < plan.size { covered[id] } else { Links {} }
  }

  prove every id in 0..max_relays {
    id == search.id or after.all_links()[id] == before.all_links()[id]
  }

  prove every id in 0..max_relays {
    id == search.id or after.covered_links()[id] == before.covered_links()[id]
  }

  routes.dropping_is_safe(before.all_links(), before.covered_links(), plan, covered)
  if after.links_of(search.id) != plan[search.id]
      and after.links_of(search.id).latest is some(route) {
    routes.moving_is_safe(plan, after.all_links(), covered, search.id, route)
    prove routes.only_moves(covered, after.covered_links(), search.id)
  } else {
    routes.dropping_is_safe(plan, covered, after.all_links(), after.covered_links())
  }
}

proof fn idle_standbys_have_no_doubt_above(trees: Survey, state: State) {
  require trees.has_the_paths_of(state)
  claim every id: Id, hops: Int {
    if state.is_sound() and trees.is_clear_of_doubt(id) and state.above(id, hops) is some(server) {
      trees.row(server)?.is_doubted == false
    }
  } by {
    survey.doubts_reach_down(trees, state, id, hops)
  }
}
