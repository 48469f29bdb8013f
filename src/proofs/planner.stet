// Why a route that is safe in the survey is safe in the stored plan.
part of planner

proof fn allowed_links_are_safe(search: Search, before: State, after: State) {
  require search.survey.matches(before), after.leaves_others(before, search.id)
  require search.allows(after.links_of(search.id))
  claim if routes.is_safe(before.all_links()) { routes.is_safe(after.all_links()) }

  spec plan = search.survey.plan
  prove every id in 0..max_relays {
    before.all_links()[id] == if id < plan.size { plan[id] } else { Links {} }
  }

  prove every id in 0..max_relays {
    id == search.id or after.all_links()[id] == before.all_links()[id]
  }

  routes.dropping_is_safe(before.all_links(), plan)
  if after.links_of(search.id) != plan[search.id]
      and after.links_of(search.id).latest is some(route) {
    routes.moving_is_safe(plan, after.all_links(), search.id, route)
  } else {
    routes.dropping_is_safe(plan, after.all_links())
  }
}
