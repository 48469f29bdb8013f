// Why a route that is safe in the survey is safe in the stored plan.
part of planner

proof fn allowed_links_are_safe(search: Search, before: State, after: State) {
  require search.survey.matches(before), after.only_replans(before, search.id)
  require search.allows(after.links_of(search.id))
  claim if before.is_safe()
      and before.has_no_lapsed_slot(search.id)
      and after.is_covered(search.id)
      and after.is_placeable(search.id) {
    after.is_safe()
  }

  spec plan = search.survey.plan
  spec covered = search.survey.covered()
  prove every id in 0..max_relays {
    before.all_links()[id] == if id < plan.size { plan[id] } else { Links {} }
  }

  prove every id in 0..max_relays {
    before.covered_links()[id] == if id < plan.size { covered[id] } else { Links {} }
  }

  prove every id in 0..max_relays {
    id == search.id or after.all_links()[id] == before.all_links()[id]
  }

  prove every id in 0..max_relays {
    id == search.id or after.covered_links()[id] == before.covered_links()[id]
  }

  routes.dropping_is_safe(before.all_links(), plan)
  routes.dropping_is_safe(before.covered_links(), covered)
  if after.is_covered(search.id) and after.is_placeable(search.id) {
    if after.links_of(search.id) != plan[search.id]
        and after.links_of(search.id).latest is some(route) {
      routes.moving_adds_no_loop(plan, after.all_links(), search.id, route)
      routes.moving_is_safe(covered, after.covered_links(), search.id, route)
    } else {
      routes.dropping_is_safe(plan, after.all_links())
      routes.dropping_is_safe(covered, after.covered_links())
    }
  }
}
