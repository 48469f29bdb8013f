type Few = Int where 0 <= it < 6

// A slow model of the rules, written from the spec's words.
fn may_receive_through(plan: [Links], id: Id) -> Set<Int> {
  var found = Set<Int>(), todo: List<Id> = [id]
  while todo.pop() is some(next) {
    for held in [plan[next].latest, plan[next].previous] {
      route = held else continue
      if found.add(route.parent) { todo.push(route.parent) }
      if route.standby is some(standby) and found.add(standby) { todo.push(standby) }
    }
  }

  found
}

fn model_is_safe(plan: [Links], gone: [Few]) -> Bool {
  for id, links in plan {
    if may_receive_through(plan, id).has(id) { return false }
    if gone.any(other => other == id) { continue }
    for held in [links.latest, links.previous] {
      route = held else continue
      standby = route.standby else continue
      if standby == route.parent or may_receive_through(plan, standby).has(route.parent) {
        return false
      }
    }
  }

  true
}

fn offered(plan: [Links], id: Id, route: Route) -> List<Links> {
  var after = copy plan
  after[id] = Links { latest: route, previous: plan[id].latest }
  after
}

fn covered(plan: [Links], gone: [Few]) -> List<Links> {
  var kept = copy plan
  for id in gone { kept[id] = plan[id].without_standbys() }
  kept
}

fn may_become(before: [Links], after: [Links], gone: [Few] = []) -> Bool {
  is_safe_change(before, covered(before, gone), after, covered(after, gone))
}

fn allows(plan: [Links], id: Id, route: Route, gone: [Few] = []) -> Bool {
  may_become(plan, offered(plan, id, route), gone)
}

fn under(parent: Id, standby: Id? = none) -> Links { Links { latest: Route { parent, standby } } }

type Step = offer(Few, Few, Few?) | confirm(Few) | detach(Few)

// The proof shows that nothing unsafe is allowed. This also shows that nothing safe is refused.
test "a change is allowed exactly when it leaves the plan safe" (
  steps: List<Step>,
  some_gone: [Few],
) {
  gone = some_gone.first_items(each(0, 1, 3))
  var plan = List.filled(6, Links {})
  for step in steps {
    var after = copy plan
    match step {
      :offer(id, parent, standby) => after = offered(plan, id, Route { parent, standby })
      :confirm(id) => after[id].previous = none
      :detach(id) => after[id] = Links {}
    }

    is_allowed = may_become(plan, after, gone)
    expect is_allowed == model_is_safe(after, gone)
    if is_allowed { plan = after }
  }
}

test "a relay that's moving away still counts as a descendant until it confirms" {
  moving = Links { latest: Route { parent: 0 }, previous: Route { parent: 1 } }
  expect not allows([Links {}, under(0), moving], 1, Route { parent: 2 })
  expect allows([Links {}, under(0), under(0)], 1, Route { parent: 2 })
}

test "two relays can't be each other's standby" {
  plan = [Links {}, under(0), under(0), under(1, standby: 4), under(2)]
  expect not allows(plan, 4, Route { parent: 2, standby: 3 })
}

test "a standby's ancestor can't move beneath the parent that the standby stands in for" {
  plan = [Links {}, under(0), under(0), under(1, standby: 4), under(2), under(0)]
  expect not allows(plan, 2, Route { parent: 1 })
  expect allows(plan, 2, Route { parent: 5 })
}

test "a gone relay's standby is exempt, but is still a path to a present relay's standby" {
  // The standby of 5 is 4, which is beneath 3, whose standby is 2.
  plan = [Links {}, under(0), under(0), under(0), under(3), under(1, standby: 4)]
  with_standby = offered(plan, 3, Route { parent: 0, standby: 2 })
  expect allows(plan, 2, Route { parent: 1 }, gone: [3])
  expect not allows(with_standby, 2, Route { parent: 1 }, gone: [3])
  expect allows(with_standby, 2, Route { parent: 1 }, gone: [3, 5])
}

test "two relays can't be given new routes in one change" {
  expect not may_become([Links {}, Links {}], [under(1), under(0)])
}
