// These tests break each rule in `State.rules` on purpose, which the planner never does.

// Returns whether the rules allow this edit, starting from a chain in which 0 feeds 1, and 1
// feeds 2.
fn is_allowed(make_edit: fn(edit State)) -> Bool {
  var before = State()
  for name in ["a", "b", "c", "d"] { enlist(edit before, name) }
  send(edit before, 1, Route { parent: 0 })
  send(edit before, 2, Route { parent: 1 })

  var after = copy before, tx = saved_state.fake_tx("", Moment.epoch())
  make_edit(edit after)
  saved_state.run_rules(before, after, edit tx)
  tx.broken_rule is none
}

fn enlist(edit state: State, name: Name) {
  _ = state.add(Relay {
    name,
    address: "a:1",
    is_source: false,
    listeners: 0,
    feed: Feed(500, 100, []),
    route_number: 0,
    up_since: 0s,
    heard_at: 0s,
  })
}

fn send(edit state: State, id: Id, route: Route) {
  for host in route.hosts() { state.update(host, relay => relay.feed.add(id)) }
  state.offer(id, route)
}

test "a relay can't be put beneath its own descendant" {
  expect is_allowed(state => send(edit state, 1, Route { parent: 3 }))
  expect not is_allowed(state => send(edit state, 1, Route { parent: 2 }))
}

test "a standby can't be beneath the parent" {
  expect is_allowed(state => send(edit state, 3, Route { parent: 2, standby: 0 }))
  expect not is_allowed(state => send(edit state, 3, Route { parent: 0, standby: 2 }))
}

test "a gone relay's standby counts for rule 1, and rule 3 protects it only if it comes back with it" {
  var before = State()
  for name in ["a", "b", "c", "d"] { enlist(edit before, name) }
  before.update(2, relay => {
    relay.links = Links { latest: Route { parent: 1, standby: 3 } }
    relay.is_gone = true
  })

  var looped = copy before, crossed = copy before
  send(edit looped, 3, Route { parent: 2 })
  send(edit crossed, 3, Route { parent: 1 })
  expect not looped.changes_routes_safely(before) and crossed.changes_routes_safely(before)

  var revived = copy crossed
  revived.update(2, relay => { relay.is_gone = false })
  expect not revived.changes_routes_safely(crossed)
}

test "a gone relay's standby can't lead from a present relay's standby to its parent" {
  var before = State()
  for name in ["a", "b", "c", "d", "e"] { enlist(edit before, name) }
  send(edit before, 4, Route { parent: 0, standby: 2 })
  before.update(2, relay => {
    relay.links = Links { latest: Route { parent: 1, standby: 3 } }
    relay.is_gone = true
  })

  var crossed = copy before
  send(edit crossed, 3, Route { parent: 0 })
  expect not crossed.changes_routes_safely(before)
}

test "a relay can't be sent to a parent or a standby that has no slot for it" {
  expect not is_allowed(state => state.offer(3, Route { parent: 0 }))
  expect not is_allowed(state => state.offer(2, Route { parent: 1, standby: 0 }))
}

test "a route that has lost its slot can't be confirmed, or given out again" {
  expect is_allowed(state => state.update(1, relay => relay.feed.remove(2)))
  is_confirmed = each(true, false)
  expect not is_allowed(state => {
    state.update(1, relay => relay.feed.remove(2))
    if is_confirmed {
      state.update(2, relay => { relay.heard_at = 5s })
    } else {
      state.offer(2, Route { parent: 1 })
    }
  })
}

test "a relay can't be forgotten while it has a child" {
  expect is_allowed(state => state.forget(2))
  expect not is_allowed(state => state.forget(1))
}

test "a relay that has a child can't be forgotten by giving its id to a newcomer" {
  id = each(1, 2)
  is_replaced = is_allowed(state => {
    state.forget(id)
    enlist(edit state, "e")
  })

  expect is_replaced == (id == 2)
}
