// The routes that relays may be following, and which changes to them are safe.
//
// The planner can't see when a relay acts on a route, or when it switches to its standby. So the
// rules here count every link that a relay may be using as if it were in use. A `plan` has each
// relay's links at the index of its id.
part proofs/routes

// This counts sources too.
pub const max_relays = 2_000

// An id is used again once its relay has been forgotten, so ids can index a list.
pub type Id = Int where 0 <= it < max_relays

pub data Route { parent: Id, standby: Id? = none }

// A relay may still be following its previous route until it confirms the latest one.
pub data Links { latest: Route? = none, previous: Route? = none }

pub fn Route.hosts(self) -> List<Id> {
  if @standby is some(standby) { [@parent, standby] } else { [@parent] }
}

// The servers that the relay may be connected to. One may be listed twice.
pub fn Links.hosts(self) -> List<Id> {
  [@latest, @previous].flat_map(held => if held is some(route) { route.hosts() } else { [] })
}

// ## What's safe

pub spec fn is_on(route: Route?, id: Int) -> Bool {
  route is some(it) and (it.parent == id or (it.standby is some(standby) and standby == id))
}

// Whether relay `id` may be receiving the broadcast directly from `upstream`.
pub spec fn is_linked(plan: [Links], id: Int, upstream: Int) -> Bool {
  0 <= id < plan.size and (is_on(plan[id].latest, upstream) or is_on(plan[id].previous, upstream))
}

// Whether the broadcast may pass through `top` on its way to `id`, in at most this many hops.
pub spec fn passes(plan: [Links], top: Int, id: Int, hops: Int) -> Bool {
  decreases hops

  if hops <= 0 { return false }
  any next in 0..max_relays {
    is_linked(plan, id, next) and (next == top or passes(plan, top, next, hops - 1))
  }
}

pub spec fn is_beneath(plan: [Links], id: Int, top: Int) -> Bool {
  any hops: Int { passes(plan, top, id, hops) }
}

pub spec fn is_independent(plan: [Links], route: Route?) -> Bool {
  if route is some(it) and it.standby is some(standby) {
    standby != it.parent and not is_beneath(plan, standby, it.parent)
  } else {
    true
  }
}

// No relay is beneath itself, and no relay's standby is its parent or is beneath its parent.
pub spec fn is_safe(plan: [Links]) -> Bool {
  every id in 0..plan.size {
    not is_beneath(plan, id, id)
      and is_independent(plan, plan[id].latest)
      and is_independent(plan, plan[id].previous)
  }
}

// A new planner has given out no routes.
pub proof fn starts_safe(plan: [Links]) {
  require every links in plan { links.latest is none and links.previous is none }
  claim is_safe(plan)
}

// ## Checking a change

// Whether a plan may change from `before` to `after`. Any routes may be dropped, and one relay may
// be given a new one.
pub fn is_safe_change(before: [Links], after: [Links]) -> Bool {
  require before.size == after.size
  claim if result and is_safe(before) { is_safe(after) }

  var mover: Int? = none
  for id, links in after {
    if not is_old(before[id], links.previous) { return false }
    if not is_old(before[id], links.latest) {
      if mover is not none { return false }
      mover = id
    }
  }

  id = mover else {
    proof dropping_is_safe(before, after)
    return true
  }

  // The routes that this change drops don't stand in the way of the new one.
  var kept = copy after
  kept[id].latest = none
  proof dropping_is_safe(before, kept)

  route = after[id].latest else panic("dropping a route doesn't make a mover")
  below = marks_beneath(kept, id)
  barred = marks_barred(kept, below)
  if barred[route.parent] { return false }
  below_parent = marks_beneath(kept, route.parent)
  if route.standby is some(standby) and (barred[standby] or below_parent[standby]) { return false }

  proof moving_is_safe(kept, after, id, route, below, barred, below_parent)
  true
}

fn is_old(links: Links, route: Route?) -> Bool {
  route is none or route == links.latest or route == links.previous
}

// Marks the relays that `id` can't take as a parent or as a standby.
pub fn barred_for(plan: [Links], id: Id) -> List<Bool> {
  marks_barred(plan, marks_beneath(plan, id))
}

// Marks `top`, and each relay that may be beneath it.
pub fn marks_beneath(plan: [Links], top: Int) -> List<Bool> {
  claim is_closed(plan, result) and is_marked(result, top)

  var marks = List.filled(plan.size, false)
  marks[top] = true
  spread(plan, marks)
}

// When a relay moves, it takes everything `below` it along. So it can't go beneath one of those,
// or beneath the parent of anyone who has one of those as a standby.
fn marks_barred(plan: [Links], below: [Bool]) -> List<Bool> {
  require below.size == plan.size
  claim is_closed(plan, result) and bars(plan, below, result)

  var marks = copy below
  for links in plan {
    invariant every i in 0..plan.size {
      if below[i] { marks[i] }
    }

    if links.latest is some(route) and route.standby is some(standby) and below[standby] {
      marks[route.parent] = true
    }

    if links.previous is some(route) and route.standby is some(standby) and below[standby] {
      marks[route.parent] = true
    }
  }

  spread(plan, marks)
}

// Adds every relay that may be beneath a marked one.
fn spread(plan: [Links], seeds: [Bool]) -> List<Bool> {
  require seeds.size == plan.size
  claim is_closed(plan, result)
  claim every id in 0..seeds.size {
    if seeds[id] { result[id] }
  }

  users = users_of_each(plan)
  var marks = copy seeds, todo = List<Int>()
  for id, is_seed in seeds {
    invariant every done in 0..id {
      if seeds[done] { todo.has(done) }
    }

    if is_seed { todo.push(id) }
  }

  while todo.pop() is some(host) {
    // A marked server's users are all marked once it has come off the list.
    invariant every up in 0..marks.size {
      if marks[up] and not todo.has(up) {
        every id in users[up] { is_marked(marks, id) }
      }
    }

    for at, user in users[host] {
      invariant every done in 0..at { is_marked(marks, users[host][done]) }
      invariant every up in 0..marks.size {
        if marks[up] and up != host and not todo.has(up) {
          every id in users[up] { is_marked(marks, id) }
        }
      }

      if not marks[user] {
        marks[user] = true
        todo.push(user)
      }
    }
  }

  marks
}

// For each server, lists the relays that may be connected to it.
fn users_of_each(plan: [Links]) -> List<List<Int>> {
  claim result.size == plan.size
  claim every id in 0..plan.size {
    every host in 0..plan.size {
      if is_linked(plan, id, host) { result[host].has(id) }
    }
  }

  var users = List.filled(plan.size, List<Int>())
  for id, links in plan {
    add_user(edit users, id, links.latest)
    add_user(edit users, id, links.previous)
  }

  users
}

fn add_user(edit users: List<List<Int>>, id: Int, route: Route?) {
  claim users.size == old users.size
  claim every host in 0..users.size {
    (not is_on(route, host) or users[host].has(id))
      and every other in (old users)[host] { users[host].has(other) }
  }

  it = route else return
  users[it.parent].push(id)
  if it.standby is some(standby) { users[standby].push(id) }
}
