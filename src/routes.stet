// The routes that relays may be following, and which changes to them are safe.
//
// The planner can't see when a relay acts on a route, or when it switches to its standby. So the
// rules here count every link that a relay may be using as if it were in use. A `plan` has each
// relay's links at the index of its id.
//
// Every link counts as a path. But rule 3 only protects the `covered` routes, which are the plan's
// without the standbys of relays that are gone.
part proofs/routes

// This counts sources too.
pub const max_relays = 2_000

// An id is used again once its relay has been forgotten, so ids can index a list.
pub type Id = Int where 0 <= it < max_relays

pub data Route { parent: Id, standby: Id? = none }

// A relay may still be following its previous route until it confirms the latest one.
pub data Links { latest: Route? = none, previous: Route? = none }

pub fn Route.hosts(self) -> List<Id> {
  claim every host: Id { result.has(host) == is_on(self, host) }

  if @standby is some(standby) { [@parent, standby] } else { [@parent] }
}

// The servers that the relay may be connected to. One may be listed twice.
pub fn Links.hosts(self) -> List<Id> {
  claim every host: Id { result.has(host) == @names(host) }

  [@latest, @previous].flat_map(held => if held is some(route) { route.hosts() } else { [] })
}

pub fn Links.without_standbys(self) -> Links {
  Links { latest: without_standby(@latest), previous: without_standby(@previous) }
}

fn without_standby(route: Route?) -> Route? { Route { parent: (try route).parent } }

pub fn Links.stays_below(self, limit: Int) -> Bool {
  is_below(@latest, limit) and is_below(@previous, limit)
}

fn is_below(route: Route?, limit: Int) -> Bool {
  it = route else return true
  it.parent < limit and (it.standby is not some(standby) or standby < limit)
}

// ## What's safe

pub spec fn is_on(route: Route?, id: Int) -> Bool {
  route is some(it) and (it.parent == id or (it.standby is some(standby) and standby == id))
}

pub spec fn Links.names(self, host: Int) -> Bool { is_on(@latest, host) or is_on(@previous, host) }

// Whether relay `id` may be receiving the broadcast directly from `upstream`.
pub spec fn is_linked(plan: [Links], id: Int, upstream: Int) -> Bool {
  0 <= id < plan.size and plan[id].names(upstream)
}

// Whether the broadcast may pass through `top` on its way to `id`, in at most this many hops.
pub spec fn passes(plan: [Links], top: Int, id: Int, hops: Int) -> Bool {
  decreases hops

  if hops <= 0 { return false }
  any next in 0..max_relays {
    is_linked(plan, id, next) and (next == top or passes(plan, top, next, hops - 1))
  }
}

// Unlike a plain Int, this has no limit, so any two paths can be joined.
spec data Hops { count: Int }

pub spec fn is_beneath(plan: [Links], id: Int, top: Int) -> Bool {
  opaque
  any hops: Hops { passes(plan, top, id, hops.count) }
}

pub spec fn is_in_branch(plan: [Links], id: Int, top: Int) -> Bool {
  id == top or is_beneath(plan, id, top)
}

pub spec fn is_independent(plan: [Links], route: Route?) -> Bool {
  if route is some(it) and it.standby is some(standby) {
    not is_in_branch(plan, standby, it.parent)
  } else {
    true
  }
}

// No relay is beneath itself, and no covered standby is its relay's parent or is beneath that
// parent.
pub spec fn is_safe(plan: [Links], covered: [Links]) -> Bool {
  (every id in 0..plan.size { not is_beneath(plan, id, id) }) and every id in 0..covered.size {
    is_independent(plan, covered[id].latest) and is_independent(plan, covered[id].previous)
  }
}

// A new planner has given out no routes.
pub proof fn starts_safe(plan: [Links], covered: [Links]) {
  require every links in plan { links.latest is none and links.previous is none }
  require every links in covered { links.latest is none and links.previous is none }
  claim is_safe(plan, covered)
}

// When a relay moves, it takes its branch along. So it can't go into that branch, or into the
// branch of anyone's parent if that one's covered standby is in its own.
pub spec fn is_barred(plan: [Links], covered: [Links], id: Int, host: Int) -> Bool {
  opaque
  is_in_branch(plan, host, id) or any other in 0..covered.size {
    bars(plan, covered[other].latest, id, host) or bars(plan, covered[other].previous, id, host)
  }
}

spec fn bars(plan: [Links], route: Route?, id: Int, host: Int) -> Bool {
  route is some(it)
    and it.standby is some(standby)
    and is_in_branch(plan, standby, id)
    and is_in_branch(plan, host, it.parent)
}

// Whether none of the route's servers is barred to this relay.
pub spec fn may_link(plan: [Links], covered: [Links], id: Int, route: Route) -> Bool {
  not is_barred(plan, covered, id, route.parent)
    and (route.standby is not some(standby) or not is_barred(plan, covered, id, standby))
}

// Whether a safe plan stays safe if this relay is given this route.
pub spec fn may_take(plan: [Links], covered: [Links], id: Int, route: Route) -> Bool {
  may_link(plan, covered, id, route) and is_independent(plan, route)
}

// Whether the plan has an entry for every server that its routes name.
pub spec fn is_whole(plan: [Links]) -> Bool {
  every links in plan { links.stays_below(plan.size) }
}

// Each route in `after` was there before, except for the latest one of `mover`.
pub spec fn only_moves(before: [Links], after: [Links], mover: Int) -> Bool {
  every id in 0..after.size {
    was = if id < before.size { before[id] } else { Links {} }
    is_old(was, after[id].previous) and (id == mover or is_old(was, after[id].latest))
  }
}

// This is the mover in a change that only drops routes.
pub const nobody = -1

// ## Checking a change

// Whether a plan may change from `before` to `after`. Any routes may be dropped, and one relay may
// be given a new one.
pub fn is_safe_change(
  before: [Links],
  was_covered: [Links],
  after: [Links],
  covered: [Links],
) -> Bool {
  require before.size == after.size, was_covered.size == after.size, covered.size == after.size
  claim never panics
  claim if result and is_safe(before, was_covered) { is_safe(after, covered) }

  // It refuses no such change that leaves the plan safe.
  claim every id: Int {
    if only_moves(before, after, id)
        and only_moves(was_covered, covered, id)
        and is_whole(after)
        and is_whole(covered)
        and is_safe(after, covered) {
      result
    }
  }

  id = mover_in(before, after) else return false

  // The routes that this change drops don't stand in the way of the new one.
  var kept = copy after
  if id != nobody { kept[id].latest = none }
  proof dropping_is_safe(before, was_covered, kept, was_covered)
  proof dropping_is_safe(after, covered, kept, covered)
  if not covers_safely(kept, was_covered, covered) { return false }
  if id == nobody { return true }

  route = after[id].latest else panic("dropping a route doesn't make a mover")
  proof moving_is_safe(kept, after, covered, id, route)
  proof safe_route_may_be_taken(kept, after, covered, id, route)
  proof links_are_not_barred(kept, covered, id, route.parent)
  proof if route.standby is some(standby) { links_are_not_barred(kept, covered, id, standby) }

  // A link that the relay has already adds no path. It's only barred in data from an older build,
  // and refusing it there would fail that relay's calls.
  barred = barred_for(kept, covered, id)
  held = kept[id].hosts()
  route.hosts().all(host => not barred[host] or held.has(host))
}

// Whether at most one route is newly covered, and that one keeps rule 3.
fn covers_safely(plan: [Links], was_covered: [Links], covered: [Links]) -> Bool {
  proved require is_whole(plan) and was_covered.size == plan.size and covered.size == plan.size
  claim never panics
  claim if result { is_whole(covered) }
  claim if result and is_safe(plan, was_covered) { is_safe(plan, covered) }
  claim every id: Int {
    if only_moves(was_covered, covered, id) and is_whole(covered) and is_safe(plan, covered) {
      result
    }
  }

  id = mover_in(was_covered, covered) else return false
  if id == nobody { return true }
  route = covered[id].latest else panic("dropping a route doesn't make a mover")
  standby = route.standby else return true
  not marks_beneath(plan, route.parent)[standby]
}

// Returns the relay that's given a new route, or `nobody`. Returns none if there's more than one,
// or the plan isn't whole.
fn mover_in(before: [Links], after: [Links]) -> Int? {
  proved require before.size == after.size
  claim never panics
  claim if result is some(id) {
    only_moves(before, after, id)
      and is_whole(after)
      and (id == nobody or (0 <= id < after.size and after[id].latest is not none))
  }

  claim every id: Int {
    if only_moves(before, after, id) and is_whole(after) { result is not none }
  }

  var mover = nobody
  for id, links in after {
    invariant mover == nobody
      or (0 <= mover < id and not is_old(before[mover], after[mover].latest))

    if not is_old(before[id], links.previous) or not links.stays_below(after.size) { return none }
    if not is_old(before[id], links.latest) {
      if mover != nobody { return none }
      mover = id
    }
  }

  mover
}

// A route is old if it's one of these, with or without its standby.
pub fn is_old(links: Links, route: Route?) -> Bool {
  it = route else return true
  is_part_of(it, links.latest) or is_part_of(it, links.previous)
}

fn is_part_of(route: Route, whole: Route?) -> Bool {
  route == whole or (route.standby is none and route.parent == whole?.parent)
}

// Marks the relays that `id` can't take as a parent or as a standby.
pub fn barred_for(plan: [Links], covered: [Links], id: Int) -> List<Bool> {
  proved require is_whole(plan) and 0 <= id < plan.size
  proved require is_whole(covered) and covered.size == plan.size
  claim result.size == plan.size
  claim every host in 0..plan.size { result[host] == is_barred(plan, covered, id, host) }

  below = marks_beneath(plan, id)
  var tops = copy below
  for at, links in covered {
    invariant every top in 0..plan.size {
      tops[top] == (below[top] or any other in 0..at { is_backed_by(covered[other], below, top) })
    }

    if links.latest is some(route) and route.standby is some(standby) and below[standby] {
      tops[route.parent] = true
    }

    if links.previous is some(route) and route.standby is some(standby) and below[standby] {
      tops[route.parent] = true
    }
  }

  prove every host in 0..plan.size {
    is_reached(plan, tops, host) == is_barred(plan, covered, id, host)
  } by {
    tops_reach_the_barred(plan, covered, id, below, tops, host)
  }

  spread(plan, tops)
}

// Marks `top`, and each relay that may be beneath it.
pub fn marks_beneath(plan: [Links], top: Int) -> List<Bool> {
  proved require is_whole(plan) and 0 <= top < plan.size
  claim result.size == plan.size
  claim every id in 0..plan.size { result[id] == is_in_branch(plan, id, top) }

  var marks = List.filled(plan.size, false)
  marks[top] = true
  spread(plan, marks)
}

// Adds every relay that may be beneath a marked one.
fn spread(plan: [Links], seeds: [Bool]) -> List<Bool> {
  require seeds.size == plan.size
  proved require is_whole(plan)
  claim result.size == plan.size
  claim every id in 0..plan.size { result[id] == is_reached(plan, seeds, id) }

  users = users_of_each(plan)
  var marks = copy seeds, todo = List<Int>()
  for id, is_seed in seeds {
    invariant every done in 0..id {
      if seeds[done] { todo.has(done) }
    }

    if is_seed { todo.push(id) }
  }

  while todo.pop() is some(host) {
    // A marked server's users are all marked once it has come off the list.
    invariant every up in 0..marks.size {
      if marks[up] and not todo.has(up) {
        every id in users[up] { is_marked(marks, id) }
      }
    }

    invariant every next in todo { is_marked(marks, next) }
    invariant is_between(plan, seeds, marks)

    for at, user in users[host] {
      invariant every done in 0..at { is_marked(marks, users[host][done]) }
      invariant every up in 0..marks.size {
        if marks[up] and up != host and not todo.has(up) {
          every id in users[up] { is_marked(marks, id) }
        }
      }

      if not marks[user] {
        proof users_are_reached(plan, seeds, host, user)
        marks[user] = true
        todo.push(user)
      }
    }
  }

  prove is_closed(plan, marks)
  prove every top: Int, id: Int {
    if is_marked(seeds, top) and is_beneath(plan, id, top) { is_marked(marks, id) }
  } by {
    marks_flow_down(plan, marks, top, id)
  }

  marks
}

// For each server, lists the relays that may be connected to it.
fn users_of_each(plan: [Links]) -> List<List<Int>> {
  proved require is_whole(plan)
  claim result.size == plan.size
  claim every host in 0..plan.size {
    every id: Int { result[host].has(id) == is_linked(plan, id, host) }
  }

  var users = List.filled(plan.size, List<Int>())
  for id, links in plan {
    add_user(edit users, id, links.latest)
    add_user(edit users, id, links.previous)
  }

  users
}

fn add_user(edit users: List<List<Int>>, id: Int, route: Route?) {
  proved require is_below(route, users.size)
  claim users.size == old users.size
  claim every host in 0..users.size {
    every user: Int {
      users[host].has(user) == ((old users)[host].has(user) or (user == id and is_on(route, host)))
    }
  }

  it = route else return
  users[it.parent].push(id)
  if it.standby is some(standby) { users[standby].push(id) }
}
