// Why `may_take` is just what a new route needs, for paths of any length.
part of routes

// ## Paths

pub proof fn link_is_a_path(plan: [Links], id: Int, host: Int) {
  claim if is_linked(plan, id, host) { is_beneath(plan, id, host) }

  path_is_beneath(plan, host, id, Hops { count: 1 })
}

proof fn path_is_beneath(plan: [Links], top: Int, id: Int, hops: Hops) {
  claim if passes(plan, top, id, hops.count) { is_beneath(plan, id, top) }
}

proof fn more_hops_pass(plan: [Links], top: Int, id: Int, hops: Int, more: Int) {
  require hops <= more
  claim if passes(plan, top, id, hops) { passes(plan, top, id, more) }
  decreases hops

  if hops > 0 {
    prove every next in 0..max_relays {
      if passes(plan, top, next, hops - 1) { passes(plan, top, next, more - 1) }
    } by {
      more_hops_pass(plan, top, next, hops - 1, more - 1)
    }
  }
}

proof fn hops_add_up(plan: [Links], id: Int, middle: Int, top: Int, lower: Int, upper: Int) {
  require passes(plan, top, middle, upper)
  claim if passes(plan, middle, id, lower) { passes(plan, top, id, lower + upper) }
  decreases lower

  if lower > 0 {
    more_hops_pass(plan, top, middle, upper, lower - 1 + upper)
    prove every next in 0..max_relays {
      if passes(plan, middle, next, lower - 1) { passes(plan, top, next, lower - 1 + upper) }
    } by {
      hops_add_up(plan, next, middle, top, lower - 1, upper)
    }
  }
}

proof fn paths_join(plan: [Links]) {
  claim every id: Int, middle: Int, top: Int {
    if is_beneath(plan, id, middle) and is_beneath(plan, middle, top) { is_beneath(plan, id, top) }
  }

  prove every id: Int, middle: Int, top: Int, lower: Hops, upper: Hops {
    if passes(plan, middle, id, lower.count) and passes(plan, top, middle, upper.count) {
      is_beneath(plan, id, top)
    }
  } by {
    hops_add_up(plan, id, middle, top, lower.count, upper.count)
  }
}

// ## Marks

spec fn is_marked(marks: [Bool], id: Int) -> Bool { 0 <= id < marks.size and marks[id] }

// Whatever is linked to a marked relay is marked too.
spec fn is_closed(plan: [Links], marks: [Bool]) -> Bool {
  marks.size == plan.size and every id in 0..plan.size {
    every upstream in 0..marks.size {
      if is_linked(plan, id, upstream) and marks[upstream] { marks[id] }
    }
  }
}

spec fn is_reached(plan: [Links], seeds: [Bool], id: Int) -> Bool {
  any top in 0..seeds.size { seeds[top] and is_in_branch(plan, id, top) }
}

// The seeds are all marked, and nothing is that isn't in the branch of one.
spec fn is_between(plan: [Links], seeds: [Bool], marks: [Bool]) -> Bool {
  marks.size == seeds.size and every id in 0..marks.size {
    if marks[id] { is_reached(plan, seeds, id) } else { not seeds[id] }
  }
}

// Whether one of these routes has this parent, and a standby that's marked.
spec fn is_backed_by(links: Links, marks: [Bool], parent: Int) -> Bool {
  is_route_backed_by(links.latest, marks, parent)
    or is_route_backed_by(links.previous, marks, parent)
}

spec fn is_route_backed_by(route: Route?, marks: [Bool], parent: Int) -> Bool {
  route is some(it)
    and it.parent == parent
    and it.standby is some(standby)
    and is_marked(marks, standby)
}

proof fn marks_flow_by_hops(plan: [Links], marks: [Bool], top: Int, id: Int, hops: Int) {
  require is_closed(plan, marks), is_marked(marks, top)
  claim if passes(plan, top, id, hops) { is_marked(marks, id) }
  decreases hops

  if hops > 0 {
    prove every next in 0..max_relays {
      if passes(plan, top, next, hops - 1) { is_marked(marks, next) }
    } by {
      marks_flow_by_hops(plan, marks, top, next, hops - 1)
    }
  }
}

proof fn marks_flow_down(plan: [Links], marks: [Bool], top: Int, id: Int) {
  require is_closed(plan, marks), is_marked(marks, top)
  claim if is_beneath(plan, id, top) { is_marked(marks, id) }

  prove every hops: Hops {
    if passes(plan, top, id, hops.count) { is_marked(marks, id) }
  } by {
    marks_flow_by_hops(plan, marks, top, id, hops.count)
  }
}

proof fn users_are_reached(plan: [Links], seeds: [Bool], host: Int, user: Int) {
  require is_reached(plan, seeds, host), is_linked(plan, user, host), seeds.size <= 1 << 56
  claim is_reached(plan, seeds, user)

  link_is_a_path(plan, user, host)
  paths_join(plan)
}

proof fn tops_reach_the_barred(
  plan: [Links],
  covered: [Links],
  id: Int,
  below: [Bool],
  tops: [Bool],
  host: Int,
) {
  require is_whole(plan),
    0 <= id < plan.size <= 1 << 56,
    below.size == plan.size,
    tops.size == plan.size
  require is_whole(covered), covered.size == plan.size, 0 <= host < plan.size
  require every other in 0..plan.size { below[other] == is_in_branch(plan, other, id) }
  require every top in 0..plan.size {
    tops[top]
      == (below[top] or any other in 0..plan.size { is_backed_by(covered[other], below, top) })
  }

  claim is_reached(plan, tops, host) == is_barred(plan, covered, id, host)

  prove if is_reached(plan, tops, host) { is_barred(plan, covered, id, host) } by {
    paths_join(plan)
  }
}

// ## Dropping routes

proof fn dropping_adds_no_hop(before: [Links], after: [Links], top: Int, id: Int, hops: Int) {
  require only_moves(before, after, nobody)
  claim if passes(after, top, id, hops) { passes(before, top, id, hops) }
  decreases hops

  if hops > 0 {
    prove every next in 0..max_relays {
      if passes(after, top, next, hops - 1) { passes(before, top, next, hops - 1) }
    } by {
      dropping_adds_no_hop(before, after, top, next, hops - 1)
    }
  }
}

proof fn dropping_adds_no_path(before: [Links], after: [Links]) {
  require only_moves(before, after, nobody)
  claim every id: Int, top: Int {
    if is_beneath(after, id, top) { is_beneath(before, id, top) }
  }

  prove every top: Int, id: Int, hops: Hops {
    if passes(after, top, id, hops.count) { is_beneath(before, id, top) }
  } by {
    dropping_adds_no_hop(before, after, top, id, hops.count)
  }
}

pub proof fn dropping_is_safe(
  before: [Links],
  was_covered: [Links],
  after: [Links],
  covered: [Links],
) {
  require only_moves(before, after, nobody), after.size <= 1 << 56
  require only_moves(was_covered, covered, nobody), covered.size <= 1 << 56
  claim if is_safe(before, was_covered) { is_safe(after, covered) }

  dropping_adds_no_path(before, after)
}

pub proof fn exempting_bars_nobody(plan: [Links], covered: [Links], id: Int) {
  require only_moves(plan, covered, nobody), plan.size == covered.size, plan.size <= 1 << 56
  claim every host: Int {
    if is_barred(plan, covered, id, host) { is_barred(plan, plan, id, host) }
  }
}

// ## Giving a route

// A path that's new goes through the mover's new route.
spec fn goes_by(before: [Links], mover: Int, route: Route, id: Int, top: Int) -> Bool {
  is_in_branch(before, id, mover)
    and (is_in_branch(before, route.parent, top)
      or (route.standby is some(standby) and is_in_branch(before, standby, top)))
}

proof fn new_paths(
  before: [Links],
  after: [Links],
  mover: Int,
  route: Route,
  top: Int,
  id: Int,
  hops: Int,
) {
  require only_moves(before, after, mover),
    0 <= mover < after.size <= 1 << 56,
    after[mover].latest == route
  require -(1 << 63) <= top < 1 << 63, -(1 << 63) <= id < 1 << 63
  claim if passes(after, top, id, hops) {
    is_beneath(before, id, top) or goes_by(before, mover, route, id, top)
  }

  decreases hops

  if hops > 0 {
    prove every next in 0..max_relays {
      if is_linked(after, id, next) and (next == top or passes(after, top, next, hops - 1)) {
        is_beneath(before, id, top) or goes_by(before, mover, route, id, top)
      }
    } by {
      new_paths(before, after, mover, route, top, next, hops - 1)
      link_is_a_path(before, id, next)
      paths_join(before)
    }
  }
}

pub proof fn moving_is_safe(
  before: [Links],
  after: [Links],
  covered: [Links],
  mover: Int,
  route: Route,
) {
  require only_moves(before, after, mover),
    0 <= mover < after.size <= 1 << 56,
    after[mover].latest == route
  claim if is_safe(before, covered) and may_link(before, covered, mover, route) {
    is_safe(after, covered) and (not is_independent(before, route) or is_independent(after, route))
  }

  prove every top: Int, id: Int, hops: Hops {
    if passes(after, top, id, hops.count) {
      is_beneath(before, id, top) or goes_by(before, mover, route, id, top)
    }
  } by {
    new_paths(before, after, mover, route, top, id, hops.count)
  }

  // Taking the rules one at a time makes the proof much quicker.
  if is_safe(before, covered) and may_link(before, covered, mover, route) {
    unfold is_barred(before, covered, mover, route.parent)
    if route.standby is some(standby) { unfold is_barred(before, covered, mover, standby) }
    prove every id in 0..after.size { not is_beneath(after, id, id) } by { paths_join(before) }
    prove if is_independent(before, route) { is_independent(after, route) }
    prove every id in 0..covered.size { is_independent(after, covered[id].latest) }
    prove every id in 0..covered.size { is_independent(after, covered[id].previous) }
  }
}

// A relay may always be sent again to a server that it's linked to.
pub proof fn links_are_not_barred(plan: [Links], covered: [Links], id: Int, host: Int) {
  require plan.size <= 1 << 56
  claim if is_safe(plan, covered) and is_linked(plan, id, host) {
    not is_barred(plan, covered, id, host)
  }

  link_is_a_path(plan, id, host)
  paths_join(plan)
}

proof fn safe_route_may_be_taken(
  kept: [Links],
  after: [Links],
  covered: [Links],
  mover: Int,
  route: Route,
) {
  require only_moves(after, kept, nobody), kept.size == after.size, after.size <= 1 << 56
  require 0 <= mover < after.size, after[mover].latest == route
  claim if is_safe(after, covered) { may_link(kept, covered, mover, route) }

  dropping_adds_no_path(after, kept)
  prove every host in 0..max_relays {
    if is_safe(after, covered) and is_on(route, host) { not is_barred(kept, covered, mover, host) }
  } by {
    links_are_not_barred(after, covered, mover, host)
  }
}
