// Why the checks in `is_safe_change` are enough, for paths of any length.
part of routes

pub spec fn is_marked(marks: [Bool], id: Int) -> Bool { 0 <= id < marks.size and marks[id] }

// Whatever is linked to a marked relay is marked too.
pub spec fn is_closed(plan: [Links], marks: [Bool]) -> Bool {
  marks.size == plan.size and every id in 0..plan.size {
    every upstream in 0..marks.size {
      if is_linked(plan, id, upstream) and marks[upstream] { marks[id] }
    }
  }
}

spec fn bars_parent(route: Route?, below: [Bool], barred: [Bool]) -> Bool {
  if route is some(it) and it.standby is some(standby) and is_marked(below, standby) {
    is_marked(barred, it.parent)
  } else {
    true
  }
}

spec fn bars(plan: [Links], below: [Bool], barred: [Bool]) -> Bool {
  every id in 0..plan.size {
    (not is_marked(below, id) or is_marked(barred, id))
      and bars_parent(plan[id].latest, below, barred)
      and bars_parent(plan[id].previous, below, barred)
  }
}

// Each route in `after` was there before, except for the latest one of `mover`.
spec fn only_moves(before: [Links], after: [Links], mover: Int) -> Bool {
  before.size == after.size and every id in 0..after.size {
    is_old(before[id], after[id].previous) and (id == mover or is_old(before[id], after[id].latest))
  }
}

proof fn marks_flow_down(plan: [Links], marks: [Bool], top: Int, id: Int, hops: Int) {
  require is_closed(plan, marks), is_marked(marks, top)
  claim if passes(plan, top, id, hops) { is_marked(marks, id) }
  decreases hops

  if hops > 0 {
    prove every next in 0..max_relays {
      if passes(plan, top, next, hops - 1) { is_marked(marks, next) }
    } by {
      marks_flow_down(plan, marks, top, next, hops - 1)
    }
  }
}

proof fn dropping_adds_no_path(before: [Links], after: [Links], top: Int, id: Int, hops: Int) {
  require only_moves(before, after, -1)
  claim if passes(after, top, id, hops) { passes(before, top, id, hops) }
  decreases hops

  if hops > 0 {
    prove every next in 0..max_relays {
      if passes(after, top, next, hops - 1) { passes(before, top, next, hops - 1) }
    } by {
      dropping_adds_no_path(before, after, top, next, hops - 1)
    }
  }
}

proof fn dropping_is_safe(before: [Links], after: [Links]) {
  require only_moves(before, after, -1)
  claim if is_safe(before) { is_safe(after) }

  prove every top: Int, id: Int, hops: Int {
    if passes(after, top, id, hops) { passes(before, top, id, hops) }
  } by {
    dropping_adds_no_path(before, after, top, id, hops)
  }
}

// A path that's new goes through the mover's new route. So it ends below the mover, and it begins
// at a relay that isn't barred, since that's above one that isn't.
proof fn new_paths(
  before: [Links],
  after: [Links],
  mover: Int,
  route: Route,
  below: [Bool],
  barred: [Bool],
  top: Int,
  id: Int,
  hops: Int,
) {
  require only_moves(before, after, mover), 0 <= mover < after.size, after[mover].latest == route
  require is_closed(before, below), is_marked(below, mover), is_closed(before, barred)
  require every next in 0..max_relays {
    if is_on(route, next) { not is_marked(barred, next) }
  }

  require bars(before, below, barred)
  claim if passes(after, top, id, hops) {
    passes(before, top, id, hops) or (is_marked(below, id) and not is_marked(barred, top))
  }

  decreases hops

  if hops > 0 {
    prove every next in 0..max_relays {
      if passes(after, top, next, hops - 1) {
        passes(before, top, next, hops - 1)
          or (is_marked(below, next) and not is_marked(barred, top))
      }
    } by {
      new_paths(before, after, mover, route, below, barred, top, next, hops - 1)
    }

    if is_marked(barred, top) {
      prove every next in 0..max_relays {
        if passes(before, top, next, hops - 1) { is_marked(barred, next) }
      } by {
        marks_flow_down(before, barred, top, next, hops - 1)
      }
    }
  }
}

proof fn moving_is_safe(
  before: [Links],
  after: [Links],
  mover: Int,
  route: Route,
  below: [Bool],
  barred: [Bool],
  below_parent: [Bool],
) {
  require only_moves(before, after, mover), 0 <= mover < after.size, after[mover].latest == route
  require is_closed(before, below), is_marked(below, mover), is_closed(before, barred)
  require every next in 0..max_relays {
    if is_on(route, next) { not is_marked(barred, next) }
  }

  require bars(before, below, barred)
  require is_closed(before, below_parent), is_marked(below_parent, route.parent)
  require if route.standby is some(standby) { not is_marked(below_parent, standby) }
  claim if is_safe(before) { is_safe(after) }

  prove every top: Int, id: Int, hops: Int {
    if passes(after, top, id, hops) {
      passes(before, top, id, hops) or (is_marked(below, id) and not is_marked(barred, top))
    }
  } by {
    new_paths(before, after, mover, route, below, barred, top, id, hops)
  }

  prove every id: Int, hops: Int {
    if passes(before, route.parent, id, hops) { is_marked(below_parent, id) }
  } by {
    marks_flow_down(before, below_parent, route.parent, id, hops)
  }

  // Taking the rules one at a time makes the proof much quicker.
  if is_safe(before) {
    prove every id in 0..after.size { not is_beneath(after, id, id) }
    prove is_independent(after, route)
    prove every id in 0..after.size { is_independent(after, before[id].latest) }
    prove every id in 0..after.size { is_independent(after, before[id].previous) }
  }
}
