// A relay that is partway through a move, or whose move fails.
import ./planner { Orders }
import ./testing/drawn { cramped, Drawn }
import ./testing/stations { nice_is_told_to_move, station }

test "a relay whose new parent doesn't answer is given its old one again" {
  (start, move) = nice_is_told_to_move()
  var it = start
  it.stay("nice", move)
  orders = it.call("nice")
  expect orders.route > move.route and orders.parent?.name == "lyon" and orders.again == 0s
  expect it.call_for_feed("lyon") == "nice"

  // If that reply is lost, the same call gets it again.
  expect it.call("nice") == orders

  it.follow("nice", orders)
  expect it.call("nice") == Orders { ..orders, again: 5s }
  expect it.call_for_feed("lyon") == "nice" and it.call_for_feed("paris") == "lyon"
}

test "a move is repeated unless the new parent is down, and the old one is there and has the slot" {
  (start, move) = nice_is_told_to_move()
  var it = start
  it.stay("nice", move)
  match each(0..4) {
    0 => {
      it.volunteers["lyon"].spare = 0
      expect it.call_for_feed("lyon") == ""
    }
    1 => it.leave("lyon")
    2 => it.measure("nice", "paris", :ms(10))
    else => it.volunteers["nice"].route -= 1
  }

  expect it.call("nice") == move
}

test "a relay that's partway through a move keeps its slot at its old parent" {
  (start, _) = nice_is_told_to_move()
  var it = start
  it.add("brest", 0)
  expect it.parent("brest") == "-" and it.call_for_feed("lyon") == "nice"
}

test "a server whose bandwidth falls drops any standby before a relay that's moving away" {
  var it = station(2)
  for (name, slots) in [("lyon", 3), ("metz", 1)] { it.put(name, slots, "paris") }
  it.put("caen", 0, "metz", standby: "lyon")
  for name in ["nice", "brest"] { it.put(name, 0, "lyon") }
  for name in ["caen", "nice", "brest"] {
    it.volunteers[name].listeners = each(1, 10, 100)
    it.check_in(name)
  }

  it.volunteers["paris"].spare = 300
  it.check_in("paris")
  it.reach_only("nice", ["paris", "lyon"])
  expect it.call("nice").parent?.name == "paris"

  for (spare, fed) in [(200, "brest nice"), (100, "brest")] {
    it.volunteers["lyon"].spare = spare
    expect it.call_for_feed("lyon") == fed
  }
}

test "in a drawn station, a relay that's told to move keeps the broadcast if the move fails" {
  set_time_limit(120s)
  var it = Drawn(cramped, seed: each(0..100))
  it.check_failed_moves()
}

// A new source draws relays toward it, but no new parent answers. Before each relay can say so, the
// planner may be out for a while, and newcomers may call. The relay must keep the broadcast.
fn Drawn.check_failed_moves(edit self) {
  @field.add_source("new", 1 + @rng.below(3))
  @rng.shuffle(edit @names)
  for name in copy @names {
    old_parent = @field.volunteers[name].parent
    orders = @field.call(name)
    if not @field.has_audio(name) or orders.parent?.name == old_parent {
      @field.follow(name, orders)
      @field.check_in(name)
      continue
    }

    @field.stay(name, orders)
    if @rng.below(8) == 0 {
      @field.now += 10m
      for other in copy @names {
        if other != name { @field.check_in(other) }
      }
    }

    if @rng.below(2) == 0 { @field.add("{name}-rival", 0, listeners: @rng.below(100)) }
    @field.follow(name, @field.call(name))
    expect @field.volunteers[name].parent == old_parent and @field.has_audio(name)
    @field.check_in(name)
    expect @field.has_audio(name)
  }
}
