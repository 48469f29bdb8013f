// Has relays lose their parents in every way, in a drawn station where most servers are leaving,
// and judges each reply by the model of room.
import ./report { Name }
import ./testing/drawn { cramped, Drawn }
import ./testing/field { bitrate, Field, Volunteer }
import ./testing/model { has_room }

data Losses {
  station: Drawn,
  served: Set<Name>,  // The relays that have had a parent since they joined or came back.
}

fn Losses.new(seed: Int) -> Losses {
  station = Drawn(cramped, seed)
  served = Set.of(station.names.filter(name => station.field.parent(name) != "-"))
  Losses { station, served }
}

// A newcomer joins, and then everyone has a turn, in a drawn order.
fn Losses.round(edit self) {
  newcomer: Name = "new{@station.names.size}"
  @station.field.volunteers[newcomer] = Volunteer { spare: 0 }
  @station.names.push(newcomer)

  @station.field.now += 5s
  @station.rng.shuffle(edit @station.names)
  for name in copy @station.names {
    befall(edit @station, name)
    if not @station.field.volunteers[name].is_up { continue }
    @station.field.volunteers[name].is_leaving = @station.rng.below(4) > 0
    @check_in(name)
  }
}

fn befall(edit it: Drawn, name: Name) {
  if it.field.volunteers[name].is_source { return }
  match it.rng.below(16) {
    0 => it.take_out(name, says_goodbye: it.rng.below(2) == 0)
    1..=2 => it.field.volunteers[name].is_up = true
    3..=4 => it.field.volunteers[name].spare = it.rng.below(4) * bitrate
    else => {}
  }

  parent: Name = it.field.volunteers[name].parent else return
  if not it.field.volunteers[parent].is_up or it.rng.below(16) == 0 {
    it.field.volunteers[name].from = none
    it.field.volunteers[name].delays[parent] = :down
  }
}

fn Losses.check_in(edit self, name: Name) {
  for _ in 0..10 {
    var before = copy @station.field
    orders = @station.field.call(name)

    // The call itself may move the clock past the time when the caller is given up on.
    before.state.clock = @station.field.state.clock
    if before.is_present(name) {
      @check_parent(before, name, orders.parent?.name)
    } else {
      _ = @served.swap_remove(name)
    }

    if orders.parent is not none { @served.add(name) }
    @station.field.follow(name, orders)
    if orders.again > 0s { return }
  }

  panic("the planner keeps changing its mind")
}

// Rule 4. A leaving server is the last resort, and is never for a relay that has had no parent.
fn Losses.check_parent(self, before: Field, name: Name, told: Name?) {
  parent = told else {
    expect not @served.has(name) or @rooms(before, name).is_empty()
    return
  }

  if parent != before.parent(name) and before.volunteers[parent].is_leaving {
    expect @served.has(name)
    expect @rooms(before, name).all(host => before.volunteers[host].is_leaving)
  }
}

// This leaves out any server that may be keeping a departed relay's slot for its orphans.
fn Losses.rooms(self, before: Field, name: Name) -> List<Name> {
  trouble = @station.trouble()
  @station.names.filter(host => {
    has_room(before, trouble, host, name)
      and not trouble.doubted.has(host)
      and before.volunteers.all((other, it) => it.parent != host or not trouble.gone.has(other))
  })
}

test "in a drawn station, a relay that has lost its parent gets any room, even at a leaving server" {
  set_time_limit(120s)
  var it = Losses(seed: each(0..100))
  for _ in 0..10 { it.round() }
}
