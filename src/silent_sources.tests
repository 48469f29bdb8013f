// A source that stops calling, and may or may not be broadcasting still.
import ./orphans
import ./replies
import ./report { Name }
import ./testing/drawn { cramped, Drawn }
import ./testing/field { bitrate, Field, Volunteer }
import ./testing/model { ancestors }
import ./testing/stations { late_arrival, station }

// Returns a station in which lyon and nice are beneath paris, and metz has the parent lyon and the
// standby nice. Each of the first three has a slot to spare.
fn roomy_station() -> Field {
  var it = station(3)
  for name in ["lyon", "nice"] { it.add(name, 3) }
  it.volunteers["metz"] = Volunteer { spare: 0 }
  it.measure("metz", "paris", :down)
  it.run(6s)
  expect it.parent("metz") == "lyon" and it.standby("metz") == "nice"
  it
}

fn with_paris_silent() -> Field {
  var it = roomy_station()
  it.volunteers["paris"].is_up = false
  it.run(30s)
  it
}

test "a silent source's tree keeps its standbys and takes newcomers, while it gets the broadcast" {
  var it = roomy_station()
  it.volunteers["paris"].is_up = false
  before = copy it.volunteers
  it.run(30s)
  expect it.volunteers == before
  for (name, depth) in [("paris", "gone"), ("lyon", "1"), ("metz", "2")] {
    expect it.listing(name).contains(" depth={depth} ")
  }

  it.volunteers["brest"] = Volunteer { spare: 0 }
  it.measure("brest", "lyon", :ms(10))
  it.measure("brest", "nice", :ms(50))
  it.check_in("brest")
  expect it.parent("brest") == "lyon" and it.standby("brest") == "nice"

  for name in ["lyon", "nice"] {
    it.volunteers[name].from = none
    it.check_in(name)
  }

  it.add("caen", 0)
  expect it.parent("caen") == "-"
}

test "a source that says LEAVE is off the air, whatever its children say" {
  var it = if each(true, false) { roomy_station() } else { with_paris_silent() }
  it.leave("paris")
  it.run(each(5s, 30s))
  it.add("brest", 0)
  expect it.parent("brest") == "-" and it.standby("metz") == "-"
  expect it.listing("lyon").contains(" depth=off ")
}

test "a silent source gets nobody new until it calls, and its tree is on the air throughout" {
  var it = with_paris_silent()
  it.add("brest", 0)
  expect it.parent("brest") == "lyon"

  if each(true, false) {
    it.crash("paris")
    it.follow("paris", it.restart("paris"))
    for name in ["metz", "brest"] { it.check_in(name) }
    expect it.standby("metz") == "nice" and it.parent("brest") == "lyon"
  }

  for name in ["paris", "brest"] { it.check_in(name) }
  expect it.parents(["lyon", "nice", "brest"]) == "paris paris paris"
}

test "a silent source's child only moves to the tree of a source that still calls" {
  var it = with_paris_silent()
  it.add_source("lille", 1)
  it.volunteers["caen"] = Volunteer { spare: 200 }
  for name in ["lyon", "nice"] {
    it.measure(name, "caen", :down)
    it.measure("caen", name, :down)
  }

  it.check_in("caen")
  it.volunteers["lille"].is_up = false
  it.run(25s)
  it.volunteers["lyon"].delays.clear()
  it.run(5s)
  expect it.parents(["lyon", "nice", "caen"]) == "paris paris lille"

  it.volunteers["lille"].is_up = true
  for name in ["lille", "lyon"] { it.check_in(name) }
  expect it.parents(["lyon", "nice"]) == "caen paris"
}

test "a child that can't get the broadcast from a silent source lets go, and is then placed" {
  var it = with_paris_silent()
  it.lose("lyon", "paris")
  orders = it.call("lyon")
  expect orders.parent is none and orders.again == 0s
  it.follow("lyon", orders)
  expect it.call("lyon").parent?.name == "nice"
}

test "a doubt about a silent source keeps a relay from a standby's slot until that source calls" {
  var it = station(3)
  for (name, slots) in [("lyon", 1), ("nice", 1), ("caen", 0)] { it.put(name, slots, "paris") }
  it.put("brest", 0, "lyon", standby: "nice")
  it.forget_delays()
  for second in 0..=60 by 2 {
    it.now += 2s
    if second == 30 { it.lose("caen", "paris") }
    for name in ["lyon", "nice", "caen", "brest"] { it.check_in(name) }
    expect it.parent("caen") == if second < 30 { "paris" } else { "-" }
  }

  expect it.call_for_feed("nice") == "brest"
  it.check_in("paris")
  expect it.next_route("caen") == "nice -"
}

test "a silent source's child may take a departed relay's slot before that relay's own child" {
  var it = station(1)
  it.add_source("lille", 1)
  it.put("nice", 0, "paris")
  it.put("lyon", 1, "lille")
  it.put("brest", 0, "lyon")
  it.forget_delays()
  for _ in 0..15 {
    it.now += 2s
    for name in ["lille", "nice", "lyon", "brest"] { it.check_in(name) }
  }

  it.leave("lyon")
  expect it.next_route("nice") == "lille -"
  it.check_in("nice")
  it.volunteers["brest"].from = none
  expect it.next_route("brest") == "- -"
}

test "no swap is begun for a slot at a silent source" {
  var it = late_arrival(4)
  it.volunteers["paris"].is_up = false
  for _ in 0..70 {
    it.run(5s)
    expect it.state.swaps.all(swap => it.state.relay(swap.host).name != "paris")
  }

  expect it.parents(["a", "b", "c"]) == "paris paris a"
}

test "in a drawn station, the trees of silent sources are mended like any others" {
  set_time_limit(120s)
  var it = Drawn(cramped, seed: each(0..100))
  it.check_silent_sources()
}

// One source or both stop calling, and then relays leave and join. The trees must be mended as
// ever, but nobody may be sent to a silent source, or from one to a tree whose source is silent.
fn Drawn.check_silent_sources(edit self) {
  sources = @names.filter(name => @field.volunteers[name].is_source)
  relays = @names.filter(name => not sources.has(name))
  @silent = sources.first_items(1 + @rng.below(2))
  for _ in 0..5 { orphans.round(edit self) }

  for n in 0..12 {
    if n < 3 {
      @field.leave(relays[@rng.below(relays.size)])
      @field.volunteers["new{n}"] = Volunteer { spare: @rng.below(3) * bitrate }
      @names.push("new{n}")
    }

    orphans.round(edit self)
  }

  @check_nobody_is_left_out()
  for line in replies.tree(@field.state).lines()[1..] {
    name = Name(line.cut('@').0)
    if @field.has_audio(name) and not @silent.has(name) {
      expect line.contains(" depth={ancestors(@field, name).size} ")
    }
  }
}
