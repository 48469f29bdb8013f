// Servers that name networks. Drawn stations are judged by a slow model of the rules for those,
// which reads what the volunteers hold, and not the planner's records.
import ./report { Name }
import ./testing/drawn { companies, Drawn, networked, one_of, some_networks }
import ./testing/field { bitrate, Field, Volunteer }
import ./testing/model {
  delay_ms, has_room, is_ruled_out_by_a_notice, is_safe_link, networks_above, path, path_up_from,
  Trouble,
}
import ./testing/stations { late_arrival, station }

test "networks are recorded by the calls that record an address, and by no others" {
  var it = station(1)
  it.volunteers["lyon"] = Volunteer { spare: 0, networks: ["ovh"] }
  orders = it.call("lyon")
  it.volunteers["lyon"].networks = ["free"]
  expect it.call("lyon") == orders and it.listing("lyon").ends_with(" listeners=10 networks=ovh")

  it.follow("lyon", orders)
  it.check_in("lyon")
  expect it.listing("lyon").ends_with(" listeners=10 networks=free")
}

// ## Standbys

fn the_four() -> Field {
  var it = station(4)
  for name in ["lyon", "nice"] { it.put(name, 2, "paris", on: ["ovh"]) }
  it.put("metz", 2, "paris", on: ["free"])
  it.put("caen", 2, "paris", on: ["scaleway"])
  it
}

test "a standby is off the parent's networks, apart from those that the relay names itself" {
  var it = the_four()
  is_on_ovh = each(false, true)
  it.enlist("brest", ["lyon", "nice", "metz", "caen"], on: if is_on_ovh { ["ovh"] } else { [] })
  it.check_in("brest")
  (standby, ending) = if is_on_ovh { ("nice", " networks=ovh") } else { ("metz", "") }
  expect it.parent("brest") == "lyon" and it.standby("brest") == standby
  expect it.listing("brest").ends_with(" listeners=10{ending}")
}

test "a standby is replaced by one with fewer networks in common, and is kept in a tie" {
  var it = the_four()
  it.enlist("brest", ["lyon", "nice", "metz", "caen"])
  it.check_in("brest")
  it.report_networks("metz", ["free", "ovh"])
  expect it.call("brest").standby?.name == "caen"

  it.check_in("brest")
  before = it.call("brest")
  it.report_networks("caen", ["ovh"])
  expect it.call("brest") == before
}

test "a network that's named further up a standby's path is in common too" {
  var it = station(3)
  for name in ["lyon", "nice"] { it.put(name, 1, "paris", on: ["ovh"]) }
  it.put("metz", 1, "paris", on: ["free"])
  for (name, parent) in [("caen", "nice"), ("dijon", "metz")] { it.put(name, 1, parent) }
  it.enlist("brest", ["lyon", "caen", "dijon"])
  it.check_in("brest")
  expect it.parent("brest") == "lyon" and it.standby("brest") == "dijon"
}

test "a server in common counts for more than any number of networks" {
  var it = station(2)
  it.put("lyon", 2, "paris", on: ["free"])
  it.put("nice", 1, "paris", on: ["ovh"])
  it.put("metz", 1, "lyon", on: ["ovh"])
  it.put("caen", 1, "lyon")
  it.put("dijon", 1, "nice", on: ["free"])
  it.enlist("brest", ["metz", "caen", "dijon"])
  it.check_in("brest")
  expect it.parent("brest") == "metz" and it.standby("brest") == "dijon"
}

test "in a drawn station that names networks, each relay has the best standby that it could have" {
  set_time_limit(120s)
  var it = Drawn(networked, seed: each(0..100))
  for _ in 0..12 { round(edit it) }
}

// Everyone checks in, in a drawn order, and some name other networks than before.
pub fn round(edit it: Drawn) {
  it.field.now += 5s
  it.rng.shuffle(edit it.names)
  for name in copy it.names {
    networks = some_networks(edit it.rng)
    if it.rng.below(8) == 0 { it.field.volunteers[name].networks = networks }
    before = copy it.field
    it.field.check_in(name)
    it.check_standby(name, before)
  }
}

// Rule 10 follows from this. A standby is also kept in a tie, and a new one is the nearest.
fn Drawn.check_standby(self, name: Name, before: Field) {
  it = @field.volunteers[name]
  parent = it.parent else return
  if not @field.has_audio(name) { return }

  had = before.volunteers[name]
  choices = @names.filter(host => @could_stand_by(host, name, parent))
  standby = it.standby else {
    expect choices.is_empty()
    return
  }

  expect choices.all(host => @in_common(name, standby) <= @in_common(name, host))
  if had.standby == standby { return }

  expect choices.all(host => @rank(name, standby) <= @rank(name, host))
  if had.parent == parent and had.standby is some(old_one) and choices.has(old_one) {
    expect @in_common(name, standby) < @in_common(name, old_one)
  }
}

// The numbers of servers and of networks that the host's path shares with that of the parent.
fn Drawn.in_common(self, name: Name, host: Name) -> (Int, Int) {
  it = @field.volunteers[name]
  parent = it.parent else panic("{name} has no parent")
  servers = path(@field, host).count(server => path(@field, parent).has(server))
  networks = networks_above(@field, host).intersection(networks_above(@field, parent))
  (servers, networks.count(network => not it.networks.has(network)))
}

fn Drawn.rank(self, name: Name, host: Name) -> ((Int, Int), Int, Int) {
  (@in_common(name, host), path(@field, host).size, delay_ms(@field, name, host))
}

// Whether the host has the broadcast and a free slot, and would break neither rule 1 nor rule 3.
fn Drawn.could_stand_by(self, host: Name, name: Name, parent: Name) -> Bool {
  used = @field.volunteers.count((other, it) => {
    (it.parent == host or it.standby == host) and not @field.cut_off.has((host, other))
  })

  @field.has_audio(host)
    and used < @field.volunteers[host].spare / bitrate
    and not path_up_from(@field.volunteers, host).has(parent)
    and not is_ruled_out_by_a_notice(@field, host, parent)
    and is_safe_link(@field, Trouble {}, host, name)
}

// ## A failing network

// Returns a station in which brest has the parent lyon and the standby nice. They're on ovh, as
// metz is, and caen isn't. All four are beneath the source.
fn three_on_ovh(metz_slots: Int = 1, caen_slots: Int = 1) -> Field {
  var it = station(4)
  for name in ["lyon", "nice"] { it.put(name, 1, "paris", on: ["ovh"]) }
  it.put("metz", metz_slots, "paris", on: ["ovh"])
  it.put("caen", caen_slots, "paris", on: ["free"])
  it.put("brest", 0, "lyon", standby: "nice")
  it
}

// Has brest report lyon and nice as down, and returns the route that it's told.
fn Field.lose_lyon_and_nice(edit self) -> Text {
  @volunteers["brest"].delays = Map.of_pairs([("metz", :ms(10)), ("caen", :ms(50))])
  for host in ["lyon", "nice"] { @lose("brest", host) }
  route = @next_route("brest")
  @check_in("brest")
  route
}

test "a relay is kept off a failing network from the call that shows it, until its servers call" {
  var it = three_on_ovh()
  expect it.lose_lyon_and_nice() == "caen -"
  expect it.parent("brest") == "caen" and it.standby("brest") == "-"

  for name in ["lyon", "metz"] { it.check_in(name) }
  expect it.call("brest").parent?.name == "metz"
}

test "a relay is sent to a failing network if no other server has room" {
  var it = three_on_ovh(caen_slots: 0)
  expect it.lose_lyon_and_nice() == "metz -"
}

test "a relay takes an idle standby's slot before a free one on a failing network" {
  var it = three_on_ovh(metz_slots: 2, caen_slots: 3)
  for name in ["pau", "lille"] { it.put(name, 0, "caen") }
  it.put("dijon", 0, "metz", standby: "caen")
  expect it.lose_lyon_and_nice() == "caen -" and it.call_for_feed("caen") == "pau lille brest"
}

test "a network isn't failing for a server that's gone, or that doesn't name it" {
  var it = three_on_ovh()
  if each(true, false) { it.leave("nice") } else { it.report_networks("nice", ["gandi"]) }
  expect it.lose_lyon_and_nice() == "metz -"
}

test "a relay keeps its parent or its standby on a failing network, and goes to that standby first" {
  var it = three_on_ovh(metz_slots: 2, caen_slots: 4)
  it.put("dijon", 0, "metz", standby: "caen")
  it.put("pau", 0, "caen", standby: "metz")
  _ = it.lose_lyon_and_nice()

  // Once metz has dropped pau, it's no new standby.
  for spare in [each(200, 100), 200] {
    it.volunteers["metz"].spare = spare
    it.check_in("metz")
  }

  for name in ["dijon", "pau"] { expect it.call(name).route == it.volunteers[name].route }
  it.leave("caen")
  it.add_source("lille", 1)
  it.volunteers["pau"].delays.clear()
  expect it.call("pau").parent?.name == "metz"
}

test "a silent source's networks are on the paths of its tree" {
  var it = three_on_ovh()
  it.add_source("lille", 1)
  it.put("dijon", 1, "lille")
  it.report_networks("paris", ["ovh"])
  for name in ["lyon", "nice", "metz", "caen"] { it.measure(name, "dijon", :down) }
  it.volunteers["paris"].is_up = false
  it.run(25s)
  expect it.listing("paris").contains(" depth=gone ") and it.lose_lyon_and_nice() == "dijon -"
}

test "no swap is begun for a slot on a failing network" {
  var it = late_arrival(4)
  it.report_networks("paris", ["ovh"])
  it.run(295s)
  it.now += 5s
  it.fail_ovh()
  it.check_in("c")
  expect it.state.swaps.is_empty()

  for name in ["lille", "c"] { it.check_in(name) }
  expect it.state.swaps.size == 1
}

test "a relay that's making way in a swap doesn't move to a failing network" {
  var it = late_arrival(4)
  it.run(5m)
  weaker = it.state.relay(it.state.swaps[0].weaker).name
  it.report_networks("paris", ["ovh"])
  it.fail_ovh()
  for name in ["c", "d", "e", "f", weaker] { it.check_in(name) }
  expect it.parent(weaker) == "paris"

  for name in ["lille", weaker] { it.check_in(name) }
  expect it.parent(weaker) != "paris"
}

test "in a drawn station, only a relay with nowhere else to go is sent to a failing network" {
  set_time_limit(120s)
  var it = Drawn(networked, seed: each(0..200))
  for _ in 0..3 { round(edit it) }
  it.check_a_failure()
}

// Some relays on one network stop calling, and are reported as down by those that hold them. They
// go on broadcasting, so that the planner and the model agree on who is on the air.
fn Drawn.check_a_failure(edit self) {
  network = one_of(edit @rng, companies)
  stopped = @names.filter(name => {
    it = @field.volunteers[name]
    it.networks.has(network) and not it.is_source and @rng.below(4) > 0
  })

  // This keeps its own count of doubts, and doesn't ask the planner.
  var trouble = Trouble {}
  for _ in 0..2 {
    @rng.shuffle(edit @names)
    for name in copy @names {
      if stopped.has(name) or @field.volunteers[name].is_source { continue }
      edit it = @field.volunteers[name]
      for host in [it.parent, it.standby].filter_map(held => held) {
        if not stopped.has(host) { continue }
        it.delays[host] = :down
        trouble.doubted.add(host)
      }

      before = copy self
      @field.check_in(name)
      before.check_route(trouble, name, @field.volunteers[name])
    }
  }
}

// Judges what a relay holds after checking in, by the station as it was before.
fn Drawn.check_route(self, trouble: Trouble, name: Name, now: Volunteer) {
  failing = companies.filter(network => {
    trouble.doubted.count(host => @field.volunteers[host].networks.has(network)) >= 2
  })

  at_risk = @names.filter(host => networks_above(@field, host).has_any(Set.of(failing)))
  had = @field.volunteers[name]
  if now.standby is some(standby) and now.standby != had.standby { expect not at_risk.has(standby) }

  rooms =
    @names.filter(host => not trouble.doubted.has(host) and has_room(@field, trouble, host, name))
  needs_a_parent = had.parent is not some(old_one)
    or trouble.doubted.has(old_one)
    or @field.cut_off.has((old_one, name))
  parent = now.parent else {
    expect needs_a_parent and rooms.is_empty()  // Rule 4.
    return
  }

  if now.parent != had.parent and at_risk.has(parent) {
    expect needs_a_parent and (parent == had.standby or rooms.all(host => at_risk.has(host)))
  }
}
