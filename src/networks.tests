// Draws stations whose servers name networks, and judges the planner by a slow model of the rules
// for those. The model reads what the volunteers hold, and not the planner's records.
import ./replies
import ./report { Name }
import ./testing/drawn { companies, Drawn, networked, one_of, some_networks }
import ./testing/field { bitrate, Field, Volunteer }
import ./testing/model {
  delay_ms, has_room, is_ruled_out_by_a_notice, is_safe_link, path, path_up_from, Trouble,
}

// Everyone checks in, in a drawn order, and some name other networks than before.
pub fn round(edit it: Drawn) {
  it.field.now += 5s
  it.rng.shuffle(edit it.names)
  for name in copy it.names {
    networks = some_networks(edit it.rng)
    if it.rng.below(8) == 0 { it.field.volunteers[name].networks = networks }
    before = copy it.field
    it.field.check_in(name)
    it.check_standby(name, before)
  }
}

fn networks_above(station: Field, name: Name) -> Set<Name> {
  Set.of(path(station, name).flat_map(server => station.volunteers[server].networks))
}

// ## Standbys

// Rule 10 follows from this. A standby is also kept in a tie, and a new one is the nearest.
fn Drawn.check_standby(self, name: Name, before: Field) {
  it = @field.volunteers[name]
  parent = it.parent else return
  if not @field.has_audio(name) { return }

  had = before.volunteers[name]
  choices = @names.filter(host => @could_stand_by(host, name, parent))
  standby = it.standby else {
    expect choices.is_empty()
    return
  }

  expect choices.all(host => @in_common(name, standby) <= @in_common(name, host))
  if had.standby == standby { return }

  expect choices.all(host => @rank(name, standby) <= @rank(name, host))
  if had.parent == parent and had.standby is some(old_one) and choices.has(old_one) {
    expect @in_common(name, standby) < @in_common(name, old_one)
  }
}

// The numbers of servers and of networks that the host's path shares with that of the parent.
fn Drawn.in_common(self, name: Name, host: Name) -> (Int, Int) {
  it = @field.volunteers[name]
  parent = it.parent else panic("{name} has no parent")
  servers = path(@field, host).count(server => path(@field, parent).has(server))
  networks = networks_above(@field, host).intersection(networks_above(@field, parent))
  (servers, networks.count(network => not it.networks.has(network)))
}

fn Drawn.rank(self, name: Name, host: Name) -> ((Int, Int), Int, Int) {
  (@in_common(name, host), path(@field, host).size, delay_ms(@field, name, host))
}

// Whether the host has the broadcast and a free slot, and would break neither rule 1 nor rule 3.
fn Drawn.could_stand_by(self, host: Name, name: Name, parent: Name) -> Bool {
  used = @field.volunteers.count((other, it) => {
    (it.parent == host or it.standby == host) and not @field.cut_off.has((host, other))
  })

  @field.has_audio(host)
    and used < @field.volunteers[host].spare / bitrate
    and not path_up_from(@field.volunteers, host).has(parent)
    and not is_ruled_out_by_a_notice(@field, host, parent)
    and is_safe_link(@field, Trouble {}, host, name)
}

// ## A failing network

// Some relays on one network stop calling, and are reported as down by those that hold them. They
// go on broadcasting, so that the planner and the model agree on who is on the air.
fn Drawn.check_a_failure(edit self) {
  network = one_of(edit @rng, companies)
  stopped = @names.filter(name => {
    it = @field.volunteers[name]
    it.networks.has(network) and not it.is_source and @rng.below(4) > 0
  })

  // This keeps its own count of doubts, and doesn't ask the planner.
  var trouble = Trouble {}
  for _ in 0..2 {
    @rng.shuffle(edit @names)
    for name in copy @names {
      if stopped.has(name) or @field.volunteers[name].is_source { continue }
      edit it = @field.volunteers[name]
      for host in [it.parent, it.standby].filter_map(held => held) {
        if not stopped.has(host) { continue }
        it.delays[host] = :down
        trouble.doubted.add(host)
      }

      before = copy self
      @field.check_in(name)
      before.check_route(trouble, name, @field.volunteers[name])
    }
  }
}

// Judges what a relay holds after checking in, by the station as it was before.
fn Drawn.check_route(self, trouble: Trouble, name: Name, now: Volunteer) {
  failing = companies.filter(network => {
    trouble.doubted.count(host => @field.volunteers[host].networks.has(network)) >= 2
  })

  at_risk = @names.filter(host => networks_above(@field, host).has_any(Set.of(failing)))
  had = @field.volunteers[name]
  if now.standby is some(standby) and now.standby != had.standby { expect not at_risk.has(standby) }

  rooms =
    @names.filter(host => not trouble.doubted.has(host) and has_room(@field, trouble, host, name))
  needs_a_parent = had.parent is not some(old_one)
    or trouble.doubted.has(old_one)
    or @field.cut_off.has((old_one, name))
  parent = now.parent else {
    expect needs_a_parent and rooms.is_empty()  // Rule 4.
    return
  }

  if now.parent != had.parent and at_risk.has(parent) {
    expect needs_a_parent and (parent == had.standby or rooms.all(host => at_risk.has(host)))
  }
}

// ## What an outage would cost

// Rule 11: stops each network's servers, and lets the others try their parents and standbys.
fn Drawn.check_outages(self) {
  lines = replies.risk(@field.state).lines().map(line => Text(line))
  for network in companies {
    hit = @names.filter(
      name => @field.has_audio(name) and networks_above(@field, name).has(network)
    )
    var after = copy @field
    for name in @names {
      if @field.volunteers[name].networks.has(network) { after.crash(name) }
    }

    for _ in @names {
      for name in hit { after.tune_in(name) }
    }

    own = @listeners(hit.filter(name => not after.volunteers[name].is_up))
    saved = @listeners(hit.filter(name => after.has_audio(name)))
    line = "{network} own={own} saved={saved} cut={@listeners(hit) - own - saved}"
    expect lines.has(line) == not hit.is_empty()
  }
}

fn Drawn.listeners(self, names: [Name]) -> Int {
  names.sum(name => Int(@field.volunteers[name].listeners))
}

// A server's line in TREE, and what that leaves out.
data Listed {
  is_on_air: Bool,
  is_broadcasting_source: Bool,
  parent: Name?,
  standby: Name?,
  feed: List<Name>,
  listeners: Int,
  networks: List<Text>,
}

fn read_tree(station: Field) -> Map<Name, Listed> {
  var tree = Map<Name, Listed>()
  for line in replies.tree(station.state).lines()[1..] {
    name = Name(line.cut('@').0)
    row = station.state.relay(station.state.id_of(name) else panic("it's listed"))
    tree[name] = Listed {
      is_on_air: value_in(line, "depth").to_int() is not none,
      is_broadcasting_source: row.is_source and row.has_broadcast,
      parent: Name.of(value_in(line, "parent")),
      standby: Name.of(value_in(line, "standby")),
      feed: row.feed.relays.map(id => Name(station.state.relay(id).name)),
      listeners: value_in(line, "listeners").to_int() else panic("{line}"),
      networks: value_in(line, "networks").split(',').map(network => Text(network)),
    }
  }

  tree
}

fn value_in(line: Str, key: Str) -> Text {
  line.words().filter_map(word => word.strip_prefix("{key}=")).first() else "-"
}

// Returns the reply to RISK. It's written from README.md's words, and reads the reply to TREE.
pub fn slow_risk(station: Field) -> Text {
  tree = read_tree(station)
  var lines = List<(Int, Text)>()
  for network in companies {
    hit = tree.keys().filter(name => tree[name].is_on_air and path_names(tree, name, network))
    var own = 0, saved = 0, cut = 0
    for name in hit {
      it = tree[name]
      if it.networks.has(network) {
        own += it.listeners
      } else if has_a_chain(tree, name, network) {
        saved += it.listeners
      } else {
        cut += it.listeners
      }
    }

    if not hit.is_empty() {
      lines.push((-cut, "\n{network} own={own} saved={saved} cut={cut}"))
    }
  }

  "RISK {lines.size}{lines.sorted().map(((_, line)) => line).join("")}"
}

fn path_names(tree: Map<Name, Listed>, name: Name, network: Name) -> Bool {
  it = tree[name]
  it.networks.has(network) or (it.parent is some(parent) and path_names(tree, parent, network))
}

fn has_a_chain(tree: Map<Name, Listed>, name: Name, network: Name) -> Bool {
  it = tree[name]
  if it.networks.has(network) { return false }
  it.is_broadcasting_source or [it.parent, it.standby].filter_map(held => held).any(host => {
    tree[host].feed.has(name)
      and (tree[host].is_on_air or (tree[host].is_broadcasting_source and host == it.parent))
      and has_a_chain(tree, host, network)
  })
}

test "in a drawn station that names networks, each relay has the best standby that it could have" {
  set_time_limit(120s)
  var it = Drawn(networked, seed: each(0..100))
  for _ in 0..12 { round(edit it) }
}

test "in a drawn station, only a relay with nowhere else to go is sent to a failing network" {
  set_time_limit(120s)
  var it = Drawn(networked, seed: each(0..200))
  for _ in 0..3 { round(edit it) }
  it.check_a_failure()
}

test "in a drawn station, RISK gives the listeners who keep the broadcast when a network stops" {
  set_time_limit(120s)
  var it = Drawn(networked, seed: each(0..100))
  for _ in 0..3 {
    round(edit it)
    it.check_outages()
  }
}
