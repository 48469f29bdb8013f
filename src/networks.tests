// Draws stations whose servers name networks, and judges the planner by a slow model of the rules
// for those. The model reads what the volunteers hold, and not the planner's records.
import random
import ./field { bitrate, Field, Volunteer }
import ./orphans { ancestors, path_up_from }
import ./report { Name, Networks }

const companies: List<Name> = ["free", "gandi", "ovh", "roubaix", "scaleway"]

pub data Trial { rng: random.Rng, field: Field = Field {}, names: List<Name> = [] }

// Each seed gives one or two sources and up to 20 relays. None is old enough to begin a swap.
pub fn Trial.new(seed: u64) -> Trial {
  var it = Trial { rng: random.new(seed) }
  sources = 1 + it.rng.below(2)
  it.names = List.filled_by(sources + 4 + it.rng.below(17), n => Name("r{n}"))
  for n, name in copy it.names {
    slots = if n < sources { 2 + it.rng.below(2) } else { [0, 1, 2, 3, 4, 6][it.rng.below(6)] }
    it.field.volunteers[name] = Volunteer {
      is_source: n < sources,
      spare: slots * bitrate,
      listeners: it.rng.below(100),
      networks: it.some_networks(),
    }

    for _ in 0..it.rng.below(6) {
      (host, ms) = (it.some_name(), it.rng.below(300))
      it.field.volunteers[name].delays[host] = :ms(ms)
    }

    it.field.check_in(name)
  }

  it
}

fn Trial.some_name(edit self) -> Name { @names[@rng.below(@names.size)] }

fn Trial.some_networks(edit self) -> Networks {
  var drawn = copy companies
  @rng.shuffle(edit drawn)
  drawn.first_items([0, 1, 1, 1, 2, 4][@rng.below(6)]).sorted()
}

// Everyone checks in, in a drawn order, and some name other networks than before.
pub fn Trial.round(edit self) {
  @field.now += 5s
  @rng.shuffle(edit @names)
  for name in copy @names {
    networks = @some_networks()
    if @rng.below(8) == 0 { @field.volunteers[name].networks = networks }
    before = copy @field
    @field.check_in(name)
    @check_standby(name, before)
  }
}

fn path(station: Field, name: Name) -> List<Name> { [name] + ancestors(station, name) }

fn networks_above(station: Field, name: Name) -> Set<Name> {
  Set.of(path(station, name).flat_map(server => station.volunteers[server].networks))
}

// ## Standbys

// Rule 11 follows from this. A standby is also kept in a tie, and a new one is the nearest.
fn Trial.check_standby(self, name: Name, before: Field) {
  it = @field.volunteers[name]
  parent = it.parent else return
  if not @field.has_audio(name) { return }

  had = before.volunteers[name]
  choices = @names.filter(host => @could_stand_by(host, name, parent))
  standby = it.standby else {
    expect choices.is_empty()
    return
  }

  expect choices.all(host => @in_common(name, standby) <= @in_common(name, host))
  if had.standby == standby { return }

  expect choices.all(host => @rank(name, standby) <= @rank(name, host))
  if had.parent == parent and had.standby is some(old_one) and choices.has(old_one) {
    expect @in_common(name, standby) < @in_common(name, old_one)
  }
}

// The numbers of servers and of networks that the host's path shares with that of the parent.
fn Trial.in_common(self, name: Name, host: Name) -> (Int, Int) {
  it = @field.volunteers[name]
  parent = it.parent else panic("{name} has no parent")
  servers = path(@field, host).count(server => path(@field, parent).has(server))
  networks = networks_above(@field, host).intersection(networks_above(@field, parent))
  (servers, networks.count(network => not it.networks.has(network)))
}

fn Trial.rank(self, name: Name, host: Name) -> ((Int, Int), Int, Int) {
  delay = if @field.volunteers[name].delays.get(host) is some(:ms(ms)) { ms } else { 100 }
  (@in_common(name, host), path(@field, host).size, delay)
}

// Whether the host has the broadcast and a free slot, and would break neither rule 1 nor rule 3.
fn Trial.could_stand_by(self, host: Name, name: Name, parent: Name) -> Bool {
  used = @field.volunteers.count((other, it) => {
    (it.parent == host or it.standby == host) and not @field.cut_off.has((host, other))
  })

  @field.has_audio(host)
    and used < @field.volunteers[host].spare / bitrate
    and not path_up_from(@field.volunteers, host).has(parent)
    and @is_safe_link(host, name)
}

fn Trial.is_safe_link(self, host: Name, name: Name) -> Bool {
  station = @field.volunteers
  above_host = path_up_from(station, host)
  not above_host.has(name) and station.all((_, it) => {
    (some(parent), some(standby)) = (it.parent, it.standby) else return true
    not (above_host.has(parent) and path_up_from(station, standby).has(name))
  })
}

// ## A failing network

// Some relays on one network stop calling, and are reported as down by those that hold them. They
// go on broadcasting, so that the planner and the model agree on who is on the air.
pub fn Trial.check_a_failure(edit self) {
  network = companies[@rng.below(companies.size)]
  stopped = @names.filter(name => {
    it = @field.volunteers[name]
    it.networks.has(network) and not it.is_source and @rng.below(4) > 0
  })

  var doubted = Set<Name>()
  for _ in 0..2 {
    @rng.shuffle(edit @names)
    for name in copy @names {
      if stopped.has(name) or @field.volunteers[name].is_source { continue }
      edit it = @field.volunteers[name]
      for host in [it.parent, it.standby].filter_map(held => held) {
        if not stopped.has(host) { continue }
        it.delays[host] = :down
        doubted.add(host)
      }

      before = copy self
      @field.check_in(name)
      before.check_route(name, @field.volunteers[name], doubted)
    }
  }
}

// Judges what a relay holds after checking in, by the station as it was before.
fn Trial.check_route(self, name: Name, now: Volunteer, doubted: Set<Name>) {
  failing = companies.filter(network => {
    doubted.count(host => @field.volunteers[host].networks.has(network)) >= 2
  })

  at_risk = @names.filter(host => networks_above(@field, host).has_any(Set.of(failing)))
  had = @field.volunteers[name]
  if now.standby is some(standby) and now.standby != had.standby { expect not at_risk.has(standby) }

  rooms = @names.filter(host => not doubted.has(host) and @has_room(host, name))
  needs_a_parent =
    had.parent is not some(old_one) or doubted.has(old_one) or @field.cut_off.has((old_one, name))
  parent = now.parent else {
    expect needs_a_parent and rooms.is_empty()  // Rule 12.
    return
  }

  if now.parent != had.parent and at_risk.has(parent) {
    expect needs_a_parent and (parent == had.standby or rooms.all(host => at_risk.has(host)))
  }
}

// Whether the host has a slot that's free or only holds an idle standby, which this relay may take.
fn Trial.has_room(self, host: Name, name: Name) -> Bool {
  used = @field.volunteers.count((other, it) => {
    (it.parent == host or (it.standby == host and not @field.has_audio(other)))
      and not @field.cut_off.has((host, other))
  })

  @field.has_audio(host)
    and used < @field.volunteers[host].spare / bitrate
    and @is_safe_link(host, name)
}
