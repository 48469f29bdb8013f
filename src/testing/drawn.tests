// Stations that are drawn from a seed. Each has one or two sources.
import random
import ../report { Name, Networks }
import ./field { bitrate, Field, Volunteer }
import ./model { Trouble }

// A range of stations. A value is drawn evenly from each list.
pub data Shape {
  min_relays: Int,
  max_relays: Int,
  source_slots: List<Int>,
  relay_slots: List<Int>,
  max_delays: Int = 0,         // How many delays one server reports.
  reports_down: Bool = false,  // Whether a quarter of those are `down`.
  names_networks: Bool = false,
  ages: List<Duration> = [],  // How long it has run. With none, nobody has called yet.
}

// Room is scarce, some servers can't reach others, and some stations are in the middle of a swap.
pub const cramped: Shape = Shape {
  min_relays: 3,
  max_relays: 24,
  source_slots: [1, 2, 3],
  relay_slots: [0, 0, 1, 1, 2, 2, 3, 6],
  max_delays: 3,
  reports_down: true,
  ages: [0s, 10s, 30s, 300s, 305s, 310s],
}

// Most relays have a choice of servers. None is old enough to begin a swap, so a model can say
// which the planner should choose.
pub const networked: Shape = Shape {
  min_relays: 4,
  max_relays: 20,
  source_slots: [2, 3],
  relay_slots: [0, 1, 2, 3, 4, 6],
  max_delays: 5,
  names_networks: true,
  ages: [0s],
}

// It's small, so that a storm's faults often meet. The storm makes every call, and adds the delays.
pub const stormy: Shape = Shape {
  min_relays: 3,
  max_relays: 12,
  source_slots: [1, 2, 3],
  relay_slots: [0, 0, 1, 2, 2, 3, 4, 8],
}

pub const companies: List<Name> = ["free", "gandi", "ovh", "roubaix", "scaleway"]

pub data Drawn {
  rng: random.Rng,
  field: Field = Field {},
  names: List<Name> = [],
  silent: List<Name> = [],  // Sources that go on broadcasting, but don't call.
}

pub fn Drawn.new(shape: Shape, seed: Int) -> Drawn {
  var it = Drawn { rng: random.new(u64(seed)) }
  (sources, relays) = (it.rng.between(1, 2), it.rng.between(shape.min_relays, shape.max_relays))
  it.names = List.filled_by(sources + relays, n => Name("r{n}"))
  for n, name in copy it.names {
    volunteer = it.some_volunteer(shape, is_source: n < sources)
    it.field.volunteers[name] = volunteer
  }

  if it.rng.choice(shape.ages) is some(age) {
    for name in it.names { it.field.check_in(name) }
    it.field.run(age)
  }

  it
}

fn Drawn.some_volunteer(edit self, shape: Shape, is_source: Bool) -> Volunteer {
  slots = if is_source {
    one_of(edit @rng, shape.source_slots)
  } else {
    one_of(edit @rng, shape.relay_slots)
  }

  var it = Volunteer { is_source, spare: slots * bitrate, listeners: @rng.below(100) }
  if shape.names_networks { it.networks = some_networks(edit @rng) }
  for _ in 0..@rng.between(0, shape.max_delays) {
    host = one_of(edit @rng, @names)
    is_down = shape.reports_down and @rng.below(4) == 0
    it.delays[host] = if is_down { :down } else { :ms(@rng.below(300)) }
  }

  it
}

pub fn one_of<T: Copy>(edit rng: random.Rng, choices: [T]) -> T { choices[rng.below(choices.size)] }

pub fn some_networks(edit rng: random.Rng) -> Networks {
  var shuffled = copy companies
  rng.shuffle(edit shuffled)
  shuffled.first_items(one_of(edit rng, [0, 1, 1, 1, 2, 4])).sorted()
}

// The server leaves or goes silent. It remembers its route, and may still be following it.
pub fn Drawn.take_out(edit self, name: Name, says_goodbye: Bool) {
  held = copy @field.volunteers[name]
  if says_goodbye { @field.leave(name) }
  @field.volunteers[name] = Volunteer { ..held, is_up: false }
}

// This takes the planner's word for who is doubted.
pub fn Drawn.trouble(self) -> Trouble {
  names = @field.volunteers.keys()
  Trouble {
    gone: Set.of(names.filter(name => not @field.is_present(name))),
    doubted: Set.of(names.filter(name => @field.is_doubted(name))),
    silent: @silent,
  }
}

// Expects that nobody is off the air while a server that it can reach has a slot with no child.
pub fn Drawn.check_nobody_is_left_out(self) {
  for name, it in @field.volunteers {
    if not it.is_up or @field.has_audio(name) { continue }
    for host, server in @field.volunteers {
      if not @field.has_audio(host) or it.delays.get(host) == :down { continue }
      if @silent.has(host) { continue }
      children = @field.volunteers.count((_, child) => child.is_up and child.parent == host)
      expect children == server.spare / bitrate
    }
  }
}
