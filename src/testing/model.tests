// A slow model of paths and room, by which drawn stations judge the planner. It reads what the
// volunteers hold, and must share no code with the planner's own search.
import ../report { Name }
import ./field { bitrate, Field, Volunteer }

// ## Paths

pub fn ancestors(station: Field, name: Name) -> List<Name> {
  parent = station.volunteers[name].parent else return []
  [parent] + ancestors(station, parent)
}

pub fn path(station: Field, name: Name) -> List<Name> { [name] + ancestors(station, name) }

// A server, and all that it may receive the broadcast through.
pub fn path_up_from(station: Map<Name, Volunteer>, name: Name) -> Set<Name> {
  var found = Set.of([name]), todo: List<Name> = [name]
  while todo.pop() is some(next) {
    it = station[next]
    for host in [it.parent, it.standby].filter_map(held => held) {
      if found.add(host) { todo.push(host) }
    }
  }

  found
}

// ## Room

// What the planner should know to be wrong, by the time that it answers a call.
pub data Trouble {
  gone: Set<Name> = Set(),
  doubted: Set<Name> = Set(),
  silent: List<Name> = [],  // Sources that go on broadcasting, but don't call.
}

// Whether `host` has the broadcast and a slot, and the relay can reach it without breaking rule 1
// or rule 3. A standby's slot will do, unless its holder needs it.
pub fn has_room(station: Field, trouble: Trouble, host: Name, name: Name) -> Bool {
  used = station.volunteers.count((other, it) => {
    (it.parent == host or (it.standby == host and needs_its_standby(station, trouble, other)))
      and other != name
      and not trouble.gone.has(other)
      and not station.cut_off.has((host, other))
  })

  station.has_audio(host)
    and is_on_offer(station, trouble.silent, host, name)
    and station.volunteers[name].delays.get(host) != :down
    and used < station.volunteers[host].spare / bitrate
    and is_safe_link(station, trouble, host, name)
}

fn needs_its_standby(station: Field, trouble: Trouble, name: Name) -> Bool {
  not station.has_audio(name) or ancestors(station, name).any(above => trouble.doubted.has(above))
}

// Whether the silent sources allow this relay to be given this parent.
pub fn is_on_offer(station: Field, silent: [Name], host: Name, name: Name) -> Bool {
  is_silent_child = station.volunteers[name].parent is some(parent) and silent.has(parent)
  not silent.has(host)
    and not (is_silent_child and ancestors(station, host).any(above => silent.has(above)))
}

// Rules 1 and 3. Every link counts as a path, but the standby of a gone relay isn't protected.
pub fn is_safe_link(station: Field, trouble: Trouble, host: Name, name: Name) -> Bool {
  above_host = path_up_from(station.volunteers, host)
  not above_host.has(name) and station.volunteers.all((other, it) => {
    (some(parent), some(standby)) = (it.parent, it.standby) else return true
    trouble.gone.has(other)
      or not (above_host.has(parent) and path_up_from(station.volunteers, standby).has(name))
  })
}

// ## Choosing a server

pub fn is_ruled_out_by_a_notice(station: Field, standby: Name, parent: Name) -> Bool {
  path(station, standby).any(server => {
    station.volunteers[server].is_leaving
      and (server == standby or not path(station, parent).has(server))
  })
}

pub fn delay_ms(station: Field, name: Name, host: Name) -> Int {
  if station.volunteers[name].delays.get(host) is some(:ms(ms)) { ms } else { 100 }
}

pub fn networks_above(station: Field, name: Name) -> Set<Name> {
  Set.of(path(station, name).flat_map(server => station.volunteers[server].networks))
}
