// Works out what an outage of each network would cost, by the routes that TREE shows.
part proofs/risk

import ./report { Listeners, Name }
import ./routes { Id, max_relays }
import ./survey { plus, Survey }

pub type Total = Int where it >= 0

// The listeners at servers that name the network, and those beneath that would be saved or cut off.
pub data Cost { network: Name, own: Total = 0, saved: Total = 0, cut: Total = 0 }

// A server that's on the air or is a silent source, with the links that count.
data Server { id: Id, listeners: Listeners, is_source: Bool, parent: Id?, standby: Id? }

type Fate = unharmed | stopped | saved | cut

// Lists each network that's on the path of a server that's on the air. The largest cut comes first.
pub fn costs(survey: Survey) -> List<Cost> {
  servers = upstream_first(survey)
  var all = List<Cost>()
  for network, stopped in servers_by_network(survey, servers) {
    all.push(add_up(network, servers, fates_without(network, survey, servers, stopped)))
  }

  all.sorted_by(it => (-it.cut, it.network[..]))
}

fn servers_by_network(survey: Survey, servers: [Server]) -> Map<Name, List<Id>> {
  proved require every server in servers { survey.has(server.id) }
  claim every server in servers { is_listed(survey, server.id, result) }

  var by_network = Map<Name, List<Id>>()
  for at, server in servers {
    invariant every done in 0..at { is_listed(survey, servers[done].id, by_network) }

    networks = survey.relay(server.id).networks
    for n, network in networks {
      invariant every done in 0..at { is_listed(survey, servers[done].id, by_network) }
      invariant every done in 0..n {
        by_network.get(networks[done]) is some(ids) and ids.has(server.id)
      }

      by_network.get_or_insert(network, []).push(server.id)
    }
  }

  by_network
}

// Lists the servers on the paths of those that are on the air, each after its parent and its
// standby. Rule 1 means that there's such an order, and it lets one pass follow chains of any
// length.
fn upstream_first(survey: Survey) -> List<Server> {
  claim every server in result { server.is_true_of(survey) }

  var servers = List<Server>(), listed = Set<Id>(), todo = copy survey.on_air
  while todo.last() is some(id) {
    invariant every other in todo { survey.has(other) }

    it = server_at(survey, id)
    if it.parent is some(parent) and not listed.has(parent) {
      todo.push(parent)
    } else if it.standby is some(standby) and not listed.has(standby) {
      todo.push(standby)
    } else {
      _ = todo.pop()
      if listed.add(id) { servers.push(it) }
    }
  }

  servers
}

fn server_at(survey: Survey, id: Id) -> Server {
  proved require survey.has(id)
  claim result.id == id and result.is_true_of(survey)

  relay = survey.relay(id)
  var parent = relay.route()?.parent, standby = relay.route()?.standby
  if parent is some(host) and not is_usable(survey, host, id, as_parent: true) { parent = none }
  if standby is some(host) and not is_usable(survey, host, id, as_parent: false) { standby = none }
  listeners = if survey.is_on_air(id) { relay.listeners } else { 0 }
  Server { id, listeners, is_source: relay.is_source and relay.has_broadcast, parent, standby }
}

inline fn is_usable(survey: Survey, host: Id, id: Id, as_parent: Bool) -> Bool {
  survey.feeds(host, id)
    and (survey.is_on_air(host) or (as_parent and survey.relay(host).is_silent_source()))
}

// Returns each server's fate at the index of its id, given those that name the network.
fn fates_without(network: Name, survey: Survey, servers: [Server], stopped: [Id]) -> List<Fate> {
  proved require every server in servers {
    server.is_true_of(survey) and (stopped.has(server.id) or not names(survey, server.id, network))
  }

  claim result.size == max_relays

  // Rule 11: a server is only saved if a chain that avoids the network leads to a source.
  claim every id: Id { result[id] != :saved or survives(survey, network, id) }

  var fates = List.filled(max_relays, Fate.cut)
  for id in stopped { fates[id] = :stopped }
  for server in servers {
    invariant every id in stopped { fates[id] == :stopped }
    invariant every id: Id { not is_fed(fates[id]) or survives(survey, network, id) }

    // A source is a chain by itself.
    proof sources_survive(survey, network, server.id)

    // The parent's chain extends to this server.
    proof if server.parent is some(host) { chains_grow(survey, network, server.id, host) }

    // So does the standby's.
    proof if server.standby is some(host) { chains_grow(survey, network, server.id, host) }
    if fates[server.id] != :stopped { fates[server.id] = fate_of(server, fates) }
  }

  fates
}

// This is for a server that doesn't name the network.
inline fn fate_of(server: Server, fates: [Fate]) -> Fate {
  if server.is_source { return :unharmed }
  if server.parent is some(parent) and is_fed(fates[parent]) { return fates[parent] }
  if server.standby is some(standby) and is_fed(fates[standby]) { :saved } else { :cut }
}

fn is_fed(fate: Fate) -> Bool { fate is :unharmed | :saved }

fn add_up(network: Name, servers: [Server], fates: [Fate]) -> Cost {
  proved require fates.size == max_relays

  var cost = Cost { network }
  for server in servers {
    match fates[server.id] {
      :unharmed => {}
      :stopped => cost.own = plus(cost.own, server.listeners)
      :saved => cost.saved = plus(cost.saved, server.listeners)
      :cut => cost.cut = plus(cost.cut, server.listeners)
    }
  }

  cost
}
