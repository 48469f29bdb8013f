// Works out what an outage of each network would cost, by the routes that TREE shows.
import ./report { Listeners, Name }
import ./routes { Id, max_relays }
import ./survey { plus, Survey }

// The listeners at servers that name the network, and those beneath that would be saved or cut off.
pub data Cost { network: Name, own: Int = 0, saved: Int = 0, cut: Int = 0 }

// A server that's on the air or is a silent source, with the links that count. Only a source has no
// parent.
data Server { id: Id, listeners: Listeners, parent: Id? = none, standby: Id? = none }

type Fate = unharmed | stopped | saved | cut

// Lists each network that's on the path of a server that's on the air. The largest cut comes first.
pub fn costs(survey: Survey) -> List<Cost> {
  servers = upstream_first(survey)
  var all = List<Cost>()
  for network, stopped in servers_by_network(survey, servers) {
    all.push(cost_of(network, servers, stopped))
  }

  all.sorted_by(it => (-it.cut, it.network[..]))
}

fn servers_by_network(survey: Survey, servers: [Server]) -> Map<Name, List<Id>> {
  var by_network = Map<Name, List<Id>>()
  for server in servers {
    for network in survey.relay(server.id).networks {
      by_network.get_or_insert(network, []).push(server.id)
    }
  }

  by_network
}

// Lists the servers on the paths of those that are on the air, each after its parent and its
// standby. Rule 1 means that there's such an order, and it lets one pass follow chains of any
// length.
fn upstream_first(survey: Survey) -> List<Server> {
  var servers = List<Server>(), listed = Set<Id>(), todo = copy survey.on_air
  while todo.last() is some(id) {
    it = server_at(survey, id)
    if it.parent is some(parent) and not listed.has(parent) {
      todo.push(parent)
    } else if it.standby is some(standby) and not listed.has(standby) {
      todo.push(standby)
    } else {
      _ = todo.pop()
      if listed.add(id) { servers.push(it) }
    }
  }

  servers
}

// A server that's on the air has a slot at its parent, which is on the air or is a silent source.
fn server_at(survey: Survey, id: Id) -> Server {
  if not survey.is_on_air(id) { return Server { id, listeners: 0 } }
  relay = survey.relay(id)
  route = relay.route() else return Server { id, listeners: relay.listeners }
  is_ready =
    route.standby is some(standby) and survey.is_on_air(standby) and survey.feeds(standby, id)
  Server {
    id,
    listeners: relay.listeners,
    parent: route.parent,
    standby: if is_ready { route.standby } else { none },
  }
}

fn cost_of(network: Name, servers: [Server], stopped: [Id]) -> Cost {
  var cost = Cost { network }, fates = List.filled(max_relays, Fate.cut)
  for id in stopped { fates[id] = :stopped }
  for server in servers {
    if fates[server.id] != :stopped { fates[server.id] = fate_of(server, fates) }
    match fates[server.id] {
      :unharmed => {}
      :stopped => cost.own = plus(cost.own, server.listeners)
      :saved => cost.saved = plus(cost.saved, server.listeners)
      :cut => cost.cut = plus(cost.cut, server.listeners)
    }
  }

  cost
}

// This is for a server that doesn't name the network.
inline fn fate_of(server: Server, fates: [Fate]) -> Fate {
  parent = server.parent else return :unharmed
  match fates[parent] {
    :unharmed => :unharmed
    :saved => :saved
    :stopped | :cut => if server.standby is some(standby) and fates[standby] is :unharmed | :saved {
      :saved
    } else {
      :cut
    }
  }
}
