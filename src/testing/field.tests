// A station's volunteers, who follow the protocol as README.md gives it, for tests of the planner.
// They know only what its replies tell them.
import server/saved_state
import ../planner { Orders, Station }
import ../presence
import ../report { Caller, Delay, Kbps, Listeners, Name, Networks, Report }
import ../routes { Id }
import ../state { Relay, State }
import ../replies

pub const bitrate = 100

pub data Volunteer {
  is_source: Bool = false,
  spare: Kbps,
  listeners: Listeners = 10,
  delays: Map<Name, Delay> = Map(),
  networks: Networks = [],
  is_leaving: Bool = false,
  route: Int = 0,
  parent: Name? = none,
  standby: Name? = none,
  from: Name? = none,
  feed: List<Name> = [],
  is_up: Bool = true,
}

// The routes that a relay has been told since it joined or came back, and when it was last heard,
// on the planner's clock.
data Standing { routes: Set<Int> = Set(), heard_at: Duration = 0s }

pub data Field {
  state: State = State(),
  volunteers: Map<Name, Volunteer> = Map(),
  now: Moment = Moment.epoch(),
  highest_route: Int = 0,
  standings: Map<Name, Standing> = Map(),
  reported_slots: Map<Name, Int> = Map(),

  // Each is a server, and a relay that it has had to drop. The relay may not know that yet.
  cut_off: Set<(Name, Name)> = Set(),
}

// ## Delivering a call, and checking the reply

pub fn Field.report(self, name: Name) -> Report {
  it = @volunteers[name]
  Report {
    address: "{name}:80",
    spare: it.spare,
    listeners: it.listeners,
    route: it.route,
    from: it.from,
    delays: it.delays,
    networks: it.networks,
    is_leaving: it.is_leaving,
  }
}

pub fn Field.deliver(edit self, name: Name, report: Report) -> Orders {
  @try_to_deliver(name, report) else panic("{name} was turned away")
}

// Delivers a call to the planner, and holds its change to the store's rules. Unless the reply only
// repeats a route that isn't confirmed, each server that it names must be ready to feed the caller.
pub fn Field.try_to_deliver(edit self, name: Name, report: Report) -> Orders? {
  before = copy @state
  caller = Caller { name, is_source: @volunteers[name].is_source }
  sources = @volunteers.filter_map((each, it) => if it.is_source { Text(each) } else { none })
  clock_limit = presence.clock_limit(@state, uptime: 1h)
  reply = planner.call(edit @state, caller, report, Station { bitrate, sources }, @now, clock_limit)
  expect keeps_rules(before, @state)
  orders = try reply
  expect orders.feed.size * bitrate <= report.spare

  @reported_slots[name] = report.spare / bitrate
  @note_cuts(before, name)
  if orders.parent is some(parent) { @note_cuts(before, parent.name) }
  hosts = [orders.parent, orders.standby].filter_map(it => it)
  for host in hosts { @check_needed_standbys(before, host.name) }

  is_new_route = orders.route > @highest_route
  is_confirmed = orders.again > 0s
  is_back = not @is_present(name)
  if is_back { @standings[name] = Standing {} }
  @standings[name].routes.add(orders.route)
  if is_new_route or is_confirmed or is_back {
    @standings[name].heard_at = @state.clock
    for host in hosts {
      expect @has_slot_for(host.name, name)
      _ = @cut_off.swap_remove((host.name, name))
    }
  }

  if is_confirmed { @cut_off.retain(((_, relay)) => relay != name) }
  @highest_route = max(@highest_route, orders.route)
  orders
}

// A server may drop relays to fit its bandwidth, or to take a new child. Either leaves it full.
fn Field.note_cuts(edit self, before: State, host: Name) {
  fed = list_of(@state, host)
  if fed.size < @reported_slots[host] { return }
  for name in list_of(before, host) {
    if not fed.has(name) { @cut_off.add((host, name)) }
  }
}

// Rule 12: if this server has dropped a relay that has it as standby, for the caller's sake, then
// nothing that was on the path of that relay's parent is doubted.
fn Field.check_needed_standbys(self, before: State, host: Name) {
  for name in list_of(before, host) {
    if @has_slot_for(host, name) or not @is_present(name) { continue }
    route = @state.relay(@state.id_of(name) else panic("it's present")).route() else continue
    if route.standby != @state.id_of(host) { continue }
    var next: Id? = route.parent
    while next is some(server) {
      expect not @state.relay(server).is_doubted
      next = before.relay(server).route()?.parent
    }
  }
}

fn list_of(state: State, host: Name) -> List<Name> {
  host_id = state.id_of(host) else return []
  state.relay(host_id).feed.relays.map(id => Name(state.relay(id).name))
}

// Whether it has joined, and hasn't since left or been silent for over twenty seconds.
pub fn Field.is_present(self, name: Name) -> Bool {
  @standings.get(name) is some(standing) and @state.clock - standing.heard_at <= 20s
}

// The planner answers for every route that it tells a relay, until it gives up on that relay.
pub fn Field.answers_for(self, name: Name, route: Int) -> Bool {
  @is_present(name) and @standings[name].routes.has(route)
}

fn keeps_rules(before: State, after: State) -> Bool {
  var tx = saved_state.fake_tx("", Moment.epoch())
  saved_state.run_rules(before, after, edit tx)
  tx.broken_rule is none
}

// ## Joining and leaving

pub fn Field.add_source(edit self, name: Name, slots: Int) {
  @volunteers[name] = Volunteer { is_source: true, spare: slots * bitrate }
  @check_in(name)
}

pub fn Field.add(edit self, name: Name, slots: Int, listeners: Listeners = 10) {
  @volunteers[name] = Volunteer { spare: slots * bitrate, listeners }
  @check_in(name)
}

// Adds a relay that gets this parent and this standby, by reporting the others as down.
pub fn Field.put(
  edit self,
  name: Name,
  slots: Int,
  parent: Name,
  standby: Name? = none,
  on: Networks = [],
) {
  @volunteers[name] = Volunteer { spare: slots * bitrate, networks: on }
  @reach_only(name, [parent])
  @check_in(name)
  if standby is some(host) { @reach_only(name, [parent, host]) }
  @check_in(name)
  expect @volunteers[name].parent == parent and @volunteers[name].standby == standby
}

// Adds a relay that has no slots, and has yet to call. Its delays are 10 ms, 20 ms and so on.
pub fn Field.enlist(
  edit self,
  name: Name,
  hosts: [Name],
  listeners: Listeners = 10,
  on: Networks = [],
) {
  @volunteers[name] = Volunteer { spare: 0, listeners, networks: on }
  for at, host in hosts { @measure(name, host, :ms(10 + 10 * at)) }
}

pub fn Field.leave(edit self, name: Name) {
  before = copy @state
  planner.leave(edit @state, name)
  expect keeps_rules(before, @state)
  _ = @standings.swap_remove(name)
  @crash(name)
}

// It stops without a word, and loses what it was told.
pub fn Field.crash(edit self, name: Name) {
  edit it = @volunteers[name]
  it = Volunteer {
    is_source: it.is_source,
    spare: it.spare,
    listeners: it.listeners,
    networks: it.networks,
    is_up: false,
  }
}

// Starts a relay that had stopped, and returns the reply to its first call, which it hasn't yet
// followed. Each server that the reply names must feed it.
pub fn Field.restart(edit self, name: Name) -> Orders {
  @volunteers[name].is_up = true
  expect @report(name).route == 0 and @report(name).from is none
  orders = @call(name)
  for host in [orders.parent, orders.standby] {
    if host is some(it) { expect @call(it.name).feed.any(peer => peer.name == name) }
  }

  orders
}

// ## Delays and failures

pub fn Field.measure(edit self, name: Name, host: Name, delay: Delay) {
  @volunteers[name].delays[host] = delay
}

// The relay has lost the broadcast, and will report this server as down.
pub fn Field.lose(edit self, name: Name, host: Name) {
  @volunteers[name].from = none
  @measure(name, host, :down)
}

pub const towns: List<Name> = [
  "paris", "lyon", "metz", "dijon", "nice", "caen", "brest", "pau", "lille", "nancy",
]

// The relay will report every other town as down.
pub fn Field.reach_only(edit self, name: Name, hosts: [Name]) {
  @volunteers[name].delays.clear()
  for town in towns {
    if not hosts.has(town) { @measure(name, town, :down) }
  }
}

pub fn Field.forget_delays(edit self) {
  for name in @volunteers.keys() { @volunteers[name].delays.clear() }
}

// Has the planner doubt this server, without any relay's report.
pub fn Field.doubt(edit self, name: Name) {
  id = @state.id_of(name) else panic("{name} hasn't joined")
  @state.update(id, relay => { relay.is_doubted = true })
}

// Has two servers that name ovh join, and has them doubted.
pub fn Field.fail_ovh(edit self) {
  for name in ["lille", "nancy"] {
    @volunteers[name] = Volunteer { is_source: true, spare: 0, networks: ["ovh"] }
    @check_in(name)
    @doubt(name)
  }
}

// ## Calling, and following the reply

pub fn Field.call(edit self, name: Name) -> Orders { @deliver(name, @report(name)) }

pub fn Field.follow(edit self, name: Name, orders: Orders) {
  edit it = @volunteers[name]
  it.feed = orders.feed.map(peer => peer.name)
  if orders.route == it.route and orders.parent?.name == it.parent { return }
  it.route = orders.route
  it.parent = orders.parent?.name
  it.standby = orders.standby?.name
  it.from = it.parent
}

// The new parent doesn't answer, so the relay stays on its old one, and lets go of all else.
pub fn Field.stay(edit self, name: Name, orders: Orders) {
  new_parent = orders.parent else panic("{name} wasn't told to move")
  edit it = @volunteers[name]
  it.feed = orders.feed.map(peer => peer.name)
  it.route = orders.route
  it.standby = none
  it.delays[new_parent.name] = :down
}

// A relay that isn't getting the broadcast tries its parent, and then its standby.
pub fn Field.tune_in(edit self, name: Name) {
  if @has_audio(name) { return }
  hosts = [@volunteers[name].parent, @volunteers[name].standby].filter_map(host => host)
  @volunteers[name].from = hosts.first_where(host => @would_send(host, name))
}

// Calls and follows the orders, until there's nothing to confirm.
pub fn Field.check_in(edit self, name: Name) {
  for _ in 0..10 {
    orders = @call(name)
    @follow(name, orders)
    if orders.again > 0s { return }
  }

  panic("the planner keeps changing its mind")
}

// Has the server call, and returns whom it's told to feed.
pub fn Field.call_for_feed(edit self, name: Name) -> Text {
  @call(name).feed.map(peer => Text(peer.name)).join(" ")
}

// Has the relay make one call and follow the reply. Returns its parent and its standby.
pub fn Field.next_route(edit self, name: Name) -> Text {
  @follow(name, @call(name))
  "{@parent(name)} {@standby(name)}"
}

// Has the relay call, and returns whether it's told the route that it has.
pub fn Field.keeps_its_route(edit self, name: Name) -> Bool {
  @call(name).route == @volunteers[name].route
}

pub fn Field.report_networks(edit self, name: Name, networks: Networks) {
  @volunteers[name].networks = networks
  @check_in(name)
}

pub fn Field.give_notice(edit self, name: Name) {
  @volunteers[name].is_leaving = true
  @check_in(name)
}

// Has everyone who's up check in every five seconds, for this long.
pub fn Field.run(edit self, duration: Duration) {
  end = @now + duration
  while @now < end {
    @now += 5s
    for name in @volunteers.keys() {
      if @volunteers[name].is_up { @check_in(name) }
    }
  }
}

// Runs the station, and checks that nobody is ever without a parent.
pub fn Field.run_without_a_gap(edit self, duration: Duration) {
  end = @now + duration
  while @now < end {
    @run(5s)
    for name in @volunteers.keys() { expect @has_audio(name) }
  }
}

// ## Looking, without a call

pub fn Field.parent(self, name: Name) -> Str { @volunteers[name].parent else "-" }

pub fn Field.standby(self, name: Name) -> Str { @volunteers[name].standby else "-" }

pub fn Field.parents(self, names: [Name]) -> Text {
  names.map(name => Text(@parent(name))).join(" ")
}

// Returns the server's line in TREE.
pub fn Field.listing(self, name: Name) -> Text {
  tree = replies.tree(@state)
  tree.lines().first_where(line => line.starts_with("{name}@")) else panic("it's listed")
}

pub fn Field.is_doubted(self, name: Name) -> Bool {
  @state.id_of(name) is some(id) and @state.relay(id).is_doubted
}

// Whether the broadcast really reaches this volunteer.
pub fn Field.has_audio(self, name: Name) -> Bool {
  it = @volunteers[name]
  it.is_up and (it.is_source or (it.from is some(host) and @would_send(host, name)))
}

fn Field.would_send(self, host: Name, name: Name) -> Bool {
  @has_slot_for(host, name) and @has_audio(host)
}

// A server that gets an unknown relay asks the planner for its list again, so this reads that list.
pub fn Field.has_slot_for(self, host: Name, name: Name) -> Bool {
  host_id = @state.id_of(host) else return false
  id = @state.id_of(name) else return false
  @state.relay(host_id).feed.relays.has(id)
}
