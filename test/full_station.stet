// Runs the built planner with the most servers that it allows, all calling at once over real
// sockets. It kills the planner once they've settled, and then has a tenth of them leave.
// Then another tenth leave and come straight back. Last, each names four networks, and one asks for
// RISK.
import exec
import io
import net
import settings

pub const servers = 2_000
pub const sources = 2

pub data Server {
  id: Int,
  slots: Int,
  route: Int = 0,
  parent: Int? = none,
  standby: Int? = none,
  is_leaving: Bool = false,
  has_left: Bool = false,
  is_feeding: Bool = false,
  networks: Text = "-",
}

pub fn all_servers() -> List<Server> {
  List.filled_by(servers, id => {
    Server { id, slots: if id < sources { 6 } else { [0, 1, 2, 3, 4, 8, 2][id % 7] } }
  })
}

fn token(id: Int) -> Text { "token-of-server-{id}" }

pub fn write_roster() {
  var text = ""
  for id in 0..=servers {
    text.add("r{id} {if id < sources { 1 } else { 0 }} {token(id)}\n")
  }

  io.save("roster", text)
}

fn read_line(socket: net.Conn) -> Text {
  var bytes = List<u8>()
  while not bytes.ends_with("\n") {
    bytes.extend(socket.next() else panic("the planner hung up"))
  }

  bytes.utf8_lossy().trim_end()
}

pub fn sign_in(port: net.Port, id: Int) -> net.Conn {
  socket = net.connect("127.0.0.1", port)
  socket.add("HELLO {token(id)}\n".bytes)
  if read_line(socket) != "OK r{id}" { panic("r{id} couldn't sign in") }
  socket
}

fn Server.call(self) -> Text {
  from: Text = if @parent is some(parent) { "r{parent}" } else { "-" }
  leaving = if @is_leaving { "yes" } else { "no" }
  "CALL address=r{@id}.example:8000 spare={@slots * 128} listeners=9 route={@route} from={from} networks={@networks} leaving={leaving}\n"
}

// Reads a field such as `parent=r7@r7.example:8000`.
fn id_in(field: Str) -> Int? { (try field.cut('=').1).cut('@').0.trim_prefix("r").to_int() }

// Returns true if the server has a new route.
fn Server.follow(edit self, reply: Str) -> Bool {
  ["ROUTE", number, parent, standby, feed, _] = reply.words().list()[..] else panic("{reply}")
  if feed.count("@") > @slots { panic("r{@id} is told to feed too many") }
  @is_feeding = feed != "feed=-"
  route = number.to_int() else panic("{reply}")
  (@parent, @standby) = (id_in(parent), id_in(standby))
  replace(edit @route, route) != route
}

// Has everyone call at once. Returns the number of new routes.
pub fn round(edit all: List<Server>, sockets: [net.Conn]) -> Int {
  for server in all {
    if not server.has_left { sockets[server.id].add(server.call().bytes) }
  }

  var changes = 0
  for edit server in all {
    if not server.has_left and server.follow(read_line(sockets[server.id])) { changes += 1 }
  }

  changes
}

// One round without a new route isn't enough. Its calls confirm the last round's routes, which
// frees slots that those who called earlier haven't seen yet.
pub fn settle(edit all: List<Server>, sockets: [net.Conn]) {
  var quiet_rounds = 0
  for _ in 0..80 {
    quiet_rounds = if round(edit all, sockets) == 0 { quiet_rounds + 1 } else { 0 }
    if quiet_rounds == 2 { return check(all) }
  }

  panic("the trees never settled")
}

// Returns the servers from this one up to its source.
pub fn path(all: [Server], id: Int) -> List<Int> {
  var ids: List<Int> = [id], next = id
  while all[next].parent is some(parent) {
    if ids.has(parent) { panic("r{parent} is beneath itself") }
    ids.push(parent)
    next = parent
  }

  if next >= sources or ids.any(each => all[each].has_left) { panic("r{id} is off the air") }
  ids
}

pub fn check(all: [Server]) {
  var used = List.filled(all.size, 0), deepest = 0, standbys = 0
  for server in all {
    if server.has_left { continue }
    deepest = max(deepest, path(all, server.id).size - 1)
    parent = server.parent else continue
    used[parent] += 1
    standby = server.standby else continue
    used[standby] += 1
    standbys += 1
    if path(all, standby).has(parent) { panic("r{server.id}'s standby depends on its parent") }
  }

  if all.any(server => used[server.id] > server.slots) { panic("a server is overloaded") }
  Console.print("settled with a depth of {deepest}, and {standbys} standbys")
  if standbys < servers / 2 { panic("too few relays have a standby") }
}

pub fn leave(socket: net.Conn) {
  socket.add("LEAVE\n".bytes)
  if read_line(socket) != "OK" { panic("a server couldn't leave") }
}

// Has the relay that the plan has no place for call, and returns its connection.
fn turn_away_extra(port: net.Port) -> net.Conn {
  extra = sign_in(port, servers)
  extra.add(Server { id: servers, slots: 1 }.call().bytes)
  if read_line(extra) != "ERR full" { panic("one server too many was let in") }
  extra
}

// Has every server name four of the longest networks, which no other names.
fn name_networks(edit all: List<Server>) {
  for edit server in all {
    server.networks = List.filled_by(4, n => "{server.id}-{n}".pad_start(64, 'x')).join(",")
  }
}

// Each line has one server's own listeners, and divides those of the rest of its branch.
fn check_risk(all: [Server], socket: net.Conn) {
  var branches = List.filled(all.size, 0)
  for server in all {
    if server.has_left { continue }
    for id in path(all, server.id) { branches[id] += 1 }
  }

  began = Clock.monotonic()
  count = 4 * all.count(server => not server.has_left)
  socket.add("RISK\n".bytes)
  var reply = List<u8>()
  while reply.count(byte => byte == '\n') <= count {
    reply.extend(socket.next() else panic("the planner hung up"))
  }

  if Clock.monotonic() - began > 1s { panic("RISK took too long") }

  text = reply.utf8_lossy()
  lines = text.lines()
  if lines[0] != "RISK {count}" or lines.size != count + 1 {
    panic("RISK lists the wrong networks")
  }

  for line in lines[1..] {
    [network, "own=9", saved, cut] = line.words().list()[..] else panic("{line}")
    id = network.trim_chars("x").cut('-').0.to_int() else panic("{line}")
    if number_in(saved) + number_in(cut) != 9 * (branches[id] - 1) { panic("{line}") }
  }
}

fn number_in(field: Str) -> Int { field.cut('=').1?.to_int() else panic("{field}") }

// The planner gets 4,096 open files, which is all that many systems allow.
pub fn start(port: net.Port) -> exec.Child {
  program = Env.get("PROGRAM") else panic("PROGRAM isn't set")
  script = `ulimit -n 4096 && exec "$0" --listen "$1" --roster roster`
  command = exec.any_program("sh", ["-c", script, copy Str(program), "127.0.0.1:{port}"])
  :started(planner) = exec.start(command, exec.Start { output: :pipe, error: :inherit })
    else panic("the planner didn't start")
  if Exec.stream(planner, :output)?.next() is none { panic("the planner didn't start") }
  planner
}

fn main() {
  port = settings.port("PORT") else panic("PORT isn't set")
  write_roster()
  var all = all_servers()

  first = start(port)
  var sockets = List.filled_by(servers, id => sign_in(port, id))

  // The relays all get there before the sources, whose places are kept.
  for id in 0..sources { all[id].has_left = true }
  _ = round(edit all, sockets)
  _ = turn_away_extra(port)
  for id in 0..sources { all[id].has_left = false }
  settle(edit all, sockets)

  extra = turn_away_extra(port)
  extra.add("TREE\n".bytes)
  if not read_line(extra).starts_with("TREE {servers}\n") { panic("the listing is wrong") }

  _ = exec.stop(first, :kill, 10s)
  second = start(port)
  sockets.clear()
  sockets = List.filled_by(servers, id => sign_in(port, id))
  if round(edit all, sockets) != 0 { panic("the restart moved somebody") }

  for id in sources..servers by 10 {
    leave(sockets[id])
    all[id].has_left = true
  }

  settle(edit all, sockets)
  for id in sources + 1..servers by 10 {
    leave(sockets[id])
    all[id] = Server { id, slots: all[id].slots }
  }

  settle(edit all, sockets)
  name_networks(edit all)
  if round(edit all, sockets) != 0 { panic("networks that nobody shares moved somebody") }
  check_risk(all, sockets[0])
  if exec.stop(second, :term, 10s) is not :exited(0) { panic("the planner didn't stop cleanly") }
}
