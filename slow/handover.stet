// Has a tenth of a full station hand over and leave, and then has every server give notice. With
// test/full_station.stet, this would take over a minute. README.md says how to run it.
import exec
import net
import settings
import ../test/full_station {
  all_servers, check, leave, path, round, Server, servers, settle, sign_in, sources, start,
  write_roster,
}

// Has a tenth of the relays give notice. Their feeds all empty, and then they leave, which takes
// nobody off the air.
fn hand_over(edit all: List<Server>, sockets: [net.Conn]) {
  for id in sources + 2..servers by 10 { all[id].is_leaving = true }
  settle(edit all, sockets)
  for edit server in all {
    if not server.is_leaving or server.is_feeding { continue }
    leave(sockets[server.id])
    server.has_left = true
  }

  check(all)

  waiting = all.count(server => server.is_leaving and server.is_feeding)
  if waiting > 0 { panic("{waiting} relays couldn't hand over") }
}

fn main() {
  port = settings.port("PORT") else panic("PORT isn't set")
  write_roster()
  planner = start(port)
  sockets = List.filled_by(servers, id => sign_in(port, id))
  var all = all_servers()
  settle(edit all, sockets)
  hand_over(edit all, sockets)

  for edit server in all { server.is_leaving = true }
  for _ in 0..3 { _ = round(edit all, sockets) }
  if round(edit all, sockets) != 0 { panic("somebody moved, though everyone is leaving") }
  for server in all {
    if server.has_left { continue }
    _ = path(all, server.id)
    if server.standby is not none { panic("r{server.id} has a leaving standby") }
  }

  if exec.stop(planner, :term, 10s) is not :exited(0) { panic("the planner didn't stop cleanly") }
}
