// Handles one connection. A relay gets its reply only once the plan is safely on disk.
import error
import net
import server/listener
import server/rate
import server/rules
import ./connections
import ./planner { Station }
import ./presence
import ./protocol { Malformed }
import ./replies
import ./report { Caller, Report }
import ./roster { Roster }
import ./state { database }

const max_hello_size = 1_024
const max_line_size = 16_384
const listing_bytes_per_relay = 2_048  // The memory that it takes to answer TREE or RISK.

// These are far more than a relay needs, and keep one that's stuck in a loop from slowing the rest.
const change_rate = rate.Rate { name: "changes", n: 5, per: 1s, burst: 100 }
const tree_rate = rate.Rate { name: "trees", n: 1, per: 10s, burst: 10 }

pub const options: listener.Options = listener.Options {
  request_read_timeout: 10s,
  shutdown_timeout: 4s,
  files_per_connection: 0,
  memory_per_connection: 64 << 10,
}

// What every connection is served with.
pub data Service { roster: Roster, station: Station, started_at: MonotonicTime }

pub fn handle_connection(edit connection: listener.Connection, service: Service) {
  // Rule 6: each CALL and LEAVE is made in the name that the connection signed in with.
  claim before planner.call(_, speaker, _, _, _, _) { sign_in returned some(speaker) }
  claim before planner.leave(_, name) {
    any sign_in(_, _, _) returned signed_in { signed_in?.name == name }
  }

  connection.mark_idle()  // A shutdown doesn't wait for a connection that is between requests.
  hello = connection.read_line(max_hello_size)
  caller =
    sign_in(connection.socket, hello, service.roster) else return connection.send("ERR denied\n")
  _seat =
    connections.take_seat(caller.name, connection.socket) else return connection.send("ERR busy\n")
  connection.send("OK {caller.name}\n")

  loop {
    connection.mark_idle()
    line = connection.read_line(max_line_size)
    reply = respond(edit connection, caller, line, service) catch e {
      match e {
        Malformed(:unknown) => return connection.send("ERR unknown\n")
        Malformed(:bad(field)) => "ERR bad {field}"
        listener.EndReason(reason) => fail reason
        error.Error(failure) => {
          Log.line("can't save the plan: {failure}")
          "ERR down"
        }
      }
    }

    connection.send("{reply}\n")
  }
}

fn sign_in(socket: net.Conn, line: [u8], roster: Roster) -> Caller? {
  request = protocol.parse(line) catch _ { return none }
  :hello(token) = request else return none
  roster.sign_in(socket, token)
}

fn respond(
  edit connection: listener.Connection,
  caller: Caller,
  line: [u8],
  service: Service,
) -> Text {
  request = protocol.parse(line)
  limit = if request is :tree | :risk { tree_rate } else { change_rate }
  if not rate.spend(limit, caller.name, 1) { return "ERR busy" }
  match request {
    :hello(_) => fail Malformed.unknown
    :call(report) => call(caller, report, service)
    :tree | :risk => {
      connection.reserve_memory(database.state().id_limit() * listing_bytes_per_relay)
      if request is :tree { replies.tree(database.state()) } else { replies.risk(database.state()) }
    }
    :leave => {
      database.change(rules.no_caller(), (state, _) => planner.leave(edit state, caller.name))
      "OK"
    }
  }
}

fn call(caller: Caller, report: Report, service: Service) -> Text {
  clock_limit = presence.clock_limit(database.state(), Clock.monotonic() - service.started_at)
  database.change(rules.no_caller(), (state, tx) => {
    orders = planner.call(edit state, caller, report, service.station, tx.now, clock_limit)
      else return "ERR full"
    replies.route(orders)
  })
}

pub fn send_goodbye(socket: net.Conn, reason: listener.EndReason) {
  match reason {
    :full => _ = Net.write(socket, "ERR busy\n")
    :too_long => _ = Net.write(socket, "ERR long\n")
    :draining | :idle | :stopped(_) | :closed | :aborted => {}
  }
}
