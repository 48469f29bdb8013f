// planner --listen HOST:PORT --roster FILE [--bitrate KBPS] [--data DIR]
//
// Arranges a radio station's volunteer relays into trees. README.md describes the protocol.
must only panic explicitly

import cli
import net
import system
import tasks
import server/listener
import server/rules
import server/saved_state
import ./connections
import ./planner { Station }
import ./report { Bitrate }
import ./roster { Roster }
import ./state { database }
import ./talk

data Options is cli.Cli {
  listen: net.Address,     // where relays call
  roster: cli.File,        // the file of names, roles and tokens
  bitrate: Bitrate = 128,  // the broadcast's bitrate, in kbit/s
  data: cli.File?,         // the folder that holds the plan (data by default)
}

fn set_bitrate(bitrate: Bitrate) {
  database.change(rules.no_caller(), (state, _) => planner.set_bitrate(edit state, bitrate))
}

fn run_listener(options: Options, callers: Roster) {
  address = options.listen
  station = Station { bitrate: options.bitrate, sources: callers.sources }
  service = talk.Service { roster: callers, station, started_at: Clock.monotonic() }
  has_listened = listener.serve(
    address.host,
    address.port,
    talk.options,
    port => Console.line("listening on {address.line_with_port(port)}"),
    connection => talk.handle_connection(edit connection, service),
    talk.send_goodbye,
  )
  if not has_listened { tasks.quit(1) }
}

// The exit code is 2 for a bad setting, 3 if the data is in use, 4 if it's damaged, and 1 for any
// other failure.
fn main() {
  system.private_file_modes()  // so that this machine's other users can't read what it saves
  options = cli.read<Options>("planner")
  callers = roster.read(options.roster.path())
  data: Path = options.data?.path() else "data"
  with saved_state.Store = database.open_in(data, saved_state.Options {}) {
    database.upkeep().run(() => {
      set_bitrate(options.bitrate)
      with connections.Connections = connections.new() { run_listener(options, callers) }
    })
  }
}
