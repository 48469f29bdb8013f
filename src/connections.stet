// Limits how many connections each name holds, so that one relay can't fill the listener. Its own
// limit goes by address, and behind a tunnel everyone has the same one.
import net

// A relay needs one. But if it loses one each second, every one of those lingers for a minute.
const max_per_name = 64

pub shared port Connections = Register { add, remove }

pub type Register { by_name: Map<Text, List<net.ConnId>> = Map() }

pub fn new() -> Register { Register {} }

fn Register.add(edit self, name: Text, socket: net.ConnId) -> Bool {
  edit held = @by_name.get_or_insert(name, [])
  if held.size >= max_per_name { return false }
  held.push(socket)
  true
}

fn Register.remove(edit self, name: Text, socket: net.ConnId) {
  edit held = @by_name.get(name) else return
  held.retain(other => other != socket)
}

// The connection counts against its name until this is dropped, even if that's by a panic.
pub unique type Seat { name: Text, socket: net.ConnId } cleanup Connections.remove(name, socket)

// Returns none if the name holds too many already.
pub fn take_seat(name: Text, socket: net.ConnId) -> Seat? {
  if Connections.add(name, socket) { Seat { name, socket } } else { none }
}
