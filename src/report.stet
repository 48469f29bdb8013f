// What a relay tells the planner. Each value's range is part of its type, so it's checked once,
// where it's read.

pub type Name = Text where is_name(it)
pub type Address = Text where is_address(it)
pub type Kbps = Int where 0 <= it <= 1_000_000_000
pub type Bitrate = Int where 1 <= it <= 1_000_000  // The broadcast's, in kbit/s.
pub type Listeners = Int where 0 <= it <= 1_000_000_000
pub type Milliseconds = Int where 0 <= it <= 3_600_000

// The things whose failure would stop a server, such as a hosting company. They're kept in order.
pub type Networks = List<Name> where is_network_list(it)

// A server is down if the relay can't get the broadcast from it.
pub type Delay = ms(Milliseconds) | down

// A name can't begin with a hyphen, which means "nobody" in the protocol.
fn is_name(text: Str) -> Bool {
  1 <= text.size <= 64
    and not text.starts_with("-")
    and text.bytes.all(c => c.is_letter() or c.is_digit() or c is '-' | '_' | '.')
}

fn is_network_list(names: [Name]) -> Bool {
  claim if names.is_empty() { result }

  names.size <= 4
    and names.all(name => name == name.lower_ascii())
    and every i in 1..names.size { names[i - 1] < names[i] }
}

// An address is HOST:PORT. The planner never connects to it, but passes it on to other relays, so
// it mustn't hold any of the protocol's separators.
fn is_address(text: Str) -> Bool {
  (host, port) = text.cut_last(':')
  digits = port else return false
  number = digits.parse_digits(10) else return false
  1 <= host.size <= 255
    and digits.size <= 5
    and 1 <= number <= 65_535
    and host.bytes.all(c => c.is_letter() or c.is_digit() or c is '-' | '.' | ':' | '[' | ']')
}

// Who a token belongs to. A source is one of the station's own servers, and is the root of a tree.
pub data Caller { name: Name, is_source: Bool }

pub data Report {
  address: Address,  // Where other relays can reach it.
  spare: Kbps,       // All the upload that it offers other relays, including what they use now.
  listeners: Listeners,
  route: Int,   // The number of the route that it's following, or 0 if it has none.
  from: Name?,  // Who it's receiving the broadcast from.
  delays: Map<Name, Delay>,
  networks: Networks,
  is_leaving: Bool,
}
