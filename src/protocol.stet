// Parses a line into a request. README.md describes the protocol.
import ./report { Address, Delay, Kbps, Listeners, Milliseconds, Name, Networks, Report }

pub type Request = hello(token: Text) | call(Report) | leave | tree | risk

pub type Malformed =
  | unknown           // There's no such command.
  | bad(field: Text)  // This field is missing, repeated or out of range.

pub fn parse(line: [u8]) -> Request {
  text = line.utf8() else fail Malformed.unknown
  words = text.words().list()
  match words[..] {
    ["HELLO", token] => :hello(token)
    ["CALL", ..] => :call(parse_report(words[1..]))
    ["LEAVE"] => :leave
    ["TREE"] => :tree
    ["RISK"] => :risk
    else => fail Malformed.unknown
  }
}

// Fields that aren't known are ignored, so that relays can be upgraded before the planner is.
fn parse_report(words: [Str]) -> Report {
  Report {
    address: Address.of(field(words, "address")) else fail Malformed.bad("address"),
    spare: Kbps.of(number(words, "spare")) else fail Malformed.bad("spare"),
    listeners: Listeners.of(number(words, "listeners")) else fail Malformed.bad("listeners"),
    route: number(words, "route"),
    from: parse_from(field(words, "from")),
    delays: parse_delays(optional_field(words, "delays") else "-")
      else fail Malformed.bad("delays"),
    networks: parse_networks(optional_field(words, "networks") else "-")
      else fail Malformed.bad("networks"),
    is_leaving: match optional_field(words, "leaving") {
      some("yes") => true
      some("no") | none => false
      else => fail Malformed.bad("leaving")
    },
  }
}

fn parse_from(text: Str) -> Name? {
  if text == "-" { return none }
  name = Name.of(text) else fail Malformed.bad("from")
  name
}

// Reads a list such as `paris:12,lyon:down`.
fn parse_delays(text: Str) -> Map<Name, Delay>? {
  var delays = Map<Name, Delay>()
  if text == "-" { return delays }
  for item in text.split(',') {
    (word, value) = item.cut(':')
    name = try Name.of(word)
    if delays.has(name) { return none }
    delays[name] = try parse_delay(try value)
  }

  delays
}

fn parse_delay(text: Str) -> Delay? {
  if text == "down" { :down } else { :ms(try Milliseconds.of(try text.parse_digits(10))) }
}

// Reads a list such as `OVH,roubaix`.
fn parse_networks(text: Str) -> Networks? {
  var names = List<Name>()
  if text == "-" { return Networks.of(names) }
  for word in text.split(',') { names.push(try Name.of(word.lower_ascii())) }
  Networks.of(names.sorted())
}

// Returns the value of the word that has the form `key=value`.
fn optional_field(words: [Str], key: Str) -> Text? {
  prefix = "{key}="
  match words.filter(word => word.starts_with(prefix))[..] {
    [] => none
    [word] => word[prefix.size..]
    else => fail Malformed.bad(key)
  }
}

fn field(words: [Str], key: Str) -> Text { optional_field(words, key) else fail Malformed.bad(key) }

fn number(words: [Str], key: Str) -> Int {
  field(words, key).parse_digits(10) else fail Malformed.bad(key)
}
