// These tests run the real main on a simulated network, disk and clock.
import server/scenarios { checkpoint, send_sigterm, set_disk_fault, start, write_bytes }

with scenarios

const settings: List<Text> = ["--listen", "127.0.0.1:8090", "--roster", "roster"]

fn token_of(name: Str) -> Text { "{name}-0123456789abcdef" }

fn with_server(scenario: fn()) {
  var file = "paris 1 {token_of("paris")}\n"
  for name in ["lyon", "nice", "metz", "caen"] { file.add("{name} 0 {token_of(name)}\n") }
  scenarios.run(main, settings: settings.map(word => word[..]), files: [("roster", file)], scenario)
}

// Sends a line on the named connection, which stays open. Returns the reply, which is empty if
// there wasn't one.
fn send(connection: Str, line: Str) -> Text {
  write_bytes(connection, "{line}\n", 2s).bytes().utf8_lossy().trim_end()
}

// Opens a connection that has the relay's name.
fn sign_in(name: Str) { expect send(name, "HELLO {token_of(name)}") == "OK {name}" }

fn call(name: Str) -> Text { send(name, "CALL address={name}:80 spare=256 listeners=5") }

test "a relay signs in and calls" {
  with_server(() => {
    sign_in("lyon")
    expect call("lyon") == "OK"
    expect send("lyon", "CALL address=lyon:80 listeners=5") == "ERR bad spare"
    expect call("lyon") == "OK"
  })
}

test "nothing runs without a good token" {
  with_server(() => {
    first = each("HELLO lyon", "HELLO {token_of("brest")}", "CALL address=a:1 spare=1 listeners=1")
    reply = write_bytes("stranger", "{first}\nHELLO {token_of("lyon")}\n", 1s)
    expect reply.bytes() == "ERR denied\n" and reply.is_closed()
  })
}

test "a second HELLO, an unknown command or an overlong line closes the connection" {
  with_server(() => {
    sign_in("lyon")
    (line, expected) = each(
      ("HELLO {token_of("paris")}", "ERR unknown\n"),
      ("PLAY", "ERR unknown\n"),
      ("x".repeat(20_000), "ERR long\n"),
    )
    reply = write_bytes("lyon", "{line}\n", 1s)
    expect reply.bytes() == expected and reply.is_closed()
  })
}

test "a relay that floods the planner is refused, and others aren't" {
  with_server(() => {
    for name in ["lyon", "nice"] { sign_in(name) }
    flood = "CALL address=lyon:80 spare=0 listeners=0\n".repeat(150)
    expect write_bytes("lyon", flood, 5s).bytes().contains("ERR busy")
    expect not call("nice").starts_with("ERR")
  })
}

test "a call that can't be saved is refused" {
  with_server(() => {
    sign_in("lyon")
    set_disk_fault(:full)
    expect call("lyon") == "ERR down"
  })
}

test "a roster with a bad name or role is refused at startup" {
  line = each("ly,on 0", "lyon 2", "lyon 0 {token_of("old")}\nlyon 1")
  file = "{line} {token_of("lyon")}\n"
  scenarios.run(main, autostart: false, files: [("roster", file)], () => {
    since = checkpoint()
    start(settings.map(word => word[..]))
    expect since.exit_codes() == [2]
  })
}

test "a shutdown doesn't wait for an idle relay" {
  with_server(() => {
    sign_in("lyon")
    since = checkpoint()
    send_sigterm()
    expect since.exit_codes() == [0]
    expect checkpoint().at - since.at < 1000
  })
}
