// These tests run the real main on a simulated network, disk and clock.
import tasks
import server/scenarios {
  checkpoint, DiskFault, power_loss, wait, send_sigterm, set_disk_fault, start, write_bytes,
  write_bytes_until,
}

with scenarios

const settings: List<Text> = ["--listen", "127.0.0.1:8090", "--roster", "roster"]

fn token_of(name: Str) -> Text { "{name}-0123456789abcdef" }

fn with_server(scenario: fn()) {
  var file = "paris 1 {token_of("paris")}\n"
  for name in ["lyon", "nice", "metz", "caen"] { file.add("{name} 0 {token_of(name)}\n") }
  scenarios.run(main, settings: settings.map(word => word[..]), files: [("roster", file)], scenario)
}

// Sends a line on the named connection, which stays open. Returns the reply, which is empty if
// there wasn't one.
fn send(connection: Str, line: Str) -> Text {
  write_bytes(connection, "{line}\n", 2s).bytes().utf8_lossy().trim_end()
}

// Opens a connection that has the relay's name.
fn sign_in(name: Str) { expect send(name, "HELLO {token_of(name)}") == "OK {name}" }

fn sign_in_again(name: Str) {
  scenarios.close(name)
  sign_in(name)
}

fn call(name: Str, route: Int = 0, from: Str = "-") -> Text {
  send(name, "CALL address={name}:80 spare=256 listeners=5 route={route} from={from}")
}

// Brings up the source, which has two slots.
fn start_paris() {
  sign_in("paris")
  expect call("paris") == "ROUTE 1 parent=- standby=- feed=- again=0"
  expect call("paris", 1) == "ROUTE 1 parent=- standby=- feed=- again=5"
}

test "a relay is given a parent, and the parent is told to feed it" {
  with_server(() => {
    start_paris()
    sign_in("lyon")
    expect send("lyon", "CALL address=lyon:80 listeners=5") == "ERR bad spare"
    expect call("lyon") == "ROUTE 3 parent=paris@paris:80 standby=- feed=- again=0"
    expect call("paris", 1) == "ROUTE 1 parent=- standby=- feed=lyon@lyon:80 again=5"
    expect call("lyon", 3, "paris") == "ROUTE 3 parent=paris@paris:80 standby=- feed=- again=5"
  })
}

test "relays that call at once can't take more slots than there are" {
  with_server(() => {
    start_paris()
    names = ["lyon", "nice", "metz", "caen"]
    for name in names { sign_in(name) }
    replies = simulate(only: [], () => tasks.map(names, name => call(name)))
    expect replies.count(reply => reply.contains("parent=paris")) == 2
    expect replies.count(reply => reply.contains("parent=-")) == 2
  })
}

test "a relay that leaves frees its slot" {
  with_server(() => {
    start_paris()
    sign_in("lyon")
    expect call("lyon").contains("parent=paris")
    for _ in 0..2 { expect send("lyon", "LEAVE") == "OK" }
    expect call("paris", 1) == "ROUTE 1 parent=- standby=- feed=- again=5"
  })
}

test "TREE lists who is on the air, who is waiting and who is gone" {
  with_server(() => {
    start_paris()
    for name in ["lyon", "nice"] { sign_in(name) }
    expect call("lyon").starts_with("ROUTE 3 ")
    expect call("lyon", 3, "paris").ends_with("again=5")
    expect call("nice").starts_with("ROUTE 5 ")
    expect send("lyon", "TREE") == """
      TREE 3
      paris@paris:80 depth=0 parent=- standby=- slots=2/2 listeners=5
      lyon@lyon:80 depth=1 parent=paris standby=- slots=0/2 listeners=5
      nice@nice:80 depth=off parent=paris standby=- slots=0/2 listeners=5
      """

    expect send("nice", "LEAVE") == "OK"
    expect send("lyon", "TREE").contains("nice@nice:80 depth=gone")
  })
}

test "TREE lists a server's networks, which outlast a restart and a bad call" {
  with_server(() => {
    start_paris()
    sign_in("lyon")
    expect call("lyon").starts_with("ROUTE 3 ")
    confirm = "CALL address=lyon:80 spare=256 listeners=10 route=3 from=paris"
    expect send("lyon", "{confirm} networks=OVH,free").ends_with("again=5")

    scenarios.kill()
    start(settings.map(word => word[..]))
    sign_in_again("lyon")
    for bad in ["", "a,,b", "a,A", "a,b,c,d,e"] {
      expect send("lyon", "{confirm} networks={bad}") == "ERR bad networks"
      expect send("lyon", "TREE").ends_with(" listeners=10 networks=free,ovh")
    }

    expect send("lyon", confirm).ends_with("again=5")
    expect send("lyon", "TREE").ends_with(" listeners=10")
  })
}

test "RISK answers a caller that isn't in the plan, saves nothing and shares TREE's allowance" {
  with_server(() => {
    sign_in("nice")
    expect send("nice", "RISK") == "RISK 0"
    start_paris()
    _ = send("paris", "CALL address=paris:80 spare=256 listeners=5 route=1 from=- networks=Studio")
    sign_in("lyon")
    _ = settle("lyon", 0, no_route)

    set_disk_fault(:full, optional: true)
    replies = write_bytes_until("lyon", "TREE\nRISK\n".repeat(6), 2s, reply => {
      reply.bytes().ends_with("ERR busy\nERR busy\n")
    })

    text = replies.bytes().utf8_lossy()
    expect text.count("RISK 1\nstudio own=5 saved=0 cut=5\n") == 5 and text.count("TREE 2\n") == 5
    expect text.count("ERR busy") == 2
  })
}

test "after a power failure and a long outage, relays carry on with their routes" {
  with_server(() => {
    start_paris()
    sign_in("lyon")
    expect call("lyon").starts_with("ROUTE 3 ")

    power_loss()
    wait(5m)
    start(settings.map(word => word[..]))
    for name in ["lyon", "paris"] { sign_in_again(name) }
    expect call("lyon", 3, "paris") == "ROUTE 3 parent=paris@paris:80 standby=- feed=- again=5"
    expect call("paris", 1) == "ROUTE 1 parent=- standby=- feed=lyon@lyon:80 again=5"
  })
}

test "after a restart with a higher bitrate, a server that hasn't called yet isn't overbooked" {
  with_server(() => {
    start_paris()
    sign_in("lyon")
    expect call("lyon").starts_with("ROUTE 3 parent=paris")

    scenarios.kill()
    (bitrate, parent) = each(("128", "paris@paris:80"), ("256", "-"))
    start(settings.map(word => word[..]) + ["--bitrate", bitrate])
    sign_in("nice")
    expect field_of(call("nice"), "parent") == parent
  })
}

// Returns the value of a reply's field, such as `parent`.
fn field_of(reply: Str, key: Str) -> Text {
  word = reply.words().first_where(it => it.starts_with("{key}=")) else panic("{reply}")
  word.trim_prefix("{key}=")
}

// A relay with this many slots calls, as one that's following the route in `last_reply`.
fn call_after(name: Str, slots: Int, last_reply: Str, ending: Str = "") -> Text {
  route = last_reply.words().get(1) else panic("{last_reply}")
  parent = field_of(last_reply, "parent")
  from = parent.cut('@').0
  send(
    name,
    "CALL address={name}:80 spare={slots * 128} listeners=5 route={route} from={from}{ending}",
  )
}

// Follows routes until there's nothing to confirm, and returns the last reply.
fn settle(name: Str, slots: Int, last_reply: Str, ending: Str = "") -> Text {
  var reply = Text(last_reply)
  for _ in 0..10 {
    reply = call_after(name, slots, reply, ending)
    if field_of(reply, "again") != "0" { return reply }
  }

  panic("the planner keeps changing its mind")
}

const no_route = "ROUTE 0 parent=-"

test "a relay that comes back is placed afresh, though its reply is lost and the planner is killed" {
  with_server(() => {
    names = ["paris", "lyon", "nice", "metz"]
    for name in names { sign_in(name) }
    paris = settle("paris", 1, no_route)
    _ = settle("lyon", 2, no_route)
    var nice = settle("nice", 1, no_route)
    metz = settle("metz", 0, no_route)
    expect send("lyon", "LEAVE") == "OK"
    nice = settle("nice", 1, nice)
    expect field_of(nice, "parent") == "paris@paris:80"

    // The reply that's lost is either its first, or the next one, which names its parent.
    held = if each(true, false) { Text(no_route) } else { call_after("lyon", 2, no_route) }
    lost = call_after("lyon", 2, held)
    scenarios.kill()
    start(settings.map(word => word[..]))
    for name in names { sign_in_again(name) }
    reply = call_after("lyon", 2, held)
    expect reply == lost
    for (host, last_reply) in [("paris", paris), ("nice", nice)] {
      if reply.contains("={host}@") {
        expect field_of(call_after(host, 1, last_reply), "feed") == "lyon@lyon:80"
      }
    }

    expect settle("lyon", 2, reply).contains("parent=nice@nice:80 standby=- feed=metz@metz:80 ")
    expect field_of(settle("paris", 1, paris), "feed") == "nice@nice:80"
    expect field_of(settle("metz", 0, metz), "parent") == "lyon@lyon:80"
  })
}

test "a relay's new address is only passed on once it confirms its route, and moves nobody" {
  with_server(() => {
    for name in ["paris", "lyon", "nice"] { sign_in(name) }
    paris = settle("paris", 1, no_route)
    _ = settle("lyon", 1, no_route)
    nice = settle("nice", 0, no_route)

    restarted = "CALL address=[2001:db8::1]:9000 spare=128 listeners=10"
    for (held, lyon) in [
      ("route=0 from=-", "lyon@lyon:80"),
      ("route=3 from=paris", "lyon@[2001:db8::1]:9000"),
    ] {
      expect send("lyon", "{restarted} {held}").starts_with("ROUTE 3 parent=paris@")
      expect call_after("paris", 1, paris) == "ROUTE 1 parent=- standby=- feed={lyon} again=5"
      expect call_after("nice", 0, nice) == "ROUTE 5 parent={lyon} standby=- feed=- again=5"
    }
  })
}

test "a relay stays on its old parent, though the planner is killed just after it gives out a move" {
  with_server(() => {
    names = ["paris", "lyon", "nice"]
    for name in names { sign_in(name) }
    paris = settle("paris", 1, no_route)
    lyon = settle("lyon", 1, no_route)
    nice = settle("nice", 0, no_route)
    wait(6s)
    _ = settle("paris", 2, paris)
    expect call_after("nice", 0, nice).starts_with("ROUTE 6 parent=paris@")

    if each(true, false) {
      scenarios.kill()
      wait(30s)
      start(settings.map(word => word[..]))
      for name in names { sign_in_again(name) }
    }

    stay = "CALL address=nice:80 spare=0 listeners=10 from=lyon delays=paris:down"
    for (route, again) in [(6, 0), (7, 5)] {
      reply = send("nice", "{stay} route={route}")
      expect reply == "ROUTE 7 parent=lyon@lyon:80 standby=- feed=- again={again}"
      expect field_of(call_after("lyon", 1, lyon), "feed") == "nice@nice:80"
    }

    expect field_of(call_after("paris", 2, paris), "feed") == "lyon@lyon:80"
  })
}

test "notice outlasts a bad call and a restart, and children that call at once share the room" {
  with_server(() => {
    names = ["paris", "lyon", "nice", "metz", "caen"]
    var replies = Map<Text, Text>()
    for at, name in names {
      sign_in(name)
      replies[name] = settle(name, [2, 2, 1, 0, 0][at], no_route)
    }

    notice = "CALL address=lyon:80 spare=256 listeners=10 route=3 from=paris"
    expect send("lyon", "{notice} networks=ovh leaving=yes")
      == "ROUTE 3 parent=paris@paris:80 standby=- feed=metz@metz:80,caen@caen:80 again=5"
    for bad in ["", "soon"] {
      expect send("lyon", "{notice} leaving={bad}") == "ERR bad leaving"
    }

    scenarios.kill()
    start(settings.map(word => word[..]))
    for name in names { sign_in_again(name) }
    expect send("nice", "TREE").contains(" listeners=10 networks=ovh leaving=yes\n")

    children = ["metz", "caen"].first_items(each(1, 2))
    told = simulate(only: [], () => tasks.map(children, name => call_after(name, 0, replies[name])))
    expect told.count(reply => reply.contains(" parent=nice@")) == 1
    expect told.count(reply => reply.contains(" parent=lyon@")) == children.size - 1
  })
}

test "a relay that has been left without a parent gets room at a leaving server, after a restart too" {
  with_server(() => {
    names = ["paris", "lyon", "nice", "metz", "caen"]
    for name in names { sign_in(name) }
    paris = settle("paris", 2, no_route)
    lyon = settle("lyon", 2, no_route)
    _ = settle("nice", 1, no_route)
    var caen = settle("caen", 1, no_route, " delays=lyon:down")
    metz = settle("metz", 0, no_route)
    expect metz.contains(" parent=lyon@lyon:80 standby=caen@caen:80 ")

    _ = settle("lyon", 2, lyon, " leaving=yes")
    expect send("nice", "LEAVE") == "OK"
    _ = settle("paris", 1, paris)
    caen = settle("caen", 1, caen.replace("nice@nice:80", "-"))
    expect field_of(caen, "parent") == "-"

    scenarios.kill()
    start(settings.map(word => word[..]))
    for name in names { sign_in_again(name) }
    expect settle("metz", 0, metz).contains(" parent=lyon@lyon:80 standby=- ")
    expect field_of(call_after("caen", 1, caen), "parent") == "lyon@lyon:80"
  })
}

// Puts lyon and nice beneath the source. Returns the last reply that each of the three had.
fn start_small_station() -> Map<Text, Text> {
  var replies = Map<Text, Text>()
  for name in ["paris", "lyon", "nice"] {
    sign_in(name)
    replies[name] = settle(name, 2, no_route)
  }

  replies["paris"] = settle("paris", 2, replies["paris"])
  replies
}

fn expect_nobody_has_moved(replies: Map<Text, Text>) {
  for name, last_reply in replies {
    sign_in_again(name)
    expect call_after(name, 2, last_reply) == last_reply
  }
}

test "relays that wait out a stalled disk keep their places, though another keeps retrying" {
  with_server(() => {
    replies = start_small_station()
    set_disk_fault(:slow(40s))
    for name in ["paris", "nice"] { expect call_after(name, 2, replies[name]) == "" }
    for _ in 0..7 {
      sign_in_again("lyon")
      expect call_after("lyon", 2, replies["lyon"]) == ""
      wait(3s)
    }

    set_disk_fault(:ok)
    wait(5s)
    expect_nobody_has_moved(replies)
  })
}

test "relays keep their places while the planner keeps crashing, though one gets through each time" {
  with_server(() => {
    replies = start_small_station()
    for _ in 0..6 {
      scenarios.kill()
      wait(5s)
      start(settings.map(word => word[..]))
      sign_in_again("lyon")
      _ = call_after("lyon", 2, replies["lyon"])
    }

    expect_nobody_has_moved(replies)
  })
}

type Trouble = crashes | power_cuts | disk(DiskFault)

// For five seconds the planner is in trouble, and only these relays are lucky enough to reach it.
fn suffer(trouble: Trouble, lucky: [Text], replies: Map<Text, Text>) {
  match trouble {
    :crashes => scenarios.kill()
    :power_cuts => power_loss()
    :disk(fault) => set_disk_fault(fault, optional: true)
  }

  wait(5s)
  if trouble is not :disk(_) { start(settings.map(word => word[..])) }
  for name in lucky {
    sign_in_again(name)
    _ = call_after(name, 2, replies[name])
  }
}

test "whatever ails the planner, nobody is moved for it, and real silence still counts afterward" {
  with_server(() => {
    replies = start_small_station()
    trouble = each(Trouble.crashes, :power_cuts, :disk(:full), :disk(:slow(90s)))
    callers: List<Text> = ["lyon", "paris"]
    lucky = callers.first_items(each(0..=2))
    for _ in 0..each(1, 8) { suffer(trouble, lucky, replies) }

    set_disk_fault(:ok)
    wait(2m)
    expect_nobody_has_moved(replies)

    for _ in 0..6 {
      wait(5s)
      for name in callers { _ = call_after(name, 2, replies[name]) }
    }

    expect field_of(call_after("paris", 2, replies["paris"]), "feed") == "lyon@lyon:80"
  })
}

// This runs many times, with a crash, a power loss, a full disk or a failed sync at each step.
test "whatever fails, a route that was given out is remembered" {
  with_server(() => {
    start_paris()
    sign_in("lyon")
    reply = simulate(() => call("lyon"))

    sign_in_again("paris")
    is_remembered = call("paris", 1) == "ROUTE 1 parent=- standby=- feed=lyon@lyon:80 again=5"
    expect is_remembered or reply is "" | "ERR down"
  })
}

test "nothing runs without a good token" {
  with_server(() => {
    first = each(
      "HELLO lyon",
      "RISK",
      "HELLO {token_of("brest")}",
      "CALL address=a:1 spare=1 listeners=1 route=0 from=-",
    )
    reply = write_bytes("stranger", "{first}\nHELLO {token_of("lyon")}\n", 1s)
    expect reply.bytes() == "ERR denied\n" and reply.is_closed()
  })
}

test "a second HELLO, an unknown command or an overlong line closes the connection" {
  with_server(() => {
    sign_in("lyon")
    (line, expected) = each(
      ("HELLO {token_of("paris")}", "ERR unknown\n"),
      ("PLAY", "ERR unknown\n"),
      ("x".repeat(20_000), "ERR long\n"),
    )
    reply = write_bytes("lyon", "{line}\n", 1s)
    expect reply.bytes() == expected and reply.is_closed()
  })
}

test "a relay that floods the planner is refused, and others aren't" {
  with_server(() => {
    for name in ["lyon", "nice"] { sign_in(name) }
    flood = "CALL address=lyon:80 spare=0 listeners=0 route=0 from=-\n".repeat(150)
    replies =
      write_bytes_until("lyon", flood, 5s, reply => reply.bytes().count(c => c == '\n') == 150)
    expect replies.bytes().contains("ERR busy")
    expect not call("nice").starts_with("ERR")
  })
}

// Signs in on a connection that has this number, and returns the reply.
fn open_another(name: Str, number: Int) -> Text { send("{name}{number}", "HELLO {token_of(name)}") }

test "a relay that never closes its connections is refused, and the source isn't" {
  with_server(() => {
    replies = List.filled_by(100, number => open_another("lyon", number))
    expect replies.last() == "ERR busy"
    start_paris()
  })
}

test "of a name's connections that come at once 64 get in, and one that ends in any way makes room" {
  with_server(() => {
    numbers = List.filled_by(70, number => number)
    replies = simulate(only: [], () => tasks.map(numbers, n => open_another("lyon", n)))
    expect replies.count(reply => reply == "OK lyon") == 64
    expect replies.count(reply => reply == "ERR busy") == 6
    sign_in("nice")

    held = "lyon{replies.find_where(reply => reply == "OK lyon") else panic("64 got in")}"
    match each(0..3) {
      0 => scenarios.close(held)
      1 => expect send(held, "PLAY") == "ERR unknown"
      else => expect send(held, "x".repeat(20_000)) == "ERR long"
    }

    wait(1s)
    expect open_another("lyon", 70) == "OK lyon" and open_another("lyon", 71) == "ERR busy"
  })
}

test "a relay that loses a connection every second, without closing it, is never refused" {
  with_server(() => {
    for number in 0..150 {
      expect open_another("lyon", number) == "OK lyon"
      wait(1s)
    }
  })
}

test "a call that can't be saved is refused" {
  with_server(() => {
    sign_in("lyon")
    set_disk_fault(:full)
    expect call("lyon") == "ERR down"
  })
}

test "the planner can restart on a full disk, and still lists the trees" {
  with_server(() => {
    start_paris()
    scenarios.kill()
    set_disk_fault(:full)
    start(settings.map(word => word[..]))
    sign_in("lyon")
    expect send("lyon", "TREE").starts_with("TREE 1\nparis@")
  })
}

test "a roster with a bad name or role is refused at startup" {
  line = each("ly,on 0", "lyon 2", "lyon 0 {token_of("old")}\nlyon 1")
  file = "{line} {token_of("lyon")}\n"
  scenarios.run(main, autostart: false, files: [("roster", file)], () => {
    since = checkpoint()
    start(settings.map(word => word[..]))
    expect since.exit_codes() == [2]
  })
}

test "a shutdown doesn't wait for an idle relay" {
  with_server(() => {
    sign_in("lyon")
    since = checkpoint()
    send_sigterm()
    expect since.exit_codes() == [0]
    expect checkpoint().at - since.at < 1000
  })
}
