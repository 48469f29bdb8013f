import ./networks
import ./replies
import ./state { State }
import ./testing/drawn { companies, Drawn, networked }
import ./testing/field { Field }
import ./testing/model { networks_above }
import ./testing/stations { station }

// Returns a station in which lyon feeds caen and brest, whose standbys are metz and nice.
fn station_at_risk() -> Field {
  var it = station(3)
  it.report_networks("paris", ["studio"])
  it.put("lyon", 2, "paris", on: ["ovh"])
  it.put("nice", 1, "paris", on: ["ovh"])
  it.put("metz", 1, "paris", on: ["free"])
  it.put("caen", 1, "lyon", standby: "metz")
  it.put("brest", 0, "lyon", standby: "nice")
  it.put("dijon", 0, "caen")
  it
}

fn Field.risk_of(self, network: Name) -> Text {
  reply = replies.risk(@state)
  reply.lines().first_where(line => line.starts_with("{network} ")) else "-"
}

test "RISK says whose listeners an outage would stop, and whose a standby would save" {
  expect replies.risk(State()) == "RISK 0"
  expect replies.risk(station_at_risk().state) == """
    RISK 3
    studio own=10 saved=0 cut=60
    ovh own=20 saved=20 cut=10
    free own=10 saved=0 cut=0
    """
}

test "a standby saves nobody if it has dropped the relay, is off the air or has left" {
  var it = station_at_risk()
  how = each(0..3)
  match how {
    0 => it.volunteers["metz"].spare = 0
    1 => it.volunteers["metz"].from = none
    else => it.leave("metz")
  }

  if how < 2 { it.check_in("metz") }
  expect it.listing("caen").contains(" standby=metz ")
  expect it.risk_of("ovh") == "ovh own=20 saved=0 cut=30"
  expect it.risk_of("free") == if how == 0 { "free own=10 saved=0 cut=0" } else { "-" }
}

test "a standby that's beneath the network saves a relay if its own standby saves it" {
  var it = station(3)
  for name in ["lyon", "nice"] { it.put(name, 1, "paris", on: ["ovh"]) }
  it.put("metz", 1, "paris")
  it.put("caen", 1, "nice", standby: "metz")
  it.put("dijon", 1, "caen")
  it.put("brest", 0, "lyon", standby: "dijon")
  expect it.risk_of("ovh") == "ovh own=20 saved=30 cut=0"
}

test "a silent source counts as a parent, but not as a standby, and its listeners don't count" {
  var it = station_at_risk()
  it.add_source("lille", 1)
  it.put("pau", 0, "lille")
  it.report_networks("lille", ["gandi"])
  it.volunteers["paris"].spare = 400
  it.check_in("paris")
  it.reach_only("pau", ["lille", "paris"])
  it.check_in("pau")
  expect it.risk_of("gandi") == "gandi own=10 saved=10 cut=0"

  it.volunteers["paris"].is_up = false
  it.run(20s)
  it.now += 1s
  it.check_in("lyon")
  expect it.listing("pau").contains(" standby=paris ")
  expect replies.risk(it.state) == """
    RISK 4
    studio own=0 saved=0 cut=60
    gandi own=10 saved=0 cut=10
    ovh own=20 saved=20 cut=10
    free own=10 saved=0 cut=0
    """
}

test "a silent source's networks aren't listed once none of its tree is on the air" {
  var it = station(1)
  it.report_networks("paris", ["studio"])
  it.add("lyon", 0)
  it.volunteers["paris"].is_up = false
  it.run(25s)
  expect it.risk_of("studio") == "studio own=0 saved=0 cut=10"

  it.volunteers["lyon"].from = none
  it.check_in("lyon")
  expect replies.risk(it.state) == "RISK 0"
}

test "in a drawn station, RISK gives the listeners who keep the broadcast when a network stops" {
  set_time_limit(120s)
  var it = Drawn(networked, seed: each(0..100))
  for _ in 0..3 {
    networks.round(edit it)
    it.check_outages()
  }
}

// Rule 11: stops each network's servers, and lets the others try their parents and standbys.
fn Drawn.check_outages(self) {
  lines = replies.risk(@field.state).lines().map(line => Text(line))
  for network in companies {
    hit = @names.filter(
      name => @field.has_audio(name) and networks_above(@field, name).has(network)
    )
    var after = copy @field
    for name in @names {
      if @field.volunteers[name].networks.has(network) { after.crash(name) }
    }

    for _ in @names {
      for name in hit { after.tune_in(name) }
    }

    own = @listeners(hit.filter(name => not after.volunteers[name].is_up))
    saved = @listeners(hit.filter(name => after.has_audio(name)))
    line = "{network} own={own} saved={saved} cut={@listeners(hit) - own - saved}"
    expect lines.has(line) == not hit.is_empty()
  }
}

fn Drawn.listeners(self, names: [Name]) -> Int {
  names.sum(name => Int(@field.volunteers[name].listeners))
}
