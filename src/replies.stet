// Writes the planner's replies. README.md describes the protocol.
import ./planner { Orders, Peer }
import ./risk { costs }
import ./routes { Id }
import ./state { damaged_plan, State }
import ./survey { Survey }

pub fn route(orders: Orders) -> Text {
  (parent, standby) = (optional(orders.parent), optional(orders.standby))
  feed: Text = if orders.feed.is_empty() { "-" } else { orders.feed.map(peer).join(",") }
  again = orders.again.seconds()
  "ROUTE {orders.route} parent={parent} standby={standby} feed={feed} again={again}"
}

fn peer(it: Peer) -> Text { "{it.name}@{it.address}" }

fn optional(it: Peer?) -> Text { it.map(peer) else "-" }

// Lists every server. Those that are on the air come first, nearest the source first.
pub fn tree(state: State) -> Text {
  claim if state.is_sound() { damaged_plan never called }

  survey = Survey(state)
  var lines = survey.on_air.map(id => describe(survey, id))
  for (id, _) in state.all_relays() {
    if not survey.is_on_air(id) { lines.push(describe(survey, id)) }
  }

  lines.insert(0, "TREE {lines.size}")
  lines.join("\n")
}

fn describe(survey: Survey, id: Id) -> Text {
  proved require survey.has(id)

  relay = survey.relay(id)
  depth: Text = if survey.is_on_air(id) {
    "{survey.depth(id)}"
  } else if relay.is_gone {
    "gone"
  } else {
    "off"
  }

  parent = name_of(survey, relay.route()?.parent)
  standby = name_of(survey, relay.route()?.standby)
  slots = "{relay.feed.relays.size}/{relay.feed.slots()}"
  networks: Text = if relay.networks.is_empty() {
    ""
  } else {
    " networks={relay.networks.join(",")}"
  }

  leaving = if relay.is_leaving { " leaving=yes" } else { "" }
  "{relay.name}@{relay.address} depth={depth} parent={parent} standby={standby} slots={slots} listeners={relay.listeners}{networks}{leaving}"
}

inline fn name_of(survey: Survey, id: Id?) -> Text {
  id.map(it => Text(survey.relay(it).name)) else "-"
}

pub fn risk(state: State) -> Text {
  claim if state.is_sound() { damaged_plan never called }

  var lines =
    costs(Survey(state)).map(it => Text("{it.network} own={it.own} saved={it.saved} cut={it.cut}"))
  lines.insert(0, "RISK {lines.size}")
  lines.join("\n")
}
