// Writes the planner's replies. README.md describes the protocol.
import ./planner { Orders, Peer }

pub fn route(orders: Orders) -> Text {
  (parent, standby) = (optional(orders.parent), optional(orders.standby))
  feed: Text = if orders.feed.is_empty() { "-" } else { orders.feed.map(peer).join(",") }
  again = orders.again.seconds()
  "ROUTE {orders.route} parent={parent} standby={standby} feed={feed} again={again}"
}

fn peer(it: Peer) -> Text { "{it.name}@{it.address}" }

fn optional(it: Peer?) -> Text { it.map(peer) else "-" }
