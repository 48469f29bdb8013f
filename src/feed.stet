// The relays that one server may send the broadcast to. Other modules can't write the list, so
// there's no way to put more on it than the server's bandwidth can carry.
import server/store
import ./report { Bitrate, Kbps }
import ./routes { Id }

pub type Feed {
  pub readonly spare: Kbps,
  pub readonly bitrate: Bitrate,
  pub readonly relays: List<Id>,
}
  claim @relays.size <= @spare / @bitrate

pub Feed is store.Row
pub Feed is Equal

// A slot is the bandwidth for one copy of the broadcast.
pub fn slots_in(spare: Kbps, bitrate: Bitrate) -> Size {
  claim result * bitrate <= spare < (result + 1) * bitrate

  spare / bitrate
}

// Keeps as many of `wanted` as fit, from the first on.
pub fn Feed.new(spare: Kbps, bitrate: Bitrate, wanted: [Id]) -> Feed {
  claim result.spare == spare and result.bitrate == bitrate
  claim result.relays == wanted[..min(wanted.size, slots_in(spare, bitrate))]

  Feed { spare, bitrate, relays: wanted.first_items(slots_in(spare, bitrate)) }
}

pub fn Feed.slots(self) -> Size { slots_in(@spare, @bitrate) }

pub fn Feed.has_free_slot(self) -> Bool {
  claim result == ((@relays.size + 1) * @bitrate <= @spare)

  @relays.size < @slots()
}

// Does nothing if the relay has a slot already.
pub fn Feed.add(edit self, id: Id) {
  proved require @relays.has(id) or @has_free_slot()
  claim @relays.has(id) and @spare == old @spare and @bitrate == old @bitrate
  claim every other: Id {
    other == id or @relays.has(other) == (old @relays).has(other)
  }

  if @relays.has(id) { return }
  if not @has_free_slot() { never }
  @relays.push(id)
}

pub fn Feed.remove(edit self, id: Id) {
  claim not @relays.has(id) and @spare == old @spare and @bitrate == old @bitrate
  claim every other: Id {
    other == id or @relays.has(other) == (old @relays).has(other)
  }

  claim if (old @relays).has(id) { @has_free_slot() }

  @relays.retain(other => other != id)
}

// Even if every relay on the list pulls the broadcast at once, the server's upload can carry it.
pub proof fn is_never_overloaded(feed: Feed) { claim feed.relays.size * feed.bitrate <= feed.spare }
