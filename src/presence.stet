// Notices that relays have left or gone silent, and forgets them once that's safe.
import ./routes { Id, max_relays }
import ./state { State }

pub const call_interval = 5s
const max_silence = 20s

// The planner's clock only runs while relays are calling. If none has for a long time, the trouble
// is more likely its own than theirs, so the gap counts as one interval.
pub fn advance_clock(edit state: State, now: Moment) {
  claim old state.clock <= state.clock <= old state.clock + call_interval

  if now > state.last_call { state.clock += min(now - state.last_call, call_interval) }
  state.last_call = now
}

// Frees a relay's slots. Its links are kept, since it may still be passing the broadcast along.
pub fn give_up_on(edit state: State, id: Id) {
  for host in state.relay(id).links.hosts() { state.update(host, relay => relay.feed.remove(id)) }
  state.update(id, relay => {
    relay.is_gone = true
    relay.has_broadcast = false
  })

  state.swaps.retain(swap => not swap.involves(id))
}

// Takes back a relay that was given up on, and isn't following its latest route. It keeps its
// children, and has as long as a newcomer to confirm that it's starting over. Then it's placed.
pub fn take_back(edit state: State, id: Id) {
  state.start_over(id)
  now = state.clock
  state.update(id, relay => {
    relay.is_gone = false
    relay.up_since = now
    relay.heard_at = now
  })
}

// Gives up on the relays that have gone silent, and forgets those that nobody is linked to.
pub fn sweep(edit state: State) {
  for id in state.silent_since(state.clock - max_silence) { give_up_on(edit state, id) }

  gone = state.gone_relays()
  if gone.is_empty() { return }
  var is_host = List.filled(max_relays, false)
  for (_, relay) in state.all_relays() {
    for host in relay.links.hosts() { is_host[host] = true }
  }

  for id in gone {
    if not is_host[id] { state.forget(id) }
  }
}
