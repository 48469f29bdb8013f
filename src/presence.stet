// Notices that relays have left or gone silent, and forgets them once that's safe.
import ./routes { Id, max_relays }
import ./state { damaged_plan, State }

pub const call_interval = 5s
const max_silence = 20s

// If most relays, and at least this many, are silent for this long, the fault may not be theirs.
const min_cut_off = 4
const suspicious_silence = 10s

// The planner's clock only runs while relays are calling. If none has for a long time, the trouble
// is more likely its own than theirs, so the gap counts as one interval.
pub fn advance_clock(edit state: State, now: Moment, limit: Duration) {
  claim old state.clock <= state.clock <= old state.clock + call_interval
  claim state.clock <= max(old state.clock, limit)
  claim if (old state).is_sound() { damaged_plan never called }

  if now > state.last_call and limit > state.clock {
    time = min(state.clock + min(now - state.last_call, call_interval), limit)
    state.clock = max(state.clock, stop_if_cut_off(state, time))
  }

  state.last_call = now
}

// Returns `time`, or the earlier time from which most relays seem cut off from the planner. That's
// once they've been silent for a while, and so has any that last said it was off the air.
fn stop_if_cut_off(state: State, time: Duration) -> Duration {
  claim result <= time
  claim if state.is_sound() { damaged_plan never called }

  // This saves reading every row on an ordinary call.
  if state.silent_since(time - suspicious_silence).size < min_cut_off { return time }

  var heard = List<Duration>(), last_off_air = 0s
  for (_, relay) in state.all_relays() {
    if relay.is_source or relay.is_gone { continue }
    heard.push(relay.heard_at)
    if not relay.has_broadcast { last_off_air = max(last_off_air, relay.heard_at) }
  }

  heard.sort()
  most = max(min_cut_off, heard.size / 2 + 1)
  last_of_most = heard.get(most - 1) else return time
  min(time, max(last_of_most, last_off_air) + suspicious_silence)
}

// How far the clock may run for now. A call shows that one relay can get through, but the others
// may be waiting for a reply that's stuck behind a sync, or have yet to retry since a restart.
pub fn clock_limit(saved: State, uptime: Duration) -> Duration {
  if uptime < call_interval { saved.clock } else { saved.clock + call_interval }
}

// Frees a relay's slots. Its links are kept, since it may still be passing the broadcast along.
// A source that has only gone silent is taken to be broadcasting still.
pub fn give_up_on(edit state: State, id: Id, has_left: Bool) {
  claim every other: Int {
    state.is_present(other) == (other != id and (old state).is_present(other))
  }

  claim if (old state).is_sound() and (old state).knows(id) { damaged_plan never called }
  claim every other: Int { state.knows(other) == (old state).knows(other) }
  claim if (old state).is_sound() { state.is_sound() }
  claim state.tells_nobody(old state) and state.keeps_bitrates(old state)

  hosts = state.relay(id).links.hosts()
  for at, host in hosts {
    invariant state.only_frees(old state, id)
    invariant every done in 0..at { not state.lists(hosts[done], id) }

    state.update(host, relay => relay.feed.remove(id))
  }

  state.update(id, relay => {
    relay.mark_gone()
    if has_left or not relay.is_source { relay.has_broadcast = false }
  })

  state.swaps.retain(swap => not swap.involves(id))
}

// Takes back a relay that was given up on, and isn't following its latest route. It keeps its
// children, and has as long as a newcomer to confirm that it's starting over. Then it's placed.
pub fn take_back(edit state: State, id: Id) {
  proved require state.row(id)?.is_gone == true
  claim if (old state).is_sound() { state.is_sound() }

  state.start_over(id)
  now = state.clock
  state.update(id, relay => {
    relay.up_since = now
    relay.heard_at = now
  })
}

// Gives up on the relays that have gone silent, and forgets those that nobody is linked to.
pub fn sweep(edit state: State) {
  // Those that were heard in time stay, and no others do. Silence is counted in whole milliseconds.
  claim every id: Int {
    if (old state).was_heard_since(id, state.clock - 20s) { state.is_present(id) }
  }

  claim every id: Int {
    if state.row(id) is some(it) and not it.is_gone { it.heard_at.ms() >= (state.clock - 20s).ms() }
  }

  claim if (old state).is_sound() { damaged_plan never called }
  claim if (old state).is_sound() { state.is_sound() }
  claim state.tells_nobody(old state) and state.keeps_bitrates(old state)

  silent = state.silent_since(state.clock - max_silence)
  for at, id in silent {
    invariant every other: Int {
      state.is_present(other)
        == ((old state).is_present(other) and not any done in 0..at { silent[done] == other })
    }

    invariant every other: Int { state.knows(other) == (old state).knows(other) }
    invariant if (old state).is_sound() { state.is_sound() }

    give_up_on(edit state, id, has_left: false)
  }

  forget_unlinked(edit state)
}

fn forget_unlinked(edit state: State) {
  claim every id: Int { state.is_present(id) == (old state).is_present(id) }
  claim if (old state).is_sound() { damaged_plan never called }
  claim if (old state).is_sound() { state.is_sound() }
  claim state.tells_nobody(old state) and state.keeps_bitrates(old state)

  gone = state.gone_relays()
  if gone.is_empty() { return }
  is_host = mark_hosts(state)
  for id in gone {
    invariant every other: Int {
      state.row(other) == (old state).row(other)
        or (not state.knows(other)
          and 0 <= other < max_relays
          and not is_host[other]
          and not (old state).is_present(other))
    }

    if not is_host[id] { state.forget(id) }
  }
}

// Marks each server that some relay may be connected to.
fn mark_hosts(state: State) -> List<Bool> {
  claim result.size == max_relays
  claim every id: Int, host: Id {
    if state.links_of(id).names(host) { result[host] }
  }

  var is_host = List.filled(max_relays, false)
  rows = state.all_relays()
  for at, (_, relay) in rows {
    invariant every done in 0..at {
      every host: Id {
        if rows[done].1.links.names(host) { is_host[host] }
      }
    }

    for host in relay.links.hosts() { is_host[host] = true }
  }

  is_host
}
