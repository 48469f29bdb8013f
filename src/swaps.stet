// Brings strong and steady relays nearer the source, by swapping them with weaker ones.
//
// Nobody loses the broadcast in a swap. First, standbys that lead into either relay's branch are
// withdrawn, since they would bar the moves. Then the weaker relay moves away, and once it has
// confirmed, the climber takes its slot. Each of those steps happens on that relay's own call.
import ./placement { Search }
import ./routes { Id }
import ./state { damaged_plan, Relay, State, Swap }
import ./survey { plus, Survey }

// Each swap costs some relays their standbys for a while, so only a few run at once.
const max_swaps = 4
const time_limit = 60s

// A relay has to have been up this long to begin a swap, and waits as long before another.
const probation = 5m

// This grows fourfold in a relay's first hour. It has no steps, since a relay that had just passed
// one would outrank its twin.
fn steadiness(uptime: Duration) -> Int { 20 + max(0s, min(uptime, 1h)).seconds() / 60 }

fn merit(relay: Relay, now: Duration) -> Int {
  relay.feed.slots() * steadiness(now - relay.up_since)
}

// The margin keeps two relays that are much alike from trading places.
fn outranks(climber: Relay, other: Relay, now: Duration) -> Bool {
  merit(climber, now) > 0 and merit(climber, now) >= 2 * merit(other, now)
}

// Begins a swap for this relay, if it outranks one that's nearer the source.
pub fn consider(edit state: State, search: Search) {
  claim if (old state).is_sound() and search.survey.has_only_present_on_air(old state) {
    state.is_sound()
  }

  claim state.only_replans(old state, search.id)
    and state.links_of(search.id) == (old state).links_of(search.id)
  claim every host: Int, id: Id { state.lists(host, id) == (old state).lists(host, id) }
  claim state.has_the_same_doubts(old state)

  (survey, id, now) = (search.survey, search.id, state.clock)
  climber = survey.relay(id)
  is_ready = now - climber.up_since >= probation and now >= climber.next_swap_at
  if not is_ready or not survey.is_on_air(id) { return }
  if state.swaps.size >= max_swaps or is_busy(state, id) { return }

  outranked = survey.on_air.filter(other => {
    host = survey.parent(other) else return false
    survey.depth(other) < survey.depth(id)
      and outranks(climber, survey.relay(other), now)
      and survey.is_on_air(host)
      and search.can_reach(host)
      and not search.is_at_risk(host)
      and not search.is_closed_as_parent(host)
      and not is_busy(state, other)
      and not is_busy(state, host)
  })

  weaker = with_somewhere_to_go(survey, outranked).min_by(other => {
    it = survey.relay(other)
    (turn_of(it, climber), survey.depth(other), merit(it, now))
  }) else return

  host = survey.parent(weaker) else never
  state.swaps.push(Swap { climber: id, weaker, host, ends_at: now + time_limit })
  state.update(id, relay => { relay.next_swap_at = now + probation })
}

// Those that have failed to move aside come after all the rest, and then take turns.
fn turn_of(other: Relay, climber: Relay) -> Int {
  if climber.blocked_by.find(other.name) is some(at) { at + 1 } else { 0 }
}

fn is_busy(state: State, id: Id) -> Bool { state.swaps.any(swap => swap.involves(id)) }

// Keeps the relays that could be hosted outside their own branch, by a server other than their
// parent.
fn with_somewhere_to_go(survey: Survey, relays: [Id]) -> List<Id> {
  proved require every id in relays { survey.has(id) }
  claim every id in result { relays.has(id) }

  if relays.is_empty() { return [] }
  var hosts_in_branch = List.filled(survey.plan.size, 0), hosts = 0
  for id in reverse survey.on_air {
    invariant hosts >= 0
      and hosts_in_branch.size == survey.plan.size
      and every count in hosts_in_branch { count >= 0 }

    if could_host_a_weaker_relay(survey, id) {
      hosts_in_branch[id] = plus(hosts_in_branch[id], 1)
      hosts = plus(hosts, 1)
    }

    if survey.parent(id) is some(parent) {
      hosts_in_branch[parent] = plus(hosts_in_branch[parent], hosts_in_branch[id])
    }
  }

  relays.filter(id => {
    is_parent_counted =
      survey.parent(id) is some(parent) and could_host_a_weaker_relay(survey, parent)
    hosts - hosts_in_branch[id] > if is_parent_counted { 1 } else { 0 }
  })
}

inline fn could_host_a_weaker_relay(survey: Survey, host: Id) -> Bool {
  survey.has_free_or_idle_slot(host) and not survey.is_leaving(host)
}

// Ends this climber's swap if other moves have left it nothing to gain.
pub fn reconsider(edit state: State, survey: Survey, id: Id) {
  proved require survey.has(id) and every swap in state.swaps { survey.has(swap.host) }
  claim if (old state).is_sound() { state.is_sound() }

  state.swaps.retain(swap => {
    swap.climber != id
      or (survey.is_on_air(id)
        and survey.is_on_air(swap.host)
        and survey.depth(swap.host) + 1 < survey.depth(id))
  })
}

// Ends the swaps that are complete, have run out of time, or are for a slot at a leaving server.
pub fn tidy(edit state: State) {
  claim if (old state).is_sound() { state.is_sound() }
  claim if (old state).is_sound() { damaged_plan never called }

  for swap in copy state.swaps {
    invariant every id: Int { state.knows(id) == (old state).knows(id) }

    if state.clock >= swap.ends_at { note_timeout(edit state, swap) }
  }

  state.swaps = state.swaps.filter(swap => {
    state.clock < swap.ends_at
      and state.relay(swap.climber).links.latest?.parent != swap.host
      and not state.relay(swap.host).is_leaving
  })
}

// It's only held against the weaker relay if that has yet to confirm a move away.
fn note_timeout(edit state: State, swap: Swap) {
  weaker = state.relay(swap.weaker)
  links = weaker.links
  if links.latest?.parent != swap.host and links.previous?.parent != swap.host { return }
  state.update(swap.climber, climber => {
    climber.blocked_by.retain(name => name != weaker.name)
    climber.blocked_by.push(weaker.name)
  })
}
