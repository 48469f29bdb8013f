// What the planner does when a relay calls. Nothing here waits, so its tests need no fakes.
import ./report { Caller, Report }
import ./routes { Id }
import ./state { Relay, State }

// Returns the caller's id, or none if it's new and the plan is full.
pub fn call(edit state: State, caller: Caller, report: Report) -> Id? {
  id = try (state.id_of(caller.name) else state.unused_id())
  state.relays.put(id, Relay {
    name: caller.name,
    address: report.address,
    is_source: caller.is_source,
    listeners: report.listeners,
  })

  id
}
