// Chooses where a relay should go. These are only proposals, since State.rules has the last word.
import ./report { Delay, Name }
import ./routes { Id }
import ./survey { Survey }

// What's assumed of a server that the relay hasn't measured.
const assumed_delay_ms = 100

// The trees as one relay sees them.
pub data Search { survey: Survey, id: Id, delays: Map<Name, Delay> }

// ## Delays

fn Search.measured(self, host: Id) -> Delay? { @delays.get(@survey.relay(host).name) }

pub fn Search.can_reach(self, host: Id) -> Bool { @measured(host) != :down }

fn Search.delay_ms(self, host: Id) -> Int {
  if @measured(host) is some(:ms(ms)) { ms } else { assumed_delay_ms }
}

// The margin keeps jitter from moving a relay back and forth.
fn Search.is_much_quicker(self, host: Id, than: Id) -> Bool {
  @measured(host) is some(:ms(new)) and @measured(than) is some(:ms(now)) and 2 * new + 20 <= now
}

// ## Parents

// Finds a parent for a relay that has none.
pub fn Search.find_parent(self) -> Id? { @nearest(host => @has_room(host)) }

// Finds a parent that's nearer the source than the present one, or as near and much quicker.
pub fn Search.find_better_parent(self, parent: Id) -> Id? {
  if not @survey.is_on_air(parent) { return none }
  depth = @survey.depth(parent)
  @nearest(host => {
    @survey.depth(host) <= depth
      and @has_room(host)
      and not @survey.is_reserved(host)
      and (@survey.depth(host) < depth or @is_much_quicker(host, parent))
  })
}

fn Search.has_room(self, host: Id) -> Bool {
  @survey.relay(host).feed.has_free_slot() or @survey.feeds(host, @id)
}

fn Search.nearest(self, is_suitable: fn(Id) -> Bool) -> Id? {
  @safe_hosts(is_suitable).min_by(host => (@survey.depth(host), @delay_ms(host)))
}

// Returns the suitable servers that are on the air, and that the relay may connect to.
fn Search.safe_hosts(self, is_suitable: fn(Id) -> Bool) -> List<Id> {
  hosts = @survey.on_air.filter(host => is_suitable(host) and @can_reach(host))
  if hosts.is_empty() { return hosts }
  barred = routes.barred_for(@survey.plan, @id)
  hosts.filter(host => not barred[host])
}
