// Some of the servers in the trees, each with everything beneath it.
import ./routes { Id }

// This is a list by id and not a Set, since in an outage most servers are marked on every call, and
// hashing them all is slow.
pub type Branches { pub readonly marks: List<Bool> }

// Nothing is marked yet, and any id below `id_limit` may be.
pub fn Branches.new(id_limit: Size) -> Branches { Branches { marks: List.filled(id_limit, false) } }

pub fn Branches.empty() -> Branches { Branches(0) }

pub inline fn Branches.has(self, id: Id) -> Bool { id < @marks.size and @marks[id] }

// Marks a server if its parent is marked, or it's the top of a branch. So visit each parent first.
pub inline fn Branches.visit(edit self, id: Id, parent: Id?, is_top: fn(Id) -> Bool) {
  @marks[id] = (parent is some(host) and @has(host)) or is_top(id)
}
