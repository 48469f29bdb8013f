// The stored plan, and the rules that every change to it has to follow.
import server/saved_state
import server/store
import ./report { Address, Listeners, Name }
import ./routes { Id, max_relays }

pub data Relay { name: Name, address: Address, is_source: Bool, listeners: Listeners }

data RelayIndexes { name: store.Index<Text> }

RelayIndexes is store.Indexes<Int, Relay> {
  fn add_keys(edit self, _id: Int, relay: Relay) { @name.add_unique(relay.name) }
}

pub type State { pub relays: store.Table<Int, Relay, store.InMemory, RelayIndexes> = store.Table() }

pub State is store.Tables

pub const database = saved_state.Database<State>.new()

pub State is saved_state.Stored {
  fn rules(_before: State, _after: State, edit _tx: saved_state.Tx) {}
}

pub fn State.id_of(self, name: Str) -> Id? {
  (id, _) = try @relays.find(it => it.name, name)
  id
}

// Returns none if the plan is full.
pub fn State.unused_id(self) -> Id? {
  for id in 0..max_relays {
    if not @relays.has(id) { return id }
  }

  none
}
