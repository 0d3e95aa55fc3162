// The stored data.
import server/saved_state
import server/store
import ./names { Name }
import ./needles { Number }
import ./refusal { Refusal }

const max_machines = 1_000

data Machine { width: Number }

pub type State { machines: store.Table<Name, Machine> = store.Table(max_rows: max_machines) }

pub State is store.Tables

pub const database = saved_state.Database<State>.new()

pub State is saved_state.Stored {
  fn rules(_before: State, _after: State, edit _tx: saved_state.Tx) {}
}

pub fn State.create(edit self, name: Name, width: Number) {
  if @machines.has(name) { fail Refusal.name_taken }
  if @machines.size() >= max_machines { fail Refusal.too_many_machines }
  @machines.insert(name, Machine { width })
}
