// The stored data, and the rules that every change to it has to follow.
import error
import server/saved_state { Tx }
import server/store
import ./history { History }
import ./machine { Machine }

pub type State {
  pub machines: store.Table<Text, Machine, store.InMemory, MachineIndexes> = store.Table(),
  pub history: History = History(),
}

pub State is store.Tables

pub const database = saved_state.Database<State>.new()

pub data MachineIndexes { key_hash: store.Index<Text> }

MachineIndexes is store.Indexes<Text, Machine> {
  fn add_keys(edit self, _name: Text, machine: Machine) { @key_hash.add_unique(machine.key_hash) }
}

pub fn State.machine_with_key(self, key_hash: Str) -> Text? {
  (name, _) = try @machines.find(it => it.key_hash, key_hash)
  name
}

pub State is saved_state.Stored {
  // A key may be revoked while a request that used it is still running.
  fn check_caller(self, user: saved_state.AppUser, _now: Moment) {
    key_hash = user.key_hash else return
    if @machine_with_key(key_hash) is none { fail error.new(401, code: "key_revoked") }
  }

  fn rules(_before: State, after: State, edit _tx: Tx) {
    // A new table won't compile until it's listed here.
    State { machines: _, history: _ } = after
  }
}
