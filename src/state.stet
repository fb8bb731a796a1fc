// The stored data, and the rules that every change to it has to follow.
import server/saved_state { Tx }
import server/store
import ./machine { Machine }

pub type State {
  pub machines: store.Table<Text, Machine> = store.Table(),  // by name
}

pub State is store.Tables

pub const database = saved_state.Database<State>.new()

pub State is saved_state.Stored {
  fn rules(_before: State, after: State, edit _tx: Tx) {
    // A new table won't compile until it's listed here.
    State { machines: _ } = after
  }
}
