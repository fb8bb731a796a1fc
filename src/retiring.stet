// Takes a machine out of the fleet, whether or not a trial is using it.
import error
import ./state { State }

// Its pair stays open, and goes on as if the machine had stopped reporting.
pub fn retire(edit state: State, name: Str) {
  if not state.machines.has(name) { fail error.not_found() }
  leave_pair(edit state, name)
  state.machines.remove(name)
  state.history.forget(name)
}

fn leave_pair(edit state: State, name: Str) {
  (key, found) = state.pair_of(name) else return
  (plan, started_at) = state.trials.read(key.0, it => (copy it.plan, it.started_at))
    else panic("a pair's trial is never removed")

  var pair = copy found
  pair.retire(name, plan, started_at, state.history)
  state.pairs.put(key, pair)
}
