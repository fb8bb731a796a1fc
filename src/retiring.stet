// Takes a machine out of the fleet, whether or not a trial is using it.
import error
import ./instructions { instruction_for }
import ./pair { Pair, PairKey }
import ./state { State }

// Its pair stays open, and goes on as if the machine had stopped reporting.
pub fn retire(edit state: State, name: Str) {
  claim succeeds == ((old state.machines).row(name) is not none)
  claim if succeeds { state.machines.row(name) is none and state.is_unpaired(name) }

  // Its own open pair is marked, and no other pair, machine or trial changes.
  claim every key: PairKey {
    if succeeds and (old state.pairs).row(key) is some(was) and was.is_open and was.has(name) {
      state.pairs.row(key) is some(pair) and shows_retirement(was, pair, name)
    } else {
      state.pairs.row(key) == (old state.pairs).row(key)
    }
  }

  // That pair can still read each observed minute that it reported from its own build.
  claim every key: PairKey {
    if succeeds
        and (old state.pairs).row(key) is some(was)
        and was.is_open
        and was.has(name)
        and state.trials.row(key.0) is some(trial) {
      state.pairs.row(key) is some(pair) and pair.keeps_minutes_of(name, trial, old state.history)
    }
  }

  claim state.machines.differs_only_at(old state.machines, name)
  claim identical(state.trials, old state.trials)

  // Every other machine keeps its instruction, even its partner.
  claim every other: Text {
    if instruction_for(old state, other) returns before {
      if instruction_for(state, other) returns after { other == name or after == before }
    }
  }

  if not state.machines.has(name) { fail error.not_found() }
  leave_pair(edit state, name)
  state.machines.remove(name)
  state.history.forget(name)
}

fn leave_pair(edit state: State, name: Str) {
  (key, found) = state.pair_of(name) else return
  var pair = copy found
  state.with_trial_of(key, trial => pair.retire(name, trial, state.history))
  state.pairs.put(key, pair)
}

// Whether `pair` is `was` with just this machine marked as retired.
spec fn shows_retirement(was: Pair, pair: Pair, name: Str) -> Bool {
  if was.canary == name {
    pair.is_canary_retired() and pair == Pair { ..was, retired_canary: pair.retired_canary }
  } else {
    pair.is_control_retired() and pair == Pair { ..was, retired_control: pair.retired_control }
  }
}
