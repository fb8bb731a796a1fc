// Rules about all of the pairs at once, which `State.rules` has proved of every change.
import ./pair { Pair, PairKey }
import ./state { State }

pub spec fn have_no_machine_in_common(a: Pair, b: Pair) -> Bool {
  (a.is_canary_retired() or not b.has(a.canary))
    and (a.is_control_retired() or not b.has(a.control))
}

// No machine is in two open pairs, of one trial or of two, in either role.
pub spec fn has_one_pair_each(state: State) -> Bool {
  every key: PairKey {
    every other_key: PairKey {
      if key != other_key
          and state.pairs.row(key) is some(pair)
          and state.pairs.row(other_key) is some(other)
          and pair.is_open
          and other.is_open {
        have_no_machine_in_common(pair, other)
      }
    }
  }
}

pub proof fn a_new_server_has_one_pair_each() { claim has_one_pair_each(State {}) }

// A pair is only made as its trial starts, and in one of its groups. So no pair goes untallied.
pub spec fn adds_pairs_with_their_trial(before: State, after: State) -> Bool {
  every key: PairKey {
    if before.pairs.row(key) is none and after.pairs.row(key) is not none {
      before.trials.row(key.0) is none
        and after.trials.row(key.0) is some(trial)
        and trial.status == :running
        and trial.groups.any(group => group.hardware == key.1)
    }
  }
}
