// A pair saves whether its group is halted. `State.rules` has it proved that the two always agree.
import ./pair { PairKey }
import ./state { State }
import ./trial { Trial }

pub spec fn has_halted(trial: Trial, hardware: Str) -> Bool {
  any group in trial.groups { group.hardware == hardware and group.alarm == :halted }
}

pub spec fn halts_whole_groups(state: State) -> Bool {
  every key: PairKey {
    if state.pairs.row(key) is some(pair) {
      state.trials.row(key.0) is some(trial) and pair.is_halted == has_halted(trial, key.1)
    }
  }
}

pub proof fn a_new_server_halts_whole_groups() { claim halts_whole_groups(State {}) }
