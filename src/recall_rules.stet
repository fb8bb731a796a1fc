// Which machines a change may tell to revert. `State.rules` has these proved of every change. They
// aren't checked at run time, where finding each pair's group would be slow.
import ./machine { Recall }
import ./pair { PairKey }
import ./state { State }
import ./trial { Trial }

pub spec fn has_passed(trial: Trial, hardware: Str) -> Bool {
  any group in trial.groups {
    group.hardware == hardware and group.judgement?.verdict == :proceed
  }
}

pub spec fn recall_of(state: State, machine: Str) -> Recall? { state.machines.row(machine)?.recall }

// Whether the change halts this pair, or else closes it when its group didn't pass. A retired
// canary is past recalling, and its name may be another's.
spec fn is_sent_back(before: State, after: State, key: PairKey) -> Bool {
  was = before.pairs.row(key) else return false
  pair = after.pairs.row(key) else return false
  trial = after.trials.row(key.0) else return false
  was.is_open
    and not was.is_halted
    and not was.is_canary_retired()
    and (pair.is_halted or (not pair.is_open and not has_passed(trial, key.1)))
}

// Each canary of a group that didn't pass is told to go back to its trial's old build.
pub spec fn recalls_all_that_failed(before: State, after: State, now: Moment) -> Bool {
  every key: PairKey {
    if is_sent_back(before, after, key)
        and before.pairs.row(key) is some(pair)
        and before.trials.row(key.0) is some(trial) {
      recall_of(after, pair.canary) is some(recall)
        and recall.trial == key.0
        and recall.old_build == trial.plan.old_build
        and recall.new_build == trial.plan.new_build
        and recall.settles_at == now + 1m * trial.plan.upgrade_minutes
    }
  }
}

// No other machine is given such an order, or has the one that it had replaced.
pub spec fn recalls_no_others(before: State, after: State) -> Bool {
  every machine: Text {
    if recall_of(after, machine) is not none
        and recall_of(after, machine) != recall_of(before, machine) {
      any key: PairKey {
        is_sent_back(before, after, key) and before.pairs.row(key)?.canary == machine
      }
    }
  }
}

// Whether the fleet has the same machines, and each that had an order to revert still has one.
pub spec fn drops_nothing(before: State, after: State) -> Bool {
  every machine: Text {
    (after.machines.row(machine) is none) == (before.machines.row(machine) is none)
      and if recall_of(before, machine) is not none { recall_of(after, machine) is not none }
  }
}
