// What each agent is told to do.
import json { Json }
import ./machine { Label }
import ./pair { PairKey }
import ./state { State }

pub type Action = upgrade | hold | revert

// Whatever the action, the agent makes its machine run `build`. An instruction is repeated for as
// long as it applies, so a lost reply does no harm.
pub data Instruction is Json { action: Action, build: Label, trial: Text }

pub fn instruction_for(state: State, machine: Str) -> Instruction? {
  // A control is told to stay on the old build, and its canary to take the new one. A halted canary
  // only has its recall, for as long as that stands.
  claim every key: PairKey {
    if state.pairs.row(key) is some(pair)
        and pair.is_open
        and state.trials.row(key.0) is some(trial) {
      (if pair.has_control(machine) {
        result == Instruction { action: :hold, build: trial.plan.old_build, trial: key.0 }
      })
        and (if pair.has_canary(machine) and not pair.is_halted {
          result == Instruction { action: :upgrade, build: trial.plan.new_build, trial: key.0 }
        })
        and (if pair.has_canary(machine) and pair.is_halted { result == recalled(state, machine) })
    }
  }

  // No other machine is ever told to upgrade, or to hold.
  claim if result is some(told) and told.action != :revert {
    any key: PairKey {
      state.pairs.row(key) is some(pair)
        and pair.is_open
        and key.0 == told.trial
        and (if told.action == :upgrade {
          pair.has_canary(machine)
        } else {
          pair.has_control(machine)
        })
        and not (told.action == :upgrade and pair.is_halted)
    }
  }

  // A machine that's in no open pair is told to revert if it's recalled, and otherwise nothing.
  claim if state.is_unpaired(machine) { result == recalled(state, machine) }

  (key, pair) = state.pair_of(machine) else return order_to_revert(state, machine)
  if pair.is_halted and pair.canary == machine { return order_to_revert(state, machine) }
  plan = state.with_trial_of(key, it => copy it.plan)
  if pair.canary == machine {
    Instruction { action: :upgrade, build: plan.new_build, trial: key.0 }
  } else {
    Instruction { action: :hold, build: plan.old_build, trial: key.0 }
  }
}

fn order_to_revert(state: State, machine: Str) -> Instruction? {
  recall = try state.machines.get(machine)?.recall
  Instruction { action: :revert, build: recall.old_build, trial: recall.trial }
}

spec fn recalled(state: State, machine: Str) -> Instruction? {
  state.machines.row(machine)?.recall.map(it => {
    Instruction { action: :revert, build: it.old_build, trial: it.trial }
  })
}
