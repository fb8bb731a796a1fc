// Saves a trial that has been checked or has ended, and sends back the canaries that it gives up
// on.
import ./group { Group }
import ./halt_rules { has_halted }
import ./machine { Label }
import ./pair { Pair, PairKey }
import ./recall_rules { has_passed, recall_of }
import ./state { State }
import ./trial { Trial }

// Each pair is halted along with its group, and closed once its trial has ended. Its canary is
// recalled at the halt, or else at the end if its group didn't pass, unless it's retired. A halted
// pair stays open until the end, so that the trial keeps its machines.
pub fn save_and_recall(edit state: State, id: Str, trial: Trial, now: Moment) {
  claim state.trials.row(id) == trial and state.trials.differs_only_at(old state.trials, id)
  claim every key: PairKey {
    if trial.status != :running and key.0 == id and state.pairs.row(key) is some(pair) {
      not pair.is_open
    }
  }

  claim if trial.status != :running {
    state.pairs.all().under(id).values().all(pair => not pair.is_open)
  }

  claim every key: PairKey {
    if key.0 == id and (old state.pairs).row(key) is some(was) {
      state.pairs.row(key) is some(pair) and follows_trial(was, pair, key.1, trial)
    } else {
      state.pairs.row(key) == (old state.pairs).row(key)
    }
  }

  claim if (old state.trials).row(id)?.plan == trial.plan {
    recall_rules.recalls_all_that_failed(old state, state, now)
  }

  claim recall_rules.recalls_no_others(old state, state)
  claim recall_rules.drops_nothing(old state, state)

  state.trials.put(id, trial)

  halted = hardware_where(trial, it => it.is_halted())
  passed = hardware_where(trial, it => it.judgement?.verdict == :proceed)
  prove every hardware: Text { halted.has(hardware) == has_halted(trial, hardware) }
  prove every hardware: Text { passed.has(hardware) == has_passed(trial, hardware) }
  has_ended = trial.status != :running
  recall = trial.recall(id, now)

  keys = state.pairs.keys_in(:under(id))
  spec before = state
  prove every other: PairKey {
    if other.0 == id and before.pairs.row(other) is not none { keys.has(other) }
  }

  for done, key in keys {
    // The pairs so far follow the trial, and the rest are as they were.
    invariant every other: PairKey {
      if keys[..done].has(other) {
        before.pairs.row(other) is some(earlier)
          and state.pairs.row(other) is some(later)
          and follows_trial(earlier, later, other.1, trial)
      } else {
        state.pairs.row(other) == before.pairs.row(other)
      }
    }

    // Each of those pairs that loses its canary has had it recalled.
    invariant every other in keys[..done] {
      if before.pairs.row(other) is some(pair) and loses_canary(pair, other.1, trial) {
        recall_of(state, pair.canary) == recall
      }
    }

    // No other machine has been.
    invariant every machine: Text {
      recall_of(state, machine) == recall_of(before, machine) or any other in keys[..done] {
        before.pairs.row(other) is some(pair)
          and loses_canary(pair, other.1, trial)
          and pair.canary == machine
      }
    }

    invariant recall_rules.drops_nothing(before, state)

    prove key.0 == id  // So the store's rules know which trial this pair follows.
    var pair = state.pairs.get(key) else panic("its key was just listed")
    if not pair.is_open { panic("a running trial's pairs are open") }
    is_halted_now = not pair.is_halted and halted.has(key.1)
    if not is_halted_now and not has_ended { continue }

    is_sent_back = is_halted_now or not (pair.is_halted or passed.has(key.1))
    if is_sent_back and not pair.is_canary_retired() {
      is_found = state.machines.update(pair.canary, canary => { canary.recall = recall })
      if not is_found {
        panic("a canary is enrolled until its pair marks it as retired")
      }
    }

    if is_halted_now { pair.is_halted = true }
    if has_ended { pair.is_open = false }
    if trial.status == :judged and not pair.is_halted {
      pair.outcome = pair.evidence.outcome(trial.plan.observe_minutes)
    }

    state.pairs.put(key, pair)
  }
}

inline fn hardware_where(trial: Trial, is_wanted: fn(Group) -> Bool) -> Set<Label> {
  Set.of(trial.groups.filter(is_wanted).map(it => copy it.hardware))
}

// Whether `pair` is the open pair `was`, as saving this trial leaves it.
spec fn follows_trial(was: Pair, pair: Pair, hardware: Str, trial: Trial) -> Bool {
  was.is_open
    and pair
      == Pair { ..was, is_open: pair.is_open, is_halted: pair.is_halted, outcome: pair.outcome }
    and pair.is_open == (trial.status == :running)
    and pair.is_halted == (was.is_halted or has_halted(trial, hardware))
    and if trial.status == :judged and not pair.is_halted {
      pair.outcome == was.evidence.outcome(trial.plan.observe_minutes)
    } else {
      pair.outcome == was.outcome
    }
}

spec fn loses_canary(was: Pair, hardware: Str, trial: Trial) -> Bool {
  not was.is_halted
    and not was.is_canary_retired()
    and (has_halted(trial, hardware)
      or (trial.status != :running and not has_passed(trial, hardware)))
}
