// Checks a watched trial each minute as it runs.
import server/saved_state { Tx }
import ./ending
import ./group { Group }
import ./halt_rules { has_halted }
import ./history { History }
import ./pair { Pair, PairKey }
import ./pairing_rules
import ./recall_rules
import ./state { State, has_same_checks, may_follow }
import ./trial { Trial }
import ./verdict { Check }

// Does what's next for a running trial. Its verdicts wait for its last check, however late that is.
pub fn check_or_judge(edit state: State, edit tx: Tx, id: Str) {
  // The store's rules say what the check has to find.
  claim if (old state.trials).row(id) is some(was) and was.check_due(old tx.now) is some(due) {
    state.trials.row(id)?.checked_at == due
  }

  // These are what those rules need to know.
  claim state.trials.differs_only_at(old state.trials, id)
  claim (old state.trials).row(id) is some(was)
    and state.trials.row(id) is some(next)
    and (identical(next, was) or may_follow(was, next))
    and (next.checked_at == was.checked_at) == (was.check_due(old tx.now) is none)
    and if next.checked_at == was.checked_at { has_same_checks(was, next) }

  claim if (old state.trials).row(id) is some(was)
      and was.check_due(old tx.now) is some(due)
      and state.trials.row(id) is some(next) {
    next.groups.size == was.groups.size and every n, group in next.groups {
      (old state).explains(id, was.plan, due, was.groups[n], group)
    }
  }

  claim every key: PairKey {
    if (old state.pairs).row(key) is some(was)
        and state.pairs.row(key) is some(pair)
        and pair != was {
      pair.evidence == was.evidence
        and state.trials.row(key.0) is some(next)
        and (pair.is_open or next.status == :judged)
        and if pair.is_open or pair.is_halted {
          pair.outcome == was.outcome
        } else {
          pair.outcome == was.evidence.outcome(next.plan.observe_minutes)
        }
    }
  }

  claim recall_rules.recalls_all_that_failed(old state, state, old tx.now)
  claim recall_rules.recalls_no_others(old state, state)
  claim recall_rules.drops_nothing(old state, state)
  claim if pairing_rules.has_one_pair_each(old state) { pairing_rules.has_one_pair_each(state) }
  claim if halt_rules.halts_whole_groups(old state) { halt_rules.halts_whole_groups(state) }

  trial = state.trials.get(id) else panic("a trial that's due is there")
  at = trial.check_due(tx.now) else return ending.judge(edit state, edit tx, id)

  checked = check_groups(state, id, trial, at)
  if not state.is_all_halted(id, checked) { return save(edit state, id, checked, at, tx.now) }

  judged = ending.judged(state, id, checked)
  prove every hardware: Text {
    has_halted(judged, hardware) == has_halted(checked, hardware)
  }

  save(edit state, id, judged, at, tx.now)
  ending.end(edit state, id, judged, tx.now)
  tx.log_after_commit("judged trial {id}")
}

fn check_groups(state: State, id: Str, trial: Trial, at: Moment) -> Trial {
  claim result == Trial { ..trial, groups: result.groups, checked_at: at }
  claim result.groups.size == trial.groups.size
  claim every n, group in result.groups {
    group.hardware == trial.groups[n].hardware
      and group.judgement is none
      and state.explains(id, trial.plan, at, trial.groups[n], group)
  }

  groups = trial.groups.map(group => check_group(state, id, trial, group, at))
  Trial { ..trial, groups, checked_at: at }
}

fn check_group(state: State, id: Str, trial: Trial, group: Group, at: Moment) -> Group {
  if group.judgement is not none { panic("a running trial has no judgements") }
  if group.is_halted() { return group }
  pairs = state.pairs.all().under((id, group.hardware)).values()
  if pairs.is_empty() { return group }

  check = Check.of(at, pairs.map(pair => pair.counted(trial.plan, state.history, at)))
  Group { ..group, check, alarm: group.alarm.after(check, pairs.size) }
}

// Saves the checked trial, and what was counted in each pair. The canaries of each group that has
// just been halted are recalled. Their pairs stay open, so that the trial keeps their machines.
fn save(edit state: State, id: Str, trial: Trial, at: Moment, now: Moment) {
  claim state.trials.row(id) == trial and state.trials.differs_only_at(old state.trials, id)
  claim every key: PairKey {
    if key.0 == id and (old state.pairs).row(key) is some(was) {
      state.pairs.row(key) is some(pair) and is_marked(was, pair, key.1, trial, state.history, at)
    } else {
      state.pairs.row(key) == (old state.pairs).row(key)
    }
  }

  claim if (old state.trials).row(id)?.plan == trial.plan {
    recall_rules.recalls_all_that_failed(old state, state, now)
  }

  claim recall_rules.recalls_no_others(old state, state)
  claim recall_rules.drops_nothing(old state, state)

  state.trials.put(id, trial)

  halted = Set.of(trial.groups.filter(it => it.is_halted()).map(it => copy it.hardware))
  prove every hardware: Text { halted.has(hardware) == has_halted(trial, hardware) }
  recall = trial.recall(id, now)

  keys = state.pairs.keys_in(:under(id))
  spec before = state
  prove every other: PairKey {
    if other.0 == id and before.pairs.row(other) is not none { keys.has(other) }
  }

  for done, key in keys {
    // The pairs so far are marked, and the rest are as they were.
    invariant every other: PairKey {
      if keys[..done].has(other) {
        before.pairs.row(other) is some(earlier)
          and state.pairs.row(other) is some(marked)
          and is_marked(earlier, marked, other.1, trial, state.history, at)
      } else {
        state.pairs.row(other) == before.pairs.row(other)
      }
    }

    prove key.0 == id
    was = state.pairs.get(key) else panic("its key was just listed")
    if not was.is_open { panic("a running trial's pairs are open") }
    if was.is_halted { continue }

    down = was.counted(trial.plan, state.history, at)
    pair = Pair { ..was, down, is_halted: halted.has(key.1) }
    if pair != was { state.pairs.put(key, pair) }

    if not pair.is_halted or pair.is_canary_retired() { continue }
    is_found = state.machines.update(pair.canary, canary => { canary.recall = recall })
    if not is_found {
      panic("a canary is enrolled until its pair marks it as retired")
    }
  }
}

// Whether `pair` is the open pair `was`, with what the check found, unless it was halted already.
spec fn is_marked(
  was: Pair,
  pair: Pair,
  hardware: Str,
  trial: Trial,
  history: History,
  at: Moment,
) -> Bool {
  if was.is_halted { return was.is_open and pair == was }
  was.is_open
    and pair == Pair { ..was, down: pair.down, is_halted: has_halted(trial, hardware) }
    and pair.down == was.counted(trial.plan, history, at)
}
