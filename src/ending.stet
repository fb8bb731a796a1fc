// Ends a trial, and frees its machines.
import error
import server/saved_state { Tx }
import ./group { Group, Judgement }
import ./pair { Pair, PairKey }
import ./recall_rules { has_passed, recall_of }
import ./state { State }
import ./trial { Trial }
import ./verdict { Tally }

// A trial is judged once, at its end. Testing its outcomes again and again as evidence arrives
// would revert far more harmless builds, which is why a check only counts machines that are down.
pub fn judge(edit state: State, edit tx: Tx, id: Str) {
  // The store's rules say what the verdicts have to be.
  claim if (old state.trials).row(id) is some(was)
      and was.status == :running
      and tx.now >= was.verdict_due() {
    state.trials.row(id)?.status == :judged
  }

  trial = state.trials.get(id) else panic("a trial that's due is there")
  if trial.status != :running or tx.now < trial.verdict_due() { return }
  end(edit state, id, judged(state, id, trial), tx.now)
  tx.log_after_commit("judged trial {id}")
}

// Returns the trial with its verdicts.
pub fn judged(state: State, id: Str, trial: Trial) -> Trial {
  claim result == Trial { ..trial, groups: result.groups, status: :judged }
  claim result.groups.size == trial.groups.size
  claim every at, group in result.groups {
    group.hardware == trial.groups[at].hardware
      and group.check == trial.groups[at].check
      and group.alarm == trial.groups[at].alarm
  }

  claim every group in result.groups { state.supports(id, result, group) }
  claim every group in result.groups {
    not group.passed_with_fewer_than(trial.plan.min_pairs)
      and if group.verdict() == :proceed { state.has_few_failing(id, group.hardware) }
  }

  groups = trial.groups.map(group => judge_group(state, id, trial, group))
  Trial { ..trial, groups, status: :judged }
}

fn judge_group(state: State, id: Str, trial: Trial, group: Group) -> Group {
  if group.is_halted() { return group }
  pairs = state.pairs.all().under((id, group.hardware)).values()
  tally = Tally.of(pairs.map(pair => pair.evidence.outcome(trial.plan.observe_minutes)))
  failing = pairs.count(pair => pair.evidence.is_canary_failing())
  Group {
    ..group,
    judgement: Judgement {
      tally,
      verdict: verdict.decide(tally, trial.plan.min_pairs, group.is_suspect(), failing),
    },
  }
}

// Ends the trial with no more verdicts. It's safe to repeat.
pub fn cancel(edit state: State, id: Str, now: Moment) {
  claim succeeds == ((old state.trials).row(id)?.status is some(:running | :canceled))
  claim if succeeds { state.trials.row(id)?.status == :canceled }

  trial = error.found(state.trials.get(id))
  match trial.status {
    :running => end(edit state, id, Trial { ..trial, status: :canceled }, now)
    :canceled => {}
    :judged => fail error.conflict("it already has its verdicts", code: "already_judged")
  }
}

// Saves the ended trial and closes its pairs. Each canary is recalled, unless its group passed, it
// was recalled when its group was halted, or it's retired.
pub fn end(edit state: State, id: Str, trial: Trial, now: Moment) {
  claim state.trials.row(id) == trial and state.trials.differs_only_at(old state.trials, id)
  claim every key: PairKey {
    if key.0 == id and state.pairs.row(key) is some(pair) { not pair.is_open }
  }

  claim state.pairs.all().under(id).values().all(pair => not pair.is_open)
  claim every key: PairKey {
    if key.0 == id and (old state.pairs).row(key) is some(was) {
      state.pairs.row(key) is some(pair) and is_closed(was, pair, trial)
    } else {
      state.pairs.row(key) == (old state.pairs).row(key)
    }
  }

  claim if (old state.trials).row(id)?.plan == trial.plan {
    recall_rules.recalls_all_that_failed(old state, state, now)
  }

  claim recall_rules.recalls_no_others(old state, state)
  claim recall_rules.drops_nothing(old state, state)

  state.trials.put(id, trial)

  passed =
    Set.of(trial.groups.filter(it => it.judgement?.verdict == :proceed).map(it => copy it.hardware))
  prove every hardware: Text { passed.has(hardware) == has_passed(trial, hardware) }
  recall = trial.recall(id, now)

  keys = state.pairs.keys_in(:under(id))
  spec before = state
  prove every other: PairKey {
    if other.0 == id and before.pairs.row(other) is not none { keys.has(other) }
  }

  for done, key in keys {
    // The pairs so far are closed, and it's just their canaries that have been recalled.
    invariant every other: PairKey {
      if keys[..done].has(other) {
        before.pairs.row(other) is some(earlier)
          and state.pairs.row(other) is some(closed)
          and is_closed(earlier, closed, trial)
      } else {
        state.pairs.row(other) == before.pairs.row(other)
      }
    }

    // The prover can find this one. It shows which canaries have to be recalled.
    invariant every other in keys[..done] {
      if not passed.has(other.1)
          and before.pairs.row(other) is some(pair)
          and not pair.is_halted
          and not pair.is_canary_retired() {
        recall_of(state, pair.canary) == recall
      }
    }

    invariant every machine: Text {
      recall_of(state, machine) == recall_of(before, machine) or any other in keys[..done] {
        not passed.has(other.1)
          and before.pairs.row(other) is some(pair)
          and not pair.is_halted
          and pair.has_canary(machine)
      }
    }

    invariant recall_rules.drops_nothing(before, state)

    prove key.0 == id  // So the store's rules know that this pair's trial has ended.
    var pair = state.pairs.get(key) else panic("its key was just listed")
    if not pair.is_open { panic("a running trial's pairs are open") }
    pair.is_open = false
    if trial.status == :judged and not pair.is_halted {
      pair.outcome = pair.evidence.outcome(trial.plan.observe_minutes)
    }

    state.pairs.put(key, pair)

    if passed.has(key.1) or pair.is_halted or pair.is_canary_retired() { continue }
    is_found = state.machines.update(pair.canary, canary => { canary.recall = recall })
    if not is_found {
      panic("a canary is enrolled until its pair marks it as retired")
    }
  }
}

// Whether `pair` is the open pair `was`, as the end of this trial leaves it.
spec fn is_closed(was: Pair, pair: Pair, trial: Trial) -> Bool {
  was.is_open
    and pair == Pair { ..was, is_open: false, outcome: pair.outcome }
    and if trial.status == :judged and not was.is_halted {
      pair.outcome == was.evidence.outcome(trial.plan.observe_minutes)
    } else {
      pair.outcome == was.outcome
    }
}
