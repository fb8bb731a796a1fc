// Ends a trial, with its verdicts or by canceling it.
import error
import server/saved_state { Tx }
import ./group { Group, Judgement }
import ./recalling { save_and_recall }
import ./state { State }
import ./trial { Trial }
import ./verdict { Tally }

// A trial is judged once, at its end. Testing its outcomes again and again as evidence arrives
// would revert far more harmless builds, which is why a check only counts machines that are down.
pub fn judge(edit state: State, edit tx: Tx, id: Str, trial: Trial) {
  // The store's rules say what the verdicts have to be.
  claim state.trials.row(id)?.status == :judged

  save_and_recall(edit state, id, judged(state, id, trial), tx.now)
  tx.log_after_commit("judged trial {id}")
}

// Returns the trial with its verdicts.
fn judged(state: State, id: Str, trial: Trial) -> Trial {
  claim result == Trial { ..trial, groups: result.groups, status: :judged }
  claim result.groups.size == trial.groups.size
  claim every at, group in result.groups {
    group.hardware == trial.groups[at].hardware
      and group.check == trial.groups[at].check
      and group.alarm == trial.groups[at].alarm
  }

  claim every group in result.groups { state.supports(id, result, group) }
  claim every group in result.groups {
    not group.passed_with_fewer_than(trial.plan.min_pairs)
      and if group.verdict() == :proceed { state.has_few_failing(id, group.hardware) }
  }

  groups = trial.groups.map(group => judge_group(state, id, trial, group))
  Trial { ..trial, groups, status: :judged }
}

fn judge_group(state: State, id: Str, trial: Trial, group: Group) -> Group {
  if group.is_halted() { return group }
  pairs = state.pairs.all().under((id, group.hardware)).values()
  tally = Tally.of(pairs.map(pair => pair.evidence.outcome(trial.plan.observe_minutes)))
  failing = pairs.count(pair => pair.evidence.is_canary_failing())
  Group {
    ..group,
    judgement: Judgement {
      tally,
      verdict: verdict.decide(tally, trial.plan.min_pairs, group.is_suspect(), failing),
    },
  }
}

// Ends the trial with no more verdicts. It's safe to repeat.
pub fn cancel(edit state: State, id: Str, now: Moment) {
  claim succeeds == ((old state.trials).row(id)?.status is some(:running | :canceled))
  claim if succeeds { state.trials.row(id)?.status == :canceled }

  trial = error.found(state.trials.get(id))
  match trial.status {
    :running => save_and_recall(edit state, id, Trial { ..trial, status: :canceled }, now)
    :canceled => {}
    :judged => fail error.conflict("it already has its verdicts", code: "already_judged")
  }
}
