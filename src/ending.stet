// Ends a trial, and frees its machines.
import server/saved_state { Tx }
import ./state { State }
import ./trial { Judgement, Plan }
import ./verdict { Outcome, Tally }

// A trial is judged once, at its end. Testing again and again as evidence arrives would revert far
// more harmless builds.
pub fn judge(edit state: State, edit tx: Tx, id: Str) {
  var trial = state.trials.get(id) else panic("a trial that's due is there")
  if trial.status != :running { return }

  for edit group in trial.groups {
    group.judgement = judge_group(edit state, id, trial.plan, group.hardware)
  }

  trial.status = :judged
  state.trials.put(id, trial)
  tx.log_after_commit("judged trial {id}")
}

fn judge_group(edit state: State, id: Str, plan: Plan, hardware: Str) -> Judgement {
  var outcomes = List<Outcome>()
  for key in state.pairs.all().under((id, hardware)).keys() {
    var pair = state.pairs.get(key) else panic("its key was just listed")
    outcome = pair.evidence.outcome(plan.observe_minutes)
    outcomes.push(outcome)
    pair.outcome = outcome
    pair.is_open = false
    state.pairs.put(key, pair)
  }

  tally = Tally.of(outcomes)
  Judgement { tally, verdict: verdict.decide(tally, plan.min_pairs) }
}
