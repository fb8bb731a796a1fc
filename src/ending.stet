// Ends a trial, and frees its machines.
import error
import server/saved_state { Tx }
import ./machine { Recall }
import ./state { State }
import ./trial { Judgement, Plan }
import ./verdict { Outcome, Tally }

// A trial is judged once, at its end. Testing again and again as evidence arrives would revert far
// more harmless builds.
pub fn judge(edit state: State, edit tx: Tx, id: Str) {
  var trial = state.trials.get(id) else panic("a trial that's due is there")
  if trial.status != :running { return }

  for edit group in trial.groups {
    judgement = judge_group(edit state, id, trial.plan, group.hardware)
    if judgement.verdict != :proceed { recall(edit state, id, trial.plan, group.hardware, tx.now) }
    group.judgement = judgement
  }

  trial.status = :judged
  state.trials.put(id, trial)
  tx.log_after_commit("judged trial {id}")
}

fn judge_group(edit state: State, id: Str, plan: Plan, hardware: Str) -> Judgement {
  var outcomes = List<Outcome>()
  for key in state.pairs.all().under((id, hardware)).keys() {
    var pair = state.pairs.get(key) else panic("its key was just listed")
    outcome = pair.evidence.outcome(plan.observe_minutes)
    outcomes.push(outcome)
    pair.outcome = outcome
    pair.is_open = false
    state.pairs.put(key, pair)
  }

  tally = Tally.of(outcomes)
  Judgement { tally, verdict: verdict.decide(tally, plan.min_pairs) }
}

// Ends the trial with no verdicts, and recalls all of its canaries. It's safe to repeat.
pub fn cancel(edit state: State, id: Str, now: Moment) {
  var trial = error.found(state.trials.get(id))
  match trial.status {
    :running => {}
    :canceled => return
    :judged => fail error.conflict("it already has its verdicts", code: "already_judged")
  }

  for group in trial.groups { recall(edit state, id, trial.plan, group.hardware, now) }
  for key in state.pairs.all().under(id).keys() {
    _ = state.pairs.update(key, pair => { pair.is_open = false })
  }

  trial.status = :canceled
  state.trials.put(id, trial)
}

// Orders a group's canaries back to the old build.
fn recall(edit state: State, id: Str, plan: Plan, hardware: Str, now: Moment) {
  order = Recall {
    trial: id,
    old_build: plan.old_build,
    new_build: plan.new_build,
    settles_at: now + 1m * plan.upgrade_minutes,
  }

  for pair in state.pairs.all().under((id, hardware)).values() {
    is_found = state.machines.update(pair.canary, canary => { canary.recall = order })
    if not is_found { panic("a paired machine can't be retired") }
  }
}
