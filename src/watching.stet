// Checks a watched trial each minute as it runs.
import server/saved_state { Tx }
import ./ending
import ./state { State }
import ./trial { Group, Pair, Trial }
import ./verdict { Check }

// Does what's next for a running trial. Its verdicts wait for its last check, however late that is.
pub fn check_or_judge(edit state: State, edit tx: Tx, id: Str) {
  trial = state.trials.get(id) else panic("a trial that's due is there")
  at = trial.check_due(tx.now) else return ending.judge(edit state, edit tx, id)

  groups = trial.groups.map(group => check_group(state, id, trial, group, at))
  checked = Trial { ..trial, groups, checked_at: at }
  is_over = state.is_all_halted(id, checked)
  save(edit state, id, checked, at, tx.now)
  if is_over { ending.give_verdicts(edit state, edit tx, id, checked) }
}

fn check_group(state: State, id: Str, trial: Trial, group: Group, at: Moment) -> Group {
  if group.is_halted() { return group }
  pairs = state.pairs.all().under((id, group.hardware)).values()
  if pairs.is_empty() { return group }

  check = Check.of(at, pairs.map(pair => pair.counted(trial.plan, state.history, at)))
  Group { ..group, check, alarm: group.alarm.after(check, pairs.size) }
}

// Saves the checked trial, and what was counted in each pair. The canaries of each group that has
// just been halted are recalled. Their pairs stay open, so that the trial keeps their machines.
fn save(edit state: State, id: Str, trial: Trial, at: Moment, now: Moment) {
  state.trials.put(id, trial)

  halted = Set.of(trial.groups.filter(it => it.is_halted()).map(it => copy it.hardware))
  recall = trial.recall(id, now)
  for key in state.pairs.keys_in(:under(id)) {
    was = state.pairs.get(key) else panic("its key was just listed")
    if not was.is_open { panic("a running trial's pairs are open") }
    if was.is_halted { continue }

    down = was.counted(trial.plan, state.history, at)
    pair = Pair { ..was, down, is_halted: halted.has(key.1) }
    if pair != was { state.pairs.put(key, pair) }

    if not pair.is_halted { continue }
    is_found = state.machines.update(pair.canary, canary => { canary.recall = recall })
    if not is_found { panic("a paired machine can't be retired") }
  }
}
