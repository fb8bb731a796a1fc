// Checks a watched trial each minute as it runs.
import server/saved_state { Tx }
import ./ending
import ./state { State }
import ./trial { Group, Trial }
import ./verdict { Check }

// Does what's next for a running trial. Its verdicts wait for its last check, however late that is.
pub fn check_or_judge(edit state: State, edit tx: Tx, id: Str) {
  trial = state.trials.get(id) else panic("a trial that's due is there")
  at = trial.check_due(tx.now) else return ending.judge(edit state, edit tx, id)

  groups = trial.groups.map(group => check_group(state, id, trial, group, at))
  mark_pairs(edit state, id, trial, at)
  state.trials.put(id, Trial { ..trial, groups, checked_at: at })
}

fn check_group(state: State, id: Str, trial: Trial, group: Group, at: Moment) -> Group {
  pairs = state.pairs.all().under((id, group.hardware)).values()
  if pairs.is_empty() { return group }

  check = Check.of(at, pairs.map(pair => pair.counted(trial.plan, state.history, at)))
  Group { ..group, check, alarm: group.alarm.after(check, pairs.size) }
}

// Saves in each pair which of its machines the check counted.
fn mark_pairs(edit state: State, id: Str, trial: Trial, at: Moment) {
  for key in state.pairs.keys_in(:under(id)) {
    var pair = state.pairs.get(key) else panic("its key was just listed")
    if not pair.is_open { panic("a running trial's pairs are open") }
    down = pair.counted(trial.plan, state.history, at)
    if down == pair.down { continue }
    pair.down = down
    state.pairs.put(key, pair)
  }
}
