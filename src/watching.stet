// Checks a watched trial each minute as it runs.
import server/saved_state { Tx }
import ./alarm { Check }
import ./ending
import ./group { Group }
import ./halt_rules
import ./pair { Pair, PairKey }
import ./pairing_rules
import ./plan { Plan }
import ./recall_rules
import ./recalling { save_and_recall }
import ./role { Role }
import ./state { State, has_same_checks, may_follow }
import ./trial { Trial }

// Does what's next for a running trial. Its verdicts wait for its last check, however late that is.
pub fn check_or_judge(edit state: State, edit tx: Tx, id: Str) {
  // The store's rules say what the check has to find.
  claim if (old state.trials).row(id) is some(was) and was.check_due(old tx.now) is some(due) {
    state.trials.row(id)?.checked_at == due
  }

  // They also say what the verdicts have to be.
  claim if (old state.trials).row(id) is some(was)
      and was.status == :running
      and was.check_due(old tx.now) is none
      and old tx.now >= was.verdict_due() {
    state.trials.row(id)?.status == :judged
  }

  // Each pair that wasn't halted shows whom the check counted.
  claim every key: PairKey {
    if key.0 == id
        and (old state.trials).row(id) is some(trial)
        and trial.check_due(old tx.now) is some(due)
        and (old state.pairs).row(key) is some(was) {
      state.pairs.row(key) is some(pair)
        and pair.down
          == if was.is_halted { was.down } else { was.counted(trial.plan, state.history, due) }
    }
  }

  // These are what those rules need to know.
  claim state.trials.differs_only_at(old state.trials, id)
  claim (old state.trials).row(id) is some(was)
    and state.trials.row(id) is some(next)
    and (identical(next, was) or may_follow(was, next))
    and (next.checked_at == was.checked_at) == (was.check_due(old tx.now) is none)
    and if next.checked_at == was.checked_at { has_same_checks(was, next) }

  claim if (old state.trials).row(id) is some(was)
      and was.check_due(old tx.now) is some(due)
      and state.trials.row(id) is some(next) {
    next.groups.size == was.groups.size and every n, group in next.groups {
      (old state).explains(id, was.plan, due, was.groups[n], group)
    }
  }

  claim every key: PairKey {
    if (old state.pairs).row(key) is some(was)
        and state.pairs.row(key) is some(pair)
        and pair != was {
      was.is_open
        and pair == Pair {
          ..was,
          is_open: pair.is_open,
          is_halted: pair.is_halted,
          outcome: pair.outcome,
          down: pair.down,
        }
        and state.trials.row(key.0) is some(next)
        and (pair.is_open or next.status == :judged)
        and if pair.is_open or pair.is_halted {
          pair.outcome == was.outcome
        } else {
          pair.outcome == was.evidence.outcome(next.plan.observe_minutes)
        }
    }
  }

  claim if state.pairs.all().under(id).values() returns pairs {
    state.trials.row(id)?.status == (old state.trials).row(id)?.status
      or pairs.all(it => not it.is_open)
  }

  claim recall_rules.recalls_all_that_failed(old state, state, old tx.now)
  claim recall_rules.recalls_no_others(old state, state)
  claim recall_rules.drops_nothing(old state, state)
  claim if pairing_rules.has_one_pair_each(old state) { pairing_rules.has_one_pair_each(state) }
  claim if halt_rules.halts_whole_groups(old state) { halt_rules.halts_whole_groups(state) }

  trial = state.trials.get(id) else panic("a trial that's due is there")
  at = trial.check_due(tx.now) else {
    is_due = trial.status == :running and tx.now >= trial.verdict_due()
    if is_due { ending.judge(edit state, edit tx, id, trial) }
    return
  }

  down = find_down(state, id, trial.plan, at)
  checked = check_groups(state, id, trial, at, down)
  if state.is_all_halted(id, checked) {
    ending.judge(edit state, edit tx, id, checked)
  } else {
    save_and_recall(edit state, id, checked, tx.now)
  }

  // This includes the pairs that have just been halted, which go on showing this check.
  save_down(edit state, down)
}

// The machine that a check counts, if any, in each of a trial's pairs that wasn't halted before it.
type DownByPair = Map<PairKey, Role?>

fn find_down(state: State, id: Str, plan: Plan, at: Moment) -> DownByPair {
  claim is_what_check_finds(result, state, id, plan, at)

  var down = DownByPair()
  keys = state.pairs.keys_in(:under(id))
  prove every key: PairKey {
    if key.0 == id and state.pairs.row(key) is not none { keys.has(key) }
  }

  for done, key in keys {
    invariant every other: PairKey {
      if keys[..done].has(other) and state.pairs.row(other) is some(pair) and not pair.is_halted {
        down.get(other) is some(role) and role == pair.counted(plan, state.history, at)
      } else {
        not down.has(other)
      }
    }

    pair = state.pairs.get(key) else panic("its key was just listed")
    if not pair.is_halted { down[key] = pair.counted(plan, state.history, at) }
  }

  down
}

spec fn is_what_check_finds(
  down: DownByPair,
  state: State,
  id: Str,
  plan: Plan,
  at: Moment,
) -> Bool {
  every key: PairKey {
    if key.0 == id and state.pairs.row(key) is some(pair) and not pair.is_halted {
      down.get(key) is some(role) and role == pair.counted(plan, state.history, at)
    } else {
      not down.has(key)
    }
  }
}

fn check_groups(state: State, id: Str, trial: Trial, at: Moment, down: DownByPair) -> Trial {
  proved require is_what_check_finds(down, state, id, trial.plan, at)
  claim result == Trial { ..trial, groups: result.groups, checked_at: at }
  claim result.groups.size == trial.groups.size
  claim every n, group in result.groups {
    group.hardware == trial.groups[n].hardware
      and group.judgement is none
      and state.explains(id, trial.plan, at, trial.groups[n], group)
  }

  groups = trial.groups.map(group => check_group(state, id, trial.plan, group, at, down))
  Trial { ..trial, groups, checked_at: at }
}

// `plan` is only here so that the claims can say what `down` has.
fn check_group(
  state: State,
  id: Str,
  plan: Plan,
  group: Group,
  at: Moment,
  down: DownByPair,
) -> Group {
  proved require is_what_check_finds(down, state, id, plan, at)
  claim result.hardware == group.hardware and result.judgement is none
  claim state.explains(id, plan, at, group, result)

  if group.judgement is not none { panic("a running trial has no judgements") }
  if group.is_halted() { return group }
  rows = state.pairs.all().under((id, group.hardware)).to_list()
  if rows.is_empty() { return group }

  counted = rows.map(row => copy down.get(row.0) else panic("a pair is only halted with its group"))

  // The store's rule counts the group's pairs afresh, and these steps show that it gets the same.
  prove if state.pairs.all().under((id, group.hardware)).values() returns pairs {
    identical(pairs, rows.map(row => row.1))
  }

  prove if state.pairs.all().under((id, group.hardware)).values() returns pairs {
    counted == pairs.map(pair => pair.counted(plan, state.history, at))
  }

  check = Check.of(at, counted)
  Group { ..group, check, alarm: group.alarm.after(check, rows.size) }
}

fn save_down(edit state: State, down: DownByPair) {
  claim every key: PairKey {
    if down.get(key) is some(role) and (old state.pairs).row(key) is some(was) {
      state.pairs.row(key) == Pair { ..was, down: role }
    } else {
      state.pairs.row(key) == (old state.pairs).row(key)
    }
  }

  for key, role in down {
    pair = state.pairs.get(key) else panic("it was just counted")
    if pair.down != role { state.pairs.put(key, Pair { ..pair, down: role }) }
  }
}
