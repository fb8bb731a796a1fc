// The rules that are both proved of every change and checked as it's saved.
part of state

import server/saved_state { Tx }
import ./evidence { Evidence }
import ./group { Group, Judgement }
import ./machine { Label }
import ./pair { Pair }
import ./plan { Plan }
import ./trial { Trial }
import ./verdict { Outcome }

inline fn keep_trial_rules(before: State, after: State, edit tx: Tx) {
  State { trials, pairs, .. } = after

  is_final = trials.all_changes(before.trials, (_, old_trial, new_trial) => {
    was = old_trial else return true
    trial = new_trial else return false
    may_follow(was, trial)
  })

  kept_final =
    tx.keeps_rule("a trial keeps its plan, and never changes once it has ended", is_final)
  proved require kept_final

  // Judging early would free the controls, and count canaries as silent that still have time.
  are_due = trials.all_changes(before.trials, (id, _, new_trial) => {
    trial = new_trial else return true
    if trial.status != :judged or before.is_all_halted(id, trial) { return true }
    tx.now >= trial.observation().until + 5m
  })

  kept_due = tx.keeps_rule("a trial isn't judged until it's due, or all halted", are_due)
  proved require kept_due

  has_enough_pairs = trials.all_changes(before.trials, (_, old_trial, new_trial) => {
    trial = new_trial else return true
    old_trial?.groups == trial.groups
      or trial.groups.all(group => not group.passed_with_fewer_than(trial.plan.min_pairs))
  })

  kept_enough_pairs =
    tx.keeps_rule("a group with too few complete pairs never passes", has_enough_pairs)
  proved require kept_enough_pairs

  pass_few_failing = trials.all_changes(before.trials, (id, old_trial, new_trial) => {
    trial = new_trial else return true
    old_trial?.groups == trial.groups or trial.groups.all(group => {
      group.verdict() != :proceed or before.has_few_failing(id, group.hardware)
    })
  })

  kept_few_failing =
    tx.keeps_rule("a group never passes with a twentieth of its canaries failing", pass_few_failing)
  proved require kept_few_failing

  are_own_verdicts = trials.all_changes(before.trials, (id, old_trial, new_trial) => {
    trial = new_trial else return true
    if trial.status != :judged and old_trial?.groups == trial.groups { return true }
    trial.groups.all(group => before.supports(id, trial, group))
  })

  kept_own_verdicts = tx.keeps_rule("a group is judged on its own pairs", are_own_verdicts)
  proved require kept_own_verdicts

  are_closed = trials.all_changes(before.trials, (id, _, new_trial) => {
    new_trial?.status == :running or pairs.all().under(id).values().all(pair => not pair.is_open)
  })

  kept_closed = tx.keeps_rule("a trial that ends frees all of its machines", are_closed)
  proved require kept_closed
}

pub fn may_follow(was: Trial, trial: Trial) -> Bool {
  was.status == :running
    and trial.plan == was.plan
    and trial.started_at == was.started_at
    and trial.groups.size == was.groups.size
    and (every at, group in trial.groups { group.hardware == was.groups[at].hardware })
}

// Whether under 5% of the group's canaries are failing.
pub fn State.has_few_failing(self, id: Str, hardware: Label) -> Bool {
  pairs = @pairs.all().under((id, hardware)).values()
  100 * pairs.count(pair => pair.evidence.is_canary_failing()) < 5 * pairs.size
}

// Whether the group has just the judgement that its own pairs call for. This counts them afresh, so
// that a slip in `ending` or `Tally.of` isn't in the rule too.
pub fn State.supports(self, id: Str, trial: Trial, group: Group) -> Bool {
  if group.is_halted() { return true }  // Its type says that it has none.
  Judgement { tally, verdict: given } = group.judgement else return trial.status != :judged
  pairs = @pairs.all().under((id, group.hardware)).values()
  outcomes = pairs.map(pair => pair.evidence.outcome(trial.plan.observe_minutes))
  failing = pairs.count(pair => pair.evidence.is_canary_failing())
  trial.status == :judged
    and Outcome.all.all(kind => tally.count_of(kind) == outcomes.count(it => it == kind))
    and given == verdict.decide(tally, trial.plan.min_pairs, group.is_suspect(), failing)
}

inline fn keep_check_rules(before: State, after: State, edit tx: Tx) {
  State { trials, .. } = after

  skip_none = trials.all_changes(before.trials, (_, old_trial, new_trial) => {
    at = new_trial?.checked_at else return true
    first_unmade = old_trial?.next_check() else return true

    // The latest one that was skipped was due a minute earlier, and began five minutes before that.
    at <= first_unmade or tx.now - at + 6m > 1h
  })

  kept_recent = tx.keeps_rule("no check of the last hour's minutes is skipped", skip_none)
  proved require kept_recent

  are_own_checks = trials.all_changes(before.trials, (id, old_trial, new_trial) => {
    trial = new_trial else return true
    was = old_trial else return trial.checked_at is none
      and trial.groups.all(group => group.check is none and group.alarm == :calm)

    if trial.checked_at == was.checked_at { return has_same_checks(was, trial) }
    at = was.check_due(tx.now) else return false
    places = List.filled_by(was.groups.size, n => n)  // With `every`, the proof is seldom found.
    trial.checked_at == at
      and trial.groups.size == was.groups.size
      and places.all(n => before.explains(id, was.plan, at, was.groups[n], trial.groups[n]))
  })

  kept_own_checks = tx.keeps_rule("only a check of its own pairs alarms a group", are_own_checks)
  proved require kept_own_checks

  are_checked = trials.all_changes(before.trials, (id, old_trial, new_trial) => {
    trial = new_trial else return true
    trial.status != :judged or before.is_all_halted(id, trial) or old_trial?.next_check() is none
  })

  kept_checked = tx.keeps_rule("a trial's last check comes before its verdicts", are_checked)
  proved require kept_checked
}

pub fn has_same_checks(was: Trial, trial: Trial) -> Bool {
  trial.groups.size == was.groups.size and every n, group in trial.groups {
    group.check == was.groups[n].check and group.alarm == was.groups[n].alarm
  }
}

// Whether `group` is what `was` becomes by this check. This counts its pairs afresh too.
pub fn State.explains(self, id: Str, plan: Plan, at: Moment, was: Group, group: Group) -> Bool {
  is_unchanged = group.check == was.check and group.alarm == was.alarm
  if was.is_halted() { return is_unchanged }
  down =
    @pairs.all().under((id, was.hardware)).values().map(pair => pair.counted(plan, @history, at))
  if down.is_empty() { return is_unchanged }

  check = group.check else return false
  check.at == at
    and check.canaries_down == down.count(it => it == :canary)
    and check.controls_down == down.count(it => it == :control)
    and group.alarm == was.alarm.after(check, down.size)
}

inline fn keep_pair_rules(before: State, after: State, edit tx: Tx) {
  State { machines, trials, pairs, .. } = after

  start_fairly = pairs.all_changes(before.pairs, ((id, hardware, _), old_pair, new_pair) => {
    if old_pair is not none { return true }
    pair = new_pair else return true
    build = trials.read(id, it => copy it.plan.old_build) else return false
    pair.is_open
      and not pair.is_halted
      and not pair.is_canary_retired()
      and not pair.is_control_retired()
      and pair.evidence == Evidence { baseline: pair.evidence.baseline }
      and before.is_free_as(pair.canary, hardware, pair.workload, build)
      and before.is_free_as(pair.control, hardware, pair.workload, build)
  })

  kept_fair = tx.keeps_rule("a new pair has two free, like machines on the old build", start_fairly)
  proved require kept_fair

  start_evenly = pairs.all_changes(before.pairs, (_, old_pair, new_pair) => {
    if old_pair is not none { return true }
    baseline = new_pair?.evidence.baseline else return true
    (a, b) = (i128(baseline.canary.requests), i128(baseline.control.requests))
    a > 0 and b > 0 and 100 * a <= 125 * b and 100 * b <= 125 * a
  })

  kept_even = tx.keeps_rule("a new pair's baseline has requests on both, within 25%", start_evenly)
  proved require kept_even

  // Along with the claim on `instruction_for`, this holds each control on the old build.
  stay_together = pairs.all_changes(before.pairs, ((id, _, _), old_pair, new_pair) => {
    was = old_pair else return true
    pair = new_pair else return false
    was.is_open
      and pair.canary == was.canary
      and pair.control == was.control
      and (pair.is_open or trials.read(id, it => it.status) != :running)
  })

  kept_together = tx.keeps_rule(
    "a pair keeps its machines until its trial ends, and then never changes",
    stay_together,
  )
  proved require kept_together

  are_true_outcomes = pairs.all_changes(before.pairs, ((id, _, _), old_pair, new_pair) => {
    pair = new_pair else return true
    if pair.is_open { return pair.outcome == old_pair?.outcome }
    (status, minutes) =
      trials.read(id, it => (it.status, it.plan.observe_minutes)) else return false
    outcome = if status == :judged and not pair.is_halted {
      some(pair.evidence.outcome(minutes))
    } else {
      old_pair?.outcome
    }

    pair.outcome == outcome and pair.evidence == old_pair?.evidence
  })

  kept_outcomes = tx.keeps_rule("a pair's outcome is the one that was tallied", are_true_outcomes)
  proved require kept_outcomes

  only_grows = pairs.all_changes(before.pairs, (_, old_pair, new_pair) => {
    was = old_pair else return true
    pair = new_pair else return true
    pair.workload == was.workload and pair.evidence.builds_on(was.evidence)
  })

  kept_evidence = tx.keeps_rule("a pair keeps its baseline, and loses no evidence", only_grows)
  proved require kept_evidence

  stay_halted = pairs.all_changes(before.pairs, (_, old_pair, new_pair) => {
    was = old_pair else return true
    if not was.is_halted { return true }
    Pair { is_open, retired_canary, retired_control, .. } = new_pair else return false
    new_pair == Pair { ..was, is_open, retired_canary, retired_control }
  })

  kept_halted = tx.keeps_rule("a halted pair only changes by closing or a retirement", stay_halted)
  proved require kept_halted

  are_true_retirements = pairs.all_changes(before.pairs, (_, old_pair, new_pair) => {
    was = old_pair else return true
    pair = new_pair else return true
    (pair.retired_canary == was.retired_canary
        or (not was.is_canary_retired() and not machines.has(was.canary)))
      and (pair.retired_control == was.retired_control
        or (not was.is_control_retired() and not machines.has(was.control)))
  })

  kept_retirements =
    tx.keeps_rule("a pair only marks a machine that's gone, and for good", are_true_retirements)
  proved require kept_retirements
}

inline fn keep_machine_rules(before: State, after: State, edit tx: Tx) {
  State { machines, .. } = after

  leave_pairs = machines.all_changes(before.machines, (name, _, machine) => {
    machine is not none or after.pair_of(name) is none
  })

  kept_machines =
    tx.keeps_rule("a machine that's retired is marked so in its open pair", leave_pairs)
  proved require kept_machines

  recalls_stand = machines.all_changes(before.machines, (_, old_machine, new_machine) => {
    recall = old_machine?.recall else return true
    machine = new_machine else return true
    if machine.recall is not none { return true }
    build = machine.profile?.build else return false
    build != recall.new_build and (build != recall.old_build or tx.now >= recall.settles_at)
  })

  kept_recalls = tx.keeps_rule("an order to revert stands until it's over", recalls_stand)
  proved require kept_recalls
}
