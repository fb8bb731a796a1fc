// Each test breaks a rule in `State.rules` on purpose, so that it's noticed if one is weakened.
import ./alarm { Check }
import ./ending
import ./evidence { Evidence }
import ./group { Group, Judgement }
import ./machine { Label, Name, Profile }
import ./plan { Plan }
import ./retired { Retired }
import ./retiring
import ./totals { Comparison, Totals }
import ./verdict { Tally, Verdict }
import ./watching

const key: PairKey = ("t", "arm", 0)

const first_pair = Pair {
  canary: "a",
  control: "b",
  workload: "web",
  evidence: Evidence { baseline: Comparison {} },
}

// Trial "t" has two groups. On arm, `first_pair` is silent, one pair is incomplete and the rest are
// tied. On x86, the only pair is silent. Machine "c" is in no pair.
fn running(tied: Size = 5) -> State {
  plan = Plan {
    old_build: "v1",
    new_build: "v2",
    min_pairs: 5,
    baseline_minutes: 5,
    upgrade_minutes: 1,
    observe_minutes: 5,
  }

  var state = State {}
  state.trials.insert("t", Trial {
    plan,
    started_by: "eve",
    started_at: Moment.epoch(),
    groups: [Group { hardware: "arm" }, Group { hardware: "x86" }],
  })

  totals = Totals { requests: 9, errors: 1 }
  same = Comparison { minutes: 5, canary: totals, control: totals }
  whole = Evidence { baseline: same, observed: same, canary_minutes: 5, has_canary_finished: true }
  add_machine(edit state, "c")
  add_pair(edit state, key, first_pair)
  add_pair(edit state, ("t", "x86", 0), Pair { ..first_pair, canary: "x", control: "y" })
  for n in 1..=tied + 1 {
    evidence = Evidence { ..whole, is_spoiled: n == 1 }
    add_pair(edit state, ("t", "arm", n), Pair {
      ..first_pair,
      canary: "a{n}",
      control: "b{n}",
      evidence,
    })
  }

  state
}

fn add_machine(edit state: State, name: Str) {
  state.machines.insert(name, Machine { key_hash: name })
}

fn add_pair(edit state: State, at: PairKey, added: Pair) {
  for name in [added.canary, added.control] { add_machine(edit state, name) }
  state.pairs.insert(at, added)
}

fn close_pair(edit state: State) { state.pairs.put(key, Pair { ..first_pair, is_open: false }) }

// Trial "t" is observed until its sixth minute is over.
const due = Moment.epoch() + 11m

// Judges it, whether or not it's ready.
fn judge(edit state: State, now: Moment = due) {
  var tx = saved_state.fake_tx("", now)
  trial = state.trials.get("t") else panic("it's running")
  ending.judge(edit state, edit tx, "t", trial)
}

fn judged() -> State {
  var state = running()
  judge(edit state)
  state
}

fn edit_trial(edit state: State, change: fn(edit Trial)) { expect state.trials.update("t", change) }

fn set_arm(edit state: State, tally: Tally, given: Verdict) {
  edit_trial(edit state, it => it.groups[0].judgement = Judgement { tally, verdict: given })
}

const arm_tally = Tally { better: 0, tied: 5, worse: 0, silent: 1, incomplete: 1 }

fn broken_rule(before: State, change: fn(edit State), now: Moment = due) -> Text? {
  var after = copy before, tx = saved_state.fake_tx("", now)
  change(edit after)
  saved_state.run_rules(before, after, edit tx)
  tx.broken_rule.map(it => "{it}")
}

fn allows(before: State, change: fn(edit State)) -> Bool { broken_rule(before, change) is none }

// Judges the running trial, with a slip added to the same change.
fn broken_by_judging(slip: fn(edit State), tied: Size = 5) -> Text? {
  broken_rule(running(tied), it => {
    judge(edit it)
    slip(edit it)
  })
}

test "a trial keeps its plan, and never changes once it has ended" {
  rule = "a trial keeps its plan, and never changes once it has ended"
  expect broken_rule(running(), it => edit_trial(edit it, t => t.plan.old_build = "v2")) == rule
  expect broken_rule(running(), it => edit_trial(edit it, t => t.started_at += 1m)) == rule
  expect broken_by_judging(it => edit_trial(edit it, t => t.groups.truncate(1))) == rule
  expect broken_by_judging(it => edit_trial(edit it, t => t.groups.reverse())) == rule
  expect broken_rule(judged(), it => set_arm(edit it, Tally { ..arm_tally, tied: 6 }, :proceed))
    == rule
  expect broken_rule(judged(), it => it.trials.remove("t")) == rule
}

test "a trial isn't judged until five minutes after its observation" {
  expect allows(running(), it => judge(edit it))
  expect broken_rule(running(), it => judge(edit it), now: due - 1us)
    == "a trial isn't judged until it's due, or all halted"

  var state = running()
  step(edit state, now: due - 1us)
  expect state.trials.get("t")?.status == :running
}

test "a group with too few complete pairs never passes" {
  expect broken_by_judging(it => set_arm(edit it, arm_tally, :proceed)) is none
  expect broken_by_judging(it => set_arm(edit it, Tally { ..arm_tally, tied: 4 }, :proceed), 4)
    == "a group with too few complete pairs never passes"
}

test "a group never passes with a twentieth of its canaries failing" {
  (tied, is_allowed): (Size, Bool) = each((18, false), (19, true))
  var state = running(tied)
  failed = Totals { requests: 9, errors: 9 }
  expect state.pairs.update(("t", "arm", 1), it => it.evidence.canary_totals = failed)
  broken = broken_rule(state, it => {
    judge(edit it)
    set_arm(edit it, Tally { ..arm_tally, tied: verdict.PairCount(tied) }, :proceed)
  })

  rule = "a group never passes with a twentieth of its canaries failing"
  expect if is_allowed { broken is none } else { broken == rule }
}

type Flaw =
  | hardware
  | workload
  | build
  | unheard
  | recalled
  | paired
  | head_start
  | retired
  | idle
  | busier
  | flawless

test "a new pair has two free, like machines on the old build, with like baselines" {
  var state = running()
  profile = Profile { hardware: "arm", workload: "web", build: "v1" }
  (flaw, is_canary_flawed) = (each(Flaw.all), each(true, false))
  name: Name = if flaw is :paired { "b" } else { "d" }
  var flawed = Machine { key_hash: name, profile }
  match flaw {
    :hardware => flawed.profile = Profile { ..profile, hardware: "x86" }
    :workload => flawed.profile = Profile { ..profile, workload: "db" }
    :build => flawed.profile = Profile { ..profile, build: "v2" }
    :unheard => flawed.profile = none
    :recalled => flawed.recall = judged().machines.get("x")?.recall
    :paired | :head_start | :retired | :idle | :busier | :flawless => {}
  }

  state.machines.put("c", Machine { key_hash: "c", profile })
  state.machines.put(name, flawed)
  var added = Pair { ..first_pair, canary: "c", control: name }
  if is_canary_flawed { added = Pair { ..first_pair, canary: name, control: "c" } }
  (own, partner): (Size, Size) = if flaw is :idle {
    (0, 0)
  } else {
    (if flaw is :busier { 126 } else { 125 }, 100)
  }

  added.evidence.baseline.canary.requests = if is_canary_flawed { own } else { partner }
  added.evidence.baseline.control.requests = if is_canary_flawed { partner } else { own }
  if flaw is :head_start { added.evidence.has_canary_finished = true }
  if flaw is :retired {
    edit mark = if is_canary_flawed { added.retired_canary } else { added.retired_control }
    mark = Retired { minutes: [] }
  }

  broken = broken_rule(state, it => {
    it.trials.insert("u", state.trials.get("t") else panic("it's running"))
    it.pairs.insert(("u", "arm", 0), added)
  })

  match flaw {
    :flawless => expect broken is none
    :idle | :busier => expect broken == "a new pair's baseline has requests on both, within 25%"
    else => expect broken == "a new pair has two free, like machines on the old build"
  }
}

test "a group is judged on its own pairs" {
  rule = "a group is judged on its own pairs"
  (tally, given) = each(
    (Tally { ..arm_tally, silent: 0 }, Verdict.proceed),
    (Tally { ..arm_tally, silent: 2 }, Verdict.proceed),  // with x86's
    (Tally { ..arm_tally, tied: 6, incomplete: 0 }, Verdict.proceed),
    (arm_tally, Verdict.revert),
  )

  expect broken_by_judging(it => set_arm(edit it, tally, given)) == rule
  expect broken_by_judging(it => edit_trial(edit it, t => t.groups[1].judgement = none)) == rule
  expect broken_rule(running(), it => set_arm(edit it, arm_tally, :proceed)) == rule
}

// Trial "t" is watched, and this many of the canaries on arm have moved, so a check counts them.
fn watched(moved: Int) -> State {
  var state = running()
  edit_trial(edit state, it => it.plan.watch = true)
  for n in 0..moved {
    expect state.pairs.update(("t", "arm", n), it => it.evidence.has_canary_moved = true)
  }

  state
}

const first_check = Moment.epoch() + 6m

fn step(edit state: State, now: Moment = first_check) {
  var tx = saved_state.fake_tx("", now)
  watching.check_or_judge(edit state, edit tx, "t")
}

// Makes the first check, with a slip added to the same change.
fn broken_by_checking(moved: Int, slip: fn(edit Trial), now: Moment = first_check) -> Text? {
  broken_rule(watched(moved), now: now, it => {
    step(edit it)
    edit_trial(edit it, slip)
  })
}

test "only a check of its own pairs alarms a group" {
  rule = "only a check of its own pairs alarms a group"
  expect broken_by_checking(3, _ => {}) is none
  expect broken_by_checking(3, _ => {}, now: first_check - 1us) == rule
  expect broken_by_checking(3, _ => {}, now: first_check + 1m) is none
  expect broken_by_checking(3, _ => {}, now: first_check + 56m) == rule  // It's too old.
  expect broken_by_checking(3, it => it.groups[0].alarm = :calm) == rule
  expect broken_by_checking(4, it => it.groups[0].alarm = :halted) == rule
  expect broken_by_checking(5, it => it.groups[0].alarm = :suspect) == rule
  expect broken_by_checking(3, it => it.groups[1].alarm = :suspect) == rule
  expect broken_by_checking(3, it => it.groups[1].check = none) == rule
  miscounted = Check { at: first_check, canaries_down: 4, controls_down: 0 }
  expect broken_by_checking(3, it => it.groups[0].check = miscounted) == rule
  expect broken_rule(watched(3), it => edit_trial(edit it, t => t.groups[0].alarm = :suspect))
    == rule
}

test "no check of the last hour's minutes is skipped" {
  // The first check's first minute is the trial's second.
  (now, is_skipped_too_soon) = each((Moment.epoch() + 61m, true), (Moment.epoch() + 62m, false))
  broken = broken_rule(watched(0), now: now, it => {
    step(edit it)
    step(edit it, first_check + 1m)
  })

  expect (broken == "no check of the last hour's minutes is skipped") == is_skipped_too_soon
}

test "a halted group never changes, and its pairs only close or mark a retired machine" {
  var state = watched(5)
  step(edit state)
  expect allows(state, it => step(edit it, due))
    and allows(state, it => ending.cancel(edit it, "t", due))
    and allows(state, it => retiring.retire(edit it, "a"))

  expect not allows(state, it => edit_trial(edit it, t => t.groups[0].alarm = :suspect))
  expect not allows(state, it => edit_trial(edit it, t => t.groups[0].check = none))

  var changed = copy state.pairs.get(key) else panic("it's there")
  match each(0..3) {
    0 => changed.is_halted = false
    1 => changed.down = none
    else => changed.evidence.is_spoiled = true
  }

  expect broken_rule(state, it => it.pairs.put(key, changed))
    == "a halted pair only changes by closing or a retirement"
}

test "a trial isn't judged early while any group with pairs is still running" {
  broken = broken_rule(watched(5), now: first_check, it => {
    step(edit it)
    judge(edit it, now: first_check)
  })

  expect broken == "a trial isn't judged until it's due, or all halted"
}

test "a trial's last check comes before its verdicts" {
  var state = watched(0)
  for _ in 0..3 {
    expect broken_rule(state, it => judge(edit it))
      == "a trial's last check comes before its verdicts"
    step(edit state, due)
  }

  expect allows(state, it => judge(edit it))
}

test "a suspect group stays so, and never passes" {
  var state = running()
  edit_trial(edit state, it => it.groups[0].alarm = :suspect)
  expect not allows(state, it => edit_trial(edit it, t => t.groups[0].alarm = :calm))
  expect allows(state, it => judge(edit it))
  expect not allows(state, it => {
    judge(edit it)
    set_arm(edit it, arm_tally, :proceed)
  })
}

test "a trial that ends frees all of its machines" {
  expect broken_by_judging(it => it.pairs.put(key, first_pair))
    == "a trial that ends frees all of its machines"
}

test "a pair's outcome is the one that was tallied" {
  rule = "a pair's outcome is the one that was tallied"
  closed = Pair { ..first_pair, is_open: false, outcome: :silent }
  wrong = each(
    Pair { ..closed, outcome: :tied },
    Pair { ..closed, outcome: none },
    Pair { ..closed, evidence: Evidence { ..first_pair.evidence, canary_minutes: 1 } },
  )

  expect broken_by_judging(it => it.pairs.put(key, closed)) is none
  expect broken_by_judging(it => it.pairs.put(key, wrong)) == rule
  expect broken_rule(running(), it => it.pairs.put(key, Pair { ..first_pair, outcome: :silent }))
    == rule
}

test "a pair keeps its machines until its trial ends, and then never changes" {
  expect not allows(running(), close_pair)
  expect not allows(running(), it => it.pairs.remove(key))
  swapped = Pair { ..first_pair, canary: "b", control: "a" }
  expect not allows(running(), it => it.pairs.put(key, swapped))
  expect not allows(judged(), it => it.pairs.put(key, first_pair))
}

test "a pair keeps its baseline, and loses no evidence" {
  totals = Totals { requests: 9, errors: 1 }
  observed = Comparison { minutes: 1, canary: totals, control: totals }
  gathered = Pair {
    ..first_pair,
    evidence: Evidence {
      baseline: Comparison {},
      observed,
      canary_minutes: 1,
      canary_totals: totals,
      has_canary_finished: true,
      is_spoiled: true,
      has_canary_moved: true,
      has_control_moved: true,
    },
  }

  var state = running(), changed = copy gathered
  expect allows(state, it => it.pairs.put(key, gathered))
  state.pairs.put(key, gathered)
  match each(0..11) {
    0 => changed.workload = "db"
    1 => changed.evidence.baseline = observed
    2 => changed.evidence.observed.minutes = 0
    3 => changed.evidence.observed.canary.errors = 0
    4 => changed.evidence.observed.control.requests = 8
    5 => changed.evidence.canary_minutes = 0
    6 => changed.evidence.has_canary_finished = false
    7 => changed.evidence.has_canary_moved = false
    8 => changed.evidence.has_control_moved = false
    9 => changed.evidence.canary_totals.errors = 0
    else => changed.evidence.is_spoiled = false
  }

  expect broken_rule(state, it => it.pairs.put(key, changed))
    == "a pair keeps its baseline, and loses no evidence"
}

test "a machine that's retired is marked so in its open pair" {
  name = each("a", "b")
  expect allows(running(), it => retiring.retire(edit it, name))
  expect not allows(running(), it => it.machines.remove(name))
  expect allows(running(), it => it.machines.remove("c"))
  expect allows(judged(), it => it.machines.remove("b"))
}

test "a pair only marks a machine that's gone, and for good" {
  rule = "a pair only marks a machine that's gone, and for good"
  gone = Retired { minutes: [] }
  (name, marked) = each(
    ("a", Pair { ..first_pair, retired_canary: gone }),
    ("b", Pair { ..first_pair, retired_control: gone }),
  )
  var state = running()
  expect broken_rule(state, it => it.pairs.put(key, marked)) == rule

  retiring.retire(edit state, name)
  expect state.pairs.get(key) == marked
  expect broken_rule(state, it => it.pairs.put(key, first_pair)) == rule
}

fn drop_recall(edit state: State, build: Label) {
  expect state.machines.update("x", machine => {
    machine.profile = Profile { hardware: "x86", workload: "web", build }
    machine.recall = none
  })
}

test "an order to revert stands until it's over" {
  rule = "an order to revert stands until it's over"
  expect broken_rule(judged(), it => drop_recall(edit it, "v2")) == rule
  expect broken_rule(judged(), it => drop_recall(edit it, "v1")) == rule  // It hasn't settled yet.
  expect allows(judged(), it => drop_recall(edit it, "hotfix"))
}

test "a machine can't be in two open pairs, in either role" {
  second =
    each(Pair { ..first_pair, control: "c" }, Pair { ..first_pair, canary: "c", control: "a" })
  expect running().pairs.has_conflict(("u", "arm", 0), second)
  expect not judged().pairs.has_conflict(("u", "arm", 0), second)
}
