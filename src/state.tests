// Each test breaks a rule in `State.rules` on purpose, so that it's noticed if one is weakened.
import ./evidence { Comparison, Evidence, Totals }
import ./trial { Group, Judgement, Plan }
import ./verdict { PairCount, Tally }

const key: PairKey = ("t", "arm", 0)

const pair = Pair {
  canary: "a",
  control: "b",
  workload: "web",
  evidence: Evidence { baseline: Comparison {} },
}

fn running() -> State {
  plan = Plan {
    old_build: "v1",
    new_build: "v2",
    min_pairs: 5,
    baseline_minutes: 5,
    upgrade_minutes: 1,
    observe_minutes: 5,
  }

  var state = State {}
  for name in ["a", "b", "c"] { state.machines.insert(name, Machine { key_hash: name }) }
  state.trials.insert("t", Trial {
    plan,
    started_by: "eve",
    started_at: Moment.epoch(),
    groups: [],
  })

  state.pairs.insert(key, pair)
  state
}

fn close_pair(edit state: State) { state.pairs.put(key, Pair { ..pair, is_open: false }) }

fn pass_with(edit state: State, tied: PairCount) {
  tally = Tally { better: 0, tied, worse: 0, silent: 1, incomplete: 1 }
  close_pair(edit state)
  _ = state.trials.update("t", trial => {
    trial.status = :judged
    trial.groups = [Group { hardware: "arm", judgement: Judgement { tally, verdict: :proceed } }]
  })
}

fn judged() -> State {
  var state = running()
  pass_with(edit state, tied: 5)
  state
}

fn broken_rule(before: State, change: fn(edit State)) -> Text? {
  var after = copy before, tx = saved_state.fake_tx("", Moment.epoch())
  change(edit after)
  saved_state.run_rules(before, after, edit tx)
  tx.broken_rule.map(it => "{it}")
}

fn allows(before: State, change: fn(edit State)) -> Bool { broken_rule(before, change) is none }

test "a trial keeps its plan, and never changes once it has ended" {
  expect not allows(running(), it => {
    _ = it.trials.update("t", t => { t.plan.old_build = "v2" })
  })

  expect not allows(judged(), it => pass_with(edit it, tied: 6))
  expect not allows(judged(), it => it.trials.remove("t"))
}

test "a group with too few complete pairs never passes" {
  expect allows(running(), it => pass_with(edit it, tied: 5))
  expect not allows(running(), it => pass_with(edit it, tied: 4))
}

test "a pair keeps its machines until its trial ends, and then never changes" {
  expect not allows(running(), close_pair)
  expect not allows(running(), it => it.pairs.remove(key))
  expect not allows(running(), it => it.pairs.put(key, Pair { ..pair, canary: "b", control: "a" }))
  expect not allows(judged(), it => it.pairs.put(key, pair))
}

test "a pair keeps its baseline, and loses no evidence" {
  totals = Totals { requests: 9, errors: 1 }
  observed = Comparison { minutes: 1, canary: totals, control: totals }
  gathered = Pair {
    ..pair,
    evidence: Evidence {
      baseline: Comparison {},
      observed,
      canary_minutes: 1,
      has_canary_finished: true,
      is_spoiled: true,
    },
  }

  var state = running(), changed = copy gathered
  expect allows(state, it => it.pairs.put(key, gathered))
  state.pairs.put(key, gathered)
  match each(0..8) {
    0 => changed.workload = "db"
    1 => changed.evidence.baseline = observed
    2 => changed.evidence.observed.minutes = 0
    3 => changed.evidence.observed.canary.errors = 0
    4 => changed.evidence.observed.control.requests = 8
    5 => changed.evidence.canary_minutes = 0
    6 => changed.evidence.has_canary_finished = false
    else => changed.evidence.is_spoiled = false
  }

  expect broken_rule(state, it => it.pairs.put(key, changed))
    == "a pair keeps its baseline, and loses no evidence"
}

test "a paired machine is never retired" {
  expect not allows(running(), it => it.machines.remove("b"))
  expect allows(running(), it => it.machines.remove("c"))
  expect allows(judged(), it => it.machines.remove("b"))
}

test "a machine can't be in two open pairs, in either role" {
  second = each(Pair { ..pair, control: "c" }, Pair { ..pair, canary: "c", control: "a" })
  expect running().pairs.has_conflict(("u", "arm", 0), second)
  expect not judged().pairs.has_conflict(("u", "arm", 0), second)
}
