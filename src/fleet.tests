// Runs overlapping trials on the real server with a fleet of unreliable agents, and compares every
// pair, check, verdict and instruction with those of the plain model.
import format
import json { Json }
import random { Rng }
import server/scenarios { wait }
import ./alarm { Check }
import ./evidence { Evidence }
import ./fleet_model { Model, ModelPair, ModelTrial, Report }
import ./history { Reading }
import ./machine { Profile }
import ./plan { Plan }
import ./role { Role }
import ./scenes {
  FakeMachine, Settings, engineer, enroll, get_trial, now, post_trial, this_minute, with_server,
}
import ./verdict { Outcome, Tally, Verdict }

with scenarios

// What a new build does to one kind of hardware.
type Effect = harmless | helps | harms | sheds | starves | kills | breaks_some

// `id` is what the model calls it, which is its name with a + for each earlier machine of that
// name.
data Agent { id: Text, fake: FakeMachine, effect: Effect, load: Size, outbox: List<Reading> = [] }

// `seen` names the situations that a run has reached.
type World { rng: Rng, model: Model = Model {}, seen: Set<Text> = Set() }

const pairs_per_hardware = 8

fn World.measure(edit self, agent: Agent) -> Reading {
  effect: Effect = if agent.fake.build == "v1" { :harmless } else { agent.effect }
  requests = match effect {
    :sheds => 3 + @rng.below(4)  // about a quarter of its load
    :starves => 0
    else => agent.load
  }

  errors = match effect {
    :harmless => if @rng.chance(0.05) { 2 } else { 1 }
    :helps | :sheds | :starves | :kills => 0
    :harms => 1 + @rng.below(2)

    // A few machines fail about half of their requests, and the rest are helped.
    :breaks_some => if agent.fake.name.ends_with("1") { requests / 2 + @rng.below(4) } else { 0 }
  }

  Reading { minute: this_minute() - 1m, build: agent.fake.build, requests, errors }
}

// An agent's turn. It may lose a minute, be late, repeat itself, dawdle or change its machine.
fn World.act(edit self, edit agent: Agent) {
  if @rng.chance(0.004) { agent.fake.workload = "db" }
  if @rng.chance(0.004) { agent.fake.hardware = "gpu" }
  if @rng.chance(0.004) { agent.fake.build = "hotfix" }
  if agent.effect is :kills and agent.fake.build != "v1" and @rng.chance(0.8) { return }
  if @rng.chance(0.97) { agent.outbox.push(@measure(agent)) }
  if @rng.chance(0.3) { return }

  @rng.shuffle(edit agent.outbox)
  FakeMachine { hardware, workload, build, .. } = copy agent.fake
  report = Report {
    at: now(),
    profile: Profile { hardware, workload, build },
    measurements: agent.outbox,
  }

  reply = agent.fake.send(agent.outbox)
  @model.reports.get_or_insert(agent.id, []).push(report)
  expect reply.int_at("rejected.size") == 0
  if @rng.chance(0.7) { agent.outbox.clear() }

  var told: Text = "none"
  if reply.json_at("instruction") != "null" {
    told = ["action", "build", "trial"].map(it => reply.text_at("instruction.{it}")).join(" ")
    if @rng.chance(0.9) { agent.fake.build = reply.text_at("instruction.build") }
  }

  expect told == @model.instruction(agent.id, now() + 1ms)
  @seen.add("told {told.cut(' ').0}")
}

// Retires the machine, and enrolls another with its name. That's a fresh one with minutes of its
// own to send, or the same one again, which keeps its build and its outbox.
fn World.replace(edit self, edit agent: Agent) {
  expect engineer().delete("/machines/{agent.fake.name}").status() == 204
  @model.retired_at[agent.id] = now()
  agent.id += "+"
  agent.fake.agent = enroll(agent.fake.name)
  if @rng.chance(0.7) {
    agent.fake.build = "v1"
    agent.outbox = agent.fake.measure(5, errors: 3, requests: history.PerMinute(agent.load))
  }
}

// The id of the machine that has this name now.
fn World.id_of(self, name: Str) -> Text {
  var id: Text = name
  while @model.retired_at.has(id) { id += "+" }
  id
}

fn with_names(pair: ModelPair) -> ModelPair {
  ModelPair { ..pair, canary: pair.canary.trim_chars("+"), control: pair.control.trim_chars("+") }
}

data ShownPair is Json {
  pair: format.Flat<ModelPair>,
  outcome: Outcome?,
  down: Role?,
  is_canary_failing: Bool,
  is_canary_retired: Bool,
  is_control_retired: Bool,
  evidence: Evidence,
}

fn shown_pairs(id: Str) -> List<ShownPair> {
  json.decode<List<ShownPair>>(engineer().get("/trials/{id}/pairs").json_at("pairs"))
}

// The server draws the pairs, so the model takes its word for them once it has seen that they're
// fair, and that no more could be made from the machines that are left.
fn World.start_trial(edit self) {
  plan = Plan {
    old_build: if @rng.chance(0.9) { "v1" } else { "v2" },
    new_build: if @model.trials.is_empty() { "v2" } else { "v3" },
    min_pairs: 5,
    baseline_minutes: 5,
    upgrade_minutes: 1 + @rng.below(2),
    observe_minutes: 5 + @rng.below(6),
    watch: @rng.chance(0.6),
    halt_percent: if @rng.chance(0.5) { 20 } else { 5 },
  }

  if plan.old_build == plan.new_build { return }
  var trial = ModelTrial { id: "", plan, started_at: now() }

  // The gpu group is too small to halt, so a trial can only end early without it.
  named: List<Text> = if @rng.chance(0.3) { ["arm"] } else { [] }
  var free = Map<Text, fleet_model.Free>()
  for name, _ in @model.reports {
    found = @model.free(trial, name) else continue
    if named.is_empty() or named.has(found.hardware) { free[name] = found }
  }

  var settings = Settings.of(plan, pairs_per_hardware)
  if not named.is_empty() { settings.hardware = named }
  reply = post_trial(settings)
  if reply.status() == 201 {
    trial.id = reply.text_at("id")
    trial.pairs = shown_pairs(trial.id).map(it => {
      pair = it.pair.value
      ModelPair { ..pair, canary: @id_of(pair.canary), control: @id_of(pair.control) }
    })

    if trial.pairs.any(it => it != with_names(it)) { @seen.add("replacement paired") }
    if @model.trials.any(it => now() < it.ends_at()) { @seen.add("overlapping trials") }
    @model.trials.push(trial)
  } else {
    expect reply.text_at("error") == "no_pairs"
  }

  for pair in trial.pairs {
    canary = free.swap_remove(pair.canary) else panic("{pair.canary} wasn't free")
    control = free.swap_remove(pair.control) else panic("{pair.control} wasn't free")
    expect canary.is_like(control)
    expect (pair.hardware, pair.workload) == (canary.hardware, canary.workload)
    expect trial.pairs.count(it => it.hardware == pair.hardware) <= pairs_per_hardware
  }

  for name, left in free {
    expect trial.pairs.count(it => it.hardware == left.hardware) == pairs_per_hardware
      or free.all((other_name, other) => other_name == name or not left.is_like(other))
  }
}

fn World.cancel(edit self, at: Int) {
  edit trial = @model.trials[at]
  is_judged = trial.canceled_at is none and trial.ends_at() < now()
  expect engineer().post("/trials/{trial.id}/cancel", "").status()
    == if is_judged { 409 } else { 200 }
  if now() < trial.ends_at() { trial.canceled_at = now() }
}

fn status_of(trial: ModelTrial) -> Text {
  if trial.canceled_at is not none { return "canceled" }
  if now() < trial.ends_at() { "running" } else { "judged" }
}

data ShownCheck is Json { counts: format.Flat<Check>, p_value: F64 }

data ShownGroup is Json {
  hardware: Text,
  verdict: Verdict?,
  tally: Tally?,
  p_value: F64?,
  is_suspect: Bool,
  is_halted: Bool,
  check: ShownCheck?,
}

fn World.check(edit self, trial: ModelTrial) {
  is_judged = status_of(trial) == "judged"
  @seen.add(status_of(trial))
  if trial.pairs.all(it => trial.halts.has(it.hardware)) { @seen.add("all halted") }
  shown = shown_pairs(trial.id)
  expect shown.map(it => copy it.pair.value) == trial.pairs.map(with_names)
  for at, pair in trial.pairs {
    evidence = @model.evidence(trial, pair)
    expect shown[at].evidence == evidence
    expect shown[at].down == trial.down.get(pair.canary)
    if shown[at].down is some(role) { @seen.add("{role} down") }
    expect shown[at].is_canary_failing == @model.is_failing(trial, pair)
    expect shown[at].is_canary_retired == @model.was_retired_during(trial, pair.canary)
    expect shown[at].is_control_retired == @model.was_retired_during(trial, pair.control)
    has_retired = shown[at].is_canary_retired or shown[at].is_control_retired
    if has_retired and trial.halts.has(pair.hardware) { @seen.add("retired and halted") }
    has_outcome = is_judged and not trial.halts.has(pair.hardware)
    expect shown[at].outcome == if has_outcome { some(@model.outcome(trial, pair)) } else { none }

    outcome = shown[at].outcome else continue
    @seen.add("pair {outcome}")
    if evidence.is_spoiled { @seen.add("spoiled and {outcome}") }
    if has_retired { @seen.add("retired and {outcome}") }
    if evidence.has_canary_moved { @seen.add("moved and {outcome}") }
    (served, partner_served) =
      (evidence.observed.canary.requests, evidence.observed.control.requests)
    if served == 0 { @seen.add("idle and {outcome}") }
    if 0 < 2 * served < partner_served { @seen.add("shedding and {outcome}") }
  }

  groups = json.decode<List<ShownGroup>>(get_trial(trial.id).json_at("groups"))
  expect trial.pairs.all(pair => groups.count(it => it.hardware == pair.hardware) == 1)
  for ShownGroup { hardware, verdict, tally, p_value, is_suspect, is_halted, check } in groups {
    expect is_suspect == trial.suspects.has(hardware) and is_halted == trial.halts.has(hardware)
    expect check.map(it => it.counts.value) == trial.checks.get(hardware)
    expect check?.p_value == trial.checks.get(hardware)
      .map(it => fleet_model.sign_test(it.canaries_down, it.controls_down))
    if is_halted {
      expect verdict == :revert and tally is none and p_value is none
      @seen.add("halted and {status_of(trial)}")
      continue
    }

    if is_suspect { @seen.add("suspect and {status_of(trial)}") }
    if not is_judged {
      expect verdict is none and tally is none and p_value is none
      continue
    }

    expect tally == @model.tally(trial, hardware)
    expect p_value == fleet_model.p_value(@model.tally(trial, hardware))
    expect verdict == @model.verdict(trial, hardware)
    @seen.add("group {@model.verdict(trial, hardware)}")
    has_failing = shown.any(it => it.pair.value.hardware == hardware and it.is_canary_failing)
    would_pass = not is_suspect and tally?.complete() is some(5..=8) and (p_value else 0.0) > 0.2
    if has_failing and would_pass { @seen.add("held back for failing") }
  }
}

// Agents report 10 s into each minute and the engineer acts at 30 s, so that the model needn't know
// how long a request takes.
fn run_fleet(seed: Int, effects: [Effect; 3], replaces: Bool = false) -> Set<Text> {
  var world = World { rng: random.new(seed) }, agents = List<Agent>()
  for kind, (hardware, count) in [("arm", 21), ("arm64", 15), ("gpu", 4)] {
    effect = effects[kind]
    for at in 0..count {
      name = "{hardware}-{at}"
      fake = FakeMachine { name, agent: enroll(name), hardware }
      agents.push(Agent {
        id: name,
        fake,
        effect,
        load: if at == 0 { 30 } else { 16 + at % 2 * 4 },
      })
    }
  }

  for minute in 0..36 {
    wait(now().round_up(1m) + 10s - now(), jumps: 1)
    world.model.make_checks(this_minute())
    for edit agent in agents { world.act(edit agent) }

    wait(20s, jumps: 1)
    for edit agent in agents {
      if replaces and world.rng.chance(0.01) { world.replace(edit agent) }
    }

    if minute >= 6 and (minute == 6 or world.rng.chance(0.2)) { world.start_trial() }
    for at, trial in copy world.model.trials {
      is_newest = at == world.model.trials.size - 1
      chance = if not trial.halts.is_empty() { 0.1 } else if is_newest { 0.05 } else { 0.0 }
      if world.rng.chance(chance) { world.cancel(at) }
    }

    for trial in copy world.model.trials {
      expect get_trial(trial.id).text_at("status") == status_of(trial)
      if minute % 5 == 0 { world.check(trial) }
    }
  }

  world.seen
}

test "a fleet's trials agree with a plain model" (seed: Int, effects: [Effect; 3], replaces: Bool) {
  set_time_limit(10m)
  with_server(() => _ = run_fleet(seed, effects, replaces))
}

const situations: List<Text> = [
  "overlapping trials",
  "canceled",
  "told upgrade",
  "told hold",
  "told revert",
  "pair better",
  "pair tied",
  "pair worse",
  "spoiled and incomplete",
  "spoiled and silent",
  "moved and silent",
  "idle and worse",
  "shedding and worse",
  "shedding and better",
  "group proceed",
  "group revert",
  "group insufficient_evidence",
  "held back for failing",
  "canary down",
  "control down",
  "suspect and judged",
  "halted and running",
  "halted and judged",
  "halted and canceled",
  "all halted",
  "retired and halted",
  "retired and silent",
  "retired and incomplete",
  "retired and tied",
  "replacement paired",
]

test "those runs reach every kind of outcome, verdict and instruction" {
  set_time_limit(3m)
  var seen = Set<Text>()
  for seed in 0..6 {
    with_server(() => seen.add_all(run_fleet(seed, [:harmless, :starves, :kills])))
  }

  with_server(() => seen.add_all(run_fleet(6, [:sheds, :sheds, :harms])))
  with_server(() => seen.add_all(run_fleet(31, [:starves, :harms, :harmless])))
  with_server(() => seen.add_all(run_fleet(7, [:breaks_some, :breaks_some, :harmless])))

  // A halt is rarer here, since retired controls look down. So this goes on until there's been one.
  for seed in 0..12 {
    if situations.all(it => seen.has(it)) { break }
    with_server(() => seen.add_all(run_fleet(seed, [:starves, :harmless, :kills], replaces: true)))
  }

  expect situations.filter(it => not seen.has(it)) == []
}
