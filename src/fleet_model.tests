// A plain model of the whole service for fleet.tests, written from REFERENCE.md and NOTES.md. It
// keeps every report, and works each answer out from all of them. It borrows the service's records,
// but none of its code.
import ./alarm { Check }
import ./evidence { Evidence }
import ./history { Reading }
import ./machine { Label, Profile }
import ./plan { Plan }
import ./role { Role }
import ./totals { Comparison, Totals }
import ./verdict { Outcome, Tally, Verdict }

pub data Report { at: Moment, profile: Profile, measurements: List<Reading> }
pub data ModelPair { hardware: Text, workload: Text, canary: Text, control: Text }

pub data ModelTrial {
  id: Text,
  plan: Plan,
  started_at: Moment,
  pairs: List<ModelPair> = [],
  canceled_at: Moment? = none,

  // What checks have found. The first three are by hardware, and the last by each pair's canary.
  checks: Map<Text, Check> = Map(),
  suspects: Set<Text> = Set(),
  halts: Map<Text, Moment> = Map(),
  down: Map<Text, Role> = Map(),
}

// It knows a machine by an id that's never used again. So a retired one just stops reporting, and
// its replacement is like any other new machine.
pub data Model {
  reports: Map<Text, List<Report>> = Map(),
  retired_at: Map<Text, Moment> = Map(),
  trials: List<ModelTrial> = [],
}

fn ModelTrial.baseline(self) -> List<Moment> {
  List.filled_by(@plan.baseline_minutes, ago => @started_at.round_down(1m) - 1m * (ago + 1))
}

fn ModelTrial.observed(self) -> List<Moment> {
  first = @started_at.round_up(1m) + 1m * @plan.upgrade_minutes
  List.filled_by(@plan.observe_minutes, at => first + 1m * at)
}

fn ModelTrial.last_minute(self) -> Moment { @observed()[@plan.observe_minutes - 1] }

pub fn ModelTrial.ends_at(self) -> Moment {
  if @pairs.all(it => @halts.has(it.hardware)) and @halts.values().max() is some(last) {
    return last
  }

  @canceled_at else (@last_minute() + 6m)
}

// When this pair stops gathering evidence, and its canary's fate is settled.
fn ModelTrial.stops_at(self, pair: ModelPair) -> Moment {
  @halts.get(pair.hardware) else @ends_at()
}

pub fn Model.was_retired_during(self, trial: ModelTrial, machine: Str) -> Bool {
  @retired_at.get(machine) is some(at) and at < trial.ends_at()
}

fn Model.reports_of(self, machine: Str, until: Moment) -> List<Report> {
  (@reports.get(machine) else return []).filter(it => it.at < until)
}

fn Model.heard(self, machine: Str, until: Moment) -> Map<Moment, Reading> {
  Map.of(@reports_of(machine, until).flat_map(it => copy it.measurements), it => (it.minute, it))
}

fn on_build(heard: Map<Moment, Reading>, build: Str, minutes: [Moment]) -> List<Reading> {
  minutes.filter_map(minute => copy heard.get(minute)).filter(it => it.build == build)
}

fn Model.baseline(self, trial: ModelTrial, machine: Str) -> List<Reading> {
  reports = @reports_of(machine, trial.started_at)
  var minutes = trial.baseline()
  for at in 1..reports.size {
    if reports[at].profile != reports[at - 1].profile {
      minutes.retain(minute => minute >= reports[at].at)
    }
  }

  on_build(@heard(machine, trial.started_at), trial.plan.old_build, minutes)
}

pub data Free { hardware: Label, workload: Label, minutes: List<Reading> }

// Describes the machine, if the trial that's about to start may pair it.
pub fn Model.free(self, trial: ModelTrial, machine: Str) -> Free? {
  latest = copy try @reports_of(machine, trial.started_at).last()
  minutes = @baseline(trial, machine)
  requests = minutes.sum(it => it.requests)
  is_paired = @trials.any(other => {
    trial.started_at < other.ends_at()
      and other.pairs.any(it => it.canary == machine or it.control == machine)
  })

  if is_paired
      or @retired_at.has(machine)
      or @instruction(machine, trial.started_at) != "none"
      or latest.profile.build != trial.plan.old_build
      or trial.started_at - latest.at > 2m
      or 100 * minutes.size < 80 * trial.plan.baseline_minutes
      or requests == 0 {
    return none
  }

  Profile { hardware, workload, .. } = latest.profile
  Free { hardware, workload, minutes }
}

pub fn Free.is_like(self, other: Free) -> Bool {
  shared = compare(@minutes, other.minutes)
  (a, b) = (shared.canary.requests, shared.control.requests)
  (@hardware, @workload) == (other.hardware, other.workload)
    and min(a, b) > 0
    and F64(max(a, b)) <= 1.25 * F64(min(a, b))
}

fn shared_totals(own: [Reading], partner: [Reading]) -> Totals {
  both = own.filter(it => partner.any(other => other.minute == it.minute))
  Totals { requests: both.sum(it => it.requests), errors: both.sum(it => it.errors) }
}

fn compare(canary: [Reading], control: [Reading]) -> Comparison {
  Comparison {
    minutes: canary.count(it => control.any(other => other.minute == it.minute)),
    canary: shared_totals(canary, control),
    control: shared_totals(control, canary),
  }
}

fn Model.reports_during(self, trial: ModelTrial, pair: ModelPair, machine: Str) -> List<Report> {
  @reports_of(machine, trial.stops_at(pair)).filter(it => it.at > trial.started_at)
}

fn Model.has_moved(self, trial: ModelTrial, pair: ModelPair, machine: Str) -> Bool {
  @reports_during(trial, pair, machine).any(it => {
    it.at < trial.last_minute() + 1m
      and (it.profile.hardware != pair.hardware or it.profile.workload != pair.workload)
  })
}

fn Model.is_spoiled(self, trial: ModelTrial, pair: ModelPair) -> Bool {
  @has_moved(trial, pair, pair.control)
    or @reports_during(trial, pair, pair.control)
      .any(it => it.profile.build != trial.plan.old_build)
    or @heard(pair.control, trial.stops_at(pair)).any((minute, it) => {
      it.build != trial.plan.old_build and trial.started_at <= minute <= trial.last_minute()
    })
}

pub fn Model.evidence(self, trial: ModelTrial, pair: ModelPair) -> Evidence {
  until = trial.stops_at(pair)
  canary = on_build(@heard(pair.canary, until), trial.plan.new_build, trial.observed())
  control = on_build(@heard(pair.control, until), trial.plan.old_build, trial.observed())
  Evidence {
    baseline: compare(@baseline(trial, pair.canary), @baseline(trial, pair.control)),
    observed: compare(canary, control),
    canary_minutes: canary.size,
    has_canary_finished: canary.any(it => it.minute == trial.last_minute()),
    is_spoiled: @is_spoiled(trial, pair),
    has_canary_moved: @has_moved(trial, pair, pair.canary),
    has_control_moved: @has_moved(trial, pair, pair.control),
  }
}

fn rate(totals: Totals) -> F64 { F64(totals.errors) / F64(totals.requests) }

fn kept(before: Totals, after: Totals) -> F64 { F64(after.requests) / F64(before.requests) }

pub fn Model.outcome(self, trial: ModelTrial, pair: ModelPair) -> Outcome {
  seen = @evidence(trial, pair)
  (before, after, minutes) = (seen.baseline, seen.observed, trial.plan.observe_minutes)
  (missed, short_by) = (minutes - seen.canary_minutes, (80 * minutes).ceil_div(100) - after.minutes)
  if not seen.has_canary_finished or missed > 2 or 1 <= short_by <= missed { return :silent }
  if seen.has_canary_moved and not seen.has_control_moved { return :silent }
  if seen.is_spoiled or short_by > 0 { return :incomplete }
  if [before.canary, before.control, after.control].any(it => it.requests == 0) {
    return :incomplete
  }

  // No total is over 300 requests, so a real difference is over 1 in 300^4.
  if kept(before.control, after.control) / 4.0 - kept(before.canary, after.canary) > 1e-12 {
    return :worse
  }

  excess = rate(after.canary) - rate(before.canary) - (rate(after.control) - rate(before.control))
  if excess.abs() < 1e-12 { :tied } else if excess > 0.0 { :worse } else { :better }
}

pub fn Model.is_failing(self, trial: ModelTrial, pair: ModelPair) -> Bool {
  own = on_build(@heard(pair.canary, trial.stops_at(pair)), trial.plan.new_build, trial.observed())
  (before, after) = (@evidence(trial, pair).baseline.canary, shared_totals(own, own))
  before.requests > 0 and after.requests > 0 and rate(after) - rate(before) > 0.5 - 1e-12
}

pub fn Model.tally(self, trial: ModelTrial, hardware: Str) -> Tally {
  var tally = Tally { better: 0, tied: 0, worse: 0, silent: 0, incomplete: 0 }
  for pair in trial.pairs.filter(it => it.hardware == hardware) {
    match @outcome(trial, pair) {
      :better => tally.better += 1
      :tied => tally.tied += 1
      :worse => tally.worse += 1
      :silent => tally.silent += 1
      :incomplete => tally.incomplete += 1
    }
  }

  tally
}

// Tries every way that the coins could have fallen. A bit that's set is a better pair.
pub fn sign_test(worse: Int, better: Int) -> F64 {
  ways = List.filled_by(1 << (better + worse), n => n.to_radix(2, 1))
  F64(ways.count(way => way.count("1") <= better)) / F64(ways.size)
}

pub fn p_value(tally: Tally) -> F64 { sign_test(tally.worse + tally.silent, tally.better) }

fn totals_in(heard: Map<Moment, Reading>, build: Str, minute: Moment) -> Totals? {
  on_build(heard, build, [minute])
    .first()
    .map(it => Totals { requests: it.requests, errors: it.errors })
}

fn rise(before: Totals, minute: Totals) -> F64 {
  if minute.requests == 0 { 0.0 } else { rate(minute) - rate(before) }
}

fn down_in(plan: Plan, before: Comparison, from_canary: Totals?, from_control: Totals?) -> Role? {
  (canary, control) = match (from_canary, from_control) {
    (none, none) => return none
    (none, some(_)) => return :canary
    (some(_), none) => return :control
    (some(a), some(b)) => (a, b)
  }

  points = 100.0 * (rise(before.canary, canary) - rise(before.control, control))
  if points.abs() > F64(plan.halt_percent) - 1e-10 {
    return if points > 0.0 { :canary } else { :control }
  }

  (by_canary, by_control) = (kept(before.canary, canary), kept(before.control, control))
  if by_canary < by_control / 4.0 - 1e-12 { return :canary }
  if by_control < by_canary / 4.0 - 1e-12 { :control } else { none }
}

fn Model.counted(self, trial: ModelTrial, pair: ModelPair, now: Moment) -> Role? {
  seen = @evidence(trial, pair)
  if seen.has_canary_moved and not seen.has_control_moved { return :canary }
  if seen.has_control_moved and not seen.has_canary_moved { return :control }
  if seen.is_spoiled or [seen.baseline.canary, seen.baseline.control].any(it => it.requests == 0) {
    return none
  }

  (canary, control) = (@heard(pair.canary, now), @heard(pair.control, now))
  down = [now - 2m, now - 3m, now - 4m].map(
    end => down_in(
      trial.plan,
      seen.baseline,
      totals_in(canary, trial.plan.new_build, end - 1m),
      totals_in(control, trial.plan.old_build, end - 1m),
    )
  )

  if down[0] == down[1] and down[1] == down[2] { down[0] } else { none }
}

// Call this at each whole minute, before any later report.
pub fn Model.make_checks(edit self, now: Moment) {
  @trials = @trials.map(trial => @after_checks(trial, now))
}

fn Model.after_checks(self, trial: ModelTrial, now: Moment) -> ModelTrial {
  var next = copy trial
  is_due = trial.observed()[0] + 5m <= now <= trial.last_minute() + 3m
  if not trial.plan.watch or not is_due or trial.ends_at() < now { return next }

  for hardware in Set.of(trial.pairs.map(it => copy it.hardware)) {
    if trial.halts.has(hardware) { continue }
    pairs = trial.pairs.filter(it => it.hardware == hardware)
    var check = Check { at: now, canaries_down: 0, controls_down: 0 }
    for pair in pairs {
      _ = next.down.swap_remove(pair.canary)
      role = @counted(trial, pair, now) else continue
      next.down[pair.canary] = role
      if role == :canary { check.canaries_down += 1 } else { check.controls_down += 1 }
    }

    next.checks[hardware] = check
    if F64(check.canaries_down) < F64(pairs.size) / 20.0 { continue }
    p = sign_test(check.canaries_down, check.controls_down)
    if p <= 0.2 { next.suspects.add(hardware) }
    if p <= 0.05 { next.halts[hardware] = now }
  }

  next
}

pub fn Model.verdict(self, trial: ModelTrial, hardware: Str) -> Verdict {
  tally = @tally(trial, hardware)
  if p_value(tally) <= 0.05 { return :revert }
  if trial.suspects.has(hardware) { return :insufficient_evidence }
  pairs = trial.pairs.filter(it => it.hardware == hardware)
  if F64(pairs.count(it => @is_failing(trial, it))) >= F64(pairs.size) / 20.0 {
    return :insufficient_evidence
  }

  has_enough = tally.better + tally.tied + tally.worse >= trial.plan.min_pairs
  if has_enough and p_value(tally) > 0.2 { :proceed } else { :insufficient_evidence }
}

// Returns an instruction as its action, build and trial, or "none". The latest trial that paired
// the machine decides it.
pub fn Model.instruction(self, machine: Str, now: Moment) -> Text {
  for trial in reverse @trials {
    pair =
      trial.pairs.first_where(it => it.canary == machine or it.control == machine) else continue
    Plan { old_build, new_build, upgrade_minutes, .. } = trial.plan
    if pair.control == machine and now < trial.ends_at() { return "hold {old_build} {trial.id}" }
    if now < trial.stops_at(pair) { return "upgrade {new_build} {trial.id}" }

    has_left = @reports_of(machine, now).any(it => {
      wait = if it.profile.build == old_build { 1m * upgrade_minutes } else { 0s }
      it.profile.build != new_build and it.at >= trial.stops_at(pair) + wait
    })

    if pair.control == machine or has_left { return "none" }
    has_passed = trial.canceled_at is none and @verdict(trial, pair.hardware) == :proceed
    return if has_passed { "none" } else { "revert {old_build} {trial.id}" }
  }

  "none"
}
