// A trial of a new build, and its pairs.
import json { Json }
import ./evidence { Evidence, Minute, Role, Totals }
import ./history { History, Measurement, kept_minutes }
import ./machine { Label, Name, Recall }
import ./retired { Retired }
import ./verdict { Alarm, Check, Outcome, Tally, Verdict, max_group_pairs }

// With fewer than five pairs, the sign test could never show harm.
pub type GroupSize = Int where 5 <= it <= max_group_pairs

pub type BaselineMinutes = Int where 5 <= it <= kept_minutes
pub type UpgradeMinutes = Int where 1 <= it <= 1_440
pub type ObserveMinutes = Int where 5 <= it <= 1_440
pub type HaltPercent = Int where 1 <= it <= 100

pub data Plan is Json {
  old_build: Label,
  new_build: Label,
  min_pairs: GroupSize,  // the complete pairs that a group needs to pass
  baseline_minutes: BaselineMinutes,
  upgrade_minutes: UpgradeMinutes,  // for the canaries to install the build and warm up
  observe_minutes: ObserveMinutes,

  // These defaults are for trials that were saved without them. A new trial's are in `NewTrial`.
  watch: Bool = false,             // It's checked each minute as it runs.
  halt_percent: HaltPercent = 20,  // the excess rise in its error rate at which a machine is down
}

pub data Judgement { tally: Tally, verdict: Verdict }

pub data Group {
  hardware: Label,
  judgement: Judgement? = none,
  check: Check? = none,  // the latest
  alarm: Alarm = :calm,
} where alarm != :halted or judgement is none

pub fn Group.is_suspect(self) -> Bool { @alarm != :calm }

pub fn Group.is_halted(self) -> Bool { @alarm == :halted }

pub fn Group.verdict(self) -> Verdict? {
  if @is_halted() { :revert } else { @judgement?.verdict }
}

pub fn Group.passed_with_fewer_than(self, pairs: Int) -> Bool {
  @judgement is some(Judgement { tally, verdict: :proceed })
    and tally.better + tally.tied + tally.worse < pairs
}

pub type Status = running | judged | canceled

pub data Trial {
  plan: Plan,
  started_by: Text,
  started_at: Moment,
  groups: List<Group>,
  status: Status = :running,
  checked_at: Moment? = none,  // when its latest check was due
}

// The whole minutes from `from` up to, but not including, `until`.
pub data Window is Json { from: Moment, until: Moment }

fn Window.has(self, minute: Moment) -> Bool { @from <= minute < @until }

// A Moment's arithmetic stops at the ends of its range, 18,000 years away. This allows 9,000.
spec fn is_ordinary(time: Moment) -> Bool { -(1 << 58) <= time.micros() <= 1 << 58 }

// The baseline ends before the canaries are drawn, so the new build can't affect it.
pub fn Plan.baseline(self, started_at: Moment) -> Window {
  claim result.until <= started_at
  claim if is_ordinary(started_at) {
    started_at - result.until < 1m and result.until - result.from == 1m * @baseline_minutes
  }

  until = started_at.round_down(1m)
  Window { from: until - 1m * @baseline_minutes, until }
}

pub fn Plan.observation(self, started_at: Moment) -> Window {
  // The canaries get all of their time to upgrade, and then the planned whole minutes are observed.
  claim if is_ordinary(started_at) {
    1m * @upgrade_minutes <= result.from - started_at < 1m * (@upgrade_minutes + 1)
      and result.from.round_down(1m) == result.from
      and result.until - result.from == 1m * @observe_minutes
  }

  from = started_at.round_up(1m) + 1m * @upgrade_minutes
  Window { from, until: from + 1m * @observe_minutes }
}

// How long agents have to send the last observed minute.
pub const grace = 5m

pub fn Trial.verdict_due(self) -> Moment { @plan.observation(@started_at).until + grace }

// A check covers three minutes, and agents get two more to send the last of them.
const checked_minutes = 3
const check_delay = 2m

fn Trial.last_check(self) -> Moment { @plan.observation(@started_at).until + check_delay }

// Returns when the next check is due, or none if there are no more.
pub fn Trial.next_check(self) -> Moment? {
  if not @plan.watch or @status != :running { return none }
  first = @plan.observation(@started_at).from + 1m * checked_minutes + check_delay
  next = @checked_at.map(it => it + 1m) else first
  if next <= @last_check() { next } else { none }
}

// Returns the check to make now, by when it was due. Those that were put off come in order.
pub fn Trial.check_due(self, now: Moment) -> Moment? {
  claim if not @plan.watch or @status != :running { result is none }

  // A check is due each minute, from five after the observation begins through two after it ends.
  claim if @plan.watch and @status == :running and is_ordinary(@started_at) and is_ordinary(now) {
    window = @plan.observation(@started_at)
    next = @checked_at.map(it => it + 1m) else (window.from + 5m)
    (result is not none) == (next <= now and next <= window.until + 2m)
      and if result is some(at) {
        // It only passes over those whose first minute is over an hour old, and never the last.
        next <= at <= min(now, window.until + 2m)
          and (at == next or at - 5m <= now.round_down(1m) - 1h)
          and (at == window.until + 2m or at - 5m >= now.round_down(1m) - 1h)
      }
  }

  next = try @next_check()
  if now < next { return none }

  // An earlier check's first minute can no longer be sent, and may have been erased.
  earliest = now.round_down(1m) - 1m * (kept_minutes - checked_minutes) + check_delay
  min(max(next, earliest), @last_check())
}

// Returns the first minute of the last check, until that's been made. An outage may put it off for
// longer than minutes are usually kept.
pub fn Trial.needs_minutes_from(self) -> Moment? {
  if @next_check() is none { return none }
  @last_check() - check_delay - 1m * checked_minutes
}

// The order for this trial's canaries that are sent back `now`.
pub fn Trial.recall(self, id: Str, now: Moment) -> Recall {
  Recall {
    trial: id,
    old_build: @plan.old_build,
    new_build: @plan.new_build,
    settles_at: now + 1m * @plan.upgrade_minutes,
  }
}

// The trial's id, the hardware, and a number within the trial.
pub type PairKey = (Text, Text, Int)

pub data Pair {
  canary: Name,
  control: Name,
  workload: Label,
  evidence: Evidence,
  is_open: Bool = true,  // Its machines belong to it. Afterward it's only a record.
  outcome: Outcome? = none,
  down: Role? = none,       // as its group's latest check counted it
  is_halted: Bool = false,  // as its group is, so that a report needn't search the groups

  // Once a machine is retired, its name may be another's, so it's only a record here.
  retired_canary: Retired? = none,
  retired_control: Retired? = none,
} where canary != control

pub fn Pair.is_canary_retired(self) -> Bool { @retired_canary is not none }

pub fn Pair.is_control_retired(self) -> Bool { @retired_control is not none }

// Whether the machine that has this name now is its canary, and not one that took the name later.
pub spec fn Pair.has_canary(self, machine: Str) -> Bool {
  @canary == machine and @retired_canary is none
}

pub spec fn Pair.has_control(self, machine: Str) -> Bool {
  @control == machine and @retired_control is none
}

pub spec fn Pair.has(self, machine: Str) -> Bool { @has_canary(machine) or @has_control(machine) }

// Marks one of its two machines as retired. `history` still has that machine's minutes.
pub fn Pair.retire(edit self, machine: Str, plan: Plan, started_at: Moment, history: History) {
  claim @keeps_minutes_of(machine, plan, started_at, history)

  window = plan.observation(started_at)
  observed = history.between(machine, window.from, window.until)
  if machine == @canary {
    @retired_canary = Retired.of(observed, plan.new_build)
  } else {
    @retired_control = Retired.of(observed, plan.old_build)
  }
}

// Whether it has the retired machine's observed minutes from its own build, and no others.
pub spec fn Pair.keeps_minutes_of(
  self,
  machine: Str,
  plan: Plan,
  started_at: Moment,
  history: History,
) -> Bool {
  build = if machine == @canary { plan.new_build } else { plan.old_build }
  kept = (if machine == @canary { @retired_canary } else { @retired_control }) else return false
  window = plan.observation(started_at)
  every minute: Moment {
    (if window.has(minute) and history.row(machine, minute) is some(it) and it.build == build {
      kept.get(it.minute, build) is not none
    })
      and if kept.get(minute, build) is some(it) {
        any at: Moment { window.has(at) and history.row(machine, at) == it }
      }
  }
}

pub fn Pair.canary_measurement(self, plan: Plan, history: History, minute: Moment) -> Measurement? {
  retired = @retired_canary else return history.get(@canary, minute)
  retired.get(minute, plan.new_build)
}

pub fn Pair.control_measurement(
  self,
  plan: Plan,
  history: History,
  minute: Moment,
) -> Measurement? {
  retired = @retired_control else return history.get(@control, minute)
  retired.get(minute, plan.old_build)
}

// Returns the machine that's counted by the check that was due `at` that time.
pub fn Pair.counted(self, plan: Plan, history: History, at: Moment) -> Role? {
  end = at - check_delay
  minutes = [
    @measured(plan, history, end - 1m),
    @measured(plan, history, end - 2m),
    @measured(plan, history, end - 3m),
  ]

  @evidence.counted(minutes, plan.halt_percent)
}

fn Pair.measured(self, plan: Plan, history: History, minute: Moment) -> Minute {
  Minute {
    canary: totals_from(plan.new_build, @canary_measurement(plan, history, minute)),
    control: totals_from(plan.old_build, @control_measurement(plan, history, minute)),
  }
}

fn totals_from(build: Str, measurement: Measurement?) -> Totals? {
  found = try measurement
  if found.build != build { return none }
  Totals { requests: found.requests, errors: found.errors }
}

// These two take a measurement that's new, and the partner's for the same minute if that has come.
// So a minute is compared once, when the second of its measurements arrives.
pub fn Pair.add_from_canary(
  edit self,
  plan: Plan,
  started_at: Moment,
  canary: Measurement,
  control: Measurement?,
) {
  // A canary that never took the build, or has dropped it, is as good as silent.
  claim if canary.build != plan.new_build { identical(self, old self) }

  // It's credited with each observed minute on the new build, whatever its partner does.
  claim @evidence.canary_minutes - old @evidence.canary_minutes
    == if canary.build == plan.new_build and plan.observation(started_at).has(canary.minute) {
      1
    } else {
      0
    }

  // Only the last observed minute, from the new build, shows that it has finished.
  claim @evidence.has_canary_finished
    == (old @evidence.has_canary_finished
      or (canary.build == plan.new_build
        and canary.minute + 1m == plan.observation(started_at).until
        and plan.observation(started_at).has(canary.minute)))

  window = plan.observation(started_at)
  if canary.build != plan.new_build or not window.has(canary.minute) { return }
  @evidence.canary_minutes += 1
  @evidence.canary_totals.add(canary)
  if canary.minute + 1m == window.until { @evidence.has_canary_finished = true }
  if control is some(partner) and partner.build == plan.old_build {
    @evidence.observed.add(canary, partner)
  }
}

pub fn Pair.add_from_control(
  edit self,
  plan: Plan,
  started_at: Moment,
  control: Measurement,
  canary: Measurement?,
) {
  // A control can't vouch for its canary.
  claim @evidence.canary_minutes == old @evidence.canary_minutes
    and @evidence.canary_totals == old @evidence.canary_totals
    and @evidence.has_canary_finished == old @evidence.has_canary_finished

  // Its minutes on any other build are never compared.
  claim if control.build != plan.old_build { @evidence.observed == old @evidence.observed }

  window = plan.observation(started_at)
  if control.build != plan.old_build {
    if started_at <= control.minute < window.until { @evidence.is_spoiled = true }
    return
  }

  if window.has(control.minute) and canary is some(partner) and partner.build == plan.new_build {
    @evidence.observed.add(partner, control)
  }
}
