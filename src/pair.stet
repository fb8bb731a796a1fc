// Two similar machines in a trial, and how they gather their evidence.
import ./evidence { Evidence, Minute, Role, Totals }
import ./history { History, Measurement }
import ./machine { Label, Name }
import ./plan { Plan }
import ./retired { Retired }
import ./trial { Trial, check_delay }
import ./verdict { Outcome }

// The trial's id, the hardware, and a number within the trial.
pub type PairKey = (Text, Text, Int)

pub data Pair {
  canary: Name,
  control: Name,
  workload: Label,
  evidence: Evidence,
  is_open: Bool = true,  // Its machines belong to it. Afterward it's only a record.
  outcome: Outcome? = none,
  down: Role? = none,       // as its group's latest check counted it
  is_halted: Bool = false,  // as its group is, so that a report needn't search the groups

  // Once a machine is retired, its name may be another's, so it's only a record here.
  retired_canary: Retired? = none,
  retired_control: Retired? = none,
} where canary != control

pub fn Pair.is_canary_retired(self) -> Bool { @retired_canary is not none }

pub fn Pair.is_control_retired(self) -> Bool { @retired_control is not none }

// Whether the machine that has this name now is its canary, and not one that took the name later.
pub spec fn Pair.has_canary(self, machine: Str) -> Bool {
  @canary == machine and @retired_canary is none
}

pub spec fn Pair.has_control(self, machine: Str) -> Bool {
  @control == machine and @retired_control is none
}

pub spec fn Pair.has(self, machine: Str) -> Bool { @has_canary(machine) or @has_control(machine) }

// Marks one of its two machines as retired. `history` still has that machine's minutes.
pub fn Pair.retire(edit self, machine: Str, trial: Trial, history: History) {
  claim @keeps_minutes_of(machine, trial, history)

  window = trial.observation()
  observed = history.between(machine, window.from, window.until)
  if machine == @canary {
    @retired_canary = Retired.of(observed, trial.plan.new_build)
  } else {
    @retired_control = Retired.of(observed, trial.plan.old_build)
  }
}

// Whether it has the retired machine's observed minutes from its own build, and no others.
pub spec fn Pair.keeps_minutes_of(self, machine: Str, trial: Trial, history: History) -> Bool {
  build = if machine == @canary { trial.plan.new_build } else { trial.plan.old_build }
  kept = (if machine == @canary { @retired_canary } else { @retired_control }) else return false
  window = trial.observation()
  every minute: Moment {
    (if window.has(minute) and history.row(machine, minute) is some(it) and it.build == build {
      kept.get(it.minute, build) is not none
    })
      and if kept.get(minute, build) is some(it) {
        any at: Moment { window.has(at) and history.row(machine, at) == it }
      }
  }
}

pub fn Pair.canary_measurement(self, plan: Plan, history: History, minute: Moment) -> Measurement? {
  retired = @retired_canary else return history.get(@canary, minute)
  retired.get(minute, plan.new_build)
}

pub fn Pair.control_measurement(
  self,
  plan: Plan,
  history: History,
  minute: Moment,
) -> Measurement? {
  retired = @retired_control else return history.get(@control, minute)
  retired.get(minute, plan.old_build)
}

// Returns the machine that's counted by the check that was due `at` that time.
pub fn Pair.counted(self, plan: Plan, history: History, at: Moment) -> Role? {
  end = at - check_delay
  minutes = [
    @measured(plan, history, end - 1m),
    @measured(plan, history, end - 2m),
    @measured(plan, history, end - 3m),
  ]

  @evidence.counted(minutes, plan.halt_percent)
}

fn Pair.measured(self, plan: Plan, history: History, minute: Moment) -> Minute {
  Minute {
    canary: totals_from(plan.new_build, @canary_measurement(plan, history, minute)),
    control: totals_from(plan.old_build, @control_measurement(plan, history, minute)),
  }
}

fn totals_from(build: Str, measurement: Measurement?) -> Totals? {
  found = try measurement
  if found.build != build { return none }
  Totals { requests: found.requests, errors: found.errors }
}

// These two take a measurement that's new, and the partner's for the same minute if that has come.
// So a minute is compared once, when the second of its measurements arrives.
pub fn Pair.add_from_canary(edit self, trial: Trial, canary: Measurement, control: Measurement?) {
  // A canary that never took the build, or has dropped it, is as good as silent.
  claim if canary.build != trial.plan.new_build { identical(self, old self) }

  // It's credited with each observed minute on the new build, whatever its partner does.
  claim @evidence.canary_minutes - old @evidence.canary_minutes
    == if canary.build == trial.plan.new_build and trial.observation().has(canary.minute) {
      1
    } else {
      0
    }

  // Only the last observed minute, from the new build, shows that it has finished.
  claim @evidence.has_canary_finished
    == (old @evidence.has_canary_finished
      or (canary.build == trial.plan.new_build
        and canary.minute + 1m == trial.observation().until
        and trial.observation().has(canary.minute)))

  window = trial.observation()
  if canary.build != trial.plan.new_build or not window.has(canary.minute) { return }
  @evidence.canary_minutes += 1
  @evidence.canary_totals.add(canary)
  if canary.minute + 1m == window.until { @evidence.has_canary_finished = true }
  if control is some(partner) and partner.build == trial.plan.old_build {
    @evidence.observed.add(canary, partner)
  }
}

pub fn Pair.add_from_control(edit self, trial: Trial, control: Measurement, canary: Measurement?) {
  // A control can't vouch for its canary.
  claim @evidence.canary_minutes == old @evidence.canary_minutes
    and @evidence.canary_totals == old @evidence.canary_totals
    and @evidence.has_canary_finished == old @evidence.has_canary_finished

  // Its minutes on any other build are never compared.
  claim if control.build != trial.plan.old_build { @evidence.observed == old @evidence.observed }

  window = trial.observation()
  if control.build != trial.plan.old_build {
    if trial.started_at <= control.minute < window.until { @evidence.is_spoiled = true }
    return
  }

  if window.has(control.minute)
      and canary is some(partner)
      and partner.build == trial.plan.new_build {
    @evidence.observed.add(partner, control)
  }
}
