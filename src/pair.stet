// Two similar machines in a trial, and how they gather their evidence.
import ./evidence { Evidence, Minute }
import ./history { History, Measurement }
import ./machine { Label, Name, Profile }
import ./plan { Plan }
import ./retired { Retired }
import ./role { Role }
import ./totals { Totals }
import ./trial { Trial, first_minute_checked_at }
import ./verdict { Outcome }

// The trial's id, the hardware, and a number within the trial.
pub type PairKey = (Text, Text, Int)

pub data Pair {
  canary: Name,
  control: Name,
  workload: Label,
  evidence: Evidence,
  is_open: Bool = true,  // Its machines belong to it. Afterward it's only a record.
  outcome: Outcome? = none,
  down: Role? = none,       // as its group's latest check counted it
  is_halted: Bool = false,  // as its group is, so that a report needn't search the groups

  // Once a machine is retired, its name may be another's, so it's only a record here.
  retired_canary: Retired? = none,
  retired_control: Retired? = none,
} where canary != control

pub fn Pair.is_canary_retired(self) -> Bool { @retired_canary is not none }

pub fn Pair.is_control_retired(self) -> Bool { @retired_control is not none }

// Whether the machine that has this name now is its canary, and not one that took the name later.
pub spec fn Pair.has_canary(self, machine: Str) -> Bool {
  @canary == machine and @retired_canary is none
}

pub spec fn Pair.has_control(self, machine: Str) -> Bool {
  @control == machine and @retired_control is none
}

pub spec fn Pair.has(self, machine: Str) -> Bool { @has_canary(machine) or @has_control(machine) }

// `machine` has to be one of its two.
pub fn Pair.role_of(self, machine: Str) -> Role {
  if machine == @canary { :canary } else { :control }
}

// ## Retired machines

// Marks one of its two machines as retired. `history` still has that machine's minutes.
pub fn Pair.retire(edit self, machine: Str, trial: Trial, history: History) {
  claim @keeps_minutes_of(machine, trial, history)

  (role, window) = (@role_of(machine), trial.observation())
  observed = history.between(machine, window.from, window.until)
  edit retired = if role == :canary { @retired_canary } else { @retired_control }
  retired = Retired.of(observed, trial.plan.build_for(role))
}

// Whether it has the retired machine's observed minutes from its own build, and no others.
pub spec fn Pair.keeps_minutes_of(self, machine: Str, trial: Trial, history: History) -> Bool {
  build = if machine == @canary { trial.plan.new_build } else { trial.plan.old_build }
  kept = (if machine == @canary { @retired_canary } else { @retired_control }) else return false
  window = trial.observation()
  every minute: Moment {
    (if window.has(minute) and history.row(machine, minute) is some(it) and it.build == build {
      kept.get(it.minute, build) is not none
    })
      and if kept.get(minute, build) is some(it) {
        any at: Moment { window.has(at) and history.row(machine, at) == it }
      }
  }
}

// ## What its machines measured

// Returns one machine's measurement of this minute, if it has one from its own build.
fn Pair.measurement(
  self,
  role: Role,
  plan: Plan,
  history: History,
  minute: Moment,
) -> Measurement? {
  build = plan.build_for(role)
  retired = if role == :canary { @retired_canary } else { @retired_control }
  if retired is some(kept) { return kept.get(minute, build) }

  found = try history.get(if role == :canary { @canary } else { @control }, minute)
  if found.build == build { found } else { none }
}

// Returns the machine that's counted by the check that was due `at` that time.
pub fn Pair.counted(self, plan: Plan, history: History, at: Moment) -> Role? {
  first = first_minute_checked_at(at)
  minutes = [
    @measured(plan, history, first),
    @measured(plan, history, first + 1m),
    @measured(plan, history, first + 2m),
  ]

  @evidence.counted(minutes, plan.halt_percent)
}

fn Pair.measured(self, plan: Plan, history: History, minute: Moment) -> Minute {
  Minute {
    canary: @measurement(:canary, plan, history, minute).map(Totals.of),
    control: @measurement(:control, plan, history, minute).map(Totals.of),
  }
}

// ## Taking a report

// Notes whether one machine's report is a move, and whether it spoils the pair. `hardware` is the
// pair's own, and `added` has the report's new measurements.
pub fn Pair.note_changes(
  edit self,
  role: Role,
  trial: Trial,
  hardware: Str,
  profile: Profile,
  added: [Measurement],
  now: Moment,
) {
  moves = now < trial.observation().until
    and (profile.hardware != hardware or profile.workload != @workload)
  match role {
    :canary => if moves { @evidence.has_canary_moved = true }
    :control => {
      if moves { @evidence.has_control_moved = true }
      if moves or has_left_old_build(trial, profile, added) { @evidence.is_spoiled = true }
    }
  }
}

// Whether a machine runs another build now, or did between the trial's start and its `until`.
fn has_left_old_build(trial: Trial, profile: Profile, added: [Measurement]) -> Bool {
  until = trial.observation().until
  profile.build != trial.plan.old_build
    or added.any(it => it.build != trial.plan.old_build and trial.started_at <= it.minute < until)
}

// Takes a measurement that's new. So a minute is compared once, when the second of its measurements
// arrives.
pub fn Pair.add_minute(edit self, role: Role, trial: Trial, history: History, own: Measurement) {
  // A canary that never took the build, or has dropped it, is as good as silent.
  claim if role == :canary and own.build != trial.plan.new_build { identical(self, old self) }

  // It's credited with each observed minute on the new build, whatever its partner does.
  claim if role == :canary {
    @evidence.canary_minutes - old @evidence.canary_minutes
      == if own.build == trial.plan.new_build and trial.observation().has(own.minute) {
        1
      } else {
        0
      }
  }

  // Only the last observed minute, from the new build, shows that it has finished.
  claim if role == :canary {
    @evidence.has_canary_finished
      == (old @evidence.has_canary_finished
        or (own.build == trial.plan.new_build
          and own.minute + 1m == trial.observation().until
          and trial.observation().has(own.minute)))
  }

  // A control can't vouch for its canary.
  claim if role == :control {
    @evidence.canary_minutes == old @evidence.canary_minutes
      and @evidence.canary_totals == old @evidence.canary_totals
      and @evidence.has_canary_finished == old @evidence.has_canary_finished
  }

  // Its minutes on any other build are never compared.
  claim if role == :control and own.build != trial.plan.old_build {
    @evidence.observed == old @evidence.observed
  }

  window = trial.observation()
  if own.build != trial.plan.build_for(role) or not window.has(own.minute) { return }
  if role == :canary {
    @evidence.canary_minutes += 1
    @evidence.canary_totals.add(Totals.of(own))
    if own.minute + 1m == window.until { @evidence.has_canary_finished = true }
  }

  partner = @measurement(role.partner(), trial.plan, history, own.minute) else return
  if role == :canary { @compare(own, partner) } else { @compare(partner, own) }
}

fn Pair.compare(edit self, canary: Measurement, control: Measurement) {
  require canary.minute == control.minute

  @evidence.observed.add(Totals.of(canary), Totals.of(control))
}
