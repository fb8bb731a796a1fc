// What a report has to do to the pairs' evidence, for the claims in `reporting`.
import ./history { History, Measurement }
import ./machine { Label, Profile }
import ./pair { Pair, PairKey }
import ./retired { Retired }
import ./state { State }
import ./totals { Comparison }
import ./trial { Trial }

// Whether `added` lists each minute that the machine's history has gained, once, and no other.
pub spec fn are_the_new_minutes(
  before: History,
  after: History,
  machine: Str,
  added: [Measurement],
) -> Bool {
  added.all_distinct(it => it.minute)
    and added.all(it => after.row(machine, it.minute) == it)
    and added.all(it => not before.has_had(machine, it.minute))
    and every minute: Moment {
      if after.row(machine, minute) is some(it) and before.row(machine, minute) is none {
        added.has(it)
      }
    }
}

// Whether the report reaches the machine's open pair, unless that's halted, and no other.
pub spec fn reaches_own_pair(
  before: State,
  after: State,
  machine: Str,
  profile: Profile,
  added: [Measurement],
  now: Moment,
) -> Bool {
  every key: PairKey {
    if before.pairs.row(key) is some(was)
        and was.is_open
        and not was.is_halted
        and was.has(machine) {
      before.trials.row(key.0) is some(trial)
        and after.pairs.row(key) is some(pair)
        and has_gained(
          given_profile(was, key.1, trial, machine, profile, now),
          pair,
          trial,
          after.history,
          machine,
          added,
        )
    } else {
      after.pairs.row(key) == before.pairs.row(key)
    }
  }
}

pub spec fn loses_nothing(before: State, after: State) -> Bool {
  every key: PairKey {
    if before.pairs.row(key) is some(was) and after.pairs.row(key) is some(pair) {
      pair.evidence.builds_on(was.evidence)
    }
  }
}

// A spoiled pair may be left out of the sign test, so that's never up to its canary.
pub spec fn spoils_only_as_control(before: State, after: State, machine: Str) -> Bool {
  every key: PairKey {
    if before.pairs.row(key) is some(was) and not was.has_control(machine) {
      after.pairs.row(key) is some(pair) and pair.evidence.is_spoiled == was.evidence.is_spoiled
    }
  }
}

// The pair, once it has noted whether the machine is still what it was paired as.
spec fn given_profile(
  pair: Pair,
  hardware: Str,
  trial: Trial,
  machine: Str,
  profile: Profile,
  now: Moment,
) -> Pair {
  has_moved = (profile.hardware != hardware or profile.workload != pair.workload)
    and now < trial.observation().until
  has_strayed = profile.build != trial.plan.old_build
  var next = pair
  if machine == pair.canary and has_moved { next.evidence.has_canary_moved = true }
  if machine == pair.control and has_moved { next.evidence.has_control_moved = true }
  if machine == pair.control and (has_moved or has_strayed) { next.evidence.is_spoiled = true }
  next
}

// Whether `pair` is `was` with just these new minutes of `machine`, which is one of its two.
// `history` already has them.
pub spec fn has_gained(
  was: Pair,
  pair: Pair,
  trial: Trial,
  history: History,
  machine: Str,
  added: [Measurement],
) -> Bool {
  (before, after) = (was.evidence, pair.evidence)
  until = trial.observation().until
  heard = added.count(it => is_credited(was, trial, machine, it))
  served = added.sum(it => if is_credited(was, trial, machine, it) { it.requests } else { 0 })
  failed = added.sum(it => if is_credited(was, trial, machine, it) { it.errors } else { 0 })
  finishes = added.any(it => is_credited(was, trial, machine, it) and it.minute + 1m == until)
  strays = added.any(it => {
    machine == was.control
      and it.build != trial.plan.old_build
      and trial.started_at <= it.minute < until
  })

  pair == Pair { ..was, evidence: after }
    and after.baseline == before.baseline
    and after.canary_minutes == before.canary_minutes + heard
    and after.canary_totals.requests == before.canary_totals.requests + served
    and after.canary_totals.errors == before.canary_totals.errors + failed
    and after.has_canary_finished == (before.has_canary_finished or finishes)
    and after.is_spoiled == (before.is_spoiled or strays)
    and after.has_canary_moved == before.has_canary_moved
    and after.has_control_moved == before.has_control_moved
    and every count: Count {
      total(after.observed, count)
        == total(before.observed, count)
          + added.sum(it => share(was, trial, history, it.minute, count))
    }
}

// Whether this is an observed minute of the pair's canary, from the new build.
spec fn is_credited(pair: Pair, trial: Trial, machine: Str, measurement: Measurement) -> Bool {
  machine == pair.canary and is_observed(trial, measurement, trial.plan.new_build)
}

spec fn is_observed(trial: Trial, measurement: Measurement, build: Str) -> Bool {
  window = trial.observation()
  measurement.build == build and window.from <= measurement.minute < window.until
}

spec type Count = minutes | canary_requests | canary_errors | control_requests | control_errors

spec fn total(comparison: Comparison, count: Count) -> Int {
  match count {
    :minutes => comparison.minutes
    :canary_requests => comparison.canary.requests
    :canary_errors => comparison.canary.errors
    :control_requests => comparison.control.requests
    :control_errors => comparison.control.errors
  }
}

// What a minute adds to one count. That's nothing unless each machine has it from its own build.
spec fn share(pair: Pair, trial: Trial, history: History, minute: Moment, count: Count) -> Int {
  canary =
    reported(history, pair.canary, pair.retired_canary, trial.plan.new_build, minute) else return 0
  control = reported(history, pair.control, pair.retired_control, trial.plan.old_build, minute)
    else return 0
  if not is_observed(trial, canary, trial.plan.new_build) { return 0 }
  if not is_observed(trial, control, trial.plan.old_build) { return 0 }
  match count {
    :minutes => 1
    :canary_requests => canary.requests
    :canary_errors => canary.errors
    :control_requests => control.requests
    :control_errors => control.errors
  }
}

// The history under a retired machine's name is another's.
spec fn reported(
  history: History,
  machine: Str,
  retired: Retired?,
  build: Label,
  minute: Moment,
) -> Measurement? {
  if retired is some(kept) { kept.get(minute, build) } else { history.row(machine, minute) }
}
