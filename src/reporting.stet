// Saves what an agent reports, and adds it to the evidence of the machine's pair.
import error
import ./evidence_rules {
  are_the_new_minutes, has_gained, loses_nothing, reaches_own_pair, spoils_only_as_control,
}
import ./history { History, Measurement, Reading, Rejection, is_in_last_hour }
import ./machine { Profile }
import ./state { State }

pub data Rejected { minute: Moment, reason: Rejection }

// A measurement that's impossible, early, late or at odds with an earlier one doesn't fail the
// whole report. An agent that kept sending it would otherwise look silent.
pub fn record(
  edit state: State,
  name: Str,
  profile: Profile,
  readings: [Reading],
  now: Moment,
) -> List<Rejected> {
  claim every machine: Text { state.history.remembers(old state.history, machine) }
  claim state.history.keeps(old state.history, name, minutes_needed_from(old state, name))
  claim loses_nothing(old state, state)
  claim spoils_only_as_control(old state, state, name)

  // Each minute that's new reaches the evidence once, as this machine's, and nothing else does.
  claim if succeeds {
    any added: List<Measurement> {
      are_the_new_minutes(old state.history, state.history, name, added)
        and added.all(it => readings.has(it.as_sent()) and is_in_last_hour(it.minute, now))
        and reaches_own_pair(old state, state, name, profile, added, now)
    }
  }

  // An enrolled machine's report is never refused, and none of its possible, timely minutes is
  // dropped.
  claim succeeds == ((old state.machines).row(name) is not none)
  claim every it in readings {
    if succeeds and it.errors <= it.requests and is_in_last_hour(it.minute, now) {
      state.history.has_had(name, it.minute)
    }
  }

  // An impossible one is rejected as that, whatever else is wrong with it.
  claim every it in readings {
    if succeeds and it.errors > it.requests {
      result.has(Rejected { minute: it.minute, reason: :more_errors_than_requests })
    }
  }

  needed_from = minutes_needed_from(state, name)
  if not state.machines.update(name, machine => machine.check_in(profile, now)) {
    fail error.not_found()
  }

  (added, rejected) = add_minutes(edit state.history, name, readings, now, needed_from)
  add_evidence(edit state, name, profile, added, now)
  rejected
}

fn minutes_needed_from(state: State, name: Str) -> Moment? {
  (key, _) = try state.pair_of(name)
  state.with_trial_of(key, it => it.needs_minutes_from())
}

// Returns the measurements that were new, and those that weren't taken.
fn add_minutes(
  edit history: History,
  name: Str,
  readings: [Reading],
  now: Moment,
  needed_from: Moment?,
) -> (List<Measurement>, List<Rejected>) {
  claim history.keeps(old history, name, needed_from)
  claim every machine: Text { history.remembers(old history, machine) }
  claim are_the_new_minutes(old history, history, name, result.0)
  claim every it in result.0 {
    readings.has(it.as_sent()) and is_in_last_hour(it.minute, now)
  }

  claim every it in readings {
    if it.errors > it.requests {
      result.1.has(Rejected { minute: it.minute, reason: :more_errors_than_requests })
    } else if is_in_last_hour(it.minute, now) {
      history.has_had(name, it.minute)
    }
  }

  var added = List<Measurement>(), rejected = List<Rejected>()
  for reading in readings {
    // So a later measurement of this report can't erase one of these.
    invariant every it in added { is_in_last_hour(it.minute, now) }

    measurement = reading.measurement() else {
      rejected.push(Rejected { minute: reading.minute, reason: :more_errors_than_requests })
      continue
    }

    match history.add(name, measurement, now, needed_from) {
      :added => added.push(measurement)
      :repeated => {}
      :rejected(reason) => rejected.push(Rejected { minute: measurement.minute, reason })
    }
  }

  (added, rejected)
}

fn add_evidence(edit state: State, name: Str, profile: Profile, added: [Measurement], now: Moment) {
  proved require every it in added { state.history.row(name, it.minute) == it }
  claim reaches_own_pair(old state, state, name, profile, added, now)
  claim loses_nothing(old state, state)

  (key, found) = state.pair_of(name) else return
  if found.is_halted { return }
  var pair = copy found
  role = pair.role_of(name)
  state.with_trial_of(key, trial => {
    pair.note_changes(role, trial, key.1, profile, added, now)

    spec was = pair
    for done, measurement in added {
      invariant pair.evidence.builds_on(found.evidence)
      invariant has_gained(was, pair, trial, state.history, name, added[..done])

      pair.add_minute(role, trial, state.history, measurement)
    }
  })

  state.pairs.put(key, pair)
}
