// Saves what an agent reports, and adds it to the evidence of the machine's pair.
import error
import ./history { Measurement, Rejection }
import ./machine { Profile }
import ./state { State }

pub data Rejected { minute: Moment, reason: Rejection }

// A measurement that can't be used doesn't fail the whole report. An agent that kept sending it
// would otherwise look silent.
pub fn record(
  edit state: State,
  name: Str,
  profile: Profile,
  measurements: [Measurement],
  now: Moment,
) -> List<Rejected> {
  claim every machine: Text { state.history.remembers(old state.history, machine) }

  if not state.machines.update(name, machine => machine.check_in(profile, now)) {
    fail error.not_found()
  }

  var added = List<Measurement>(), rejected = List<Rejected>()
  for measurement in measurements {
    invariant every machine: Text { state.history.remembers(old state.history, machine) }

    match state.history.add(name, measurement, now) {
      :added => added.push(measurement)
      :repeated => {}
      :rejected(reason) => rejected.push(Rejected { minute: measurement.minute, reason })
    }
  }

  add_evidence(edit state, name, profile, added)
  rejected
}

fn add_evidence(edit state: State, name: Str, profile: Profile, added: [Measurement]) {
  (key, found) = state.pair_of(name) else return
  (id, hardware, _) = key
  (plan, started_at) = state.trials.read(id, it => (copy it.plan, it.started_at))
    else panic("a pair's trial is never removed")

  var pair = copy found
  is_canary = pair.canary == name
  if profile.hardware != hardware
      or profile.workload != pair.workload
      or (not is_canary and profile.build != plan.old_build) {
    pair.evidence.is_spoiled = true
  }

  for measurement in added {
    if is_canary {
      pair.add_from_canary(
        plan,
        started_at,
        measurement,
        state.history.get(pair.control, measurement.minute),
      )
    } else {
      pair.add_from_control(
        plan,
        started_at,
        measurement,
        state.history.get(pair.canary, measurement.minute),
      )
    }
  }

  state.pairs.put(key, pair)
}
