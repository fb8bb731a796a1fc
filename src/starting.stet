// Starts a trial: finds the machines that can take part, pairs them and fixes their baselines.
import error
import random { Rng }
import ./evidence { Comparison, Evidence }
import ./history { Measurement }
import ./machine { Label, Machine, Name }
import ./matching { Candidate, Match }
import ./state { State }
import ./trial { Group, GroupSize, Pair, Plan, Trial }

// A machine that was already silent would be held against the build.
const max_silence = 2m

// Saves the trial, with up to `per_hardware` pairs for each of its groups.
pub fn start(edit state: State, id: Str, trial: Trial, per_hardware: GroupSize, edit rng: Rng) {
  wanted = Set.of(trial.groups.map(group => copy group.hardware))
  var candidates = List<Candidate>()
  for row in state.machines.all() {
    if candidate(state, trial, row.key()) is some(found) and wanted.has(found.hardware) {
      candidates.push(found)
    }
  }

  matches = matching.pair_up(candidates, per_hardware, edit rng)
  if matches.is_empty() {
    fail error.conflict("no two free machines are similar", code: "no_pairs")
  }

  state.trials.insert(id, trial)
  for number, Match { canary, control } in matches {
    baseline = shared_baseline(state, trial, canary.name, control.name)
    state.pairs.insert((id, canary.hardware, number), Pair {
      canary: canary.name,
      control: control.name,
      workload: canary.workload,
      evidence: Evidence { baseline },
    })
  }
}

// Returns a group for each hardware that's named, or if none is, for each that runs the old build.
// One that has no pairs is kept, so that it's seen not to have passed.
pub fn groups(state: State, plan: Plan, named: [Label]) -> List<Group> {
  var hardware = Set.of(named)
  if named.is_empty() {
    for row in state.machines.all() {
      if row.value().profile is some(profile) and profile.build == plan.old_build {
        hardware.add(profile.hardware)
      }
    }
  }

  hardware.keys().sorted().map(it => Group { hardware: it })
}

fn candidate(state: State, trial: Trial, name: Str) -> Candidate? {
  machine = try state.machines.get(name)
  profile = try machine.profile
  if profile.build != trial.plan.old_build { return none }
  if state.pair_of(name) is not none or machine.recall is not none { return none }
  if (try machine.last_seen) + max_silence < trial.started_at { return none }

  minutes = baseline_of(state, trial, name)
  requests = minutes.sum(it => it.requests)
  if requests == 0 or not evidence.covers_enough(minutes.size, trial.plan.baseline_minutes) {
    return none
  }

  Candidate {
    name,
    hardware: profile.hardware,
    workload: profile.workload,
    load: 60 * requests / minutes.size,
  }
}

// The machine's baseline minutes that show it as it is now.
fn baseline_of(state: State, trial: Trial, name: Str) -> List<Measurement> {
  machine = state.machines.get(name) else panic("only enrolled machines are candidates")
  window = trial.plan.baseline(trial.started_at)
  from = max(window.from, machine.changed_at else window.from)
  var minutes = state.history.between(name, from, window.until)
  minutes.retain(it => it.build == trial.plan.old_build)
  minutes
}

fn shared_baseline(state: State, trial: Trial, canary: Str, control: Str) -> Comparison {
  controls = baseline_of(state, trial, control)
  var shared = Comparison {}
  for measurement in baseline_of(state, trial, canary) {
    if controls.first_where(it => it.minute == measurement.minute) is some(partner) {
      shared.add(measurement, partner)
    }
  }

  shared
}
