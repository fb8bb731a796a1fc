// Starts a trial: finds the machines that can take part, pairs them and fixes their baselines.
import error
import random { Rng }
import ./evidence { Evidence }
import ./group { Group }
import ./history { Measurement }
import ./machine { Label }
import ./matching { Candidate, Match }
import ./pair { Pair, PairKey }
import ./pairing_rules
import ./plan { GroupSize, Plan }
import ./state { State }
import ./totals { Totals }
import ./trial { Trial }

// A machine that was already silent would be held against the build.
const max_silence = 2m

// Saves the trial, with up to `per_hardware` pairs for each of its groups.
pub fn start(edit state: State, id: Str, trial: Trial, per_hardware: GroupSize, edit rng: Rng) {
  // Each pair that's saved is of two candidates that are similar in the minutes that they share.
  claim every key: PairKey {
    if (old state.pairs).row(key) is none and state.pairs.row(key) is some(pair) {
      candidate(old state, trial, pair.canary) is some(canary)
        and candidate(old state, trial, pair.control) is some(control)
        and matching.is_fair(Match { canary, control })
    }
  }

  // These are what the store's rules need to know.
  claim if succeeds { state.trials.row(id) == trial }
  claim every key: PairKey {
    if (old state.pairs).row(key) is none and state.pairs.row(key) is some(pair) {
      key.0 == id
        and pair.is_open
        and not pair.is_halted
        and not pair.is_canary_retired()
        and not pair.is_control_retired()
        and pair.evidence == Evidence { baseline: pair.evidence.baseline }
        and has_even_baseline(pair)
        and (old state).is_free_as(pair.canary, key.1, pair.workload, trial.plan.old_build)
        and (old state).is_free_as(pair.control, key.1, pair.workload, trial.plan.old_build)
    }
  }

  claim if pairing_rules.has_one_pair_each(old state) { pairing_rules.has_one_pair_each(state) }
  claim if trial.status == :running { pairing_rules.adds_pairs_with_their_trial(old state, state) }

  matches = matching.pair_up(candidates(state, trial), per_hardware, edit rng)
  if matches.is_empty() {
    fail error.conflict("no two free machines are similar", code: "no_pairs")
  }

  state.trials.insert(id, trial)
  save_pairs(edit state, id, matches)
}

fn candidates(state: State, trial: Trial) -> List<Candidate> {
  claim result.all_distinct(it => it.name)
  claim every found in result {
    candidate(state, trial, found.name) == found
      and any group in trial.groups { group.hardware == found.hardware }
  }

  wanted = Set.of(trial.groups.map(group => copy group.hardware))
  var all = List<Candidate>()
  names = state.machines.keys_in(:all)
  for done, name in names {
    invariant every found in all { names[..done].has(found.name) }

    if candidate(state, trial, name) is some(found) and wanted.has(found.hardware) {
      all.push(found)
    }
  }

  all
}

// Adds a pair for each match, and changes no other.
fn save_pairs(edit state: State, id: Str, matches: [Match]) {
  proved require every it in matches { matching.is_fair(it) }
  claim every key: PairKey {
    if key.0 == id and 0 <= key.2 < matches.size and key.1 == matches[key.2].canary.hardware {
      (old state.pairs).row(key) is none
        and state.pairs.row(key) is some(pair)
        and is_new_pair_of(pair, matches[key.2])
    } else {
      state.pairs.row(key) == (old state.pairs).row(key)
    }
  }

  for number, matched in matches {
    invariant every key: PairKey {
      if key.0 == id and 0 <= key.2 < number and key.1 == matches[key.2].canary.hardware {
        (old state.pairs).row(key) is none
          and state.pairs.row(key) is some(pair)
          and is_new_pair_of(pair, matches[key.2])
      } else {
        state.pairs.row(key) == (old state.pairs).row(key)
      }
    }

    Match { canary, control } = matched
    state.pairs.insert((id, canary.hardware, number), Pair {
      canary: canary.name,
      control: control.name,
      workload: canary.workload,
      evidence: Evidence { baseline: matching.shared_baseline(canary, control) },
    })
  }
}

spec fn is_new_pair_of(pair: Pair, matched: Match) -> Bool {
  pair.has_canary(matched.canary.name)
    and pair.has_control(matched.control.name)
    and pair.workload == matched.canary.workload
    and pair.is_open
    and not pair.is_halted
    and pair.outcome is none
    and pair.evidence == Evidence { baseline: pair.evidence.baseline }
    and has_even_baseline(pair)
}

spec fn has_even_baseline(pair: Pair) -> Bool {
  (a, b) = (pair.evidence.baseline.canary.requests, pair.evidence.baseline.control.requests)
  a > 0 and b > 0 and 100 * a <= 125 * b and 100 * b <= 125 * a
}

pub type HardwareList = List<Label> where not it.is_empty(), "can't be empty"

// Returns a group for each hardware that's named, or with no list, for each that runs the old
// build. One that has no pairs is kept, so that it's seen not to have passed.
pub fn groups(state: State, plan: Plan, named: HardwareList?) -> List<Group> {
  hardware = if named is some(list) { Set.of(list) } else { hardware_on(state, plan.old_build) }
  hardware.keys().sorted().map(it => Group { hardware: it })
}

fn hardware_on(state: State, build: Str) -> Set<Label> {
  var hardware = Set<Label>()
  for row in state.machines.all() {
    if row.value().profile is some(profile) and profile.build == build {
      hardware.add(profile.hardware)
    }
  }

  hardware
}

fn candidate(state: State, trial: Trial, name: Str) -> Candidate? {
  claim if result is some(found) {
    found.name == name
      and state.is_free_as(name, found.hardware, found.workload, trial.plan.old_build)
      and state.is_unpaired(name)
      and state.machines.row(name)?.last_seen is some(seen)
      and seen + 2m >= trial.started_at
  }

  machine = try state.machines.get(name)
  profile = try machine.profile
  if profile.build != trial.plan.old_build { return none }
  if state.pair_of(name) is not none or machine.recall is not none { return none }
  if (try machine.last_seen) + max_silence < trial.started_at { return none }

  minutes = baseline_of(state, trial, name)
  requests = minutes.sum(it => it.requests)
  if requests == 0 or not evidence.covers_enough(minutes.size, trial.plan.baseline_minutes) {
    return none
  }

  Candidate {
    name,
    hardware: profile.hardware,
    workload: profile.workload,
    minutes: by_minute(trial, minutes),
    load: 60 * requests / minutes.size,
  }
}

// The machine's baseline minutes that show it as it is now.
fn baseline_of(state: State, trial: Trial, name: Str) -> List<Measurement> {
  machine = state.machines.get(name) else panic("only enrolled machines are candidates")
  window = trial.baseline()
  from = max(window.from, machine.changed_at else window.from)
  var minutes = state.history.between(name, from, window.until)
  minutes.retain(it => it.build == trial.plan.old_build)
  minutes
}

// Puts each measurement in its minute's place in the baseline.
fn by_minute(trial: Trial, measurements: [Measurement]) -> List<Totals?> {
  from = trial.baseline().from
  List.filled_by(trial.plan.baseline_minutes, at => {
    Totals.of(try measurements.first_where(it => it.minute == from + 1m * at))
  })
}
