import ./totals { Comparison }

fn at(minute: Int) -> Moment { Moment.epoch() + 1m * minute }

// It observes the minutes from 12 to 16.
const running = Trial {
  plan: Plan {
    old_build: "v1",
    new_build: "v2",
    min_pairs: 5,
    baseline_minutes: 5,
    upgrade_minutes: 2,
    observe_minutes: 5,
  },
  started_by: "eve",
  started_at: at(10),
  groups: [],
}

const new_pair = Pair {
  canary: "a",
  control: "b",
  workload: "web",
  evidence: Evidence { baseline: Comparison {} },
}

test "a control's minute on another build spoils its pair, if it's during the trial" {
  var pair = copy new_pair
  minute = each(8..20)
  measurement = Measurement { minute: at(minute), build: "v2", requests: 1, errors: 0 }
  var history = History()
  expect history.add("a", measurement, at(20)) is :added

  // It's back on the old build by the time that it reports.
  profile = Profile { hardware: "arm", workload: "web", build: "v1" }
  pair.note_changes(:control, running, "arm", profile, [measurement], at(20))
  pair.add_minute(:control, running, history, measurement)
  expect pair.evidence.is_spoiled == (10 <= minute < 17) and pair.evidence.observed.minutes == 0
}

// Both machines have the minutes from 8 to 19, and swap builds for minute 14.
fn history_with(errors: history.PerMinute) -> History {
  var history = History()
  for minute in 8..20 {
    for name in ["a", "b"] {
      build: Label = if (name == "a") != (minute == 14) { "v2" } else { "v1" }
      measurement = Measurement { minute: at(minute), build, requests: 100 + minute, errors }
      expect history.add(name, measurement, at(20)) is :added
    }
  }

  history
}

test "a pair keeps a retired machine's observed minutes, and takes none from its name afterward" {
  (name, minute) = (each("a", "b"), each(8..20))
  var pair = copy new_pair
  pair.retire(name, running, history_with(errors: 1))

  Minute { canary, control } = pair.measured(running.plan, history_with(errors: 2), at(minute))
  (retired, partner) = if name == "a" { (canary, control) } else { (control, canary) }
  kept = Totals { requests: 100 + minute, errors: 1 }
  expect retired == if 12 <= minute < 17 and minute != 14 { some(kept) } else { none }
  expect partner == if minute != 14 { some(Totals { ..kept, errors: 2 }) } else { none }
}
