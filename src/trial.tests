import ./evidence { Comparison }

const plan = Plan {
  old_build: "v1",
  new_build: "v2",
  min_pairs: 5,
  baseline_minutes: 5,
  upgrade_minutes: 2,
  observe_minutes: 5,
}

fn at(minute: Int) -> Moment { Moment.epoch() + 1m * minute }

test "canaries get all of their time to upgrade, and none of it is in the baseline" {
  expect plan.baseline(at(10) + 59s) == Window { from: at(5), until: at(10) }
  expect plan.observation(at(10) + 59s) == Window { from: at(13), until: at(18) }
  expect plan.observation(at(10)) == Window { from: at(12), until: at(17) }
}

test "a control's minute on another build spoils its pair, if it's during the trial" {
  var pair = Pair {
    canary: "a",
    control: "b",
    workload: "web",
    evidence: Evidence { baseline: Comparison {} },
  }

  minute = each(8..20)
  measurement = Measurement { minute: at(minute), build: "v2", requests: 1, errors: 0 }
  pair.add_from_control(plan, at(10), measurement, measurement)
  expect pair.evidence.is_spoiled == (10 <= minute < 17) and pair.evidence.observed.minutes == 0
}
