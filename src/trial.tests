fn at(minute: Int) -> Moment { Moment.epoch() + 1m * minute }

fn trial_from(started_at: Moment) -> Trial {
  plan = Plan {
    old_build: "v1",
    new_build: "v2",
    min_pairs: 5,
    baseline_minutes: 5,
    upgrade_minutes: 2,
    observe_minutes: 5,
  }

  Trial { plan, started_by: "eve", started_at, groups: [] }
}

test "canaries get all of their time to upgrade, and none of it is in the baseline" {
  expect trial_from(at(10) + 59s).baseline() == Window { from: at(5), until: at(10) }
  expect trial_from(at(10) + 59s).observation() == Window { from: at(13), until: at(18) }
  expect trial_from(at(10)).observation() == Window { from: at(12), until: at(17) }
}
