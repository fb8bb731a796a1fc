fn stays_recalled(build: Label, now: Moment) -> Bool {
  recall = Recall { trial: "t", old_build: "v1", new_build: "v2", settles_at: Moment.epoch() }
  var machine = Machine { key_hash: "", recall }
  machine.check_in(Profile { hardware: "arm", workload: "web", build }, now)
  machine.recall is not none
}

test "a recall outlasts an upgrade that's under way, but doesn't undo a hotfix" {
  (early, settled) = (Moment.epoch() - 1s, Moment.epoch())
  expect stays_recalled("v1", early) and not stays_recalled("v1", settled)
  expect stays_recalled("v2", early) and stays_recalled("v2", settled)
  expect not stays_recalled("v3", early)
}
