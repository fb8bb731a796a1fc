// Each machine's counts are written as (errors, requests).
fn ten_minutes(canary: (Size, Size), control: (Size, Size)) -> Comparison {
  Comparison {
    minutes: 10,
    canary: Totals { errors: canary.0, requests: canary.1 },
    control: Totals { errors: control.0, requests: control.1 },
  }
}

fn fully_reported(baseline: Comparison, observed: Comparison) -> Evidence {
  Evidence { baseline, observed, canary_minutes: 10, has_canary_finished: true }
}

fn outcome_of(baseline: Comparison, observed: Comparison) -> Outcome {
  fully_reported(baseline, observed).outcome(10)
}

const calm = ten_minutes((1, 100), (1, 100))

test "a rise in errors only counts if it's more than the partner's" {
  expect outcome_of(calm, ten_minutes((90, 1000), (90, 1000))) == :tied
  expect outcome_of(calm, ten_minutes((91, 1000), (90, 1000))) == :worse
  expect outcome_of(calm, ten_minutes((89, 1000), (90, 1000))) == :better
}

test "a machine that always had more errors isn't blamed for them" {
  expect outcome_of(ten_minutes((20, 100), (10, 100)), ten_minutes((30, 100), (40, 200))) == :tied
}

test "the largest totals are compared exactly" {
  day = 1_440_000_000_000
  before = ten_minutes((0, 60_000_000_000), (0, 59_999_999_999))
  expect outcome_of(before, ten_minutes((day - 1, day), (day - 2, day - 1))) == :worse
}

test "a canary that serves nothing is worse, unless its partner was idle too" {
  expect outcome_of(calm, ten_minutes((0, 0), (50, 100))) == :worse
  expect outcome_of(calm, ten_minutes((0, 0), (0, 0))) == :incomplete
  expect outcome_of(ten_minutes((0, 0), (1, 100)), calm) == :incomplete
  expect outcome_of(ten_minutes((1, 100), (0, 0)), calm) == :incomplete
}

test "kept traffic is compared exactly, even for the largest totals" {
  (hour, day) = (60_000_000_000, 1_440_000_000_000)
  before = ten_minutes((0, hour - 1), (0, hour))
  quarter = 6 * (hour - 1)
  expect outcome_of(before, ten_minutes((0, quarter), (day, day))) == :better
  expect outcome_of(before, ten_minutes((0, quarter - 1), (day, day))) == :worse
}

test "lost traffic only counts in a pair that would be complete" {
  starved = ten_minutes((0, 1), (1, 100))
  expect outcome_of(calm, Comparison { ..starved, minutes: 7 }) == :incomplete
  expect Evidence { ..fully_reported(calm, starved), is_spoiled: true }.outcome(10) == :incomplete
}

test "a canary is silent if it misses three minutes, or the last" {
  whole = fully_reported(calm, calm)
  expect Evidence { ..whole, canary_minutes: 8 }.outcome(10) == :tied
  expect Evidence { ..whole, canary_minutes: 7 }.outcome(10) == :silent
  expect Evidence { ..whole, canary_minutes: 9, has_canary_finished: false }.outcome(10) == :silent
}

test "a canary is silent if its pair is short by no more minutes than it missed" {
  (heard, shared, expected) = each(
    (9, 8, Outcome.tied),
    (9, 7, Outcome.silent),
    (9, 6, Outcome.incomplete),
    (8, 6, Outcome.silent),
    (8, 5, Outcome.incomplete),
  )

  observed = Comparison { ..calm, minutes: shared }
  expect Evidence { ..fully_reported(calm, observed), canary_minutes: heard }.outcome(10)
    == expected
}

test "a pair is incomplete if it's spoiled, or shares under 80% of the minutes" {
  expect outcome_of(calm, Comparison { ..calm, minutes: 8 }) == :tied
  expect outcome_of(calm, Comparison { ..calm, minutes: 7 }) == :incomplete
  expect Evidence { ..fully_reported(calm, calm), is_spoiled: true }.outcome(10) == :incomplete
}

test "only its control's move excuses a canary's, and that doesn't excuse its silence" {
  moved = Evidence { ..fully_reported(calm, calm), has_canary_moved: true }
  expect moved.outcome(10) == :silent
  expect Evidence { ..moved, is_spoiled: true }.outcome(10) == :silent

  both = Evidence { ..moved, has_control_moved: true, is_spoiled: true }
  expect both.outcome(10) == :incomplete
  expect Evidence { ..both, canary_minutes: 7 }.outcome(10) == :silent
}

test "a canary is failing from 50 points above its baseline, if it had requests both times" {
  (hour, day) = (60_000_000_000, 1_440_000_000_000)
  (before, since, expected): ((Size, Size), (Size, Size), Bool) = each(
    ((1, 3), (5, 6), true),
    ((1, hour), (day / 2 + 24, day), true),
    ((1, hour), (day / 2 + 23, day), false),
    ((51, 100), (9, 9), false),
    ((0, 0), (9, 9), false),
    ((0, 9), (0, 0), false),
  )

  seen = Evidence {
    baseline: ten_minutes(before, (0, 0)),
    canary_totals: Totals { errors: since.0, requests: since.1 },
  }

  expect seen.is_canary_failing() == expected
}
