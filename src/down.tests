const usual = Totals { requests: 1000, errors: 10 }
const steady = Evidence { baseline: Comparison { minutes: 1, canary: usual, control: usual } }

fn served(requests: Size, errors: Size) -> Totals { Totals { requests, errors } }

// Says who is down if the canary has the first counts. Checks that swapping them swaps that.
fn who_is_down(
  first: Totals?,
  second: Totals?,
  percent: Int = 20,
  before: Totals = usual,
) -> Role? {
  baseline = Comparison { minutes: 1, canary: before, control: usual }
  down = down_in(Minute { canary: first, control: second }, baseline, percent)
  swapped = down_in(
    Minute { canary: second, control: first },
    Comparison { minutes: 1, canary: usual, control: before },
    percent,
  )

  expect (down == :canary) == (swapped == :control) and (down == :control) == (swapped == :canary)
  down
}

test "a machine with no measurement is down, unless its partner has none either" {
  expect who_is_down(none, each(usual, served(0, 0), served(9, 9))) == :canary
  expect who_is_down(none, none) is none
}

test "a machine is down once its error rate has risen by halt_percent more than its partner's" {
  expect who_is_down(served(1000, 210), usual) == :canary
  expect who_is_down(served(1000, 209), usual) is none
  expect who_is_down(served(1000, 210), usual, percent: 21) is none
  expect who_is_down(served(1000, 699), served(1000, 500)) is none
  expect who_is_down(served(1000, 1000), usual, percent: 100, before: served(1000, 0)) == :canary
  expect who_is_down(served(1000, 300), usual, before: served(1000, 300)) is none
}

test "a machine is down if it keeps under a quarter as much of its traffic as its partner" {
  expect who_is_down(served(each(0, 249), 0), usual) == :canary
  expect who_is_down(served(250, 0), usual) is none
  expect who_is_down(served(299, 0), usual, before: served(1200, 0)) == :canary
  expect who_is_down(served(0, 0), served(0, 0)) is none
}

test "errors come before traffic, and an idle minute's rise is 0" {
  expect who_is_down(served(5000, 5000), served(0, 0)) == :canary
  expect who_is_down(served(1000, 209), served(0, 0)) == :control
  expect who_is_down(served(0, 0), served(1000, 209), before: served(1000, 500)) == :canary
}

test "the largest counts are compared exactly" {
  (hour, billion) = (60_000_000_000, 1_000_000_000)
  (minute, partner) = (served(billion, billion / 5), served(20, 0))  // a fall of one point
  expect who_is_down(minute, partner, percent: 21, before: served(hour, 0)) == :canary
  expect who_is_down(minute, partner, percent: 21, before: served(hour, 1)) is none
}

const calm_minute = Minute { canary: usual, control: usual }
const no_canary = Minute { canary: none, control: usual }
const no_control = Minute { canary: usual, control: none }

test "a check counts a machine that's down in all three minutes, for whatever reasons" {
  failing = Minute { canary: served(9, 9), control: usual }
  var minutes = [no_canary, failing, Minute { canary: served(0, 0), control: usual }]
  expect steady.counted(minutes, 20) == :canary
  expect steady.counted([no_control; 3], 20) == :control

  minutes[each(0..3)] = each(calm_minute, no_control)
  expect steady.counted(minutes, 20) is none
}

test "a pair that can't be compared only counts for a machine that moved alone" {
  var evidence = steady
  match each(0..3) {
    0 => evidence.is_spoiled = true
    1 => evidence.baseline.canary = served(0, 0)
    else => evidence.baseline.control = served(0, 0)
  }

  minutes = [each(calm_minute, no_canary, no_control); 3]
  expect evidence.counted(minutes, 20) is none
  expect Evidence { ..evidence, has_canary_moved: true }.counted(minutes, 20) == :canary

  evidence.has_control_moved = true
  expect evidence.counted(minutes, 20) == :control
  expect Evidence { ..evidence, has_canary_moved: true }.counted(minutes, 20) is none
}
