fn at(minute: Int) -> Moment { Moment.epoch() + 1m * minute }

fn measured(minute: Int, errors: PerMinute = 0) -> Measurement {
  Measurement { minute: at(minute), build: "v1", requests: 100, errors }
}

test "a minute is taken from when it ends until it's an hour old" {
  var history = History {}
  expect history.add("a", measured(100), at(101) - 1ms) == :rejected(:not_over_yet)
  expect history.add("a", measured(100), at(101)) == :added
  expect history.add("b", measured(100), at(161) - 1ms) == :added
  expect history.add("c", measured(100), at(161)) == :rejected(:too_old)
}

test "a measurement has to start on the minute" {
  var history = History {}
  late = Measurement { ..measured(0), minute: at(0) + 1s }
  expect history.add("a", late, at(5)) == :rejected(:not_a_whole_minute)
}

test "a minute may be repeated, but not rewritten" {
  var history = History {}
  expect history.add("a", measured(0, errors: 9), at(1)) == :added
  expect history.add("a", measured(0, errors: 9), at(2)) == :repeated
  expect history.add("a", measured(0, errors: 0), at(2)) == :rejected(:differs_from_earlier)
  expect history.get("a", at(0))?.errors == 9
}

test "a machine's old minutes are erased, and no other machine's" {
  var history = History {}
  for other in ["a", "bb"] { _ = history.add(other, measured(0), at(1)) }
  for minute in 0..=100 { _ = history.add("b", measured(minute), at(minute + 1)) }
  expect history.between("b", at(0), at(42)) == [measured(40), measured(41)]

  history.forget("b")
  expect history.rows.all().keys() == [("a", at(0)), ("bb", at(0))]
}

test "minutes that are needed are kept, until they no longer are" {
  var history = History {}
  for minute in 0..=100 {
    _ = history.add("a", measured(minute), at(minute + 1), at(7))
  }

  expect history.between("a", at(0), at(9)) == [measured(7), measured(8)]

  _ = history.add("a", measured(101), at(102))
  expect history.between("a", at(0), at(42)) == [measured(41)]
}

type Step = Int where 0 <= it <= 5

test "however the clock jumps, no minute is added twice" (reports: List<(Step, Step)>) {
  var history = History {}, added = List<Int>()
  for (minute, now) in reports {
    if history.add("a", measured(minute * 30), at(now * 30)) == :added {
      expect not added.has(minute)
      added.push(minute)
    }
  }
}
