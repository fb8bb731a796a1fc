// Sends one pair's measurements late, twice and in any order, with no server. Its outcome has to be
// that of a plain model that sees all of them at once.
import random
import server/saved_state
import ./history { Measurement, Reading }
import ./machine { Machine, Profile }
import ./plan { Plan }
import ./reporting
import ./starting
import ./state { State }
import ./trial { Trial }
import ./verdict { Outcome }
import ./watching

const ten_minutes = Plan {
  old_build: "v1",
  new_build: "v2",
  min_pairs: 5,
  baseline_minutes: 5,
  upgrade_minutes: 1,
  observe_minutes: 10,
}

// The trial starts at minute 0, so it observes the minutes from 1 to 10.
fn at(minute: Int) -> Moment { Moment.epoch() + 1m * minute }

data Sent { machine: Text, measurement: Measurement }

fn send(edit state: State, sent: Sent, now: Moment) {
  profile = Profile { hardware: "arm", workload: "web", build: "v1" }
  Measurement { minute, build, requests, errors } = sent.measurement
  reading = Reading { minute, build, requests, errors }
  expect reporting.record(edit state, sent.machine, profile, [reading], now).is_empty()
}

fn draw(edit rng: random.Rng, machine: Str, minute: Int, build: machine.Label) -> Sent {
  measurement = Measurement {
    minute: at(minute),
    build,
    requests: 9 + rng.below(2),
    errors: rng.below(2),
  }

  Sent { machine, measurement }
}

fn model(all: [Sent], canary: Str, control: Str) -> Outcome {
  heard = minutes_of(all, canary, "v2", 1, 10)
  if heard.size < 8 or not heard.has(10) { return :silent }

  observed = heard.intersection(minutes_of(all, control, "v1", 1, 10))
  if observed.size < 8 {
    return if 8 - observed.size <= 10 - heard.size { :silent } else { :incomplete }
  }

  baseline =
    minutes_of(all, canary, "v1", -5, -1).intersection(minutes_of(all, control, "v1", -5, -1))
  excess = rate(all, canary, observed)
    - rate(all, canary, baseline)
    - (rate(all, control, observed) - rate(all, control, baseline))

  // The counts are small, so a real difference is over 1 in 100^4.
  if excess.abs() < 1e-12 { :tied } else if excess > 0.0 { :worse } else { :better }
}

fn Sent.minute(self) -> Int { @measurement.minute.seconds() / 60 }

fn minutes_of(all: [Sent], machine: Str, build: Str, first: Int, last: Int) -> Set<Int> {
  own = all.filter(it => it.machine == machine and it.measurement.build == build)
  Set.of(own.map(it => it.minute()).filter(minute => first <= minute <= last))
}

fn rate(all: [Sent], machine: Str, minutes: Set<Int>) -> F64 {
  own = all.filter(it => it.machine == machine and minutes.has(it.minute()))
  F64(own.sum(it => it.measurement.errors)) / F64(own.sum(it => it.measurement.requests))
}

// Runs a trial of one pair, and returns its outcome once that's been checked against the model.
fn checked_outcome(seed: Int) -> Outcome {
  var rng = random.new(seed), state = State {}, before = List<Sent>(), during = List<Sent>()
  for name in ["a", "b"] {
    state.machines.insert(name, Machine { key_hash: name })
    lost = -rng.below(10)
    for minute in -7..0 {
      if minute != lost { before.push(draw(edit rng, name, minute, "v1")) }
    }
  }

  for sent in before { send(edit state, sent, at(0)) }
  trial = Trial {
    plan: ten_minutes,
    started_by: "eve",
    started_at: at(0),
    groups: starting.groups(state, ten_minutes, none),
  }

  starting.start(edit state, "t", trial, 5, edit rng)
  pair = copy state.pairs.all().values()[0]

  for minute in 0..13 {
    build: machine.Label = if rng.chance(0.05) { "v1" } else { "v2" }
    if rng.chance(0.9) { during.push(draw(edit rng, pair.canary, minute, build)) }
    if rng.chance(0.9) { during.push(draw(edit rng, pair.control, minute, "v1")) }
  }

  var arrivals = during + rng.sample(during, 5)
  rng.shuffle(edit arrivals)
  for sent in arrivals { send(edit state, sent, at(14)) }

  var tx = saved_state.fake_tx("", trial.verdict_due())
  watching.check_or_judge(edit state, edit tx, "t")
  expected = model(before + during, pair.canary, pair.control)
  expect state.pairs.all().values()[0].outcome == expected
  expected
}

test "a pair's outcome agrees with a plain model, for every kind of outcome" {
  expect Set.of(List.filled_by(1000, checked_outcome)) == Set.of(Outcome.all)
}
