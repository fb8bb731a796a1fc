import json
import tasks
import server/scenarios { move_clock }
import ./history { PerMinute, Reading }
import ./plan { Plan }
import ./scenes {
  FakeMachine, Settings, add_machines, engineer, enroll, get_trial, post_trial, with_server,
}

with scenarios

test "each hardware gets a group, even if it has no pairs" {
  with_server(() => {
    _ = add_machines("x86", 15) + add_machines("arm", 5) + add_machines("gpu", 1)
    started = post_trial()
    expect started.status() == 201
    shown = engineer().get("/trials/{started.text_at("id")}")
    for at, (hardware, pairs) in [("arm", 2), ("gpu", 0), ("x86", 6)] {
      expect shown.text_at("groups.{at}.hardware") == hardware
      expect shown.int_at("groups.{at}.pairs") == pairs
    }

    expect shown.text_at("baseline.from") == "2027-03-01T08:55:00.000Z"
    expect shown.text_at("observation.until") == "2027-03-01T09:07:00.000Z"
  })
}

fn saved_plan(id: Str) -> Plan { json.decode<Plan>(get_trial(id).json_at("plan")) }

test "a trial has the settings that were asked for" {
  with_server(() => {
    _ = add_machines("arm", 20, minutes: 7)
    plan = Plan {
      old_build: "v1",
      new_build: "v2",
      min_pairs: 6,
      baseline_minutes: 7,
      upgrade_minutes: 3,
      observe_minutes: 8,
      watch: each(false, true),
      halt_percent: each(1, 100),
    }

    started = post_trial(Settings.of(plan, pairs_per_hardware: 9))
    expect saved_plan(started.text_at("id")) == plan
    expect started.json_at("plan.watch") == "{plan.watch}"
    expect started.int_at("groups.0.pairs") == 9
  })
}

test "a setting that's left out has the default in REFERENCE.md" {
  with_server(() => {
    _ = add_machines("arm", 42, minutes: 30)
    started = engineer().post("/trials", `{"old_build":"v1","new_build":"v2"}`)
    expect started.int_at("groups.0.pairs") == 20
    expect saved_plan(started.text_at("id")) == Plan {
      old_build: "v1",
      new_build: "v2",
      min_pairs: 10,
      baseline_minutes: 30,
      upgrade_minutes: 10,
      observe_minutes: 30,
      watch: true,
      halt_percent: 20,
    }

    expect started.int_at("plan.halt_percent") == 20
  })
}

test "a trial can be limited to some hardware" {
  with_server(() => {
    _ = add_machines("x86", 2) + add_machines("arm", 2)
    only_arm = post_trial(Settings { hardware: ["arm", "arm"] })
    expect only_arm.int_at("groups.size") == 1 and only_arm.int_at("groups.0.pairs") == 1
    rest = post_trial()
    expect rest.int_at("groups.0.pairs") == 0 and rest.int_at("groups.1.pairs") == 1
  })
}

test "an empty list of hardware is refused, and leaving the list out means all of it" {
  with_server(() => {
    fleet = add_machines("x86", 2) + add_machines("arm", 2)
    expect post_trial(Settings { hardware: [] }).status() == 400
    expect engineer().get("/trials").int_at("trials.size") == 0
    expect fleet.all(it => it.instruction() == "none")

    started = post_trial()
    expect started.status() == 201 and started.int_at("groups.size") == 2
  })
}

test "whatever `hardware` is sent, a trial reaches just the hardware that it names" {
  kinds = ["arm", "x86", "gpu"].filter(_ => each(false, true))
  sent = if kinds.is_empty() { each("[]", "null", `[""]`, `""`) } else { json.encode(kinds) }
  with_server(() => {
    fleet = add_machines("x86", 2) + add_machines("arm", 2)
    body = json.object().put("old_build", "v1").put("new_build", "v2").put("baseline_minutes", 5)
    _ = engineer().post("/trials", body.put("hardware", json.decode<json.RawJson>(sent)).finish())
    expect fleet.all(it => (it.instruction() != "none") == kinds.has(it.hardware))
  })
}

type Flaw = short_history | other_build | new_workload | gone_quiet | idle

test "machines without a usable baseline aren't paired" {
  with_server(() => {
    flaw = each(Flaw.all)
    for fake in add_machines("arm", 2, minutes: 0) {
      _ = match flaw {
        :short_history => fake.report(3)
        :other_build => FakeMachine { ..fake, build: "v0" }.report(5)
        :new_workload => FakeMachine { ..fake, workload: "db" }.report(5)
        :gone_quiet => fake.report(60)
        :idle => fake.report(5, errors: 0, requests: 0)
      }
    }

    if flaw is :gone_quiet { move_clock(3m) }
    baseline_minutes = if flaw is :gone_quiet { 30 } else { 5 }
    expect post_trial(Settings { baseline_minutes }).text_at("error") == "no_pairs"
  })
}

// Enrolls a machine that had these requests in the last minutes. A none hasn't been sent.
fn add_machine_with(name: Str, requests: [PerMinute?]) {
  fake = FakeMachine { name, agent: enroll(name), hardware: "arm" }
  var sent = List<Reading>()
  for at, measurement in fake.measure(requests.size, errors: 0).reversed() {
    if requests[at] is some(count) { sent.push(Reading { ..measurement, requests: count }) }
  }

  _ = fake.send(sent)
}

// Returns the baseline that two machines are paired with, as "4 minutes: 9 and 10", or the error.
fn pairing_of(a: [PerMinute?], b: [PerMinute?]) -> Text {
  add_machine_with("a", a)
  add_machine_with("b", b)
  started = post_trial(Settings { baseline_minutes: a.size })
  if started.status() == 409 { return started.text_at("error") }

  pairs = engineer().get("/trials/{started.text_at("id")}/pairs")
  baseline = json.decode<Evidence>(pairs.json_at("pairs.0.evidence")).baseline
  (one, other) = (baseline.canary.requests, baseline.control.requests)
  "{baseline.minutes} minutes: {min(one, other)} and {max(one, other)}"
}

test "a busy minute that only one machine has reported doesn't pair unlike machines" {
  with_server(() => {
    expect pairing_of([1000, 1000, 1000, 1000, 8000], [2000, 2000, 2000, 2000, none]) == "no_pairs"
  })
}

test "nor does it part like ones" {
  with_server(() => {
    expect pairing_of([1000, 1000, 1000, 1000, 3000], [1000, 1000, 1000, 1000, none])
      == "4 minutes: 4000 and 4000"
  })
}

test "machines aren't paired if they were idle in the minutes that they share" {
  with_server(() => expect pairing_of([none, 0, 0, 0, 500], [500, 0, 0, 0, none]) == "no_pairs")
}

test "the busier machine may have exactly 25% more requests" {
  (last, expected): (PerMinute, Str) = each((130, "11 minutes: 1104 and 1380"), (131, "no_pairs"))
  quieter: List<PerMinute?> = List.filled_by(11, n => if n < 10 { 100 } else { 104 })
  busier: List<PerMinute?> = List.filled_by(11, n => if n < 10 { 125 } else { last })
  with_server(() => expect pairing_of(quieter, busier) == expected)
}

type Few = Int where 0 <= it <= 4

// A machine's five minutes, of which it may not have sent one.
data Sent { requests: [Few; 5], missing: Few? }

fn Sent.minutes(self) -> List<PerMinute?> {
  List.filled_by(5, n => if @missing == n { none } else { some(PerMinute(@requests[n])) })
}

test "two machines are paired just if the minutes that they share are alike" (a: Sent, b: Sent) {
  shared = [0, 1, 2, 3, 4].filter(n => a.missing != n and b.missing != n)
  totals = [a, b].map(it => shared.sum(n => Int(it.requests[n]))).sorted()
  are_alike = totals[0] > 0 and F64(totals[1]) <= 1.25 * F64(totals[0])
  with_server(() => {
    expect pairing_of(a.minutes(), b.minutes())
      == if are_alike { "{shared.size} minutes: {totals[0]} and {totals[1]}" } else { "no_pairs" }
  })
}

test "a plan that could never pass or never compare is refused" {
  with_server(() => {
    for bad in [
      Settings { new_build: "v1" },
      Settings { min_pairs: 4 },
      Settings { min_pairs: 7 },
    ] {
      expect post_trial(bad).status() == 400
    }
  })
}

test "a halt_percent that's out of range is refused" {
  with_server(() => {
    expect post_trial(Settings { halt_percent: each(0, 101) }).status() == 400
  })
}

test "when two trials start at once, only one gets a machine" {
  with_server(() => {
    _ = add_machines("arm", 3)
    replies = simulate(only: [], () => tasks.map_index(2, _ => post_trial()))
    expect replies.count(it => it.status() == 201) == 1
    expect replies.any(it => it.status() == 409 and it.text_at("error") == "no_pairs")
  })
}

test "minutes on another build aren't a baseline, even in a machine's first report" {
  with_server(() => {
    build = each(Label("v0"), Label("v1"))
    for name in ["a", "b"] {
      fake = FakeMachine { name, agent: enroll(name), hardware: "arm" }
      _ = fake.send(FakeMachine { ..fake, build }.measure(5, errors: 0, requests: 9))
    }

    expect post_trial().status() == if build == "v1" { 201 } else { 409 }
  })
}

// With a fixed seed, the same machine of each pair would be the canary. Luck does that once in
// 2^23.
test "each trial tosses its own coins" {
  with_server(() => {
    told = List.filled_by(24, n => {
      fleet = add_machines("kind-{n}", 2)
      expect post_trial().status() == 201
      fleet[0].instruction()
    })

    expect Set.of(told).keys().sorted() == ["hold v1", "upgrade v2"]
  })
}
