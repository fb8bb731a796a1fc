import json { Json }
import random
import tasks
import server/scenarios { Reply, move_clock }
import ./evidence { Evidence }
import ./history { PerMinute }
import ./scenes {
  FakeMachine, add_machines, engineer, following, post_trial, this_minute, with_server,
}
import ./totals { Comparison, Totals }

with scenarios

data OnePair { trial: Text, canary: FakeMachine, control: FakeMachine }

fn start_one_pair() -> OnePair {
  fleet = add_machines("arm", 2)
  trial = post_trial().text_at("id")
  OnePair {
    trial,
    canary: following(fleet, "upgrade", "v2")[0],
    control: following(fleet, "hold", "v1")[0],
  }
}

fn OnePair.evidence(self) -> Evidence {
  json.decode<Evidence>(engineer().get("/trials/{@trial}/pairs").json_at("pairs.0.evidence"))
}

fn comparison(minutes: Size, canary_errors: Size, control_errors: Size) -> Comparison {
  Comparison {
    minutes,
    canary: Totals { requests: 1000 * minutes, errors: canary_errors },
    control: Totals { requests: 1000 * minutes, errors: control_errors },
  }
}

test "a baseline has only the minutes that both machines reported" {
  with_server(() => {
    fleet = add_machines("arm", 2, minutes: 4)
    _ = fleet[0].report(30)
    pairs = engineer().get("/trials/{post_trial().text_at("id")}/pairs")
    expect json.decode<Evidence>(pairs.json_at("pairs.0.evidence")).baseline
      == comparison(4, 40, 40)
  })
}

test "only the observed minutes that both machines reported are compared" {
  with_server(() => {
    pair = start_one_pair()
    move_clock(5m)
    _ = pair.canary.report(5, errors: 30)
    _ = pair.control.report(2)
    expect pair.evidence().observed == comparison(2, 60, 20)
    expect pair.evidence().canary_minutes == 3 and not pair.evidence().has_canary_finished

    move_clock(4m)
    _ = pair.control.report(9)
    _ = pair.canary.report(9, errors: 30)
    expect pair.evidence().observed == comparison(5, 150, 50)
    expect pair.evidence().canary_minutes == 5 and pair.evidence().has_canary_finished
  })
}

test "reports that overlap and repeat count each minute once" {
  with_server(() => {
    pair = start_one_pair()
    move_clock(7m)
    senders = [pair.canary, pair.control, pair.canary, pair.control]
    _ = simulate(only: [], () => tasks.map_index(4, i => senders[i].report(5)))
    expect pair.evidence().observed == comparison(5, 50, 50) and pair.evidence().canary_minutes == 5
  })
}

test "a canary's minutes on the old build don't count" {
  with_server(() => {
    pair = start_one_pair()
    move_clock(7m)
    _ = FakeMachine { ..pair.canary, build: "v1" }.report(5)
    _ = pair.control.report(5)
    expect pair.evidence() == Evidence { baseline: comparison(5, 50, 50) }
  })
}

test "a pair is spoiled for good once its machines stop being comparable" {
  with_server(() => {
    pair = start_one_pair()
    changed = each(
      FakeMachine { ..pair.control, build: "v2" },
      FakeMachine { ..pair.control, hardware: "x86" },
      FakeMachine { ..pair.control, workload: "db" },
    )

    _ = changed.report(0)
    expect pair.control.instruction() == "hold v1"
    _ = (pair.canary.report(0), pair.control.report(0))
    expect pair.evidence().is_spoiled
  })
}

test "a canary's move counts from the trial's start to the end of the observation" {
  (delay, is_move) = each((0s, true), (6m + 55s, true), (7m, false))
  with_server(() => {
    pair = start_one_pair()
    move_clock(delay)
    _ = FakeMachine { ..pair.canary, workload: "db" }.report(0)
    _ = pair.canary.report(0)
    expect pair.evidence()
      == Evidence { baseline: comparison(5, 50, 50), has_canary_moved: is_move }
  })
}

test "after the observation, a control only spoils its pair by its build" {
  with_server(() => {
    pair = start_one_pair()
    move_clock(11m)
    changed = FakeMachine { ..pair.control, hardware: "x86", workload: "db" }
    _ = changed.report(0)
    expect pair.evidence() == Evidence { baseline: comparison(5, 50, 50) }
    _ = FakeMachine { ..changed, build: "v2" }.report(0)
    expect pair.evidence() == Evidence { baseline: comparison(5, 50, 50), is_spoiled: true }
  })
}

data ShownRejection is Json { minute: Moment, reason: Text }

fn rejections(reply: Reply) -> List<ShownRejection> {
  json.decode<List<ShownRejection>>(reply.json_at("rejected"))
}

test "an impossible measurement is rejected alone, and can be corrected" {
  with_server(() => {
    pair = start_one_pair()
    move_clock(5m)
    _ = pair.control.report(3)
    corrected = [3, 2, 1].map(ago => {
      Reading { minute: this_minute() - 1m * ago, build: "v2", requests: 1000, errors: 10 }
    })

    var flawed = copy corrected
    flawed[1].errors = 1001
    first = pair.canary.send(flawed)
    expect first.text_at("instruction.action") == "upgrade"
    expect rejections(first)
      == [ShownRejection { minute: flawed[1].minute, reason: "more_errors_than_requests" }]
    expect pair.evidence().observed == comparison(2, 20, 20) and pair.evidence().canary_minutes == 2

    expect rejections(pair.canary.send(corrected)).is_empty()
    whole = pair.evidence()
    expect whole.observed == comparison(3, 30, 30) and whole.canary_minutes == 3

    expect pair.canary.send(flawed).body == first.body
    expect pair.evidence() == whole
  })
}

// Between them, these meet every other reason for a rejection.
const ages: [Duration; 6] = [0m, 1m, 90s, 2m, 3m, 61m]
const counts: [PerMinute; 4] = [0, 1, 999_999_999, 1_000_000_000]

// Both machines of a pair send drawn reports. Returns what was rejected of each, the action that it
// was told and the evidence after it. With `leaves_out`, the agents keep their impossible
// measurements to themselves, and list those as rejected.
fn send_drawn_reports(seed: Int, leaves_out: Bool) -> List<(List<Text>, Text, Evidence)> {
  var rng = random.new(seed), seen = List<(List<Text>, Text, Evidence)>()
  with_server(() => {
    pair = start_one_pair()
    move_clock(7m)
    for turn in 0..6 {
      sender = if turn % 2 == 0 { pair.canary } else { pair.control }
      var readings = List.filled_by(rng.below(6), _ => Reading {
        minute: this_minute() - ages[rng.below(6)],
        build: if rng.chance(0.9) { sender.build } else { "v3" },
        requests: counts[rng.below(4)],
        errors: counts[rng.below(4)],
      })

      var rejected = List<Text>()
      if leaves_out {
        impossible = readings.filter(it => it.errors > it.requests)
        rejected = impossible.map(it => "{it.minute} more_errors_than_requests")
        readings.retain(it => not impossible.has(it))
      }

      reply = sender.send(readings)
      rejected += rejections(reply).map(it => "{it.minute} {it.reason}")
      seen.push((rejected.sorted(), reply.text_at("instruction.action"), pair.evidence()))
    }
  })

  seen
}

test "a report is treated as if it lacked its impossible measurements" (seed: Int) {
  expect send_drawn_reports(seed, leaves_out: false) == send_drawn_reports(seed, leaves_out: true)
}
