// Whole unwatched trials of ten pairs, whose agents report each minute just after it ends.
import server/scenarios { Reply, kill, move_clock, start }
import ./history { PerMinute }
import ./scenes {
  FakeMachine, Settings, await_verdict, engineer, enroll, post_trial, summary, with_server,
}

with scenarios

// A machine, and the counts that it reports for a minute.
data Player {
  fake: FakeMachine,
  pair: Int,
  is_canary: Bool = false,
  requests: PerMinute,
  errors: PerMinute,
}

fn Player.serve(edit self, requests: PerMinute, errors: PerMinute) {
  @requests = requests
  @errors = errors
}

// Returns the judged trial. `loads` and `errors` give the baselines of each pair's two machines.
// They report the same for each observed minute, from 1 to 5, except for what `vary` changes.
fn play(
  loads: [PerMinute; 2] = [1000, 1000],
  errors: PerMinute = 10,
  vary: fn(edit Player, Int),
) -> Reply {
  var players = List.filled_by(20, n => {
    // Each pair has a workload of its own, so that it's known who is paired with whom.
    fake = FakeMachine {
      name: "m{n}",
      agent: enroll("m{n}"),
      hardware: "arm",
      workload: "w{n / 2}",
    }

    Player { fake, pair: n / 2, requests: loads[n % 2], errors }
  })

  for it in players { _ = it.fake.report(5, it.errors, it.requests) }
  id = post_trial(Settings { pairs_per_hardware: 10, watch: false }).text_at("id")
  for edit it in players {
    it.is_canary = it.fake.instruction() == "upgrade v2"
    if it.is_canary { it.fake.build = "v2" }
  }

  move_clock(2m)
  for minute in 1..=5 {
    move_clock(1m)
    for player in players {
      var varied = copy player
      vary(edit varied, minute)
      _ = varied.fake.report(1, varied.errors, varied.requests)
    }
  }

  await_verdict(id)
}

fn p_value(trial: Reply) -> F64? { trial.json_at("groups.0.p_value").to_float() }

test "a build is reverted if its canaries almost stop serving" {
  with_server(() => {
    judged = play((it, _) => if it.is_canary { it.serve(1, 0) })
    expect summary(judged) == "10 worse: revert" and p_value(judged) == 1.0 / 1024.0
  })
}

test "a build is reverted if its canaries serve one minute, and then idle" {
  with_server(() => {
    judged = play((it, minute) => if it.is_canary and minute > 1 { it.serve(0, 0) })
    expect summary(judged) == "10 worse: revert" and p_value(judged) == 1.0 / 1024.0
  })
}

test "a canary may fall to a quarter of its own baseline, but not a request lower" {
  (lost, expected) = each((0, "10 tied: continue"), (1, "10 worse: revert"))
  with_server(() => {
    judged = play(loads: [1000, 1200], errors: 0, (it, minute) => {
      if it.is_canary {
        it.requests = it.requests / 4 - (if minute == 3 { lost } else { 0 })
      }
    })

    expect summary(judged) == expected
  })
}

test "traffic that both machines lose, or just the control, counts neither way" {
  do_canaries_fall = each(true, false)
  with_server(() => {
    judged = play((it, _) => if do_canaries_fall or not it.is_canary { it.serve(100, 1) })
    expect summary(judged) == "10 tied: continue"
  })
}

test "idle controls leave too little evidence" {
  with_server(() => {
    judged = play((it, _) => if not it.is_canary { it.serve(0, 0) })
    expect summary(judged) == "10 incomplete: insufficient_evidence"
  })
}

type Draining = for_good | for_a_minute | by_hardware

test "harmed canaries that are drained count against the build" {
  (how, restarts) = (each(Draining.all), each(false, true))
  with_server(() => {
    judged = play((it, minute) => {
      if not it.is_canary or it.pair >= 5 { return }
      if restarts and minute == 4 and it.pair == 0 {
        kill()
        start([])
      }

      it.errors = 500
      if minute < 3 or (how is :for_a_minute and minute > 3) { return }
      if how is :by_hardware { it.fake.hardware = "drained" } else { it.fake.workload = "drained" }
    })

    expect summary(judged) == "5 tied, 5 silent: revert" and p_value(judged) == 1.0 / 32.0
  })
}

test "a pair keeps its outcome if either machine is drained after the observation" {
  are_canaries_drained = each(true, false)
  with_server(() => {
    judged = play((it, minute) => {
      if it.pair >= 5 { return }
      if it.is_canary { it.errors = 500 }
      if minute == 5 and it.is_canary == are_canaries_drained { it.fake.workload = "drained" }
    })

    expect summary(judged) == "5 tied, 5 worse: revert"
    pairs = engineer().get("/trials/{judged.text_at("id")}/pairs")
    for at in 0..10 {
      expect pairs.int_at("pairs.{at}.evidence.observed.minutes") == 5
    }
  })
}

test "a pair whose control moves is incomplete, whether its canary moves before, after or never" {
  (canaries_from, controls_from) = each((2, 3), (3, 2), (6, 3))
  with_server(() => {
    judged = play((it, minute) => {
      from = if it.is_canary { canaries_from } else { controls_from }
      if minute >= from { it.fake.workload = "drained" }
    })

    expect summary(judged) == "10 incomplete: insufficient_evidence"
  })
}
