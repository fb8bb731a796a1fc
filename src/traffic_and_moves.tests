// How lost traffic, and machines that move, come out in an unwatched trial of ten pairs.
import server/scenarios { Reply, kill, start }
import ./history { PerMinute }
import ./playing { Player, begin }
import ./scenes { Settings, await_verdict, engineer, summary, with_server }

with scenarios

// Returns the judged trial, which observes the minutes from 0 to 4.
fn judged_after(
  usual_requests: [PerMinute; 2] = [1000, 1000],
  usual_errors: [PerMinute; 2] = [10, 10],
  vary: fn(edit Player, Int),
) -> Reply {
  var scene = begin(
    Settings { watch: false },
    x86_pairs: 0,
    usual_requests: usual_requests,
    usual_errors: usual_errors,
  )
  scene.play(5, vary)
  await_verdict(scene.id)
}

fn p_value(trial: Reply) -> F64? { trial.json_at("groups.0.p_value").to_float() }

test "a build is reverted if its canaries almost stop serving" {
  with_server(() => {
    judged = judged_after((it, _) => if it.is_canary { it.serve(1, 0) })
    expect summary(judged) == "10 worse: revert" and p_value(judged) == 1.0 / 1024.0
  })
}

test "a build is reverted if its canaries serve one minute, and then idle" {
  with_server(() => {
    judged = judged_after((it, minute) => if it.is_canary and minute > 0 { it.serve(0, 0) })
    expect summary(judged) == "10 worse: revert" and p_value(judged) == 1.0 / 1024.0
  })
}

test "a canary may fall to a quarter of its own baseline, but not a request lower" {
  (lost, expected) = each((0, "10 tied: continue"), (1, "10 worse: revert"))
  with_server(() => {
    judged = judged_after(usual_requests: [1000, 1200], usual_errors: [0, 0], (it, minute) => {
      if it.is_canary {
        it.requests = it.requests / 4 - (if minute == 2 { lost } else { 0 })
      }
    })

    expect summary(judged) == expected
  })
}

test "traffic that both machines lose, or just the control, counts neither way" {
  do_canaries_fall = each(true, false)
  with_server(() => {
    judged = judged_after((it, _) => if do_canaries_fall or not it.is_canary { it.serve(100, 1) })
    expect summary(judged) == "10 tied: continue"
  })
}

test "idle controls leave too little evidence" {
  with_server(() => {
    judged = judged_after((it, _) => if not it.is_canary { it.serve(0, 0) })
    expect summary(judged) == "10 incomplete: insufficient_evidence"
  })
}

type Draining = for_good | for_a_minute | by_hardware

test "harmed canaries that are drained count against the build" {
  (how, restarts) = (each(Draining.all), each(false, true))
  with_server(() => {
    judged = judged_after((it, minute) => {
      if not it.is_canary or it.pair >= 5 { return }
      if restarts and minute == 3 and it.pair == 0 {
        kill()
        start([])
      }

      it.errors = 500
      if minute < 2 or (how is :for_a_minute and minute > 2) { return }
      if how is :by_hardware { it.fake.hardware = "drained" } else { it.fake.workload = "drained" }
    })

    expect summary(judged) == "5 tied, 5 silent: revert" and p_value(judged) == 1.0 / 32.0
  })
}

test "a pair keeps its outcome if either machine is drained after the observation" {
  are_canaries_drained = each(true, false)
  with_server(() => {
    judged = judged_after((it, minute) => {
      if it.pair >= 5 { return }
      if it.is_canary { it.errors = 500 }
      if minute == 4 and it.is_canary == are_canaries_drained { it.fake.workload = "drained" }
    })

    expect summary(judged) == "5 tied, 5 worse: revert"
    pairs = engineer().get("/trials/{judged.text_at("id")}/pairs")
    for at in 0..10 {
      expect pairs.int_at("pairs.{at}.evidence.observed.minutes") == 5
    }
  })
}

test "a pair whose control moves is incomplete, whether its canary moves before, after or never" {
  (canaries_from, controls_from) = each((1, 2), (2, 1), (5, 2))
  with_server(() => {
    judged = judged_after((it, minute) => {
      from = if it.is_canary { canaries_from } else { controls_from }
      if minute >= from { it.fake.workload = "drained" }
    })

    expect summary(judged) == "10 incomplete: insufficient_evidence"
  })
}
