// Checks and halts, in trials of two groups.
import server/scenarios { kill, power_loss, set_disk_fault, start, wait }
import ./history { PerMinute }
import ./playing { Player, Scene, arm, begin, ten_minutes, unwatched, x86 }
import ./scenes { FakeMachine, Settings, engineer, enroll, get_trial, post_trial, with_server }

with scenarios

// Plays a trial to its end, and checks that each check is made, and counts nobody.
fn Scene.play_calmly(edit self, vary: fn(edit Player, Int)) {
  for minute in 4..=15 {
    @play(minute, vary)
    expected = if minute < 5 { "none" } else { "at {min(minute, 12)}: 0 and 0, p 1" }
    expect @last_check(arm) == expected and @last_check(x86) == expected
  }
}

test "canaries that are just short of down are left to the verdict" {
  (errors, halt_percent): (PerMinute, Int?) = each((209, none), (210, 21))
  with_server(() => {
    var scene = begin(Settings { ..ten_minutes, halt_percent })
    scene.play_calmly((it, _) => if it.is_among_first(5) { it.errors = errors })
    expect scene.summary(arm) == "5 tied, 5 worse: revert"
  })
}

test "an unwatched trial gets no checks" {
  with_server(() => {
    var scene = begin(unwatched)
    scene.play(15, (it, _) => if it.is_among_first(5) { it.errors = 210 })
    expect scene.last_check(arm) == "none" and scene.pairs().json_at("pairs.0.down") == "null"
    expect scene.summary(arm) == "5 tied, 5 worse: revert"
  })
}

test "canaries that keep a quarter of their traffic aren't down" {
  with_server(() => {
    var scene = begin()
    scene.play_calmly((it, _) => if it.is_among_first(5) { it.serve(250, 0) })
    expect scene.summary(arm) == "5 better, 5 tied: continue"
  })
}

test "no machine is down on a bad afternoon, or for errors that it always had" {
  is_afternoon = each(true, false)
  with_server(() => {
    var scene = begin(usual_errors: [if is_afternoon { 10 } else { 300 }, 10])
    scene.play_calmly((it, _) => if is_afternoon { it.errors = 500 })
    expect scene.summary(arm) == "10 tied: continue"
  })
}

test "no machine is down while all of its group are late" {
  with_server(() => {
    var scene = begin()
    for minute in 5..=8 {
      scene.play(minute, (it, _) => it.is_reporting = false)
      expect scene.last_check(arm) == "at {minute}: 0 and 0, p 1"
    }

    scene.wait_until(8, 30s)
    for late in scene.players.filter(it => it.fake.hardware == "arm") { _ = late.fake.report(8) }
    for minute in 9..=15 {
      scene.play_on(minute)
      expect scene.last_check(arm) == "at {min(minute, 12)}: 0 and 0, p 1"
    }

    expect scene.summary(arm) == "10 tied: continue"
  })
}

test "a check covers the minutes that ended two, three and four minutes before it" {
  first = each(0, 3, 7)
  with_server(() => {
    var scene = begin()
    for minute in 5..=12 {
      scene.play(minute, (it, at) => {
        if it.is_among_first(1) and first <= at < first + 3 { it.errors = 1000 }
      })

      if minute == first + 5 {
        expect scene.last_check(arm) == "at {minute}: 1 and 0, p 0.5"
        expect scene.pairs_down("canary") == ["arm w0"]
      } else {
        expect scene.last_check(arm) == "at {minute}: 0 and 0, p 1"
        expect scene.pairs_down("canary") == []
      }
    }
  })
}

test "controls that are down count against the canaries that are" {
  (controls, p, alarm, summary) = each(
    (2, 29.0 / 128.0, "calm", "3 tied, 5 silent, 2 incomplete: revert"),
    (1, 7.0 / 64.0, "suspect", "4 tied, 5 silent, 1 incomplete: revert"),
  )

  with_server(() => {
    var scene = begin()
    for minute in [5, 15] {
      scene.play(minute, (it, _) => {
        it.is_reporting =
          not (it.is_among_first(5) or (not it.is_canary and it.pair >= 10 - controls))
      })

      expect scene.last_check(arm) == "at {min(minute, 12)}: 5 and {controls}, p {p}"
      expect scene.alarm(arm) == alarm and scene.alarm(x86) == "calm"
      expect scene.pairs_down("canary").size == 5
      expect scene.pairs_down("control")
        == List.filled_by(controls, n => "arm w{10 - controls + n}")
    }

    expect scene.summary(arm) == summary
  })
}

// Some canaries fail at first. The rest have fewer errors than before.
fn stumble(
  edit player: Player,
  minute: Int,
  canaries: Int,
  minutes: Int,
  errors: PerMinute = 1000,
) {
  if player.is_among_first(canaries) {
    if minute < minutes { player.errors = errors }
  } else if player.is_canary {
    player.errors = 9
  }
}

test "a group stays suspect once its canaries recover, and doesn't pass" {
  with_server(() => {
    var scene = begin()
    for (minute, expected) in [(5, "at 5: 3 and 0, p 0.125"), (6, "at 6: 0 and 0, p 1")] {
      scene.play(minute, (it, at) => stumble(edit it, at, 3, 3))
      expect scene.last_check(arm) == expected and scene.alarm(arm) == "suspect"
      expect scene.canaries_told("arm") == ["upgrade v2"]
    }

    scene.play(15, (it, at) => stumble(edit it, at, 3, 3))
    expect scene.summary(arm) == "7 better, 3 worse: insufficient_evidence"
    expect scene.canaries_told("arm") == ["revert v1"]
    expect scene.summary(x86) == "10 tied: continue"
  })
}

test "a group passes if too few canaries fail, or too briefly" {
  (canaries, minutes) = each((3, 2), (2, 3))
  with_server(() => {
    var scene = begin()
    scene.play(15, (it, at) => stumble(edit it, at, canaries, minutes))
    expect scene.alarm(arm) == "calm"
    expect scene.summary(arm) == "{10 - canaries} better, {canaries} worse: continue"
  })
}

test "it takes a twentieth of a group's canaries to make it suspect" {
  (pairs, alarm): (Size, Str) = each((60, "suspect"), (61, "calm"))
  with_server(() => {
    var scene = begin(arm_pairs: pairs)
    scene.play(5, (it, _) => it.is_reporting = not it.is_among_first(3))
    expect scene.last_check(arm) == "at 5: 3 and 0, p 0.125" and scene.alarm(arm) == alarm
  })
}

type Harm = errors | silence | old_build | idling | shedding | draining | drawing_traffic

// Harms the first five pairs.
fn harm(edit player: Player, how: Harm = :errors) {
  if player.pair >= 5 { return }
  if not player.is_canary {
    if how is :drawing_traffic { player.serve(0, 0) }
    return
  }

  match how {
    :errors => player.errors = 210
    :silence => player.is_reporting = false
    :old_build => player.fake.build = "v1"
    :idling => player.serve(0, 0)
    :shedding => player.serve(249, 0)
    :draining => player.fake.workload = "drained"
    :drawing_traffic => player.serve(5000, 5000)
  }
}

test "a group is halted at the first check if five of its canaries are down" {
  how = each(Harm.all)
  with_server(() => {
    var scene = begin()
    scene.play(4, (it, _) => harm(edit it, how))
    scene.wait_until(5, -1s)
    expect scene.last_check(arm) == "none" and scene.last_check(x86) == "none"

    scene.play(5, (it, _) => harm(edit it, how))
    expect scene.last_check(arm) == "at 5: 5 and 0, p 0.03125" and scene.alarm(arm) == "halted"
    expect scene.pairs_down("canary") == List.filled_by(5, n => "arm w{n}")
    expect scene.canaries_told("arm") == ["revert v1"] and scene.controls_told("arm") == ["hold v1"]
    expect scene.last_check(x86) == "at 5: 0 and 0, p 1" and scene.alarm(x86) == "calm"
    expect scene.canaries_told("x86") == ["upgrade v2"] and scene.status() == "running"
  })
}

fn halt_arm() -> Scene {
  var scene = begin()
  scene.play(5, (it, _) => harm(edit it))
  expect scene.alarm(arm) == "halted"
  scene
}

// All that engineers can see of arm and its pairs.
fn Scene.arm_as_shown(self) -> List<Text> {
  pairs = @pairs()
  List.filled_by(10, at => pairs.json_at("pairs.{at}")) + [get_trial(@id).json_at("groups.{arm}")]
}

test "a halted group never changes, while the others carry on" {
  with_server(() => {
    var scene = halt_arm()
    at_halt = scene.arm_as_shown()

    // These would move and spoil the pairs of any other group. One canary ignores its order.
    scene.play(14, (it, _) => {
      it.fake.workload = "db"
      if not it.is_canary or it.pair == 9 { it.fake.build = "v2" }
    })

    expect scene.controls_told("arm") == ["hold v1"]
    expect scene.canaries_told("arm") == ["none", "revert v1"]

    scene.play(15, (it, _) => it.is_reporting = false)
    expect scene.status() == "judged" and scene.summary(x86) == "10 tied: continue"
    expect scene.arm_as_shown() == at_halt and scene.pairs().json_at("pairs.0.outcome") == "null"
    expect scene.controls_told("arm") == ["none"]
    expect scene.canaries_told("arm") == ["none", "revert v1"]
  })
}

test "a halted canary's order ends by the time of the halt, and its trial still keeps it" {
  with_server(() => {
    var scene = halt_arm()
    canary = copy scene.players.filter(it => it.is_canary)[0].fake
    scene.wait_until(5, 59s)
    expect canary.build == "v1" and canary.report(0).text_at("instruction.action") == "revert"
    scene.play_on(6)
    expect canary.instruction() == "none"

    // By now it has a whole baseline on the old build, and so has a spare machine like it.
    scene.play_on(12)
    _ = FakeMachine { ..canary, name: "spare", agent: enroll("spare") }.report(5)
    expect post_trial().text_at("error") == "no_pairs"
    expect engineer().delete("/machines/{canary.name}").status() == 204

    expect scene.cancel().status() == 200
    expect post_trial().int_at("groups.0.pairs") == 6
  })
}

test "canceling leaves a halted group its verdict, and doesn't recall its canaries again" {
  with_server(() => {
    var scene = halt_arm()
    scene.play(8, (it, minute) => it.is_reporting = minute == 6 or not it.is_canary)
    expect scene.canaries_told("arm") == ["none"]

    expect scene.cancel().json_at("groups.{x86}.verdict") == "null" and scene.alarm(arm) == "halted"
    expect scene.canaries_told("x86") == ["revert v1"] and scene.canaries_told("arm") == ["none"]
    expect scene.controls_told("x86") == ["none"] and scene.controls_told("arm") == ["none"]

    scene.play_on(15)
    expect scene.status() == "canceled" and scene.last_check(x86) == "at 8: 0 and 0, p 1"
  })
}

test "a trial ends once all of its groups with pairs are halted" {
  with_server(() => {
    var scene = begin(Settings { ..ten_minutes, hardware: ["arm", "mips", "x86"] })
    scene.varied.push("x86")
    scene.play(5, (it, _) => harm(edit it))
    expect scene.status() == "judged" and scene.cancel().status() == 409
    expect List.filled_by(3, group => scene.alarm(group)) == ["halted", "calm", "halted"]
    expect get_trial(scene.id).text_at("groups.1.verdict") == "insufficient_evidence"
    expect scene.last_check(1) == "none" and scene.pairs().json_at("pairs.0.outcome") == "null"
    for hardware in ["arm", "x86"] {
      expect scene.canaries_told(hardware) == ["revert v1"]
      expect scene.controls_told(hardware) == ["none"]
    }
  })
}

test "when a later halt ends the trial, the first group's canaries aren't recalled again" {
  with_server(() => {
    var scene = halt_arm()
    scene.varied = ["x86"]
    scene.play(9, (it, _) => harm(edit it))
    expect scene.status() == "running"

    scene.play(10, (it, _) => harm(edit it))
    expect scene.status() == "judged" and scene.last_check(x86) == "at 10: 5 and 0, p 0.03125"
    expect scene.last_check(arm) == "at 5: 5 and 0, p 0.03125"
    expect scene.canaries_told("x86") == ["revert v1"] and scene.canaries_told("arm") == ["none"]
  })
}

test "after a restart, checks wait five minutes, and then begin with the first" {
  with_server(() => {
    var scene = begin()
    scene.play(4, (it, _) => harm(edit it))
    scene.wait_until(4, 30s)
    kill()
    start([])
    scene.play(9, (it, _) => harm(edit it))
    scene.wait_until(9, 29s)
    expect scene.last_check(arm) == "none" and scene.last_check(x86) == "none"

    scene.wait_until(9, 40s)
    expect scene.last_check(arm) == "at 5: 5 and 0, p 0.03125" and scene.alarm(arm) == "halted"
    expect scene.last_check(x86) == "at 9: 0 and 0, p 1"
    at_halt = scene.arm_as_shown()
    power_loss()
    start([])
    expect scene.arm_as_shown() == at_halt
    expect scene.canaries_told("arm") == ["revert v1"] and scene.controls_told("arm") == ["hold v1"]
  })
}

test "a restart doesn't hide harm that's over by the time that checks resume" {
  (canaries, check, alarm) =
    each((6, "at 5: 6 and 0, p 0.015625", "halted"), (3, "at 10: 0 and 0, p 1", "suspect"))

  with_server(() => {
    var scene = begin()
    scene.play(4, (it, at) => stumble(edit it, at, canaries, 6, errors: 300))
    kill()
    start([])
    scene.play(8, (it, at) => stumble(edit it, at, canaries, 6, errors: 300))
    scene.wait_until(9, 0s)
    expect scene.last_check(arm) == "none"

    scene.play(10, (it, at) => stumble(edit it, at, canaries, 6, errors: 300))
    expect scene.last_check(arm) == check and scene.alarm(arm) == alarm

    scene.play(15, (it, at) => stumble(edit it, at, canaries, 6, errors: 300))
    expect alarm == "halted" or scene.summary(arm) == "7 better, 3 worse: insufficient_evidence"
    expect scene.summary(x86) == "10 tied: continue"
  })
}

test "checks also wait five minutes from the moment that a report can't be saved" {
  past = each(15s, 35s, 55s)
  with_server(() => {
    var scene = begin()
    scene.play(4, (it, _) => harm(edit it))
    scene.wait_until(4, past)
    set_disk_fault(:full)
    expect scene.players[0].fake.try_to_send([]).status() == 507
    set_disk_fault(:ok)

    scene.play(9, (it, _) => harm(edit it))
    scene.wait_until(9, past - 1s)
    expect scene.last_check(arm) == "none"
    scene.wait_until(9, past + 3s)
    expect scene.last_check(arm) == "at 5: 5 and 0, p 0.03125"
  })
}

test "a check that was put off is made before the verdicts, until its first minute is an hour old" {
  (back_at, check) = each(
    (12, "at 7: 5 and 0, p 0.03125"),
    (57, "at 7: 5 and 0, p 0.03125"),
    (58, "at 12: 0 and 0, p 1"),
  )

  with_server(() => {
    var scene = begin()
    scene.play(5, (it, minute) => if minute >= 2 { harm(edit it) })
    kill()
    scene.wait_until(back_at, 30s)
    start([])

    // The agents send what they still can, and then go on reporting.
    for it in scene.players { _ = it.fake.report(back_at - 5) }
    scene.play_on(back_at + 5)
    scene.wait_until(back_at + 5, 40s)
    expect scene.status() == "judged" and scene.last_check(arm) == check
    expect scene.last_check(x86) == "at 12: 0 and 0, p 1"
  })
}

// Stops the service once the last observed minute is reported, and starts it again two hours later.
// The agents that are picked then send their last hour. Returns once the verdicts are given.
fn Scene.sleep_through_the_end(self, is_back: fn(Player) -> Bool) {
  kill()
  wait(2h)
  start([])
  for it in @players.filter(is_back) { _ = it.fake.report(60) }
  wait(5m + 10s)
  expect @status() == "judged"
}

test "however late it is, the last check comes before the verdicts, and sees its minutes" {
  with_server(() => {
    var scene = begin()
    scene.play(10, (it, minute) => if minute >= 7 { harm(edit it) })
    scene.sleep_through_the_end(_ => true)
    expect scene.last_check(arm) == "at 12: 5 and 0, p 0.03125" and scene.alarm(arm) == "halted"
    expect scene.summary(x86) == "10 tied: continue"
  })
}

test "machines don't look down to a late check for being the first ones back" {
  are_canaries_first = each(true, false)
  with_server(() => {
    var scene = begin()
    scene.play_on(10)
    scene.sleep_through_the_end(it => it.is_canary == are_canaries_first)
    expect scene.last_check(arm) == "at 12: 0 and 0, p 1"
    expect scene.summary(arm) == "10 tied: continue"
  })
}
