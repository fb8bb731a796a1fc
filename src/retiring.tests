// Retiring machines from a trial of two groups.
import server/scenarios { kill, power_loss, start }
import ./machine
import ./playing { Scene, arm, begin, unwatched, x86 }
import ./scenes { FakeMachine, engineer, enroll, get_trial, post_trial, with_server }

with scenarios

// Returns the pairs that show their canary as retired, and then those that show their control so.
fn Scene.shown_retired(self) -> (List<Text>, List<Text>) {
  (@pairs_where(it => it.is_canary_retired), @pairs_where(it => it.is_control_retired))
}

// Returns the trial half a minute after its second minute, and the control that's just been
// retired.
fn retire_a_control() -> (Scene, FakeMachine) {
  var scene = begin()
  scene.play_on(2)
  scene.wait_until(2, 30s)
  before = get_trial(scene.id).body
  control = copy scene.retire(it => it.pair == 0 and not it.is_canary)[0]
  expect get_trial(scene.id).body == before and scene.status() == "running"
  (scene, control)
}

fn expect_gone(fake: FakeMachine) {
  expect fake.try_to_send([]).status() == 401
  expect fake.agent.get("/agent/instruction").status() == 401
  expect engineer().get("/machines/{fake.name}").status() == 404
  expect engineer().delete("/machines/{fake.name}").status() == 404
  expect engineer().get("/machines").int_at("machines.size") == 39
}

test "a retired control is gone at once and for good, and its trial carries on" {
  with_server(() => {
    var (scene, control) = retire_a_control()
    expect_gone(control)
    expect scene.shown_retired() == ([], ["arm w0"])
    expect scene.canaries_told("arm") == ["upgrade v2"]
      and scene.controls_told("arm") == ["hold v1"]

    scene.play_on(4)
    kill()
    start([])
    expect_gone(control)
    expect scene.shown_retired() == ([], ["arm w0"])

    scene.play_on(15)
    expect scene.summary(arm) == "9 tied, 1 incomplete: continue"
    expect scene.summary(x86) == "10 tied: continue"
    expect scene.shown_retired() == ([], ["arm w0"])
  })
}

test "canceling sends back a canary whose control was retired" {
  with_server(() => {
    var (scene, _) = retire_a_control()
    scene.play_on(4)
    expect scene.cancel().status() == 200
    for hardware in ["arm", "x86"] {
      expect scene.canaries_told(hardware) == ["revert v1"]
      expect scene.controls_told(hardware) == ["none"]
    }

    expect scene.shown_retired() == ([], ["arm w0"])
  })
}

test "a halted group's machines can be retired, and it keeps its verdict and its check" {
  with_server(() => {
    var scene = begin()
    scene.play(8, (it, _) => if it.is_among_first(5) and it.fake.build == "v2" { it.errors = 210 })
    expect scene.alarm(arm) == "halted" and scene.last_check(arm) == "at 5: 5 and 0, p 0.03125"
    (trial, pairs) = (get_trial(scene.id).body, scene.pairs().body)

    _ = scene.retire(it => it.pair == 0)
    expect scene.shown_retired() == (["arm w0"], ["arm w0"])
    expect scene.pairs().body.replace(`_retired":true`, `_retired":false`) == pairs
    expect get_trial(scene.id).body == trial and scene.controls_told("arm") == ["hold v1"]

    scene.play_on(15)
    expect scene.summary(x86) == "10 tied: continue"
    expect scene.alarm(arm) == "halted" and scene.last_check(arm) == "at 5: 5 and 0, p 0.03125"
  })
}

test "retiring a machine after its trial leaves its pair as it was" {
  with_server(() => {
    var scene = begin()
    scene.play_on(15)
    expect scene.status() == "judged"
    before = scene.pairs().body
    expect scene.retire(it => it.pair == if it.is_canary { 0 } else { 1 }).size == 2
    expect scene.pairs().body == before and scene.shown_retired() == ([], [])
  })
}

test "a retired canary is silent, and its control holds until the trial ends" {
  (canaries, expected) =
    each((1, "9 tied, 1 silent: continue"), (3, "7 tied, 3 silent: insufficient_evidence"))
  with_server(() => {
    var scene = begin()
    scene.play_on(2)
    _ = scene.retire(it => it.is_among_first(canaries))
    scene.play_on(14)
    expect scene.controls_told("arm") == ["hold v1"]
    scene.play_on(15)
    expect scene.summary(arm) == expected and scene.controls_told("arm") == ["none"]
  })
}

// ## What a machine reported before it was retired

test "a retired machine is only down once a check covers no minute that it reported" {
  (are_canaries, counts, alarm) =
    each((true, "5 and 0, p 0.03125", "halted"), (false, "0 and 5, p 1", "calm"))
  with_server(() => {
    var scene = begin()
    scene.play_on(4)
    _ = scene.retire(it => it.pair < 5 and it.is_canary == are_canaries)
    for minute in 5..=8 {
      scene.play_on(minute)
      expect scene.last_check(arm) == "at {minute}: 0 and 0, p 1"
    }

    scene.play_on(9)
    expect scene.last_check(arm) == "at 9: {counts}" and scene.alarm(arm) == alarm
  })
}

test "retiring harmed canaries or their controls doesn't hide the harm from a check" {
  (canaries, controls) = each((true, false), (false, true), (true, true))
  with_server(() => {
    var scene = begin()
    scene.play(4, (it, _) => if it.is_among_first(5) { it.errors = 210 })
    _ = scene.retire(it => it.pair < 5 and if it.is_canary { canaries } else { controls })
    scene.play_on(5)
    expect scene.last_check(arm) == "at 5: 5 and 0, p 0.03125" and scene.alarm(arm) == "halted"
    expect scene.canaries_told("arm") == ["revert v1"]
  })
}

test "a harmless build passes if its machines are retired once they've been observed" {
  (are_canaries, restarts) = (each(true, false), each(false, true))
  with_server(() => {
    var scene = begin()
    scene.play_on(10)
    expect scene.retire(it => it.is_canary == are_canaries).size == 10
    if restarts {
      power_loss()
      start([])
    }

    scene.play_on(16)
    expect scene.last_check(arm) == "at 12: 0 and 0, p 1"
    expect scene.summary(arm) == "10 tied: continue"
  })
}

test "a retired machine's minutes are compared with those that its partner sends late" {
  are_canaries_retired = each(true, false)
  with_server(() => {
    var scene = begin(unwatched)
    scene.play(10, (it, _) => {
      it.is_reporting = it.is_canary == are_canaries_retired
      it.errors = if it.is_canary { 500 } else { 10 }
    })

    _ = scene.retire(it => it.is_canary == are_canaries_retired)
    power_loss()
    start([])
    for late in scene.players.filter(it => it.fake.hardware == "arm") {
      _ = late.fake.report(10, errors: if late.is_canary { 500 } else { 10 })
    }

    scene.play_on(16)
    expect scene.summary(arm) == "10 worse: revert"
    expect scene.pairs().int_at("pairs.0.evidence.observed.minutes") == 10
  })
}

// ## A machine that takes a retired one's name

fn FakeMachine.replace(self) -> FakeMachine { FakeMachine { ..self, agent: enroll(@name) } }

test "a replacement has no part in the pair, whatever it reports" {
  (is_canary, build) = (each(true, false), each(machine.Label("v1"), machine.Label("v2")))
  with_server(() => {
    var scene = begin()
    scene.play_on(2)
    retired = copy scene.retire(it => it.pair == 0 and it.is_canary == is_canary)[0]
    spare = FakeMachine { ..retired.replace(), build, workload: "db" }
    expect retired.try_to_send([]).status() == 401

    for minute in 2..=10 {
      scene.play_on(minute + 1)
      before = scene.pairs().body
      reply = spare.report(5, errors: 1000)
      expect reply.json_at("instruction") == "null" and reply.int_at("rejected.size") == 0
      expect scene.pairs().body == before
    }

    scene.play_on(15)
    outcome = if is_canary { "silent" } else { "incomplete" }
    expect scene.summary(arm) == "9 tied, 1 {outcome}: continue"
    expect scene.pairs_down(if is_canary { "canary" } else { "control" }) == ["arm w0"]
  })
}

type Ending = by_cancel | by_halt | by_verdict

test "a canary's replacement isn't sent back" {
  ending = each(Ending.all)
  with_server(() => {
    var scene = begin()
    scene.play_on(1)
    spare = scene.retire(it => it.is_among_first(1))[0].replace()
    _ = spare.report(0)
    match ending {
      :by_cancel => expect scene.cancel().status() == 200
      :by_halt => scene.play(6, (it, _) => if it.is_canary { it.errors = 1000 })
      :by_verdict => scene.play(15, (it, _) => if it.is_canary { it.errors = 11 })
    }

    expect scene.canaries_told("arm") == ["revert v1"] and spare.instruction() == "none"
  })
}

test "replacements can join a second trial, which the first one leaves alone" {
  with_server(() => {
    var scene = begin()
    scene.play_on(1)
    spares = scene.retire(it => it.pair == 0).map(it => FakeMachine { ..it.replace(), build: "v1" })
    for spare in spares { _ = spare.report(5) }
    second = post_trial().text_at("id")
    told = spares.map(it => it.instruction())
    expect told.sorted() == ["hold v1", "upgrade v2"]

    before = scene.pairs().body
    expect engineer().delete("/machines/{spares[0].name}").status() == 204
    expect scene.pairs().body == before
    expect engineer().get("/trials/{second}/pairs").body.count(`_retired":true`) == 1

    expect scene.cancel().status() == 200 and spares[1].instruction() == told[1]
    expect engineer().post("/trials/{second}/cancel", "").status() == 200
    expect spares[1].instruction() == if told[1] == "hold v1" { "none" } else { "revert v1" }
  })
}
