// Retiring machines from a trial of two groups.
import json
import server/scenarios { kill, start }
import ./scenes { FakeMachine, engineer, get_trial, with_server }
import ./two_groups { Player, Scene, arm, begin, x86 }

with scenarios

// Retires the machines of arm that are picked, which then stop reporting. Returns them.
fn Scene.retire(edit self, is_picked: fn(Player) -> Bool) -> List<FakeMachine> {
  picked = @players.filter(it => it.fake.hardware == "arm" and is_picked(it))
  for it in picked {
    expect engineer().delete("/machines/{it.fake.name}").status() == 204
  }

  @players.retain(player => picked.all(it => it.fake.name != player.fake.name))
  picked.map(it => copy it.fake)
}

// Returns the machines that the pairs show as retired, in a form such as "arm w0 control".
fn Scene.shown_retired(self) -> List<Text> {
  var shown = List<Text>()
  pairs = json.parse(@pairs().body)
  for pair in pairs.at("pairs").items() {
    for role in ["canary", "control"] {
      if pair.at("is_{role}_retired").bool() {
        shown.push("{pair.at("hardware").text()} {pair.at("workload").text()} {role}")
      }
    }
  }

  shown.sorted()
}

fn Scene.play_on(edit self, last: Int) {
  @play(last, (_, _) => {})
}

// Returns the trial half a minute after its second minute, and the control that's just been
// retired.
fn retire_a_control() -> (Scene, FakeMachine) {
  var scene = begin()
  scene.play_on(2)
  scene.wait_until(2, 30s)
  before = get_trial(scene.id).body
  control = copy scene.retire(it => it.pair == 0 and not it.is_canary)[0]
  expect get_trial(scene.id).body == before and scene.status() == "running"
  (scene, control)
}

fn expect_gone(fake: FakeMachine) {
  expect fake.try_to_send([]).status() == 401
  expect fake.agent.get("/agent/instruction").status() == 401
  expect engineer().get("/machines/{fake.name}").status() == 404
  expect engineer().delete("/machines/{fake.name}").status() == 404
  expect engineer().get("/machines").int_at("machines.size") == 39
}

test "a retired control is gone at once and for good, and its trial carries on" {
  with_server(() => {
    var (scene, control) = retire_a_control()
    expect_gone(control)
    expect scene.shown_retired() == ["arm w0 control"]
    expect scene.canaries_told("arm") == ["upgrade v2"]
      and scene.controls_told("arm") == ["hold v1"]

    scene.play_on(4)
    kill()
    start([])
    expect_gone(control)
    expect scene.shown_retired() == ["arm w0 control"]

    scene.play_on(15)
    expect scene.summary(arm) == "9 tied, 1 incomplete: continue"
    expect scene.summary(x86) == "10 tied: continue"
    expect scene.shown_retired() == ["arm w0 control"]
  })
}

test "canceling sends back a canary whose control was retired" {
  with_server(() => {
    var (scene, _) = retire_a_control()
    scene.play_on(4)
    expect scene.cancel().status() == 200
    for hardware in ["arm", "x86"] {
      expect scene.canaries_told(hardware) == ["revert v1"]
      expect scene.controls_told(hardware) == ["none"]
    }

    expect scene.shown_retired() == ["arm w0 control"]
  })
}

test "a halted group's machines can be retired, and it keeps its verdict and its check" {
  with_server(() => {
    var scene = begin()
    scene.play(8, (it, _) => if it.is_among_first(5) and it.fake.build == "v2" { it.errors = 210 })
    expect scene.alarm(arm) == "halted" and scene.last_check(arm) == "at 5: 5 and 0, p 0.03125"
    (trial, pairs) = (get_trial(scene.id).body, scene.pairs().body)

    _ = scene.retire(it => it.pair == 0)
    expect scene.shown_retired() == ["arm w0 canary", "arm w0 control"]
    expect scene.pairs().body.replace(`_retired":true`, `_retired":false`) == pairs
    expect get_trial(scene.id).body == trial and scene.controls_told("arm") == ["hold v1"]

    scene.play_on(15)
    expect scene.summary(x86) == "10 tied: continue"
    expect scene.alarm(arm) == "halted" and scene.last_check(arm) == "at 5: 5 and 0, p 0.03125"
  })
}

test "retiring a machine after its trial leaves its pair as it was" {
  with_server(() => {
    var scene = begin()
    scene.play_on(15)
    expect scene.status() == "judged"
    before = scene.pairs().body
    expect scene.retire(it => it.pair == if it.is_canary { 0 } else { 1 }).size == 2
    expect scene.pairs().body == before and scene.shown_retired() == []
  })
}

test "a retired canary is silent, and its control holds until the trial ends" {
  (canaries, expected) =
    each((1, "9 tied, 1 silent: continue"), (3, "7 tied, 3 silent: insufficient_evidence"))
  with_server(() => {
    var scene = begin()
    scene.play_on(2)
    _ = scene.retire(it => it.is_among_first(canaries))
    scene.play_on(14)
    expect scene.controls_told("arm") == ["hold v1"]
    scene.play_on(15)
    expect scene.summary(arm) == expected and scene.controls_told("arm") == ["none"]
  })
}
