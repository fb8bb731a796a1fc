import tasks
import server/scenarios { anonymous, count_writes_containing, kill, start, wait }
import ./playing { arm, begin }
import ./scenes { add_machines, bearer, engineer, enroll, post_machine, post_trial, with_server }

with scenarios

test "a machine survives a crash, and its name can't be used again" {
  with_server(() => {
    expect post_machine("web-1").status() == 201
    kill()
    start([])
    expect post_machine("web-1").text_at("error") == "name_taken"
  })
}

test "a machine's key is never saved" {
  with_server(() => {
    key = post_machine("web-1").text_at("key")
    expect count_writes_containing("web-1") > 0 and count_writes_containing(key) == 0
  })
}

test "a name has to fit in a path" {
  with_server(() => {
    for name in ["", "a/b", "a b", "..", "é", "x".repeat(254)] {
      expect post_machine(name).status() == 400
    }
  })
}

test "a stranger can't enroll a machine" {
  with_server(() => {
    for stranger in [anonymous(), bearer("mallory", "a-token-that-nobody-issued")] {
      expect stranger.post("/machines", `{"name":"web-1"}`).status() == 401
    }
  })
}

const profile = `{"hardware":"arm","workload":"web","build":"v1"}`

test "machines are listed in pages, by name" {
  with_server(() => {
    for name in ["c", "a", "b"] { _ = enroll(name) }
    first = engineer().get("/machines?limit=2")
    expect first.text_at("machines.0.name") == "a" and first.int_at("machines.size") == 2
    second = engineer().get("/machines?limit=2&from={first.text_at("next")}")
    expect second.text_at("machines.0.name") == "c" and second.json_at("next") == "null"
  })
}

test "a new key takes the place of the old one" {
  with_server(() => {
    agent = enroll("web-1")
    key = engineer().post("/machines/web-1/key", "").text_at("key")
    expect agent.post("/agent/report", profile).status() == 401
    expect bearer("web-1", key).post("/agent/report", profile).status() == 200
    expect engineer().post("/machines/web-2/key", "").status() == 404
  })
}

test "a canary whose key is replaced carries on in its pair" {
  with_server(() => {
    var scene = begin(x86_pairs: 0)
    scene.play_on(3)
    at = scene.players.find_where(it => it.is_among_first(1)) else panic("a pair has a canary")
    edit canary = scene.players[at].fake
    key = engineer().post("/machines/{canary.name}/key", "").text_at("key")
    expect canary.try_to_send([]).status() == 401
    canary.agent = bearer(canary.name, key)
    expect canary.instruction() == "upgrade v2"

    scene.play_on(15)
    pairs = scene.pairs()
    for pair in 0..10 {
      expect pairs.json_at("pairs.{pair}.is_canary_retired") == "false"
      expect pairs.int_at("pairs.{pair}.evidence.observed.minutes") == 10
    }

    expect scene.summary(arm) == "10 tied: continue"
  })
}

test "a retired machine's key doesn't work, even if its name is used again" {
  with_server(() => {
    agent = enroll("web-1")
    expect engineer().delete("/machines/web-1").status() == 204
    expect engineer().delete("/machines/web-1").status() == 404
    _ = enroll("web-1")
    expect agent.post("/agent/report", profile).status() == 401
  })
}

test "a report that's under way when its key is replaced saves nothing" {
  with_server(() => {
    // `check_caller` refuses the quicker one. The library turns the slower one away before that.
    (sending_time, status) = each((500ms, 401), (10s, 503))
    agent = enroll("web-1").with_slow_body(sending_time)
    (late, _) = tasks.all(
      () => agent.post("/agent/report", profile),
      () => {
        wait(200ms)
        engineer().post("/machines/web-1/key", "")
      },
    )

    expect late.status() == status
    expect engineer().get("/machines/web-1").json_at("profile") == "null"
  })
}

test "a report that's under way when its machine is replaced isn't taken as the replacement's" {
  with_server(() => {
    agent = add_machines("arm", 2)[0].agent.with_slow_body(500ms)
    expect post_trial().status() == 201
    (late, _) = tasks.all(
      () => agent.post("/agent/report", profile),
      () => {
        wait(200ms)
        expect engineer().delete("/machines/arm-0").status() == 204
        enroll("arm-0")
      },
    )

    expect late.status() == 401
    expect engineer().get("/machines/arm-0").json_at("profile") == "null"
  })
}

test "a machine doesn't inherit the baseline of a retired one with its name" {
  with_server(() => {
    for fake in add_machines("arm", 2) { _ = engineer().delete("/machines/{fake.name}") }
    _ = add_machines("arm", 2, minutes: 0)
    expect post_trial().text_at("error") == "no_pairs"
  })
}
