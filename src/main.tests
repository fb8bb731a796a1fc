// Tests of the whole service, under faults and generated requests.
import json
import tasks
import server/access_test { Customer }
import server/request_search
import server/scenarios { anonymous, kill, move_clock, start, wait }
import server/two_worlds
import ./scenes {
  FakeMachine, add_machines, await_verdict, engineer, enroll, following, get_trial, now, post_trial,
  post_trial_as, this_minute, with_server,
}

with scenarios

test "the health check needs no token" {
  with_server(() => expect anonymous().get("/healthz").status() == 200)
}

test "whatever fails, a retry doesn't start a second trial" {
  with_server(() => {
    fleet = add_machines("arm", 2)
    client = engineer().with_header("idempotency-key", "key")
    _ = simulate(() => post_trial_as(client))
    expect post_trial_as(client).status() == 201
    expect engineer().get("/trials").int_at("trials.size") == 1
    expect fleet.map(it => it.instruction()).sorted() == ["hold v1", "upgrade v2"]
  })
}

test "whatever fails as a trial is judged, it gets its verdict and recalls its canary" {
  with_server(() => {
    fleet = add_machines("arm", 2)
    id = post_trial().text_at("id")
    wait(5m, jumps: 1)
    simulate(() => {
      move_clock(7m)
      wait(3s)
    })

    expect await_verdict(id).int_at("groups.0.tally.silent") == 1
    expect fleet.map(it => it.instruction()).sorted() == ["none", "revert v1"]
  })
}

// Starts a trial in which the first check, two minutes from now, will halt arm and not x86.
fn silence_arm_canaries() -> (Text, List<FakeMachine>) {
  (arm, x86) = (add_machines("arm", 10), add_machines("x86", 2))
  id = post_trial().text_at("id")
  wait(5m, jumps: 1)
  for control in following(arm, "hold", "v1") { _ = control.report(3) }
  (id, arm + x86)
}

fn count_told(fleet: [FakeMachine], instruction: Str) -> Int {
  fleet.count(it => it.instruction() == instruction)
}

test "whatever fails as a group is checked, it's halted with all of its canaries" {
  with_server(() => {
    (id, fleet) = silence_arm_canaries()
    simulate(() => {
      move_clock(2m)
      wait(3s)
    })

    // The check may still be being retried, so this reads all of the instructions at one moment.
    expect engineer().get("/machines").body.count(`"revert"`) is 0 | 5

    // A restart puts the check off.
    wait(5m + 10s, jumps: 6)
    expect get_trial(id).json_at("groups.0.is_halted") == "true"
    expect count_told(fleet[..10], "revert v1") == 5
  })
}

test "a check, a cancel and late reports may come at the same time" {
  with_server(() => {
    (id, fleet) = silence_arm_canaries()
    canaries = following(fleet[..10], "upgrade", "v2")
    wait(this_minute() + 2m + each(-20ms, -5ms, 0ms, 20ms) - now())
    _ = simulate(
      only: [],
      () => tasks.all(
        () => engineer().post("/trials/{id}/cancel", ""),
        () => tasks.map(canaries[..2], it => it.report(4)),
      ),
    )

    wait(10s)
    trial = get_trial(id)
    pairs = engineer().get("/trials/{id}/pairs")
    down = [0, 1, 2, 3, 4].count(at => pairs.json_at("pairs.{at}.down") == `"canary"`)
    expect trial.text_at("status") == "canceled"
    expect trial.json_at("groups.0.verdict") == if down == 5 { `"revert"` } else { "null" }
    expect trial.json_at("groups.0.is_suspect") == "{down >= 3}"
    expect count_told(fleet, "revert v1") == 6 and count_told(fleet, "none") == 6
  })
}

test "whatever fails as a canary is retired, it's gone just if its pair says so" {
  with_server(() => {
    fleet = add_machines("arm", 2)
    id = post_trial().text_at("id")
    canary = copy following(fleet, "upgrade", "v2")[0]
    reply = simulate(() => engineer().delete("/machines/{canary.name}"))
    wait(1m)

    is_shown_retired =
      engineer().get("/trials/{id}/pairs").json_at("pairs.0.is_canary_retired") == "true"
    expect is_shown_retired or reply.end is not :status(204)
    expect canary.try_to_send([]).status() == if is_shown_retired { 401 } else { 200 }
    expect engineer().delete("/machines/{canary.name}").status()
      == if is_shown_retired { 404 } else { 204 }
    expect engineer().post("/trials/{id}/cancel", "").status() == 200
  })
}

test "a canary may be replaced as it reports, its group is halted and its trial is canceled" {
  with_server(() => {
    (id, fleet) = silence_arm_canaries()
    canary = copy following(fleet[..10], "upgrade", "v2")[0]
    wait(this_minute() + 2m + each(-5ms, 0ms) - now())
    (spare, _, canceled) = simulate(
      only: [],
      () => tasks.all(
        () => {
          expect engineer().delete("/machines/{canary.name}").status() == 204
          FakeMachine { ..canary, agent: enroll(canary.name) }
        },
        () => canary.try_to_send([]),
        () => engineer().post("/trials/{id}/cancel", ""),
      ),
    )

    wait(10s)
    expect canceled.status() == 200 and canary.try_to_send([]).status() == 401
    expect spare.instruction() == "none"
    expect engineer().get("/machines/{spare.name}").json_at("profile") == "null"
    others = fleet.filter(it => it.name != canary.name)
    expect count_told(others, "revert v1") == 5 and count_told(others, "none") == 6
  })
}

type Step = start_trial | cancel_oldest | pass_time | crash
type Steps = List<Step> where it.size <= 8

fn running_trials() -> List<Text> {
  listed = json.parse(engineer().get("/trials").body)
  running = listed.at("trials").items().filter(it => it.at("status").as_text() == "running")
  running.map(it => copy it.at("id").text())
}

test "as trials overlap, no machine is in two pairs, and every control is held" (steps: Steps) {
  with_server(() => {
    fleet = add_machines("arm", 14)  // One trial takes 12 of them.
    for step in steps {
      match step {
        :start_trial => _ = post_trial()
        :cancel_oldest => if running_trials().last() is some(id) {
          expect engineer().post("/trials/{id}/cancel", "").status() == 200
        }
        :pass_time => {
          wait(7m, jumps: 2)
          for fake in fleet { _ = fake.report(5) }
        }
        :crash => {
          kill()
          start([])
        }
      }

      var (paired, controls) = (List<Text>(), List<Text>())
      for id in running_trials() {
        pairs = json.parse(engineer().get("/trials/{id}/pairs").body)
        for pair in pairs.at("pairs").items() {
          paired.push(pair.at("canary").text())
          controls.push(pair.at("control").text())
        }
      }

      expect Set.of(paired + controls).size == 2 * paired.size
      expect Set.of(following(fleet, "hold", "v1").map(it => copy it.name)) == Set.of(controls)
    }
  })
}

// There's one fleet, so a "customer" here is the agents of one kind of hardware.
fn set_up(name: Str) -> Customer {
  fleet = add_machines(name, 4)
  _ = engineer().post("/trials/{post_trial().text_at("id")}/cancel", "")
  _ = post_trial()
  Customer {
    people: fleet.map(it => copy it.agent),
    staff: [engineer()],
    staff_only: ["/machines/*", "/trials/*"],
  }
}

test "agents can't use engineers' routes, or see each other's data" {
  set_time_limit(5m)
  access_test.run(with_server, set_up)
}

test "no sequence of requests breaks a rule" (seed: request_search.Seed) {
  request_search.run(with_server, seed, set_up)
}

test "an agent can't tell what another machine reported, or that it has a new key" {
  two_worlds.run(with_server, worlds => {
    fleet = add_machines("arm", 3)
    move_clock(1m)
    outsiders = [fleet[0].agent, anonymous()]
    _ = worlds.secretly(owner: engineer(), outsiders, () => fleet[1].report(1, errors: 777))
    _ = worlds.secretly(owner: engineer(), outsiders, () => {
      engineer().post("/machines/{fleet[2].name}/key", "")
    })

    for outsider in outsiders { _ = post_trial_as(outsider) }
  })
}

// Taking a report reads the partner's minutes, so this is where one is likeliest to leak.
test "while a trial runs, an agent can't tell what its partner reported" {
  is_canary_watching = each(true, false)
  two_worlds.run(with_server, worlds => {
    fleet = add_machines("arm", 2)
    expect post_trial().status() == 201
    pair = following(fleet, "upgrade", "v2") + following(fleet, "hold", "v1")
    (watcher, partner) = if is_canary_watching { (pair[0], pair[1]) } else { (pair[1], pair[0]) }
    move_clock(4m)

    outsiders = [watcher.agent]
    _ = worlds.secretly(owner: engineer(), outsiders, () => partner.report(2, errors: 777))
    _ = watcher.report(1)

    // This spoils the pair.
    moved = FakeMachine { ..partner, workload: "db" }
    _ = worlds.secretly(owner: engineer(), outsiders, () => moved.report(0))
    _ = watcher.report(2)
  })
}
