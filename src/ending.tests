import server/scenarios { Reply, move_clock, wait }
import ./scenes {
  FakeMachine, Settings, add_machines, await_verdict, engineer, following, get_trial, post_trial,
  with_server,
}

with scenarios

fn verdicts(trial: Reply) -> List<Text> {
  List.filled_by(trial.int_at("groups.size"), at => {
    "{trial.text_at("groups.{at}.hardware")} {trial.text_at("groups.{at}.verdict")}"
  })
}

test "on a busy afternoon, only the hardware that the build harms is reverted" {
  with_server(() => {
    fleet = add_machines("arm", 10) + add_machines("gpu", 8) + add_machines("x86", 10)
    id = post_trial().text_at("id")
    move_clock(7m)
    for control in following(fleet, "hold", "v1") { _ = control.report(5, 300, requests: 3000) }
    canaries = following(fleet, "upgrade", "v2")
    for canary in canaries {
      _ = canary.report(5, if canary.hardware == "arm" { 330 } else { 300 }, requests: 3000)
    }

    expect get_trial(id).json_at("groups.0.verdict") == "null"
    judged = await_verdict(id)
    expect verdicts(judged) == ["arm revert", "gpu insufficient_evidence", "x86 continue"]
    expect judged.json_at("groups.0.p_value") == "0.03125"
    expect engineer().get("/trials/{id}/pairs").text_at("pairs.0.outcome") == "worse"

    // The canaries of the groups that didn't pass go back, and nobody else is told anything.
    reverted = following(fleet, "revert", "v1")
    expect reverted.map(it => copy it.name)
      == canaries.filter(it => it.hardware != "x86").map(it => copy it.name)
    expect fleet.count(it => it.instruction() == "none") == fleet.size - 9
  })
}

test "a group needs as many complete pairs as the engineer asked for" {
  with_server(() => {
    fleet = add_machines("arm", 10) + add_machines("x86", 12)
    id = post_trial(Settings { min_pairs: 6 }).text_at("id")
    move_clock(7m)
    for fake in following(fleet, "upgrade", "v2") + following(fleet, "hold", "v1") {
      _ = fake.report(5)
    }

    expect verdicts(await_verdict(id)) == ["arm insufficient_evidence", "x86 continue"]
  })
}

test "canaries that go silent are held against the build, and silent controls aren't" {
  with_server(() => {
    (arm, x86) = (add_machines("arm", 10), add_machines("x86", 10))
    id = post_trial().text_at("id")
    move_clock(6m)
    for canary in following(arm, "upgrade", "v2") { _ = canary.report(4, errors: 0) }
    move_clock(1m)
    for alive in following(arm, "hold", "v1") + following(x86, "upgrade", "v2") {
      _ = alive.report(5)
    }

    judged = await_verdict(id)
    expect verdicts(judged) == ["arm revert", "x86 insufficient_evidence"]
    expect judged.int_at("groups.0.tally.silent") == 5
    expect judged.int_at("groups.1.tally.incomplete") == 5
  })
}

test "a harmful build doesn't pass because its canaries also miss two minutes of five" {
  with_server(() => {
    fleet = add_machines("arm", 20)
    id = post_trial(Settings { pairs_per_hardware: 10, watch: false }).text_at("id")
    move_clock(7m)
    for control in following(fleet, "hold", "v1") { _ = control.report(5) }
    for at, canary in following(fleet, "upgrade", "v2") {
      _ = if at < 5 { canary.report(5) } else { canary.report(3, errors: 500) }
    }

    judged = await_verdict(id)
    expect verdicts(judged) == ["arm revert"]
    expect judged.int_at("groups.0.tally.silent") == 5
  })
}

test "controls are held until the verdict, which late reports can't change" {
  with_server(() => {
    fleet = add_machines("arm", 10)
    id = post_trial().text_at("id")
    (canaries, controls) = (following(fleet, "upgrade", "v2"), following(fleet, "hold", "v1"))
    wait(11m + 50s, jumps: 12)
    expect controls.all(it => it.instruction() == "hold v1")

    judged = await_verdict(id)
    expect controls.all(it => it.instruction() == "none")
    for late in canaries + controls { _ = late.report(15) }
    expect get_trial(id).body == judged.body and verdicts(judged) == ["arm revert"]
  })
}

test "a silent canary is told to revert whenever it comes back, until it has" {
  with_server(() => {
    fleet = add_machines("arm", 2)
    id = post_trial().text_at("id")
    canary = copy following(fleet, "upgrade", "v2")[0]
    move_clock(7m)
    _ = await_verdict(id)

    move_clock(24h * 30)
    expect canary.report(0).text_at("instruction.action") == "revert"
    expect engineer().get("/machines/{canary.name}").text_at("instruction.build") == "v1"
    expect FakeMachine { ..canary, build: "v1" }.report(0).json_at("instruction") == "null"
  })
}

fn post_cancel(id: Str) -> Reply { engineer().post("/trials/{id}/cancel", "") }

test "a canceled trial recalls its canaries, and is never judged" {
  with_server(() => {
    fleet = add_machines("arm", 2)
    id = post_trial().text_at("id")
    for _ in 0..2 { expect post_cancel(id).text_at("status") == "canceled" }
    expect fleet.map(it => it.instruction()).sorted() == ["none", "revert v1"]

    // The canary may be in the middle of its upgrade, so it can't be paired again yet.
    expect post_trial().text_at("error") == "no_pairs"

    wait(15m, jumps: 15)
    expect get_trial(id).json_at("groups.0.verdict") == "null"
    for fake in fleet { _ = fake.report(5) }
    next_id = post_trial().text_at("id")
    listed = engineer().get("/trials")
    expect [listed.text_at("trials.0.id"), listed.text_at("trials.1.id")] == [next_id, id]
  })
}

test "a judged trial can't be canceled, and nor can one that doesn't exist" {
  with_server(() => {
    _ = add_machines("arm", 2)
    id = post_trial().text_at("id")
    move_clock(7m)
    _ = await_verdict(id)
    expect post_cancel(id).text_at("error") == "already_judged"
    expect post_cancel("nothing").status() == 404
  })
}
