import server/scenarios { power_loss, start }
import ./scenes { add_machines, post_trial, with_server }

with scenarios

test "one machine of a pair is told to upgrade, its partner to hold, and the rest nothing" {
  with_server(() => {
    fleet = add_machines("arm", 3)
    expect fleet.all(it => it.instruction() == "none")
    _ = post_trial()
    told = fleet.map(it => it.instruction())
    expect told.sorted() == ["hold v1", "none", "upgrade v2"]

    power_loss()
    start([])
    expect fleet.map(it => it.instruction()) == told
  })
}

test "a report's reply has the current instruction, even if its idempotency key is reused" {
  with_server(() => {
    var fake = copy add_machines("arm", 2)[0]
    fake.agent = fake.agent.with_header("idempotency-key", "same")
    expect fake.report(0).json_at("instruction") == "null"
    id = post_trial().text_at("id")
    expect fake.report(0).text_at("instruction.trial") == id
  })
}
