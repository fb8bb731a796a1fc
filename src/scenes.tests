// Helpers for the tests that run the real server on a simulated network, disk and clock.
import json { Json }
import server/http
import server/scenarios { Reply, TestClient, as_user, becomes_true, checkpoint, wait }
import ./history { PerMinute, Reading }
import ./machine { Label }
import ./main
import ./plan { Plan }
import ./verdict { Outcome }

const engineer_token = "a-token-for-the-tests-only"

pub fn with_server(scene: fn()) {
  scenarios.run(main.main, settings: ["ENGINEER_TOKENS=eve:{engineer_token}"], scene)
}

// This one turns requests away with 503 if over a dozen come at once.
pub fn with_small_server(scene: fn()) {
  scenarios.run(serve_few, settings: ["ENGINEER_TOKENS=eve:{engineer_token}"], scene)
}

fn serve_few() -> u8 {
  main.serve(http.Config { ..main.http_limits, max_running: 8, max_queued: 4 }) catch _ { return 1 }
  0
}

pub fn now() -> Moment { Moment.from_ms(checkpoint().at) }

pub fn this_minute() -> Moment { now().round_down(1m) }

pub fn bearer(name: Str, token: Str) -> TestClient {
  as_user(name).with_header("authorization", "Bearer {token}")
}

pub fn engineer() -> TestClient { bearer("eve", engineer_token) }

pub fn post_machine(name: Str) -> Reply {
  engineer().post("/machines", json.object().put("name", name).finish())
}

// Enrolls a machine, and returns its agent.
pub fn enroll(name: Str) -> TestClient { bearer(name, post_machine(name).text_at("key")) }

pub data FakeMachine {
  name: Text,
  agent: TestClient,
  hardware: Label,
  workload: Label = "web",
  build: Label = "v1",
}

// Reports the last `minutes` whole minutes, each with these counts.
pub fn FakeMachine.report(
  self,
  minutes: Int,
  errors: PerMinute = 10,
  requests: PerMinute = 1000,
) -> Reply {
  @send(@measure(minutes, errors, requests))
}

pub fn FakeMachine.measure(
  self,
  minutes: Int,
  errors: PerMinute = 10,
  requests: PerMinute = 1000,
) -> List<Reading> {
  until = this_minute()
  List.filled_by(minutes, ago => {
    Reading { minute: until - 1m * (ago + 1), build: @build, requests, errors }
  })
}

pub fn FakeMachine.send(self, measurements: [Reading]) -> Reply {
  reply = @try_to_send(measurements)
  expect reply.status() == 200
  reply
}

pub fn FakeMachine.try_to_send(self, measurements: [Reading]) -> Reply {
  body = json.object().put("hardware", @hardware).put("workload", @workload).put("build", @build)
  @agent.post("/agent/report", body.put("measurements", measurements).finish())
}

// Enrolls machines that are alike, and reports their last `minutes` on v1.
pub fn add_machines(hardware: Label, count: Size, minutes: Int = 5) -> List<FakeMachine> {
  List.filled_by(count, i => {
    name = "{hardware}-{i}"
    fake = FakeMachine { name, agent: enroll(name), hardware }
    _ = fake.report(minutes)
    fake
  })
}

// What an engineer asks for. A none is left out, and any number may be sent. With these defaults, a
// trial that's started just after 09:00 observes 09:02 to 09:07.
pub data Settings is Json {
  old_build: Text = "v1",
  new_build: Text = "v2",
  hardware: List<Text>? = none,
  min_pairs: Int = 5,
  pairs_per_hardware: Int = 6,
  baseline_minutes: Int = 5,
  upgrade_minutes: Int = 1,
  observe_minutes: Int = 5,
  watch: Bool? = none,
  halt_percent: Int? = none,
}

pub fn Settings.of(plan: Plan, pairs_per_hardware: Int) -> Settings {
  Settings {
    old_build: plan.old_build,
    new_build: plan.new_build,
    pairs_per_hardware,
    min_pairs: plan.min_pairs,
    baseline_minutes: plan.baseline_minutes,
    upgrade_minutes: plan.upgrade_minutes,
    observe_minutes: plan.observe_minutes,
    watch: plan.watch,
    halt_percent: plan.halt_percent,
  }
}

pub fn post_trial(settings: Settings = Settings {}) -> Reply { post_trial_as(engineer(), settings) }

pub fn post_trial_as(client: TestClient, settings: Settings = Settings {}) -> Reply {
  client.post("/trials", json.encode(settings))
}

// Returns the machine's instruction in a form such as "upgrade v2", or "none".
pub fn FakeMachine.instruction(self) -> Text {
  reply = @agent.get("/agent/instruction")
  if reply.json_at("instruction") == "null" { return "none" }
  "{reply.text_at("instruction.action")} {reply.text_at("instruction.build")}"
}

// Returns the machines that have this instruction, as they are once they've followed it.
pub fn following(fleet: [FakeMachine], action: Str, build: Label) -> List<FakeMachine> {
  fleet.filter(it => it.instruction() == "{action} {build}").map(it => FakeMachine { ..it, build })
}

pub fn get_trial(id: Str) -> Reply { engineer().get("/trials/{id}") }

// Call this once the observation is over. Returns the judged trial.
pub fn await_verdict(id: Str) -> Reply {
  wait(5m, jumps: 5)
  expect becomes_true(10s, () => get_trial(id).text_at("status") == "judged")
  get_trial(id)
}

// Returns a form such as "5 tied, 5 worse: revert".
pub fn summary(trial: Reply, group: Int = 0) -> Text {
  counts = Outcome.all.filter_map(kind => {
    count = trial.int_at("groups.{group}.tally.{kind}")
    if count > 0 { some("{count} {kind}") } else { none }
  })

  "{counts.join(", ")}: {trial.text_at("groups.{group}.verdict")}"
}
