// Helpers for the tests that run the real server on a simulated network, disk and clock.
import json
import server/scenarios { Reply, TestClient, as_user }
import ./main

const engineer_token = "a-token-for-the-tests-only"

pub fn with_server(scene: fn()) {
  scenarios.run(main.main, settings: ["ENGINEER_TOKENS=eve:{engineer_token}"], scene)
}

pub fn bearer(name: Str, token: Str) -> TestClient {
  as_user(name).with_header("authorization", "Bearer {token}")
}

pub fn engineer() -> TestClient { bearer("eve", engineer_token) }

pub fn post_machine(name: Str) -> Reply {
  engineer().post("/machines", json.object().put("name", name).finish())
}

// Enrolls a machine, and returns its agent.
pub fn enroll(name: Str) -> TestClient { bearer(name, post_machine(name).text_at("key")) }
