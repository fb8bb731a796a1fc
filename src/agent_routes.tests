import json
import server/scenarios { anonymous }
import ./scenes { engineer, enroll, with_server }

with scenarios

const profile = `{"hardware":"arm","workload":"web","build":"v1"}`

test "an agent's report describes its own machine, and no other" {
  with_server(() => {
    agent = enroll("web-1")
    _ = enroll("web-2")
    expect agent.post("/agent/report", profile).status() == 200
    expect engineer().get("/machines/web-1").json_at("profile") == profile
    expect engineer().get("/machines/web-2").json_at("profile") == "null"
  })
}

test "agents and engineers can't use each other's routes" {
  with_server(() => {
    agent = enroll("eve")
    expect agent.post("/machines", `{"name":"web-2"}`).status() == 403
    expect agent.get("/machines/eve").status() == 403
    expect engineer().post("/agent/report", profile).status() == 403
    expect anonymous().post("/agent/report", profile).status() == 401
  })
}

fn report_of(measurements: Str) -> Text {
  `{"hardware":"arm","workload":"web","build":"v1","measurements":[` + measurements + `]}`
}

// A scene starts just after 09:00.
test "a report's reply lists the measurements that weren't taken" {
  with_server(() => {
    ended = `{"minute":"2027-03-01T08:59:00Z","build":"v1","requests":10,"errors":1}`
    unfinished = ended.replace("08:59", "09:00")
    reply = enroll("web-1").post("/agent/report", report_of("{unfinished},{ended},{ended}"))
    expect reply.json_at("rejected")
      == `[{"minute":"2027-03-01T09:00:00.000Z","reason":"not_over_yet"}]`
  })
}

test "a count below 0 or over a billion is refused" {
  with_server(() => {
    agent = enroll("web-1")
    for (requests, errors) in [
      (-1, -1),
      (-1, 0),
      (1000, -1),
      (1_000_000_001, 0),
      (1, 1_000_000_001),
    ] {
      measurement = json.object()
        .put("minute", "2027-03-01T08:59:00Z")
        .put("build", "v1")
        .put("requests", requests)
        .put("errors", errors)
        .finish()
      expect agent.post("/agent/report", report_of(measurement)).status() == 400
    }
  })
}

fn profile_on(hardware: Str) -> Text {
  json.object().put("hardware", hardware).put("workload", "web").put("build", "v1").finish()
}

test "a label has at most 200 bytes, and isn't blank" {
  with_server(() => {
    (agent, longest) = (enroll("web-1"), "é".repeat(100))
    expect agent.post("/agent/report", profile_on(longest)).status() == 200
    expect agent.post("/agent/report", profile_on("{longest}x")).status() == 400
    expect agent.post("/agent/report", profile_on(" ")).status() == 400
  })
}

test "a report of over 64 KiB is refused, and changes nothing" {
  with_server(() => {
    agent = enroll("web-1")
    expect agent.post("/agent/report", profile).status() == 200

    expect agent.post("/agent/report", profile_on("x86").pad_end(65_537)).status() == 413
    expect engineer().get("/machines/web-1").json_at("profile") == profile

    expect agent.post("/agent/report", profile_on("x86").pad_end(65_536)).status() == 200
    expect engineer().get("/machines/web-1").json_at("profile") == profile_on("x86")
  })
}
