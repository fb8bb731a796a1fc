import server/scenarios { anonymous }
import ./scenes { engineer, enroll, with_server }

with scenarios

const profile = `{"hardware":"arm","workload":"web","build":"v1"}`

test "an agent's report describes its own machine, and no other" {
  with_server(() => {
    agent = enroll("web-1")
    _ = enroll("web-2")
    expect agent.post("/agent/report", profile).status() == 204
    expect engineer().get("/machines/web-1").json_at("profile") == profile
    expect engineer().get("/machines/web-2").json_at("profile") == "null"
  })
}

test "agents and engineers can't use each other's routes" {
  with_server(() => {
    agent = enroll("eve")
    expect agent.post("/machines", `{"name":"web-2"}`).status() == 403
    expect agent.get("/machines/eve").status() == 403
    expect engineer().post("/agent/report", profile).status() == 403
    expect anonymous().post("/agent/report", profile).status() == 401
  })
}
