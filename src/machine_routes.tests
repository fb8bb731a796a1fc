import server/scenarios { anonymous, count_writes_containing, kill, start }
import ./scenes { bearer, post_machine, with_server }

with scenarios

test "a machine survives a crash, and its name can't be used again" {
  with_server(() => {
    expect post_machine("web-1").status() == 201
    kill()
    start([])
    expect post_machine("web-1").text_at("error") == "name_taken"
  })
}

test "a machine's key is never saved" {
  with_server(() => {
    key = post_machine("web-1").text_at("key")
    expect count_writes_containing("web-1") > 0 and count_writes_containing(key) == 0
  })
}

test "a name has to fit in a path" {
  with_server(() => {
    for name in ["", "a/b", "a b", "..", "é", "x".repeat(254)] {
      expect post_machine(name).status() == 400
    }
  })
}

test "a stranger can't enroll a machine" {
  with_server(() => {
    for stranger in [anonymous(), bearer("mallory", "a-token-that-nobody-issued")] {
      expect stranger.post("/machines", `{"name":"web-1"}`).status() == 401
    }
  })
}
