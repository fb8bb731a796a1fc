import server/scenarios
import ./scenes { add_machines, engineer, get_trial, post_trial, with_server }

with scenarios

// Starts three trials of three pairs each, and returns their ids in that order.
fn start_three_trials() -> List<Text> {
  List.filled_by(3, n => {
    _ = add_machines("kind-{n}", 6)
    post_trial().text_at("id")
  })
}

// Returns this field of each item in a page's list.
fn listed(page: scenarios.Reply, list: Str, field: Str) -> List<Text> {
  List.filled_by(page.int_at("{list}.size"), at => page.text_at("{list}.{at}.{field}"))
}

test "trials are listed in pages, newest first" {
  with_server(() => {
    ids = start_three_trials()
    first = engineer().get("/trials?limit=2")
    second = engineer().get("/trials?limit=2&from={first.text_at("next")}")
    expect listed(first, "trials", "id") == [ids[2], ids[1]]
    expect listed(second, "trials", "id") == [ids[0]] and second.json_at("next") == "null"
  })
}

test "a trial's pairs come in the same order, in pages or all at once" {
  with_server(() => {
    path = "/trials/{start_three_trials()[each(0..3)]}/pairs"
    all = listed(engineer().get(path), "pairs", "canary")
    first = engineer().get("{path}?limit=2")
    second = engineer().get("{path}?limit=2&from={first.text_at("next")}")
    expect all.size == 3 and listed(first, "pairs", "canary") == all[..2]
    expect listed(second, "pairs", "canary") == all[2..] and second.json_at("next") == "null"
  })
}

test "a page holds 1 to 500 items" {
  with_server(() => {
    for path in ["/trials", "/trials/{start_three_trials()[0]}/pairs"] {
      for (limit, status) in [(0, 400), (1, 200), (500, 200), (501, 400)] {
        expect engineer().get("{path}?limit={limit}").status() == status
      }
    }
  })
}

test "an unknown trial isn't found, and nor are its pairs" {
  with_server(() => {
    _ = start_three_trials()
    expect get_trial("nothing").status() == 404
    expect engineer().get("/trials/nothing/pairs").status() == 404
  })
}
