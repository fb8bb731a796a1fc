import tasks
import server/scenarios {
  becomes_true, kill, move_clock, power_loss, send_sigterm, set_disk_fault, start, wait,
}
import ./scenes {
  FakeMachine, add_machines, await_verdict, engineer, following, get_trial, now, post_machine,
  post_trial, summary, this_minute, with_server,
}

with scenarios

// The ways in which the service can stop taking reports.
type Outage = stopped | killed | power_cut | full_disk | failing_disk | slow_disk | hung

// The agents report just after each minute, unless they're still waiting for a reply.
fn pass_minutes(minutes: Int, agents: [FakeMachine]) {
  until = this_minute() + 1m * minutes
  while now() < until {
    wait(this_minute() + 1m + 1s - now())
    _ = tasks.map(agents, fake => fake.try_to_send(fake.measure(30)))
  }
}

fn suffer(outage: Outage, minutes: Int, agents: [FakeMachine]) {
  match outage {
    :stopped => send_sigterm()
    :killed => kill()
    :power_cut => power_loss()
    :full_disk => set_disk_fault(:full)
    :failing_disk => set_disk_fault(:error)
    :slow_disk => set_disk_fault(:slow(10m))
    :hung => {
      // Only a wait of over ten minutes jumps, and nothing runs in a jump.
      expect minutes > 10
      return wait(1m * minutes, jumps: 1)
    }
  }

  pass_minutes(minutes, agents)
  if outage is :stopped | :killed | :power_cut { start([]) } else { set_disk_fault(:ok) }

  // A sync that's under way takes a while longer, and the outage lasts until it's done.
  if outage is :slow_disk {
    expect becomes_true(1m, () => post_machine("spare").status() == 201)
  }
}

// The trial observes the minutes from 2 to 6, and is due at minute 12.
fn check_outage(outage: Outage, begins: Int, ends: Int, agents_delay: Int) {
  with_server(() => {
    fleet = add_machines("arm", 2)
    (id, began) = (post_trial().text_at("id"), this_minute())
    agents = following(fleet, "upgrade", "v2") + following(fleet, "hold", "v1")
    pass_minutes(begins, agents)
    suffer(outage, ends - begins, agents)
    due = max(now() + 5m, began + 12m)
    pass_minutes(agents_delay, [])
    pass_minutes(max(5, 12 - ends) - agents_delay, agents)

    expect becomes_true(due + 10s - now(), () => get_trial(id).text_at("status") == "judged")
    pairs = engineer().get("/trials/{id}/pairs")
    expect pairs.text_at("pairs.0.outcome") == "tied"
    expect pairs.int_at("pairs.0.evidence.observed.minutes") == 5
  })
}

test "an outage of the service costs a pair no evidence, and its verdict five minutes at most" {
  set_time_limit(2m)
  (outage, agents_delay) = (each(Outage.all.filter(it => it != :hung)), each(0, 3))
  (begins, ends) = each((0, 1), (3, 8), (6, 11), (6, 12), (1, 14), (6, 25), (11, 13))
  check_outage(outage, begins, ends, agents_delay)
}

test "nor does a process that hangs" {
  (begins, ends) = each((0, 11), (0, 12), (1, 14), (6, 25), (11, 22))
  check_outage(:hung, begins, ends, each(0, 3))
}

test "after an outage of the service, agents can catch up before the verdict" {
  with_server(() => {
    fleet = add_machines("arm", 10)
    id = post_trial().text_at("id")
    paired = following(fleet, "upgrade", "v2") + following(fleet, "hold", "v1")
    kill()
    move_clock(30m)
    start([])
    wait(4m, jumps: 4)
    for fake in paired { _ = fake.report(34) }
    expect summary(await_verdict(id)) == "5 tied: continue"
  })
}

test "after the disk has been full, agents can catch up before the verdict" {
  with_server(() => {
    fleet = add_machines("arm", 10)
    id = post_trial().text_at("id")
    paired = following(fleet, "upgrade", "v2") + following(fleet, "hold", "v1")
    set_disk_fault(:full)
    for _ in 0..13 {
      wait(1m, jumps: 1)
      for fake in paired { expect fake.try_to_send(fake.measure(1)).status() == 507 }
    }

    set_disk_fault(:ok)
    wait(1m, jumps: 6)
    for fake in paired { _ = fake.report(14) }
    expect summary(await_verdict(id)) == "5 tied: continue"
  })
}

test "an agent can't put off a verdict by getting its own reports refused" {
  with_server(() => {
    fleet = add_machines("arm", 2)
    (id, due) = (post_trial().text_at("id"), this_minute() + 12m)
    wait(9m)

    expect fleet[0].agent.post("/agent/report", "[]").status() == 400
    sending_time = each(500ms, 10s, 29s + 999ms, 31s, 90s)
    slow = FakeMachine { ..fleet[0], agent: fleet[0].agent.with_slow_body(sending_time) }
    is_revoked = each(false, true)
    _ = tasks.all(
      () => slow.try_to_send([]),
      () => {
        wait(200ms)
        if is_revoked { _ = engineer().post("/machines/{slow.name}/key", "") }
      },
    )

    wait(due - now())
    expect becomes_true(10s, () => get_trial(id).text_at("status") == "judged")
  })
}
