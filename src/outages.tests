import server/scenarios {
  becomes_true, kill, power_loss, send_sigterm, set_disk_fault, start, wait,
}
import ./scenes {
  FakeMachine, add_machines, engineer, following, get_trial, post_trial, with_server,
}

with scenarios

// The ways in which the service can stop taking reports.
type Outage = stopped | killed | power_cut | full_disk | failing_disk | hung

fn pass_minutes(minutes: Int, agents: [FakeMachine]) {
  for _ in 0..minutes {
    wait(1m, jumps: 2)
    for fake in agents { _ = fake.try_to_send(fake.measure(30)) }
  }
}

fn suffer(outage: Outage, minutes: Int, agents: [FakeMachine]) {
  match outage {
    :stopped => send_sigterm()
    :killed => kill()
    :power_cut => power_loss()
    :full_disk => set_disk_fault(:full)
    :failing_disk => set_disk_fault(:error)
    :hung => return wait(1m * minutes, jumps: 1)  // Nothing runs until the jump is over.
  }

  pass_minutes(minutes, agents)
  if outage is :full_disk | :failing_disk { set_disk_fault(:ok) } else { start([]) }
}

// The trial observes the minutes from 2 to 6, and is due at minute 12.
test "an outage of the service costs a pair no evidence, and its verdict five minutes at most" {
  set_time_limit(2m)
  (outage, agents_delay) = (each(Outage.all), each(0, 3))
  (begins, ends) = each((0, 1), (3, 8), (6, 11), (6, 12), (1, 14), (6, 25), (11, 13))
  with_server(() => {
    fleet = add_machines("arm", 2)
    id = post_trial().text_at("id")
    agents = following(fleet, "upgrade", "v2") + following(fleet, "hold", "v1")
    pass_minutes(begins, agents)
    suffer(outage, ends - begins, agents)
    pass_minutes(agents_delay, [])
    pass_minutes(max(5, 12 - ends) - agents_delay, agents)

    expect becomes_true(10s, () => get_trial(id).text_at("status") == "judged")
    pairs = engineer().get("/trials/{id}/pairs")
    expect pairs.text_at("pairs.0.outcome") == "tied"
    expect pairs.int_at("pairs.0.evidence.observed.minutes") == 5
  })
}
