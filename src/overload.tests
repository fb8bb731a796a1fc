// Trials whose agents all report at the same moment, so that many are turned away with 503.
import random
import tasks
import server/scenarios { wait }
import ./playing { Player, Scene, arm, begin, x86 }
import ./scenes { add_machines, with_small_server }

with scenarios

// `sent` counts the minutes, from the observation's first, that the service has taken.
data Agent { player: Player, retries: Bool = false, sent: Int = 0 }

// Starts a trial, and returns its agents once they've upgraded. The controls come first.
fn begin_crowd() -> (Scene, List<Agent>) {
  var scene = begin()
  scene.play_on(0)
  agents = scene.players.sorted_by(it => it.is_canary).map(player => Agent { player })
  (scene, agents)
}

// Sends all that it has of the minutes before `minute`, and returns whether that was taken.
fn Agent.try_to_report(self, minute: Int) -> Bool {
  Player { fake, errors, .. } = @player
  status = fake.try_to_send(fake.measure(minute - @sent, errors)).status()
  expect status is 200 | 503
  status == 200
}

// Returns how many agents were turned away at first.
fn Scene.report_at_once(self, edit agents: List<Agent>, minute: Int) -> Int {
  @wait_until(minute, 1s)
  were_taken = tasks.map(agents, it => it.try_to_report(minute))
  for at, edit agent in agents {
    if were_taken[at] { agent.sent = minute }
  }

  while agents.any(it => it.retries and it.sent < minute) {
    wait(1500ms)
    are_taken =
      tasks.map(agents, it => it.retries and it.sent < minute and it.try_to_report(minute))
    for at, edit agent in agents {
      if are_taken[at] { agent.sent = minute }
    }
  }

  were_taken.count(it => not it)
}

fn Scene.report_in_turn(self, edit agents: List<Agent>, minute: Int) {
  @wait_until(minute, 5s)
  for edit agent in agents {
    expect agent.try_to_report(minute)
    agent.sent = minute
  }
}

test "reports that are turned away, and sent a minute later, aren't held against the build" {
  with_small_server(() => {
    var (scene, agents) = begin_crowd()
    for minute in 1..=17 {
      if minute <= 12 {
        expect scene.report_at_once(edit agents, minute) > 20
      } else {
        scene.report_in_turn(edit agents, minute)
      }

      expect scene.alarm(arm) == "calm" and scene.alarm(x86) == "calm"
    }

    scene.wait_until(17, 10s)
    expect scene.summary(arm) == "10 tied: continue" and scene.summary(x86) == "10 tied: continue"
  })
}

type Minute = Int where 1 <= it <= 20
type CrowdSize = Int where 13 <= it <= 40

// From `first` to `last`, this many agents report at once. They come in a random order, which may
// be the same each minute.
data Rush { first: Minute, last: Minute, agents: CrowdSize, seed: Int, keeps_order: Bool }

test "whichever reports are turned away, each group ends as if none were" (rush: Rush) {
  set_time_limit(5m)
  with_small_server(() => {
    var (scene, agents) = begin_crowd()
    var rng = random.new(rush.seed)
    for edit it in agents {
      if it.player.fake.hardware == "arm" and it.player.is_among_first(5) { it.player.errors = 210 }
    }

    (first, last) = (min(rush.first, rush.last), max(rush.first, rush.last))
    for minute in 1..=max(last + 5, 15) {
      if minute == 1 or not rush.keeps_order { rng.shuffle(edit agents) }
      var crowd = agents.split_off(if first <= minute <= last { 40 - rush.agents } else { 40 })
      _ = scene.report_at_once(edit crowd, minute)
      scene.report_in_turn(edit agents, minute)
      agents.append(crowd)
    }

    wait(10s)
    expect scene.alarm(arm) == "halted" and scene.summary(x86) == "10 tied: continue"
  })
}

test "agents that retry within seconds don't keep a trial waiting, even if some canaries are dead" {
  are_dead = each(false, true)
  with_small_server(() => {
    var (scene, agents) = begin_crowd()
    for edit it in agents {
      it.retries = true
      if it.player.is_canary and it.player.fake.hardware == "arm" { it.player.errors = 1000 }
    }

    if are_dead {
      agents.retain(it => it.player.errors < 1000 or it.player.pair >= 5)
    }

    for minute in 1..=15 {
      expect scene.report_at_once(edit agents, minute) > 10
      expect scene.alarm(arm) == if minute < 5 { "calm" } else { "halted" }
    }

    expect scene.summary(x86) == "10 tied: continue"
  })
}

test "agents that were already overdue get time to retry too" {
  with_small_server(() => {
    var (scene, agents) = begin_crowd()
    scene.wait_until(3, -5s)
    expect tasks.map(agents, it => it.try_to_report(2)).count(it => not it) > 20

    // The service counts overdue machines meanwhile.
    for minute in 3..=5 { scene.report_in_turn(edit agents, minute) }
    expect scene.last_check(arm) == "at 5: 0 and 0, p 1"
  })
}

test "a large share of dead machines looks like lost reports, but only for an hour" {
  (dead_for, check) = each((50m, "none"), (60m, "at 5: 0 and 0, p 1"))
  with_small_server(() => {
    _ = add_machines("z80", 30)
    wait(dead_for)
    var (scene, agents) = begin_crowd()
    for edit it in agents { it.retries = true }
    for minute in 1..=5 { _ = scene.report_at_once(edit agents, minute) }
    expect scene.last_check(arm) == check
  })
}
