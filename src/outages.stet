// Gives agents time to catch up after the service couldn't take their reports. Otherwise an outage
// of ours would make every canary look silent.
import tasks
import ./trial { grace }

// This is kept in memory, since it's the store that may be failing. A start counts as an outage.
pub type LastOutage { seen_at: MonotonicTime }

pub locked port Outages = LastOutage { note, caught_up_at }

pub fn LastOutage.new(started_at: MonotonicTime) -> LastOutage {
  LastOutage { seen_at: started_at }
}

const noted = tasks.Notify.new()

fn LastOutage.note(edit self, now: MonotonicTime) {
  @seen_at = max(@seen_at, now)
  noted.wake_all()
}

fn LastOutage.caught_up_at(self) -> MonotonicTime { @seen_at + grace }

const round = 30s

// A round that takes this long means that the process has hung, as it may on a stalled disk.
const hung_round = 2m

// Runs `job` until the server stops, except in the `grace` after an outage. It's canceled and
// started again at each round. That deadline also keeps it from saving as it wakes from a hang.
pub fn while_caught_up(job: fn()) {
  var began = Clock.monotonic()
  while tasks.may_wait() {
    left = Outages.caught_up_at() - began
    if left > 0s {
      _ = Timer.sleep(min(left, round))
    } else {
      _ = tasks.within(round, () => tasks.cancel_when(job, () => await_outage(began)))
    }

    now = Clock.monotonic()
    if now - began >= hung_round { Outages.note(now) }
    began = now
  }
}

fn await_outage(since: MonotonicTime) { _ = noted.wait_until(() => Outages.caught_up_at() > since) }
