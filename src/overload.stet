// Treats overload as an outage if it's keeping reports from us. The server turns a request away
// before it knows whose it is. But an agent that doesn't try again goes overdue, so those are
// counted, and weighed against the refusals.
import error
import tasks
import server/http { Request, Response }
import ./outages { Outages }
import ./state { State, database }

// The reports that have been turned away since the service started.
pub type RefusalCount { total: Size = 0, last_at: MonotonicTime? = none }

pub locked port Refusals = RefusalCount { note, total, last_at }

pub fn RefusalCount.new() -> RefusalCount { RefusalCount {} }

fn RefusalCount.note(edit self, now: MonotonicTime) {
  @total += 1
  @last_at = now
}

fn RefusalCount.total(self) -> Size { @total }

fn RefusalCount.last_at(self) -> MonotonicTime? { @last_at }

// This is the server's `errors`, since a report that it turns away never reaches its route.
pub fn count_and_respond(request: Request, failure: error.Error) -> Response {
  // A slow caller can bring a `:not_started` on itself, however idle the server is.
  is_overload = failure.status == 503 and failure.cause is not :not_started
  if is_overload and request.path == "/agent/report" { Refusals.note(Clock.monotonic()) }
  http.coded_errors(request, failure)
}

// An agent that waits for its next minute is overdue for half a minute, so one look will see it.
const overdue_after = 90s
const between_looks = 30s
const looks_in_two_minutes = 4

// By then a machine's first missing minute is lost anyway.
const dead_after = 1h

// An agent that doesn't retry is refused at most twice in two minutes, so this leaves a margin.
const refusals_per_overdue_machine = 5

fn overdue_machines(state: State, now: Moment) -> Size {
  state.machines.all().values().count(it => {
    it.last_seen is some(seen) and overdue_after <= now - seen <= dead_after
  })
}

// Notes an outage whenever overdue machines account for the recent refusals. It runs until the
// server stops.
pub fn look_for_lost_reports() {
  var total_at_last_look = 0
  var refused_by_look = List.filled(looks_in_two_minutes, 0)  // since the look before, oldest first
  while tasks.may_wait() {
    _ = Timer.sleep(between_looks)
    total = Refusals.total()
    just_refused = total - total_at_last_look
    total_at_last_look = total
    refused_by_look = refused_by_look[1..] + [just_refused]
    refused_in_two_minutes = refused_by_look.sum()

    // Until a refusal is a look old, its agent may not have had time to retry.
    if refused_in_two_minutes == just_refused { continue }

    overdue = overdue_machines(database.state(), Clock.now())
    if refused_in_two_minutes <= refusals_per_overdue_machine * overdue {
      Outages.note(Refusals.last_at() else panic("one was refused"))
    }
  }
}
