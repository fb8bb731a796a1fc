// The routes that a machine's agent calls.
import error
import server/http { Request, Response }
import server/rules
import server/verbs { Verbs }
import ./access { Agent }
import ./machine { Profile }
import ./state { database }

pub fn add_routes(edit router: http.Router<Text>) { router.write("POST /agent/report", report) }

fn report(agent: Agent, request: Request, profile: Profile) -> Response {
  // A report is safe to repeat. A stored reply could be stale, or be meant for a retired machine
  // that had this name.
  author = rules.caller(agent.caller).ignore_idempotency_key()
  database.write(request, author, (state, tx) => {
    var machine = error.found(state.machines.get(agent.machine))
    machine.profile = profile
    machine.last_seen = tx.now
    state.machines.put(agent.machine, machine)
    http.empty(204)
  })
}
