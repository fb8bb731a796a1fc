// The routes that a machine's agent calls.
import error
import server/http { Request, Response }
import server/verbs { Verbs }
import ./access { Agent }
import ./machine { Profile }
import ./state { database }

pub fn add_routes(edit router: http.Router<Text>) { router.write("POST /agent/report", report) }

fn report(agent: Agent, request: Request, profile: Profile) -> Response {
  database.write(request, agent.caller, (state, tx) => {
    var machine = error.found(state.machines.get(agent.machine))
    machine.profile = profile
    machine.last_seen = tx.now
    state.machines.put(agent.machine, machine)
    http.empty(204)
  })
}
