// The routes with which engineers manage the fleet.
import codec
import error
import json { Json }
import server/auth
import server/http { Created, Reply, Request, Response }
import server/verbs { Verbs }
import ./access { Engineer }
import ./machine { Machine, Name }
import ./state { database }

// A trial pairs the whole fleet in one change, which other writers wait for.
const max_machines = 10_000

pub fn add_routes(edit router: http.Router<Text>) { router.write("POST /machines", enroll) }

data Named is Json { name: Name }

fn enroll(engineer: Engineer, request: Request, new: Named) -> Response {
  key = auth.new_token()
  database.write(request, engineer, (state, _) => {
    if state.machines.has(new.name) { fail error.conflict(code: "name_taken") }
    if state.machines.size() >= max_machines { fail error.conflict(code: "fleet_full") }
    state.machines.insert(new.name, Machine { key_hash: codec.hex(key.hash) })
    Created(new).respond().with_token("key", key)
  })
}
