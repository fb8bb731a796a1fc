// The routes with which engineers manage the fleet.
import codec
import error
import json { Json }
import server/auth
import server/http { Created, Reply, Request, Response }
import server/verbs { Verbs }
import ./access { Engineer }
import ./machine { Machine, Name, Profile }
import ./state { database }

// A trial pairs the whole fleet in one change, which other writers wait for.
const max_machines = 10_000

pub fn add_routes(edit router: http.Router<Text>) {
  router.write("POST /machines", enroll)
  router.read("GET /machines/:name", show)
}

data Named is Json { name: Name }

fn enroll(engineer: Engineer, request: Request, new: Named) -> Response {
  key = auth.new_token()
  database.write(request, engineer, (state, _) => {
    if state.machines.has(new.name) { fail error.conflict(code: "name_taken") }
    if state.machines.size() >= max_machines { fail error.conflict(code: "fleet_full") }
    state.machines.insert(new.name, Machine { key_hash: codec.hex(key.hash) })
    Created(new).respond().with_token("key", key)
  })
}

data MachineView { name: Text, profile: Profile?, last_seen: Moment? }
MachineView is Json { writes_null = true }

fn view(name: Str, machine: Machine) -> MachineView {
  MachineView { name, profile: machine.profile, last_seen: machine.last_seen }
}

fn show(_: Engineer, request: Request, name: Str) -> MachineView {
  database.read(request, state => view(name, error.found(state.machines.get(name))))
}
