// The routes with which engineers manage the fleet.
import codec
import error
import json { Json }
import server/auth
import server/http { Created, Reply, Request, Response }
import server/verbs { Verbs }
import ./access { Engineer }
import ./instructions { Instruction, instruction_for }
import ./machine { Machine, Name, Profile }
import ./paging { Paging }
import ./retiring
import ./state { State, database }

// A trial pairs the whole fleet in one change, which other writers wait for.
const max_machines = 10_000

pub fn add_routes(edit router: http.Router<Text>) {
  router.write("POST /machines", add)
  router.read("GET /machines", list)
  router.read("GET /machines/:name", show)
  router.write("POST /machines/:name/key", replace_key)
  router.write("DELETE /machines/:name", retire)
}

data Named is Json { name: Name }

fn add(engineer: Engineer, request: Request, new: Named) -> Response {
  key = auth.new_token()
  database.write(request, engineer, (state, _) => {
    if state.machines.has(new.name) { fail error.conflict(code: "name_taken") }
    if state.machines.size() >= max_machines { fail error.conflict(code: "fleet_full") }
    state.machines.insert(new.name, Machine { key_hash: codec.hex(key.hash) })
    Created(new).respond().with_token("key", key)
  })
}

data MachineView { name: Text, profile: Profile?, last_seen: Moment?, instruction: Instruction? }
MachineView is Json { writes_null = true }

fn view(state: State, name: Str, machine: Machine) -> MachineView {
  MachineView {
    name,
    profile: machine.profile,
    last_seen: machine.last_seen,
    instruction: instruction_for(state, name),
  }
}

fn show(_: Engineer, request: Request, name: Str) -> MachineView {
  database.read(request, state => view(state, name, error.found(state.machines.get(name))))
}

data MachinePage { machines: List<MachineView>, next: Text? }
MachinePage is Json { writes_null = true }

fn list(_: Engineer, request: Request, paging: Paging) -> MachinePage {
  database.read(request, state => {
    page = state.machines.all()
      .page(paging.from, paging.limit, (name, machine) => some(view(state, name, machine)))
    MachinePage { machines: page.items, next: page.next }
  })
}

// For a key that was lost or has leaked. The old one stops working at once.
fn replace_key(engineer: Engineer, request: Request, name: Name) -> Response {
  key = auth.new_token()
  database.write(request, engineer, (state, _) => {
    is_found = state.machines.update(name, machine => { machine.key_hash = codec.hex(key.hash) })
    if not is_found { fail error.not_found() }
    http.json_of(200, Named { name }).with_token("key", key)
  })
}

fn retire(engineer: Engineer, request: Request, name: Str) -> Response {
  database.write(request, engineer, (state, _) => {
    retiring.retire(edit state, name)
    http.empty(204)
  })
}
