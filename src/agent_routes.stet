// The routes that a machine's agent calls.
import error
import json { Json }
import server/http { Request, Response }
import server/rules
import server/verbs { Verbs }
import ./access { Agent }
import ./history { Measurement, Rejection }
import ./instructions { Instruction, instruction_for }
import ./machine { Label, Profile }
import ./state { database }

// allow(mass-assignment): Every field of a Measurement is the agent's to set.
pub fn add_routes(edit router: http.Router<Text>) {
  router.write("POST /agent/report", report)
  router.read("GET /agent/instruction", show_instruction)
}

// `build` is the one that the machine runs now, and each measurement names the one that it ran
// then.
data Report is Json {
  hardware: Label,
  workload: Label,
  build: Label,
  measurements: List<Measurement> = [],
}

data Rejected { minute: Moment, reason: Rejection }
data Answer { instruction: Instruction?, rejected: List<Rejected> }
Answer is Json { writes_null = true }

// A measurement that can't be used doesn't fail the whole report. An agent that kept sending it
// would otherwise look silent.
fn report(agent: Agent, request: Request, sent: Report) -> Response {
  // A report is safe to repeat. A stored reply could be stale, or be meant for a retired machine
  // that had this name.
  author = rules.caller(agent.caller).ignore_idempotency_key()
  database.write(request, author, (state, tx) => {
    var machine = error.found(state.machines.get(agent.machine))
    profile = Profile { hardware: sent.hardware, workload: sent.workload, build: sent.build }
    machine.check_in(profile, tx.now)
    state.machines.put(agent.machine, machine)

    var rejected = List<Rejected>()
    for measurement in sent.measurements {
      if state.history.add(agent.machine, measurement, tx.now) is :rejected(reason) {
        rejected.push(Rejected { minute: measurement.minute, reason })
      }
    }

    http.json_of(200, Answer { instruction: instruction_for(state, agent.machine), rejected })
  })
}

data Current { instruction: Instruction? }
Current is Json { writes_null = true }

fn show_instruction(agent: Agent, request: Request) -> Current {
  database.read(request, state => Current { instruction: instruction_for(state, agent.machine) })
}
