// The routes that a machine's agent calls.
import json { Json }
import server/http { Request, Response }
import server/rules
import server/verbs { Verbs }
import ./access { Agent }
import ./history { Reading }
import ./instructions { Instruction, instruction_for }
import ./machine { Label, Profile }
import ./outages { Outages }
import ./reporting { Rejected }
import ./state { database }

// allow(mass-assignment): Every field of a Reading is the agent's to set.
pub fn add_routes(edit router: http.Router<Text>) {
  router.write("POST /agent/report", report)
  router.read("GET /agent/instruction", show_instruction)
}

// `build` is the one that the machine runs now, and each measurement names the one that it ran
// then.
data Report is Json {
  hardware: Label,
  workload: Label,
  build: Label,
  measurements: List<Reading> = [],
}

data Answer { instruction: Instruction?, rejected: List<Rejected> }
Answer is Json { writes_null = true }

fn report(agent: Agent, request: Request, sent: Report) -> Response {
  profile = Profile { hardware: sent.hardware, workload: sent.workload, build: sent.build }

  // A report is safe to repeat. A stored reply could be stale, or be meant for a retired machine
  // that had this name.
  author = rules.caller(agent.caller).ignore_idempotency_key()
  database.write(request, author, (state, tx) => {
    rejected = reporting.record(edit state, agent.machine, profile, sent.measurements, tx.now)
    http.json_of(200, Answer { instruction: instruction_for(state, agent.machine), rejected })
  }) catch e {
    if e.status >= 500 { Outages.note(Clock.monotonic()) }
    fail e
  }
}

data Current { instruction: Instruction? }
Current is Json { writes_null = true }

fn show_instruction(agent: Agent, request: Request) -> Current {
  database.read(request, state => Current { instruction: instruction_for(state, agent.machine) })
}
