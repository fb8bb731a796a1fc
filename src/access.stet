// Who may call the service: engineers, who run trials, and agents, who each speak for one machine.
import codec
import error
import server/auth
import server/config
import server/http
import server/verbs
import ./state { database }

const agent_role = 0
pub const engineer_role = 1

// This keeps a machine's id apart from that of an engineer with the same name.
const agent_prefix = "machine:"

// A release engineer, who holds one of the tokens in ENGINEER_TOKENS.
pub type Engineer = http.Staff<Text>

// The holder of a machine's key. No route takes a machine's name from an agent, so one can't speak
// for another.
pub check Agent { pub readonly caller: http.SignedIn<Text>, pub readonly machine: Text }

pub Agent is verbs.Caller<Text> {
  checks = ["agent"]
  fn admit(take by: http.SignedIn<Text>, _given: (), edit _tx: verbs.NoDatabase) -> Agent {
    if by.role != agent_role { fail error.forbidden("this route takes a machine's key") }
    machine: Text = by.id.strip_prefix(agent_prefix) else panic("sign_in gives agents this prefix")
    Agent { caller: by, machine }
  }
}

pub fn sign_in(engineers: config.Tokens, request: http.SignInRequest) -> auth.SignIn<Text> {
  if auth.verify_token(request.bearer(), engineers) is some(proof) {
    return auth.by_proof(proof, engineer_role)
  }

  auth.by_hash(request.bearer(), hash => {
    name = database.state().machine_with_key(codec.hex(hash)) else return :unknown
    :found("{agent_prefix}{name}", agent_role)
  })
}
