// Who may call the service.
import server/auth
import server/config
import server/http

pub const engineer_role = 1

// A release engineer, who holds one of the tokens in ENGINEER_TOKENS.
pub type Engineer = http.Staff<Text>

pub fn sign_in(engineers: config.Tokens, request: http.SignInRequest) -> auth.SignIn<Text> {
  auth.by_proof(auth.verify_token(request.bearer(), engineers), engineer_role)
}
