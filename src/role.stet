// The two machines of a pair. The canary is the one that's upgraded, and the control is its
// partner.
import json { Json }

pub type Role is Json = canary | control

pub fn Role.partner(self) -> Role {
  match self {
    :canary => :control
    :control => :canary
  }
}
