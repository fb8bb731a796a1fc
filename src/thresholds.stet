// How much it takes to act against a build. Checks and verdicts draw these lines in the same
// places.
import ./sign_test { PValue }

const harm_p_percent = 5
const doubt_p_percent = 20

// Whether a sign test came out badly enough to revert the build.
pub fn shows_harm(p: PValue) -> Bool { p.is_at_most(harm_p_percent) }

// Whether it came out badly enough to keep the build from passing.
pub fn raises_doubt(p: PValue) -> Bool { p.is_at_most(doubt_p_percent) }

// Trouble is widespread if it reaches a twentieth of a group's canaries.
const widespread_one_in = 20

pub fn is_widespread(canaries: Size, pairs: Int) -> Bool { widespread_one_in * canaries >= pairs }
