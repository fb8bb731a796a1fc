// What a check finds in one group, and whether that makes the group suspect or halts it.
import ./role { Role }
import ./sign_test { PValue, p_is_at_most }
import ./thresholds { is_widespread, raises_doubt, shows_harm }
import ./verdict { PairCount, max_group_pairs }

// How many of a group's machines were down, by the check that was due `at` that time.
pub data Check { at: Moment, canaries_down: PairCount, controls_down: PairCount }

// `down` has the machine that's counted in each of the group's pairs.
pub fn Check.of(at: Moment, down: [Role?]) -> Check {
  require down.size <= max_group_pairs

  Check {
    at,
    canaries_down: down.count(it => it == :canary),
    controls_down: down.count(it => it == :control),
  }
}

pub fn Check.p_value(self) -> PValue { sign_test.p_value(@canaries_down, @controls_down) }

// The worst that any check of a group has found. A halted group is suspect too.
pub type Alarm = calm | suspect | halted

// Returns the alarm of a group with this many pairs, once it has had this check too.
pub fn Alarm.after(self, check: Check, pairs: Size) -> Alarm {
  claim (result != :calm) == (self != :calm or is_alarming(check, pairs, 20))
  claim (result == :halted) == (self == :halted or is_alarming(check, pairs, 5))

  if self == :halted or not is_widespread(check.canaries_down, pairs) { return self }
  p = check.p_value()
  if shows_harm(p) { return :halted }
  if raises_doubt(p) { :suspect } else { self }
}

spec fn is_alarming(check: Check, pairs: Int, percent: Int) -> Bool {
  100 * check.canaries_down >= 5 * pairs
    and p_is_at_most(percent, check.canaries_down, check.controls_down)
}

// ## The harm that an alarm must never do

pub proof fn a_check_needs_more_canaries_down_than_controls(check: Check, pairs: Size) {
  require check.canaries_down <= check.controls_down
  claim Alarm.calm.after(check, pairs) == :calm

  sign_test.an_even_split_is_likely(check.canaries_down, check.controls_down)
}

pub proof fn a_build_that_downs_every_canary_is_halted(alarm: Alarm, check: Check, pairs: Size) {
  require pairs >= 5, check.canaries_down == pairs, check.controls_down == 0
  claim alarm.after(check, pairs) == :halted

  sign_test.five_in_a_row_is_unlikely(pairs)
}
