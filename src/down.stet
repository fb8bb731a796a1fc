// Which machine of a pair is down, as the checks of a watched trial count it.
part of evidence

import ./role { Role }

// What each machine measured in one minute, if it has that minute from its own build.
pub data Minute { canary: Totals?, control: Totals? }

// Returns the machine that a check of these three minutes counts.
pub fn Evidence.counted(self, minutes: [Minute; 3], halt_percent: Int) -> Role? {
  require halt_percent >= 1

  claim if @has_canary_moved and not @has_control_moved { result == :canary }
  claim if @has_control_moved and not @has_canary_moved { result == :control }
  claim every role: Role {
    if @has_canary_moved == @has_control_moved {
      (result == role)
        == (not @is_spoiled
          and @baseline.canary.requests > 0
          and @baseline.control.requests > 0
          and down_in(minutes[0], @baseline, halt_percent) == role
          and down_in(minutes[1], @baseline, halt_percent) == role
          and down_in(minutes[2], @baseline, halt_percent) == role)
    }
  }

  if @has_canary_moved != @has_control_moved {
    return if @has_canary_moved { :canary } else { :control }
  }

  if @is_spoiled or @baseline.canary.requests == 0 or @baseline.control.requests == 0 {
    return none
  }

  down = try down_in(minutes[0], @baseline, halt_percent)
  if minutes[1..].all(it => down_in(it, @baseline, halt_percent) == down) { down } else { none }
}

fn down_in(minute: Minute, baseline: Comparison, halt_percent: Int) -> Role? {
  require baseline.canary.requests > 0, baseline.control.requests > 0, halt_percent >= 1

  claim (result == :canary)
    == is_down(baseline.canary, minute.canary, baseline.control, minute.control, halt_percent)
  claim (result == :control)
    == is_down(baseline.control, minute.control, baseline.canary, minute.canary, halt_percent)

  canary = minute.canary else return if minute.control is none { none } else { :canary }
  control = minute.control else return :control

  canary_rise = RateChange.in_minute(baseline.canary, canary)
  control_rise = RateChange.in_minute(baseline.control, control)
  if canary_rise.exceeds(control_rise, halt_percent) { return :canary }
  if control_rise.exceeds(canary_rise, halt_percent) { return :control }

  if has_lost_traffic(baseline.canary, canary, baseline.control, control) { return :canary }
  if has_lost_traffic(baseline.control, control, baseline.canary, canary) { return :control }
  none
}

// Whether a machine is down in a minute, given its baseline and that minute, and then its
// partner's. It doesn't know which of the two is the canary.
spec fn is_down(
  before: Totals,
  minute: Totals?,
  partner_before: Totals,
  partner_minute: Totals?,
  points: Int,
) -> Bool {
  partner_after = partner_minute else return false
  after = minute else return true
  if rose_more(before, after, partner_before, partner_after, points) { return true }
  if rose_more(partner_before, partner_after, before, after, points) { return false }
  100 * after.requests * partner_before.requests < 25 * partner_after.requests * before.requests
}

// Both sides are multiplied by the denominators of both rises.
spec fn rose_more(
  before: Totals,
  after: Totals,
  partner_before: Totals,
  partner_after: Totals,
  points: Int,
) -> Bool {
  (own, own_over) = rise_in_minute(before, after)
  (other, other_over) = rise_in_minute(partner_before, partner_after)
  100 * (own * other_over - other * own_over) >= points * (own_over * other_over)
}

spec fn rise_in_minute(before: Totals, after: Totals) -> (Int, Int) {
  if after.requests == 0 { (0, 1) } else { (rise(before, after), before.requests * after.requests) }
}

// ## The harm that a check must never do

// The sign test is only fair if neither side is favored.
pub proof fn swapping_the_machines_swaps_which_is_down(
  minute: Minute,
  baseline: Comparison,
  halt_percent: Int,
) {
  require baseline.canary.requests > 0, baseline.control.requests > 0, halt_percent >= 1

  spec down = down_in(minute, baseline, halt_percent)
  spec swapped = down_in(
    Minute { canary: minute.control, control: minute.canary },
    Comparison { ..baseline, canary: baseline.control, control: baseline.canary },
    halt_percent,
  )

  claim (down == :canary) == (swapped == :control) and (down == :control) == (swapped == :canary)
}

// However many errors both have, however little they serve, and even if both are silent.
pub proof fn machines_that_suffer_alike_are_not_down(
  minute: Minute,
  baseline: Comparison,
  halt_percent: Int,
) {
  require baseline.canary.requests > 0, halt_percent >= 1
  require baseline.canary == baseline.control, minute.canary == minute.control
  claim down_in(minute, baseline, halt_percent) is none
}

pub proof fn a_canary_cannot_help_a_check_by_moving(
  stayed: Evidence,
  minutes: [Minute; 3],
  halt_percent: Int,
) {
  require halt_percent >= 1

  spec before = stayed.counted(minutes, halt_percent)
  spec after = Evidence { ..stayed, has_canary_moved: true }.counted(minutes, halt_percent)
  claim if before == :canary { after == :canary }
  claim if after == :control { before == :control }
}
