// A hardware group's verdict, from how its pairs came out.
import json { Json }
import ./role { Role }
import ./sign_test { PValue, p_is_at_most }

// How a pair came out for the new build. The first three are the complete pairs.
pub type Outcome is Json = better | tied | worse | silent | incomplete

pub const max_group_pairs = 1_000
pub type PairCount = Int where 0 <= it <= max_group_pairs

pub data Tally is Json {
  better: PairCount,
  tied: PairCount,
  worse: PairCount,
  silent: PairCount,
  incomplete: PairCount,
}

pub fn Tally.of(outcomes: [Outcome]) -> Tally {
  require outcomes.size <= max_group_pairs

  // Each outcome is counted once, as what it is.
  claim every kind: Outcome { result.count_of(kind) == outcomes.count(it => it == kind) }
  claim result.better + result.tied + result.worse + result.silent + result.incomplete
    == outcomes.size

  Tally {
    better: outcomes.count(it => it == :better),
    tied: outcomes.count(it => it == :tied),
    worse: outcomes.count(it => it == :worse),
    silent: outcomes.count(it => it == :silent),
    incomplete: outcomes.count(it => it == :incomplete),
  }
}

pub fn Tally.count_of(self, outcome: Outcome) -> PairCount {
  match outcome {
    :better => @better
    :tied => @tied
    :worse => @worse
    :silent => @silent
    :incomplete => @incomplete
  }
}

pub fn Tally.complete(self) -> Int { @better + @tied + @worse }

pub fn Tally.pairs(self) -> Int { @complete() + @silent + @incomplete }

pub fn Tally.p_value(self) -> PValue { sign_test.p_value(@worse + @silent, @better) }

pub type Verdict = proceed | revert | insufficient_evidence
pub Verdict is Json { proceed as "continue" }

// A p-value up to the first shows harm. One up to the second is too suspicious to pass.
const harm_percent = 5
const doubt_percent = 20

// Silent pairs can get a build reverted even if no pair is complete, since otherwise a build that
// kills every machine would never be. `failing` counts the group's canaries that are failing.
pub fn decide(tally: Tally, min_pairs: Int, is_suspect: Bool, failing: Size) -> Verdict {
  claim (result == :revert) == p_is_at_most(5, tally.worse + tally.silent, tally.better)
  claim (result == :proceed)
    == (tally.better + tally.tied + tally.worse >= min_pairs
      and not is_suspect
      and 100 * failing
        < 5 * (tally.better + tally.tied + tally.worse + tally.silent + tally.incomplete)
      and not p_is_at_most(20, tally.worse + tally.silent, tally.better))

  p = tally.p_value()
  if p.is_at_most(harm_percent) { return :revert }
  if tally.complete() < min_pairs or p.is_at_most(doubt_percent) { return :insufficient_evidence }
  if is_suspect or 20 * failing >= tally.pairs() { :insufficient_evidence } else { :proceed }
}

// How many of a group's machines were down, by the check that was due `at` that time.
pub data Check { at: Moment, canaries_down: PairCount, controls_down: PairCount }

// `down` has the machine that's counted in each of the group's pairs.
pub fn Check.of(at: Moment, down: [Role?]) -> Check {
  require down.size <= max_group_pairs

  Check {
    at,
    canaries_down: down.count(it => it == :canary),
    controls_down: down.count(it => it == :control),
  }
}

pub fn Check.p_value(self) -> PValue { sign_test.p_value(@canaries_down, @controls_down) }

// The worst that any check of a group has found. A halted group is suspect too.
pub type Alarm = calm | suspect | halted

// Returns the alarm of a group with this many pairs, once it has had this check too.
pub fn Alarm.after(self, check: Check, pairs: Size) -> Alarm {
  claim (result != :calm) == (self != :calm or shows_harm(check, pairs, 20))
  claim (result == :halted) == (self == :halted or shows_harm(check, pairs, 5))

  if self == :halted or 20 * check.canaries_down < pairs { return self }
  p = check.p_value()
  if p.is_at_most(harm_percent) { return :halted }
  if p.is_at_most(doubt_percent) { :suspect } else { self }
}

spec fn shows_harm(check: Check, pairs: Int, percent: Int) -> Bool {
  100 * check.canaries_down >= 5 * pairs
    and p_is_at_most(percent, check.canaries_down, check.controls_down)
}

// ## The harm that a verdict must never do

pub proof fn a_build_that_mostly_helps_is_never_reverted(
  tally: Tally,
  min_pairs: Int,
  is_suspect: Bool,
  failing: Size,
) {
  require tally.better >= tally.worse + tally.silent
  claim decide(tally, min_pairs, is_suspect, failing) != :revert

  sign_test.an_even_split_is_likely(tally.worse + tally.silent, tally.better)
}

pub proof fn a_build_that_only_hurts_is_reverted(
  tally: Tally,
  min_pairs: Int,
  is_suspect: Bool,
  failing: Size,
) {
  require tally.better == 0, tally.worse + tally.silent >= 5
  claim decide(tally, min_pairs, is_suspect, failing) == :revert

  sign_test.five_in_a_row_is_unlikely(tally.worse + tally.silent)
}

pub proof fn a_check_needs_more_canaries_down_than_controls(check: Check, pairs: Size) {
  require check.canaries_down <= check.controls_down
  claim Alarm.calm.after(check, pairs) == :calm

  sign_test.an_even_split_is_likely(check.canaries_down, check.controls_down)
}

pub proof fn a_build_that_downs_every_canary_is_halted(alarm: Alarm, check: Check, pairs: Size) {
  require pairs >= 5, check.canaries_down == pairs, check.controls_down == 0
  claim alarm.after(check, pairs) == :halted

  sign_test.five_in_a_row_is_unlikely(pairs)
}

// `after` is `before` with any number of its pairs gone silent, and as many canaries failing.
pub proof fn silence_never_helps_a_build(
  before: Tally,
  after: Tally,
  min_pairs: Int,
  is_suspect: Bool,
  failing: Size,
) {
  require after.better <= before.better, after.tied <= before.tied, after.worse <= before.worse
  require after.silent >= before.silent + (before.worse - after.worse)
  require after.pairs() == before.pairs()
  claim if decide(before, min_pairs, is_suspect, failing) == :revert {
    decide(after, min_pairs, is_suspect, failing) == :revert
  }

  claim if decide(after, min_pairs, is_suspect, failing) == :proceed {
    decide(before, min_pairs, is_suspect, failing) == :proceed
  }

  spec (was, now) = (before.worse + before.silent, after.worse + after.silent)
  sign_test.worse_results_are_less_likely(5, was, before.better, now, after.better)
  sign_test.worse_results_are_less_likely(20, was, before.better, now, after.better)
}
