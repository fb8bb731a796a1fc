// A hardware group's verdict, from how its pairs came out.
import json { Json }
import ./sign_test { PValue, p_is_at_most }
import ./thresholds { is_widespread, raises_doubt, shows_harm }

// How a pair came out for the new build. The first three are the complete pairs.
pub type Outcome is Json = better | tied | worse | silent | incomplete

pub const max_group_pairs = 1_000
pub type PairCount = Int where 0 <= it <= max_group_pairs

pub data Tally is Json {
  better: PairCount,
  tied: PairCount,
  worse: PairCount,
  silent: PairCount,
  incomplete: PairCount,
}

pub fn Tally.of(outcomes: [Outcome]) -> Tally {
  require outcomes.size <= max_group_pairs

  // Each outcome is counted once, as what it is.
  claim every kind: Outcome { result.count_of(kind) == outcomes.count(it => it == kind) }
  claim result.better + result.tied + result.worse + result.silent + result.incomplete
    == outcomes.size

  Tally {
    better: outcomes.count(it => it == :better),
    tied: outcomes.count(it => it == :tied),
    worse: outcomes.count(it => it == :worse),
    silent: outcomes.count(it => it == :silent),
    incomplete: outcomes.count(it => it == :incomplete),
  }
}

pub fn Tally.count_of(self, outcome: Outcome) -> PairCount {
  match outcome {
    :better => @better
    :tied => @tied
    :worse => @worse
    :silent => @silent
    :incomplete => @incomplete
  }
}

pub fn Tally.complete(self) -> Int { @better + @tied + @worse }

pub fn Tally.pairs(self) -> Int { @complete() + @silent + @incomplete }

pub fn Tally.p_value(self) -> PValue { sign_test.p_value(@worse + @silent, @better) }

pub type Verdict = proceed | revert | insufficient_evidence
pub Verdict is Json { proceed as "continue" }

// Silent pairs can get a build reverted even if no pair is complete, since otherwise a build that
// kills every machine would never be. `failing` counts the group's canaries that are failing.
pub fn decide(tally: Tally, min_pairs: Int, is_suspect: Bool, failing: Size) -> Verdict {
  claim (result == :revert) == p_is_at_most(5, tally.worse + tally.silent, tally.better)
  claim (result == :proceed)
    == (tally.better + tally.tied + tally.worse >= min_pairs
      and not is_suspect
      and 100 * failing
        < 5 * (tally.better + tally.tied + tally.worse + tally.silent + tally.incomplete)
      and not p_is_at_most(20, tally.worse + tally.silent, tally.better))

  p = tally.p_value()
  if shows_harm(p) { return :revert }
  if tally.complete() < min_pairs or raises_doubt(p) { return :insufficient_evidence }
  if is_suspect or is_widespread(failing, tally.pairs()) {
    :insufficient_evidence
  } else {
    :proceed
  }
}

// ## The harm that a verdict must never do

pub proof fn a_build_that_mostly_helps_is_never_reverted(
  tally: Tally,
  min_pairs: Int,
  is_suspect: Bool,
  failing: Size,
) {
  require tally.better >= tally.worse + tally.silent
  claim decide(tally, min_pairs, is_suspect, failing) != :revert

  sign_test.an_even_split_is_likely(tally.worse + tally.silent, tally.better)
}

pub proof fn a_build_that_only_hurts_is_reverted(
  tally: Tally,
  min_pairs: Int,
  is_suspect: Bool,
  failing: Size,
) {
  require tally.better == 0, tally.worse + tally.silent >= 5
  claim decide(tally, min_pairs, is_suspect, failing) == :revert

  sign_test.five_in_a_row_is_unlikely(tally.worse + tally.silent)
}

// `after` is `before` with any number of its pairs gone silent, and as many canaries failing.
pub proof fn silence_never_helps_a_build(
  before: Tally,
  after: Tally,
  min_pairs: Int,
  is_suspect: Bool,
  failing: Size,
) {
  require after.better <= before.better, after.tied <= before.tied, after.worse <= before.worse
  require after.silent >= before.silent + (before.worse - after.worse)
  require after.pairs() == before.pairs()
  claim if decide(before, min_pairs, is_suspect, failing) == :revert {
    decide(after, min_pairs, is_suspect, failing) == :revert
  }

  claim if decide(after, min_pairs, is_suspect, failing) == :proceed {
    decide(before, min_pairs, is_suspect, failing) == :proceed
  }

  spec (was, now) = (before.worse + before.silent, after.worse + after.silent)
  sign_test.worse_results_are_less_likely(5, was, before.better, now, after.better)
  sign_test.worse_results_are_less_likely(20, was, before.better, now, after.better)
}
