// The one-sided sign test, in exact arithmetic.
//
// A coin decides which machine of a pair is upgraded. So if the build makes no difference, a pair
// that isn't tied is as likely to come out better as worse. The p-value is the chance that luck
// alone gives as few better pairs as were seen, or fewer.
import big { Integer }

// How many of the 2^tosses runs of coin tosses have at most this many heads. The last toss is
// either a tail or a head.
pub spec fn runs_with_at_most(heads: Int, tosses: Int) -> Int {
  claim result >= 0

  if heads < 0 { return 0 }
  if tosses <= 0 { return 1 }
  runs_with_at_most(heads, tosses - 1) + runs_with_at_most(heads - 1, tosses - 1)
}

spec fn runs_with_exactly(heads: Int, tosses: Int) -> Int {
  runs_with_at_most(heads, tosses) - runs_with_at_most(heads - 1, tosses)
}

pub spec fn p_is_at_most(percent: Int, worse: Int, better: Int) -> Bool {
  100 * runs_with_at_most(better, worse + better) <= percent * big.power(2, worse + better)
}

// The fraction `runs / all_runs`. A float could round one that's at a threshold to either side.
pub type PValue { pub readonly runs: Integer, pub readonly all_runs: Integer }

pub fn p_value(worse: Size, better: Size) -> PValue {
  claim result.runs.value() == runs_with_at_most(better, worse + better)
  claim result.all_runs.value() == big.power(2, worse + better)

  tosses = worse + better
  var runs = Integer.from_int(0), exactly = Integer.from_int(1)
  proof one_run_has_no_heads(tosses)
  for heads in 0..better + 1 {
    // `runs` adds up the binomial coefficients so far, and `exactly` is the next one.
    invariant runs.value() == runs_with_at_most(heads - 1, tosses)
    invariant exactly.value() == runs_with_exactly(heads, tosses)

    runs = runs.add(exactly)

    proof next_binomial(heads, tosses)
    next = exactly.mul_int(tosses - heads).div_rem_floor(Integer.from_int(heads + 1))
      else panic("the divisor is positive")
    exactly = next.quotient
  }

  PValue { runs, all_runs: Integer.from_int(1).shl(tosses) }
}

pub fn PValue.is_at_most(self, percent: Int) -> Bool {
  @runs.mul_int(100).compare(@all_runs.mul_int(percent)) <= 0
}

pub fn PValue.to_float(self) -> F64 {
  @runs.divide_to_float(@all_runs) else panic("a p-value is between 0 and 1")
}

proof fn one_run_has_no_heads(tosses: Int) { claim runs_with_at_most(0, tosses) == 1 }

// The step from one binomial coefficient to the next, which spares `p_value` Pascal's triangle.
proof fn next_binomial(heads: Int, tosses: Int) {
  require tosses >= 0
  claim runs_with_exactly(heads + 1, tosses) * (heads + 1)
    == runs_with_exactly(heads, tosses) * (tosses - heads)

  if tosses > 0 {
    next_binomial(heads, tosses - 1)
    next_binomial(heads - 1, tosses - 1)
  }
}

// ## Facts about p-values, for the claims about verdicts

pub proof fn an_even_split_is_likely(worse: Int, better: Int) {
  require 0 <= worse <= better
  claim not p_is_at_most(49, worse, better)

  heads_mirror_tails(better, worse + better)
  more_heads_more_runs(worse - 1, better, worse + better)
}

pub proof fn five_in_a_row_is_unlikely(worse: Int) {
  require worse >= 5
  claim p_is_at_most(5, worse, 0)

  if worse > 5 { five_in_a_row_is_unlikely(worse - 1) }
}

pub proof fn worse_results_are_less_likely(
  percent: Int,
  worse: Int,
  better: Int,
  more_worse: Int,
  fewer_better: Int,
) {
  require 0 <= worse <= more_worse, 0 <= fewer_better <= better
  decreases (more_worse - worse) + (better - fewer_better)
  claim if p_is_at_most(percent, worse, better) { p_is_at_most(percent, more_worse, fewer_better) }

  if worse < more_worse {
    more_heads_more_runs(better - 1, better, worse + better)
    worse_results_are_less_likely(percent, worse + 1, better, more_worse, fewer_better)
  } else if fewer_better < better {
    more_heads_more_runs(better - 1, better, worse + better - 1)
    worse_results_are_less_likely(percent, worse, better - 1, more_worse, fewer_better)
  }
}

proof fn more_heads_more_runs(few: Int, many: Int, tosses: Int) {
  require few <= many
  claim runs_with_at_most(few, tosses) <= runs_with_at_most(many, tosses)
}

proof fn heads_mirror_tails(heads: Int, tosses: Int) {
  require tosses >= 0
  claim runs_with_at_most(heads, tosses) + runs_with_at_most(tosses - heads - 1, tosses)
    == big.power(2, tosses)

  if tosses > 0 {
    heads_mirror_tails(heads, tosses - 1)
    heads_mirror_tails(heads - 1, tosses - 1)
  }
}
