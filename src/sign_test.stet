// The one-sided sign test, in exact arithmetic.
//
// A coin decides which machine of a pair is upgraded. So if the build makes no difference, a pair
// that isn't tied is as likely to come out better as worse. The p-value is the chance that luck
// alone gives as few better pairs as were seen, or fewer.
import big { Integer }

// How many of the 2^tosses runs of coin tosses have at most this many heads. The last toss is
// either a tail or a head.
pub spec fn runs_with_at_most(heads: Int, tosses: Int) -> Int {
  claim result >= 0

  if heads < 0 { return 0 }
  if tosses <= 0 { return 1 }
  runs_with_at_most(heads, tosses - 1) + runs_with_at_most(heads - 1, tosses - 1)
}

spec fn runs_with_exactly(heads: Int, tosses: Int) -> Int {
  runs_with_at_most(heads, tosses) - runs_with_at_most(heads - 1, tosses)
}

pub spec fn p_is_at_most(percent: Int, worse: Int, better: Int) -> Bool {
  100 * runs_with_at_most(better, worse + better) <= percent * big.power(2, worse + better)
}

// The fraction `runs / all_runs`. A float could round one that's at a threshold to either side.
pub type PValue { pub readonly runs: Integer, pub readonly all_runs: Integer }

pub fn p_value(worse: Size, better: Size) -> PValue {
  claim result.runs.value() == runs_with_at_most(better, worse + better)
  claim result.all_runs.value() == big.power(2, worse + better)

  tosses = worse + better
  var runs = Integer.from_int(0), exactly = Integer.from_int(1)
  proof one_run_has_no_heads(tosses)
  for heads in 0..better + 1 {
    invariant runs.value() == runs_with_at_most(heads - 1, tosses)
    invariant exactly.value() == runs_with_exactly(heads, tosses)

    runs = runs.add(exactly)

    proof next_binomial(heads, tosses)
    next = exactly.mul_int(tosses - heads).div_rem_floor(Integer.from_int(heads + 1))
      else panic("the divisor is positive")
    exactly = next.quotient
  }

  PValue { runs, all_runs: Integer.from_int(1).shl(tosses) }
}

pub fn PValue.is_at_most(self, percent: Int) -> Bool {
  @runs.mul_int(100).compare(@all_runs.mul_int(percent)) <= 0
}

pub fn PValue.to_float(self) -> F64 {
  @runs.divide_to_float(@all_runs) else panic("a p-value is between 0 and 1")
}

proof fn one_run_has_no_heads(tosses: Int) { claim runs_with_at_most(0, tosses) == 1 }

// The step from one binomial coefficient to the next, which spares `p_value` Pascal's triangle.
proof fn next_binomial(heads: Int, tosses: Int) {
  require tosses >= 0
  claim runs_with_exactly(heads + 1, tosses) * (heads + 1)
    == runs_with_exactly(heads, tosses) * (tosses - heads)

  if tosses > 0 {
    next_binomial(heads, tosses - 1)
    next_binomial(heads - 1, tosses - 1)
  }
}
