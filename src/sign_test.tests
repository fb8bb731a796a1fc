test "p-values match a table of the binomial distribution" {
  expect p_value(0, 0).to_float() == 1.0
  expect p_value(0, 7).to_float() == 1.0
  expect p_value(5, 0).to_float() == 0.03125
  expect p_value(8, 2).to_float() == 56.0 / 1024.0
  expect p_value(15, 5).to_float().to_fixed(4) == "0.0207"
  expect p_value(527, 473).to_float().to_fixed(4) == "0.0468"
}

test "a p-value that's exactly at a threshold is within it" {
  expect p_value(2, 0).is_at_most(25) and not p_value(2, 0).is_at_most(24)
}

test "a p-value is the share of all runs of tosses that are at least as bad" {
  (worse, better) = (each(0..=5), each(0..=5))
  all_runs = 1 << (worse + better)
  var as_bad = 0
  for run in 0..all_runs {
    if u64(run).count_ones() >= worse { as_bad += 1 }
  }

  expect p_value(worse, better).to_float() == F64(as_bad) / F64(all_runs)
}
