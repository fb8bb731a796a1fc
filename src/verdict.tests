fn with_ten_needed(
  better: PairCount = 0,
  tied: PairCount = 0,
  worse: PairCount = 0,
  silent: PairCount = 0,
  incomplete: PairCount = 0,
  is_suspect: Bool = false,
  failing: Size = 0,
) -> Verdict {
  decide(Tally { better, tied, worse, silent, incomplete }, 10, is_suspect, failing)
}

test "a group passes if its pairs split about evenly, or don't differ" {
  expect with_ten_needed(better: 4, worse: 6) == :proceed
  expect with_ten_needed(tied: 10) == :proceed
}

test "a group that leans worse doesn't pass, and one that's clearly worse is reverted" {
  expect with_ten_needed(better: 3, worse: 7) == :insufficient_evidence
  expect with_ten_needed(better: 2, worse: 8) == :insufficient_evidence
  expect with_ten_needed(tied: 6, worse: 4) == :insufficient_evidence
  expect with_ten_needed(better: 1, worse: 9) == :revert
}

test "neither incomplete nor silent pairs make up the numbers" {
  expect with_ten_needed() == :insufficient_evidence
  expect with_ten_needed(better: 9, incomplete: 50) == :insufficient_evidence
  expect with_ten_needed(better: 9, silent: 1) == :insufficient_evidence
}

test "silent machines count as worse, even if no pair is complete" {
  expect with_ten_needed(silent: 5) == :revert
  expect with_ten_needed(better: 5, worse: 5, silent: 10) == :revert
}

test "a suspect group never passes, and can still be reverted" {
  expect with_ten_needed(better: 10, is_suspect: true) == :insufficient_evidence
  expect with_ten_needed(worse: 10, is_suspect: true) == :revert
}

test "failing canaries are weighed against all of a group's pairs, and don't stop a revert" {
  expect with_ten_needed(tied: 10, silent: 1, incomplete: 9, failing: 1) == :insufficient_evidence
  expect with_ten_needed(tied: 10, silent: 1, incomplete: 10, failing: 1) == :proceed
  expect with_ten_needed(worse: 10, failing: 10) == :revert
}

expect Tally.of([:worse, :silent, :worse, :incomplete])
  == Tally { better: 0, tied: 0, worse: 2, silent: 1, incomplete: 1 }

expect json.encode(Verdict.all) == `["continue","revert","insufficient_evidence"]`
