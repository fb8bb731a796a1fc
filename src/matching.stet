// Pairs similar machines, and draws the one of each pair that's upgraded.
import random { Rng }
import ./machine { Label, Name }

// `load` is the machine's requests an hour during the baseline.
pub data Candidate { name: Name, hardware: Label, workload: Label, load: Size }

pub data Match { canary: Candidate, control: Candidate }

// The busier one has at most a quarter more load.
fn are_similar(a: Candidate, b: Candidate) -> Bool {
  a.hardware == b.hardware
    and a.workload == b.workload
    and 4 * max(a.load, b.load) <= 5 * min(a.load, b.load)
}

pub spec fn is_fair(pair: Match) -> Bool {
  (a, b) = (pair.canary, pair.control)
  a.hardware == b.hardware
    and a.workload == b.workload
    and 100 * a.load <= 125 * b.load
    and 100 * b.load <= 125 * a.load
}

spec fn places_of(name: Str, pair: Match) -> Int {
  (if pair.canary.name == name { 1 } else { 0 }) + (if pair.control.name == name { 1 } else { 0 })
}

spec fn are_apart(a: Match, b: Match) -> Bool {
  a.canary.name != b.canary.name
    and a.canary.name != b.control.name
    and a.control.name != b.canary.name
    and a.control.name != b.control.name
}

pub spec fn share_no_machine(pairs: [Match]) -> Bool {
  every j in 0..pairs.size {
    every i in 0..j { are_apart(pairs[i], pairs[j]) }
  }
}

// Returns a random sample of the possible pairs, with at most `per_hardware` for each hardware.
pub fn pair_up(candidates: [Candidate], per_hardware: Size, edit rng: Rng) -> List<Match> {
  claim every pair in result { is_fair(pair) }
  claim every pair in result { candidates.has(pair.canary) and candidates.has(pair.control) }
  claim every hardware: Text {
    result.count(pair => pair.canary.hardware == hardware) <= per_hardware
  }

  // A machine that's listed once is in at most one pair, and one that isn't listed is in none.
  claim every name: Text {
    result.sum(pair => places_of(name, pair)) <= candidates.count(it => it.name == name)
  }

  claim if candidates.all_distinct(it => it.name) { share_no_machine(result) }

  sorted = candidates.sorted_by(it => (it.hardware[..], it.workload[..], it.load))
  var possible = pair_neighbors(sorted)
  rng.shuffle(edit possible)

  var chosen = List<Match>(), counts = Map<Text, Int>()
  for at, pair in possible {
    invariant every name: Text {
      chosen.sum(it => places_of(name, it)) <= possible[..at].sum(it => places_of(name, it))
    }

    invariant every hardware: Text {
      chosen.count(it => it.canary.hardware == hardware) == (counts.get(hardware) else 0)
        and (counts.get(hardware) else 0) <= per_hardware
    }

    edit count = counts.get_or_insert(pair.canary.hardware, 0)
    if count >= per_hardware { continue }
    count += 1

    // The sign test rests on this coin. Without it, the canary would always be the quieter machine.
    is_swapped = rng.below(2) == 1
    chosen.push(
      if is_swapped { Match { canary: pair.control, control: pair.canary } } else { pair }
    )
  }

  prove if candidates.all_distinct(it => it.name) { share_no_machine(chosen) } by {
    prove every name: Text { candidates.count(it => it.name == name) <= 1 } by {
      distinct_names_count_once(candidates, name)
    }

    prove every j in 0..chosen.size {
      every i in 0..j { are_apart(chosen[i], chosen[j]) }
    } by {
      two_pairs_count_apart(chosen, i, j, chosen[j].canary.name)
      two_pairs_count_apart(chosen, i, j, chosen[j].control.name)
    }
  }

  chosen
}

// In order of load, taking each two similar neighbors makes as many pairs as there can be.
fn pair_neighbors(sorted: [Candidate]) -> List<Match> {
  claim every pair in result { is_fair(pair) }
  claim every pair in result { sorted.has(pair.canary) and sorted.has(pair.control) }
  claim every name: Text {
    result.sum(pair => places_of(name, pair)) <= sorted.count(it => it.name == name)
  }

  var pairs = List<Match>(), at = 0
  while at + 1 < sorted.size {
    invariant 0 <= at <= sorted.size
    invariant every name: Text {
      pairs.sum(pair => places_of(name, pair)) <= sorted[..at].count(it => it.name == name)
    }

    if are_similar(sorted[at], sorted[at + 1]) {
      pairs.push(Match { canary: sorted[at], control: sorted[at + 1] })
      at += 2
    } else {
      at += 1
    }
  }

  pairs
}

proof fn distinct_names_count_once(candidates: [Candidate], name: Text) {
  require candidates.all_distinct(it => it.name)
  claim candidates.count(it => it.name == name) <= 1
}

proof fn two_pairs_count_apart(pairs: [Match], i: Int, j: Int, name: Text) {
  require 0 <= i < j < pairs.size
  claim places_of(name, pairs[i]) + places_of(name, pairs[j])
    <= pairs.sum(pair => places_of(name, pair))
}
