// Pairs similar machines, and draws the one of each pair that's upgraded.
import random { Rng }
import ./machine { Label, Name }
import ./totals { Comparison, Totals }

pub data Candidate {
  name: Name,
  hardware: Label,
  workload: Label,
  minutes: List<Totals?>,  // each of the baseline's, in order, or none where it lacks one
  load: Size,              // its requests an hour in those, which only decides whom it's tried with
}

// The baseline that these two would have as a pair, which is of the minutes that both reported.
pub fn shared_baseline(canary: Candidate, control: Candidate) -> Comparison {
  claim result.canary.requests == shared_requests(canary, control, canary.minutes.size)
  claim result.control.requests == shared_requests(control, canary, control.minutes.size)

  var shared = Comparison {}
  for at, minute in canary.minutes {
    if minute is some(own) and control.minutes.get(at) is some(some(partner)) {
      shared.add(own, partner)
    }
  }

  shared
}

// The machine's requests in those of the first `minutes` that both reported.
spec fn shared_requests(machine: Candidate, other: Candidate, minutes: Int) -> Int {
  if minutes <= 0 { return 0 }
  earlier = shared_requests(machine, other, minutes - 1)
  match (machine.minutes.get(minutes - 1), other.minutes.get(minutes - 1)) {
    (some(some(own)), some(some(_))) => earlier + own.requests
    else => earlier
  }
}

pub data Match { canary: Candidate, control: Candidate }

fn are_of_a_kind(a: Candidate, b: Candidate) -> Bool {
  a.hardware == b.hardware and a.workload == b.workload
}

// In the minutes that both reported, each had requests, and the busier had at most a quarter more.
fn have_similar_loads(a: Candidate, b: Candidate) -> Bool {
  claim if are_of_a_kind(a, b) { result == is_fair(Match { canary: a, control: b }) }

  shared = shared_baseline(a, b)
  (one, other) = (shared.canary.requests, shared.control.requests)
  min(one, other) > 0 and 4 * Int(max(one, other)) <= 5 * Int(min(one, other))
}

pub spec fn is_fair(pair: Match) -> Bool {
  (a, b) = (pair.canary, pair.control)
  (by_a, by_b) = (shared_requests(a, b, a.minutes.size), shared_requests(b, a, b.minutes.size))
  a.hardware == b.hardware
    and a.workload == b.workload
    and by_a > 0
    and by_b > 0
    and 100 * by_a <= 125 * by_b
    and 100 * by_b <= 125 * by_a
}

spec fn places_of(name: Str, pair: Match) -> Int {
  (if pair.canary.name == name { 1 } else { 0 }) + (if pair.control.name == name { 1 } else { 0 })
}

spec fn have_different_names(a: Match, b: Match) -> Bool {
  a.canary.name != b.canary.name
    and a.canary.name != b.control.name
    and a.control.name != b.canary.name
    and a.control.name != b.control.name
}

pub spec fn share_no_machine(pairs: [Match]) -> Bool {
  every j in 0..pairs.size {
    every i in 0..j { have_different_names(pairs[i], pairs[j]) }
  }
}

// Returns a random sample of the possible pairs, with at most `per_hardware` for each hardware.
pub fn pair_up(candidates: [Candidate], per_hardware: Size, edit rng: Rng) -> List<Match> {
  claim every pair in result { is_fair(pair) }
  claim every pair in result { candidates.has(pair.canary) and candidates.has(pair.control) }
  claim every hardware: Text {
    result.count(pair => pair.canary.hardware == hardware) <= per_hardware
  }

  // A machine that's listed once is in at most one pair, and one that isn't listed is in none.
  claim every name: Text {
    result.sum(pair => places_of(name, pair)) <= candidates.count(it => it.name == name)
  }

  claim if candidates.all_distinct(it => it.name) { share_no_machine(result) }

  sorted = candidates.sorted_by(it => (it.hardware[..], it.workload[..], it.load))
  var possible = pair_neighbors(sorted)
  rng.shuffle(edit possible)

  var chosen = List<Match>(), counts = Map<Text, Int>()
  for at, pair in possible {
    invariant every name: Text {
      chosen.sum(it => places_of(name, it)) <= possible[..at].sum(it => places_of(name, it))
    }

    invariant every hardware: Text {
      chosen.count(it => it.canary.hardware == hardware) == (counts.get(hardware) else 0)
        and (counts.get(hardware) else 0) <= per_hardware
    }

    edit count = counts.get_or_insert(pair.canary.hardware, 0)
    if count >= per_hardware { continue }
    count += 1

    // The sign test rests on this coin. Without it, the canary would always be the quieter machine.
    is_swapped = rng.below(2) == 1
    chosen.push(
      if is_swapped { Match { canary: pair.control, control: pair.canary } } else { pair }
    )
  }

  prove if candidates.all_distinct(it => it.name) { share_no_machine(chosen) } by {
    prove every name: Text { candidates.count(it => it.name == name) <= 1 } by {
      distinct_names_count_once(candidates, name)
    }

    prove every j in 0..chosen.size {
      every i in 0..j { have_different_names(chosen[i], chosen[j]) }
    } by {
      two_pairs_count_apart(chosen, i, j, chosen[j].canary.name)
      two_pairs_count_apart(chosen, i, j, chosen[j].control.name)
    }
  }

  chosen
}

// In order of load, each machine takes the nearest similar one that's still waiting. So no two that
// are left over are similar. If all have the same minutes, that's as many pairs as there can be.
fn pair_neighbors(sorted: [Candidate]) -> List<Match> {
  claim every pair in result { is_fair(pair) }
  claim every pair in result { sorted.has(pair.canary) and sorted.has(pair.control) }
  claim every name: Text {
    result.sum(pair => places_of(name, pair)) <= sorted.count(it => it.name == name)
  }

  var pairs = List<Match>(), waiting = List<Candidate>()
  for at, next in sorted {
    // Only similar machines are ever paired.
    invariant every pair in pairs { is_fair(pair) }

    invariant every it in waiting { sorted.has(it) and are_of_a_kind(it, waiting[0]) }
    invariant every name: Text {
      pairs.sum(pair => places_of(name, pair)) + waiting.count(it => it.name == name)
        <= sorted[..at].count(it => it.name == name)
    }

    if waiting.first() is some(first) and not are_of_a_kind(first, next) { waiting.clear() }
    if waiting.find_last_where(it => have_similar_loads(it, next)) is some(found) {
      pairs.push(Match { canary: waiting.remove(found), control: next })
    } else {
      waiting.push(next)
    }
  }

  pairs
}

proof fn distinct_names_count_once(candidates: [Candidate], name: Text) {
  require candidates.all_distinct(it => it.name)
  claim candidates.count(it => it.name == name) <= 1
}

proof fn two_pairs_count_apart(pairs: [Match], i: Int, j: Int, name: Text) {
  require 0 <= i < j < pairs.size
  claim places_of(name, pairs[i]) + places_of(name, pairs[j])
    <= pairs.sum(pair => places_of(name, pair))
}
