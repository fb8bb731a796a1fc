fn candidate(
  name: Name,
  load: Size,
  hardware: Label = "arm",
  workload: Label = "web",
) -> Candidate {
  Candidate { name, hardware, workload, minutes: [Totals { requests: load }], load }
}

fn draw(candidates: [Candidate], per_hardware: Size = 99, seed: Int = 1) -> List<Match> {
  var rng = random.new(seed)
  pair_up(candidates, per_hardware, edit rng)
}

fn names(pair: Match) -> Text {
  [pair.canary.name[..], pair.control.name[..]].sorted().join("")
}

expect draw([]).is_empty() and draw([candidate("a", 100)]).is_empty()

test "machines are paired by load, whatever order they come in" {
  fleet = [
    candidate("a", 100),
    candidate("x", 900),
    candidate("m", 400),
    candidate("b", 125),
    candidate("y", 880),
  ]
  expect draw(fleet).map(names).sorted() == ["ab", "xy"]
}

test "machines that differ in hardware, workload or load aren't paired" {
  other = each(
    candidate("b", 100, hardware: "x86"),
    candidate("b", 100, workload: "db"),
    candidate("b", 126),
  )
  expect draw([candidate("a", 100), other]).is_empty()
}

test "each hardware gets its own share of pairs" {
  fleet =
    List.filled_by(24, i => candidate("m{i}", 100, hardware: if i < 20 { "arm" } else { "x86" }))
  pairs = draw(fleet, per_hardware: 3)
  expect pairs.count(it => it.canary.hardware == "arm") == 3
  expect pairs.count(it => it.canary.hardware == "x86") == 2
}

test "every machine is about as likely to be upgraded" {
  fleet = [candidate("a", 100), candidate("b", 110), candidate("c", 500), candidate("d", 510)]
  var upgrades = Map<Text, Int>()
  for seed in 0..1000 {
    upgrades.increment(draw(fleet, per_hardware: 1, seed)[0].canary.name)
  }

  expect upgrades.size == 4 and upgrades.all((_, count) => 200 <= count <= 300)
}

// Tries every way of pairing the first load, or of leaving it out.
fn most_pairs(loads: [Int]) -> Int {
  if loads.size < 2 { return 0 }
  var most = most_pairs(loads[1..])
  for at in 1..loads.size {
    if F64(max(loads[0], loads[at])) <= 1.25 * F64(min(loads[0], loads[at])) {
      most = max(most, 1 + most_pairs(loads[1..at] + loads[at + 1..]))
    }
  }

  most
}

type Load = Int where 8 <= it <= 20
type Loads = List<Load> where it.size <= 8

test "no other pairing makes more pairs" (loads: Loads) {
  fleet = List.filled_by(loads.size, i => candidate("m{i}", loads[i]))
  expect draw(fleet).size == most_pairs(loads.map(load => Int(load)))
}

type Minutes = [Load?; 3]
type Fleet = List<Minutes> where it.size <= 12

test "whatever minutes they lack, no two machines that are left over are similar" (all: Fleet) {
  fleet = List.filled_by(all.size, i => Candidate {
    ..candidate("m{i}", all[i].sum(it => Int(it else 0))),
    minutes: all[i].map(it => it.map(requests => Totals { requests })),
  })

  paired = draw(fleet).flat_map(it => [copy it.canary.name, copy it.control.name])
  left = fleet.filter(it => not paired.has(it.name))
  expect left.all(a => left.all(b => a.name == b.name or not have_similar_loads(a, b)))
}
