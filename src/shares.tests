import random { Rng }

test "shares that are whole aren't rounded" {
  expect among([4, 0, 6], [5, 5]) == [[2, 0, 3], [2, 0, 3]]
  expect among([3, 6], [6, 0, 3]) == [[2, 4], [0, 0], [1, 2]]
}

test "one load has all of every line, even if there's nothing to weigh" {
  expect among([7, 2], [9]) == [[7, 2]] and among([0], [0]) == [[0]] and among([], [0]) == [[]]
}

test "the check rejects parts that don't add up either way, or are a whole one from their share" {
  expect passes_check([[1, 0], [0, 1]], [1, 1], [1, 1])
  expect not passes_check([[1, 0], [1, 0]], [1, 1], [1, 1])
  expect not passes_check([[1, 1], [0, 0]], [1, 1], [1, 1])
  expect not passes_check([[2, 0], [0, 2]], [2, 2], [2, 2])
  expect not passes_check([[1, 1]], [1, 1], [2, 0])
}

fn random_split(edit rng: Rng, total: Int, count: Int) -> List<Int> {
  cuts = List.filled_by(count + 1, at => if at == 0 { 0 } else { rng.below(total + 1) }).sorted()
  List.filled_by(count, at => (if at == count - 1 { total } else { cuts[at + 1] }) - cuts[at])
}

test "any lines can be shared among any loads, up to ten tonnes" (seed: u64) {
  var rng = random.new(seed)
  total = 1 + rng.below(10.pow(1 + rng.below(8)))
  lines = random_split(edit rng, total, 1 + rng.below(45))
  loads = random_split(edit rng, total, 1 + rng.below(50))
  parts = among(lines, loads)
  expect parts.map(own => own.sum()) == loads
  for line, whole in lines {
    expect parts.sum(own => own[line]) == whole
    for load, weight in loads {
      expect whole * weight / total <= parts[load][line] <= (whole * weight).ceil_div(total)
    }
  }
}

test "a run's parts are rounded another way only if that leaves it in fewer pieces" {
  expect among([1, 3, 1, 3], [2; 4], [Run { start: 0, end: 4 }])
    == [[1, 0, 1, 0], [0, 1, 0, 1], [0, 1, 0, 1], [0, 1, 0, 1]]

  tied: List<List<Int>> = [[0, 1], [1, 0]]
  expect evened(tied, [1, 1], [1, 1], [Run { start: 0, end: 2 }]) == tied
}

fn split_count(parts: [List<Int>], runs: [Run]) -> Int {
  runs.count(run => parts[run.start..run.end].any(own => own != parts[run.start]))
}

// Tries every way to round the runs' loads from `load` on, and gives the fewest runs that a fair
// one splits.
fn fewest_split(
  edit parts: List<List<Int>>,
  lines: [Int],
  loads: [Int],
  runs: [Run],
  load: Int,
) -> Int? {
  if load == loads.size {
    return if passes_check(parts, lines, loads) { split_count(parts, runs) } else { none }
  }

  if not runs.any(run => run.start <= load < run.end) {
    return fewest_split(edit parts, lines, loads, runs, load + 1)
  }

  var found = List<Int>()
  for ups in 0..1 << lines.size {
    parts[load] =
      List.filled_by(lines.size, at => lines[at] * loads[load] / loads.sum() + ((ups >> at) & 1))
    if parts[load].sum() != loads[load] { continue }
    if fewest_split(edit parts, lines, loads, runs, load + 1) is some(count) { found.push(count) }
  }

  found.min()
}

// Two runs of up to `longest` loads each, and perhaps a load that's in neither.
fn random_runs(edit rng: Rng, longest: Int, heaviest: Int) -> (List<Int>, List<Run>) {
  (first, second) = (2 + rng.below(longest - 1), 2 + rng.below(longest - 1))
  loads = List.filled(first, 1 + rng.below(heaviest))
    + List.filled(second, 1 + rng.below(heaviest))
    + List.filled(rng.below(2), rng.below(heaviest))
  (loads, [Run { start: 0, end: first }, Run { start: first, end: first + second }])
}

test "a run is only split if no fair rounding keeps as many whole" {
  set_time_limit(120s)
  var mended_count = 0
  for seed in 0..1000 {
    var rng = random.new(u64(seed))
    (loads, runs) = random_runs(edit rng, 3, 12)
    lines = random_split(edit rng, loads.sum(), 2 + rng.below(3))
    var plain = among(lines, loads)
    found = split_count(among(lines, loads, runs), runs)
    if found < split_count(plain, runs) { mended_count += 1 }
    expect found == fewest_split(edit plain, lines, loads, runs, 0)
  }

  expect mended_count > 50
}

test "runs of any size are shared fairly, and leave the other loads alone" (seed: u64) {
  var rng = random.new(seed)
  heaviest = 10.pow(1 + rng.below(6))
  (loads, runs) = random_runs(edit rng, 25, heaviest)
  lines = random_split(edit rng, loads.sum(), 1 + rng.below(45))
  used = runs[..1 + rng.below(2)]
  (parts, plain) = (among(lines, loads, used), among(lines, loads))
  expect passes_check(parts, lines, loads) and split_count(parts, used) <= split_count(plain, used)

  rest = used[used.size - 1].end
  expect parts[rest..] == plain[rest..]
}
