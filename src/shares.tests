import random { Rng }

test "shares that are whole aren't rounded" {
  expect among([4, 0, 6], [5, 5]) == [[2, 0, 3], [2, 0, 3]]
  expect among([3, 6], [6, 0, 3]) == [[2, 4], [0, 0], [1, 2]]
}

test "one load has all of every line, even if there's nothing to weigh" {
  expect among([7, 2], [9]) == [[7, 2]] and among([0], [0]) == [[0]] and among([], [0]) == [[]]
}

test "the check rejects parts that don't add up either way, or are a whole one from their share" {
  expect passes_check([[1, 0], [0, 1]], [1, 1], [1, 1])
  expect not passes_check([[1, 0], [1, 0]], [1, 1], [1, 1])
  expect not passes_check([[1, 1], [0, 0]], [1, 1], [1, 1])
  expect not passes_check([[2, 0], [0, 2]], [2, 2], [2, 2])
  expect not passes_check([[1, 1]], [1, 1], [2, 0])
}

fn random_split(edit rng: Rng, total: Int, count: Int) -> List<Int> {
  cuts = List.filled_by(count + 1, at => if at == 0 { 0 } else { rng.below(total + 1) }).sorted()
  List.filled_by(count, at => (if at == count - 1 { total } else { cuts[at + 1] }) - cuts[at])
}

test "any lines can be shared among any loads, up to ten tonnes" (seed: u64) {
  var rng = random.new(seed)
  total = 1 + rng.below(10.pow(1 + rng.below(8)))
  lines = random_split(edit rng, total, 1 + rng.below(45))
  loads = random_split(edit rng, total, 1 + rng.below(50))
  parts = among(lines, loads)
  expect parts.map(own => own.sum()) == loads
  for line, whole in lines {
    expect parts.sum(own => own[line]) == whole
    for load, weight in loads {
      expect whole * weight / total <= parts[load][line] <= (whole * weight).ceil_div(total)
    }
  }
}

test "a run's parts are rounded another way only if that leaves it in fewer pieces" {
  expect among([1, 3, 1, 3], [2; 4], [Run { start: 0, end: 4 }])
    == [[1, 0, 1, 0], [0, 1, 0, 1], [0, 1, 0, 1], [0, 1, 0, 1]]

  tied: List<List<Int>> = [[0, 1], [1, 0]]
  expect evened(tied, [Run { start: 0, end: 2 }]) == tied
}
