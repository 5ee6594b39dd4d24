// Shares the lines of a card among its loads, in whole tenths of a gram. This knows nothing else
// of baking.
import graph { Network }

// Whether `parts`, which has each load's part of each line, adds up both ways, and has every part
// less than one from its exact share.
pub spec fn is_fair(parts: [List<Int>], lines: [Int], loads: [Int]) -> Bool {
  parts.size == loads.size
    and (every load, own in parts { own.size == lines.size and own.sum() == loads[load] })
    and (every line, whole in lines { parts.sum(own => own[line]) == whole })
    and every load, own in parts {
      every line, part in own { is_near_share(part, lines[line], loads[load], loads.sum()) }
    }
}

spec fn is_near_share(part: Int, line: Int, load: Int, total: Int) -> Bool {
  part >= 0 and if total == 0 { part == line } else { -total < part * total - line * load < total }
}

// The loads in `start..end`, which weigh the same, and would best have the same parts too.
pub data Run { start: Int, end: Int }

fn Run.size(self) -> Int { @end - @start }

// Each load's part of each line. The lines and the loads have to come to the same total. A load
// that's in none of the `runs` has the parts that it would have without them.
pub fn among(lines: [Int], loads: [Int], runs: [Run] = []) -> List<List<Int>> {
  claim is_fair(result, lines, loads)

  parts = if loads.size == 1 {
    [copy lines]
  } else {
    evened(rounded(lines, loads), lines, loads, runs)
  }

  if not passes_check(parts, lines, loads) { panic("lines can always be shared fairly") }
  parts
}

// Every share is rounded down, and then what each line has left flows to the loads that are short,
// at most one through each share that was rounded. The fractions that were dropped are such a flow,
// so there's one in whole numbers too.
fn rounded(lines: [Int], loads: [Int]) -> List<List<Int>> {
  total = loads.sum()
  var parts = loads.map(load => lines.map(line => line * load / total))

  // The nodes are the lines, the loads, and these two.
  (source, sink) = (lines.size + loads.size, lines.size + loads.size + 1)
  var edges = List<(Int, Int)>(), limits = List<u32>()
  for load, weight in loads {
    for line, whole in lines {
      edges.push((line, lines.size + load))
      limits.push(if whole * weight % total == 0 { 0 } else { 1 })
    }
  }

  for line, whole in lines {
    edges.push((source, line))
    limits.push(u32(whole - parts.sum(own => own[line])))
  }

  for load, weight in loads {
    edges.push((lines.size + load, sink))
    limits.push(u32(weight - parts[load].sum()))
  }

  network = Network.from_edges(sink + 1, edges) else panic("the edges join those nodes")
  flows = network.max_flow(source, sink, limits).edge_flows
  for load in 0..loads.size {
    for line in 0..lines.size { parts[load][line] += flows[load * lines.size + line] }
  }

  parts
}

// Rounds the runs' parts another way, if that leaves fewer runs split, or else fewer pieces.
fn evened(parts: List<List<Int>>, lines: [Int], loads: [Int], runs: [Run]) -> List<List<Int>> {
  var dealt = parts
  for run in runs { deal(edit dealt, run, run.totals(parts)) }

  var choices: List<List<List<Int>>> = [parts, dealt]

  // A stage's loads come in two sizes, apart from the last, so there are at most two runs. If both
  // can be whole, making the longer one whole does that.
  if runs is [a, b] {
    if made_whole(parts, lines, loads, a, b) is some(choice) { choices.push(choice) }
    if made_whole(parts, lines, loads, b, a) is some(choice) { choices.push(choice) }
  }

  choices.min_by(choice => {
    pieces = runs.map(run => choice[run.start..run.end].chunks_by(own => own[..]).size)
    (pieces.count(count => count > 1), pieces.sum())
  }) else panic("there's a choice")
}

// Gives all of `run`'s loads the same parts, by trading with `other`'s. Returns none if no fair
// rounding does that.
fn made_whole(
  take parts: List<List<Int>>,
  lines: [Int],
  loads: [Int],
  run: Run,
  other: Run,
) -> List<List<Int>>? {
  total = loads.sum()
  (ours, theirs) = (run.totals(parts), other.totals(parts))
  var least = List<Int>(), most = List<Int>()
  for line, whole in lines {
    (share, other_share) = (whole * loads[run.start], whole * loads[other.start])
    fair = [share / total, share.ceil_div(total)].filter(part => {
      left = ours[line] + theirs[line] - part * run.size()
      other_share / total * other.size() <= left <= other_share.ceil_div(total) * other.size()
    })

    least.push(try fair.first())
    most.push(try fair.last())
  }

  if not least.sum() <= loads[run.start] <= most.sum() { return none }
  var own = least
  for line in 0..lines.size {
    if own.sum() < loads[run.start] { own[line] = most[line] }
  }

  for load in run.start..run.end { parts[load] = own }
  deal(
    edit parts,
    other,
    List.filled_by(lines.size, line => ours[line] + theirs[line] - own[line] * run.size()),
  )
  parts
}

// What a run's loads have of each line between them.
fn Run.totals(self, parts: [List<Int>]) -> List<Int> {
  List.filled_by(parts[@start].size, line => parts[@start..@end].sum(own => own[line]))
}

// Shares each line's total evenly among a run's loads. What's over is dealt out in turn, each line
// going on from where the last one stopped. That keeps the loads' weights equal, and neighbors
// only differ where a line stopped.
fn deal(edit parts: List<List<Int>>, run: Run, totals: [Int]) {
  for load in run.start..run.end { parts[load] = totals.map(total => total / run.size()) }
  var turn = 0
  for line, total in totals {
    for _ in 0..total % run.size() {
      parts[run.start + turn % run.size()][line] += 1
      turn += 1
    }
  }
}

fn passes_check(parts: [List<Int>], lines: [Int], loads: [Int]) -> Bool {
  claim if result { is_fair(parts, lines, loads) }

  if parts.size != loads.size { return false }
  total = loads.sum()
  for load, own in parts {
    if own.size != lines.size or own.sum() != loads[load] { return false }
    for line, part in own {
      is_near = if total == 0 {
        part == lines[line]
      } else {
        (part * total - lines[line] * loads[load]).abs() < total
      }

      if part < 0 or not is_near { return false }
    }
  }

  for line, whole in lines {
    if parts.sum(own => own[line]) != whole { return false }
  }

  true
}
