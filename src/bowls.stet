// Follows a recipe from bowl to bowl, to find out how much of something ends up in the dough. All
// the figures on the screen come from here, so this is where flour is counted once.

// A weight, and the part of it that's being followed, such as its flour.
pub data Portion { weight: Int, part: Int }

// What happens in one stage: `added` is weighed into it, and `kept` is taken out of it. The rest
// goes into the stage at position `into`, or is baked if this is the last.
pub data Step { added: Portion, kept: Int, into: Size }

// Everything that's mixed in a stage, and how much of that is kept back.
pub data Bowl { mixed: Portion, kept: Portion }

// The part is the same fraction of what's kept as of the whole bowl, to within one unit.
pub spec fn is_fair_sample(bowl: Bowl, weight: Int) -> Bool {
  excess = bowl.mixed.part * weight - bowl.kept.part * bowl.mixed.weight
  bowl.kept.weight == weight
    and (bowl.mixed.weight <= 0 or -bowl.mixed.weight < excess < bowl.mixed.weight)
}

fn sample(mixed: Portion, weight: Int) -> Portion {
  claim is_fair_sample(Bowl { mixed, kept: result }, weight)
  claim if 0 <= weight <= mixed.weight and mixed.part >= 0 { 0 <= result.part <= mixed.part }

  if mixed.weight <= 0 { return Portion { weight, part: 0 } }
  Portion { weight, part: Int(i128(mixed.part) * weight / mixed.weight) }
}

// What's left of those of the `earlier` bowls that go into the one at position `to`.
pub spec fn brought(steps: [Step], earlier: [Bowl], to: Int) -> (Int, Int) {
  bowl = earlier.last() else return (0, 0)
  (weight, part) = brought(steps, earlier[..earlier.size - 1], to)
  if steps.get(earlier.size - 1)?.into != some(to) { return (weight, part) }
  (weight + bowl.mixed.weight - bowl.kept.weight, part + bowl.mixed.part - bowl.kept.part)
}

spec fn is_gathered(mixed: Portion, steps: [Step], earlier: [Bowl], to: Int) -> Bool {
  (weight, part) = brought(steps, earlier, to)
  steps.get(to) is some(step)
    and mixed.weight == step.added.weight + weight
    and mixed.part == step.added.part + part
}

pub fn pour(steps: [Step]) -> List<Bowl> {
  require steps.size > 0
  require every at in 0..steps.size - 1 { at < steps[at].into < steps.size }

  claim result.size == steps.size

  // **Counted once.** Whatever is weighed in is either in the last bowl or kept back before it.
  claim result[steps.size - 1].mixed.part + result[..steps.size - 1].sum(bowl => bowl.kept.part)
    == steps.sum(step => step.added.part)
  claim result[steps.size - 1].mixed.weight + steps[..steps.size - 1].sum(step => step.kept)
    == steps.sum(step => step.added.weight)

  // What's kept back takes its share, neither more nor less.
  claim every at in 0..steps.size - 1 { is_fair_sample(result[at], steps[at].kept) }

  // **The right bowl.** Each holds what's weighed into it, and what's left of those that go into
  // it.
  claim every at in 0..steps.size { is_gathered(result[at].mixed, steps, result[..at], at) }

  var waiting = steps.map(step => step.added), bowls = List<Bowl>()
  last = steps.size - 1
  for at in 0..last {
    invariant bowls.size == at and waiting.size == steps.size
    invariant waiting[at..].sum(mixed => mixed.part) + bowls.sum(bowl => bowl.kept.part)
      == steps.sum(step => step.added.part)
    invariant waiting[at..].sum(mixed => mixed.weight) + steps[..at].sum(step => step.kept)
      == steps.sum(step => step.added.weight)
    invariant every to in at..steps.size { is_gathered(waiting[to], steps, bowls, to) }
    invariant every done in 0..at { is_gathered(bowls[done].mixed, steps, bowls[..done], done) }

    mixed = waiting[at]
    kept = sample(mixed, steps[at].kept)
    into = steps[at].into
    waiting[into] = Portion {
      weight: waiting[into].weight + (mixed.weight - kept.weight),
      part: waiting[into].part + (mixed.part - kept.part),
    }

    bowls.push(Bowl { mixed, kept })
  }

  bowls.push(Bowl { mixed: waiting[last], kept: Portion { weight: 0, part: 0 } })
  bowls
}
