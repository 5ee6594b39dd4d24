fn step(weight: Int, part: Int, kept: Int, into: Size) -> Step {
  Step { added: Portion { weight, part }, kept, into }
}

test "what's kept back takes its share of the flour with it" {
  bowls = pour([step(1000, 600, 250, 1), step(5000, 3000, 0, 0)])
  expect bowls[0].kept == Portion { weight: 250, part: 150 }
  expect bowls[1].mixed == Portion { weight: 5750, part: 3450 }
}

test "a starter built in two stages, beside a soaker, reaches the dough once" {
  refresh = step(200, 100, 100, 2)
  soaker = step(300, 0, 0, 3)
  levain = step(900, 550, 500, 3)
  bowls = pour([refresh, soaker, levain, step(2000, 1200, 0, 0)])
  expect bowls[2].mixed == Portion { weight: 1000, part: 600 }
  expect bowls[3].mixed == Portion { weight: 2800, part: 1500 }
}

test "an empty stage passes nothing on" {
  expect pour([step(0, 0, 0, 1), step(10, 6, 0, 0)])[1].mixed == Portion { weight: 10, part: 6 }
}
