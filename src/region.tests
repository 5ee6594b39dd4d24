fn is_at(region: Region, expected: [F64]) -> Bool {
  point = region.point()
  for at, value in expected {
    if (point[at] - value).abs() > 1e-9 { return false }
  }

  true
}

test "two equations fix two variables, and a third that follows from them is met" {
  var region = Region.new(2)
  expect region.try_equal([1, 1], 10) and region.try_equal([1, -1], 4)
  expect region.try_equal([2, 0], 14) and is_at(region, [7, 3])
}

test "an equation that needs a negative variable leaves the region as it was" {
  var region = Region.new(2)
  expect region.try_equal([1, 1], 10) and not region.try_equal([1, 0], 11)
  expect region.try_equal([1, 0], 2) and is_at(region, [2, 8])
}

test "a target that's out of reach is approached, and later ones can't undo that" {
  var region = Region.new(3)
  region.approach([1, 1, 0], 10)
  region.approach([1, 0, 0], 11)
  region.approach([0, 1, 1], 5)
  region.approach([0, 1, 0], 5)
  expect is_at(region, [10, 0, 5])
}

test "inequalities bound what comes after them" {
  var region = Region.new(2)
  region.at_least([1, 0], 3)
  region.at_most([1, 1], 8)
  region.approach([0, 1], 100)
  expect is_at(region, [3, 5])
}

test "a lower floor allows negative variables" {
  var region = Region.new(2, floor: -100)
  expect region.try_equal([1, 1], 10) and region.try_equal([1, 0], 11)
  expect is_at(region, [11, -1])
}

type Coefficient = Int where -9 <= it <= 9

test "equations that some point meets are all met" (
  witness: [u8; 5],
  rows: List<[Coefficient; 5]>,
) {
  known = witness.map(value => F64(value))
  forms = rows.map(row => row.map(coefficient => F64(coefficient)))
  var region = Region.new(5)
  for form in forms { expect region.try_equal(form, dot(form, known)) }

  point = region.point()
  expect point.all(value => value > -slack)
  expect forms.all(form => (dot(form, point) - dot(form, known)).abs() < slack)
}
