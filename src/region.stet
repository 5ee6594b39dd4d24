// The points that meet some linear conditions, narrowed one condition at a time by the simplex
// method. An earlier condition is never given up for a later one. This knows nothing of baking.
//
// A condition is on a *form*, which is a coefficient for each variable.

// A condition that's missed by less than this counts as met.
const slack = 1e-6

// A slope that's smaller than this is rounding error.
const noise = 1e-9

// A quantity that can't be negative: its value at the current corner of the region, and how fast
// that changes along each edge that leaves the corner.
type Row { value: F64, slopes: List<F64> }

// The first rows say how far each variable is above `floor`, and the rest are inequalities.
pub type Region { variable_count: Size, floor: F64, rows: List<Row>, edge_count: Size }

// All the points at which no variable is below `floor`.
pub fn Region.new(variable_count: Size, floor: F64 = 0) -> Region {
  rows = List.filled_by(variable_count, at => {
    Row {
      value: 0,
      slopes: List.filled_by(variable_count, edge => if edge == at { 1.0 } else { 0.0 }),
    }
  })

  Region { variable_count, floor, rows, edge_count: variable_count }
}

// A point of the region.
pub fn Region.point(self) -> List<F64> { @rows[..@variable_count].map(row => row.value + @floor) }

// Keeps the points where the form equals the target. If there are none, it leaves the region as it
// was and returns false.
pub fn Region.try_equal(edit self, form: [F64], target: F64) -> Bool {
  is_met = @lift(@gap(form, target))
  row = @pop_row()
  if is_met { @hold_at_zero(row) }
  is_met
}

// Keeps the points where the form is as near to the target as it can be.
pub fn Region.approach(edit self, form: [F64], target: F64) {
  is_met = @lift(@gap(form, target))
  row = @pop_row()
  if is_met { @hold_at_zero(row) } else { @hold_at_peak(row) }
}

// Keeps the points where the form is at least `low`, or else as high as it can be.
pub fn Region.at_least(edit self, form: [F64], low: F64) { @limit(@row_of(form, low)) }

pub fn Region.at_most(edit self, form: [F64], high: F64) { @limit(@row_of(form, high).negated()) }

fn Region.limit(edit self, take row: Row) {
  if not @lift(row) { @hold_at_peak(@pop_row()) }
}

fn Region.pop_row(edit self) -> Row { @rows.pop() else panic("`lift` added a row") }

// The form less the target.
fn Region.row_of(self, form: [F64], target: F64) -> Row {
  var row = Row { value: -target, slopes: List.filled(@edge_count, 0.0) }
  for variable, coefficient in form {
    if coefficient == 0 { continue }
    row.add(@rows[variable], coefficient)
    row.value += coefficient * @floor
  }

  row
}

// The distance between the form and the target, negated, so that lifting it closes the gap.
fn Region.gap(self, form: [F64], target: F64) -> Row {
  row = @row_of(form, target)
  if row.value > 0 { row.negated() } else { row }
}

// Adds a row, and moves from corner to corner until it's no longer negative. Returns false if it
// peaks before that.
fn Region.lift(edit self, take row: Row) -> Bool {
  @rows.push(row)
  last = @rows.size - 1

  // In theory the simplex method can go in circles, so it's given far more steps than it needs.
  for _ in 0..20 * @rows.size {
    if @rows[last].value >= -noise { break }
    edge = @rows[last].slopes.find_max_by(slope => slope) else break
    if @rows[last].slopes[edge] <= noise { break }
    @pivot(copy @rows[@first_to_reach_zero(edge)], edge)
  }

  @rows[last].value >= -slack
}

// The row that ends a move along an edge: one that falls to zero, or the last, which rises to it.
// Of rows that tie, the steepest loses the least precision.
fn Region.first_to_reach_zero(self, edge: Size) -> Size {
  var first = @rows.size - 1
  var distance = -@rows[first].value / @rows[first].slopes[edge], steepness = F64.infinity()
  for at, row in @rows {
    fall = -row.slopes[edge]
    if fall <= noise { continue }
    reach = if row.value > noise { row.value / fall } else { 0.0 }
    if reach < distance or (reach == distance and fall > steepness) {
      (first, distance, steepness) = (at, reach, fall)
    }
  }

  first
}

// Moves along an edge to where `bound` is zero. From then on, that edge measures `bound`.
fn Region.pivot(edit self, bound: Row, edge: Size) {
  for edit row in @rows {
    if row.slopes[edge] == 0 { continue }
    factor = row.slopes[edge] / bound.slopes[edge]
    row.add(bound, -factor)
    row.slopes[edge] = factor
  }
}

fn Region.hold_at_zero(edit self, row: Row) {
  edge = row.slopes.find_max_by(slope => slope.abs()) else return
  if row.slopes[edge].abs() <= noise { return }
  @pivot(Row { ..row, value: 0 }, edge)
  @close(edge)
}

fn Region.hold_at_peak(edit self, row: Row) {
  for edge, slope in reverse row.slopes {
    if slope < -noise { @close(edge) }
  }
}

fn Region.close(edit self, edge: Size) {
  for edit row in @rows { _ = row.slopes.swap_remove(edge) }
  @edge_count -= 1
}

fn Row.add(edit self, other: Row, factor: F64) {
  @value += factor * other.value
  for edge, slope in other.slopes { @slopes[edge] += factor * slope }
}

fn Row.negated(self) -> Row { Row { value: -@value, slopes: @slopes.map(slope => -slope) } }

// The value of a form at a point.
pub fn dot(form: [F64], point: [F64]) -> F64 {
  var sum = 0.0
  for variable, coefficient in form { sum += coefficient * point[variable] }
  sum
}
