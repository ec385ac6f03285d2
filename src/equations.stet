// Solves a system of linear equations whose right sides are all 0, by Gauss-Jordan elimination. It
// always pivots on the largest entry that's left, so that rounding in the input isn't magnified
// until it passes for another equation.

pub data Solution {
  rank: Size,          // How many of the equations are independent.
  example: List<F64>,  // A solution, in which each free unknown has its own value from 0.5 to 1.
}

// An equation's coefficients, and the column of the largest.
data Row { entries: List<F64>, peak: Size }

fn Row.new(take entries: List<F64>) -> Row {
  var row = Row { entries, peak: 0 }
  row.find_peak()
  row
}

fn Row.height(self) -> F64 { @entries[@peak].abs() }

fn Row.find_peak(edit self) {
  var height = 0.0
  for column, entry in @entries {
    if entry.abs() > height {
      height = entry.abs()
      @peak = column
    }
  }
}

// Subtracts enough of the pivot to clear the pivot's column. Returns whether that changed anything.
fn Row.eliminate(edit self, pivot: Row) -> Bool {
  factor = @entries[pivot.peak] / pivot.entries[pivot.peak]
  if factor.abs() < 1e-12 { return false }  // It's 0, apart from a float's last bits.
  for column, entry in pivot.entries { @entries[column] -= factor * entry }
  @entries[pivot.peak] = 0.0
  true
}

fn Row.clear(edit self, column: Size) {
  @entries[column] = 0.0
  if column == @peak { @find_peak() }
}

// How far the pivots' unknowns move, all together, when this column's moves by 1.
fn movement(pivots: [Row], column: Size) -> F64 {
  pivots.sum(row => (row.entries[column] / row.height()).powi(2)).sqrt()
}

// An equation with no coefficient above `tolerance` is taken to say nothing. Nor does it stop a
// motion that it misses by less than `rounding` times the motion's size, since each unknown that
// moves brings its own error.
pub fn solve(
  take equations: List<List<F64>>,
  unknown_count: Size,
  tolerance: F64,
  rounding: F64 = 0.0,
) -> Solution {
  require unknown_count > 0 and equations.all(entries => entries.size == unknown_count)

  var open = List<Row>(), pivots = List<Row>()
  for entries in take equations { open.push(Row(entries)) }
  loop {
    open.retain(row => row.height() > tolerance)
    tallest = open.find_max_by(row => row.height()) else break
    column = open[tallest].peak
    if open[tallest].height() <= rounding * movement(pivots, column) {
      for edit row in open { row.clear(column) }
      continue
    }

    pivot = open.swap_remove(tallest)
    for edit row in open {
      if row.eliminate(pivot) { row.find_peak() }
    }

    for edit row in pivots { _ = row.eliminate(pivot) }
    pivots.push(pivot)
  }

  // Each pivot now gives its own unknown in terms of the free ones, which have no pivot.
  var example = List.filled_by(unknown_count, column => 0.75 + 0.25 * F64(column + 1).sin())
  for row in pivots {
    var others = 0.0
    for column, entry in row.entries {
      if column != row.peak { others += entry * example[column] }
    }

    example[row.peak] = -others / row.entries[row.peak]
  }

  Solution { rank: pivots.size, example }
}
