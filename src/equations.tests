type Small = Int where -2 <= it <= 2

// The rank, by exact elimination in whole numbers.
fn exact_rank(take rows: List<List<Int>>) -> Int {
  var rank = 0
  for column in 0..4 {
    pivot = rows.remove(rows.find_where(row => row[column] != 0) else continue)
    rows =
      rows.map(row => List.filled_by(4, at => row[at] * pivot[column] - pivot[at] * row[column]))
    rank += 1
  }

  rank
}

test "matches exact arithmetic" (drawn: List<[Small; 4]>) {
  rows = drawn.map(row => row.map(entry => Int(entry)))
  solution = solve(rows.map(row => row.map(entry => F64(entry))), 4, 1e-6)
  expect solution.rank == exact_rank(rows)
  for row in rows {
    expect [0, 1, 2, 3].sum(at => F64(row[at]) * solution.example[at]).abs() < 1e-9
  }

  // An unknown can vary if saying that it's 0 says something new.
  for unknown in 0..4 {
    is_zero = List.filled_by(4, at => if at == unknown { 1 } else { 0 })
    expect (solution.example[unknown].abs() > 1e-9)
      == (exact_rank(rows + [is_zero]) > solution.rank)
  }
}

test "a small first equation doesn't turn rounding into a second" {
  solution = solve([[0.002, 0.0021], [1.0, 1.0]], 2, 0.001)
  expect solution.rank == 1 and solution.example.all(value => value.abs() >= 0.5)
}
