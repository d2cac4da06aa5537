// Solves a square system by Gaussian elimination with partial pivoting. Each row holds an
// equation's coefficients and then its right-hand side. Returns none if there's no single, finite
// solution.
pub fn solve(take rows: List<List<F64>>) -> List<F64>? {
  size = rows.size
  for column in 0..size {
    largest = rows[column..].find_max_by(row => row[column].abs()) else panic("a row is left")
    rows.swap(column, column + largest)
    pivot = rows[column][column]
    if pivot == 0.0 { return none }
    for below in column + 1..size {
      factor = rows[below][column] / pivot
      for at in column..=size { rows[below][at] -= factor * rows[column][at] }
    }
  }

  var solution = List.filled(size, 0.0)
  for at in reverse 0..size {
    var rest = rows[at][size]
    for known in at + 1..size { rest -= rows[at][known] * solution[known] }
    solution[at] = rest / rows[at][at]
  }

  if solution.all(value => value.is_finite()) { solution } else { none }
}

test "solves a system whose first pivot is zero" {
  solution = solve([[0.0, 2.0, 1.0, 7.0], [1.0, 1.0, 0.0, 3.0], [4.0, 0.0, -1.0, 1.0]])
  expect solution is some(values)
    and values.map(value => value.to_fixed(9)) == ["1.000000000", "2.000000000", "3.000000000"]
}

test "an empty system has a solution, and a singular one doesn't" {
  expect solve([]) is some(values) and values.is_empty()
  expect solve([[1.0, 2.0, 3.0], [2.0, 4.0, 5.0]]) is none
}
