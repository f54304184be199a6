// With so few values, rows often depend on each other.
type Small = Int where -2 <= it <= 2

fn factor_of(rows: [List<F64>], columns: Size) -> Factor {
  var result = Factor(columns, 1.0)
  for row in rows {
    entries = List.filled_by(columns, column => Entry { column, value: row[column] })
    result.add_row(entries.filter(entry => entry.value != 0.0), 1.0)
  }

  result
}

fn halves(row: [Small]) -> List<F64> { row.map(value => F64(value) / 2.0) }

// BᵀB x.
fn apply(rows: [List<F64>], x: [F64]) -> List<F64> {
  List.filled_by(x.size, column => rows.sum(row => row[column] * dot(row, x)))
}

// Where there's a null space, rounding adds millions of times the answer along it, which costs
// digits. So this does as statics does there: it drops that part, and solves for what's left over.
fn check_solves(drawn: [[Small; 5]], answer: [Small; 5]) {
  rows = drawn.map(row => halves(row))
  target = apply(rows, halves(answer))
  factored = factor_of(rows, 5)
  free = factored.null_space(1e-9)
  var left_over = copy target
  for _ in 0..(if free.is_empty() { 1 } else { 2 }) {
    var step = factored.solve(copy left_over)
    remove_parts_along(edit step, free)
    for i, reached in apply(rows, step) { left_over[i] -= reached }
  }

  for value in left_over { expect value.is_near(0.0, 1e-9) }
}

test "solves every system that has an answer" (drawn: List<[Small; 5]>, answer: [Small; 5]) {
  check_solves(drawn, answer)
}

test "solves a system of many rows that are all alike" {
  row: [Small; 5] = [0, -2, -2, 2, -2]
  check_solves(List.filled(26, row), [0, -2, -2, 2, -1])
}

test "the null space is at right angles to every row, and to itself" (drawn: List<[Small; 5]>) {
  rows = drawn.map(row => halves(row))
  basis = factor_of(rows, 5).null_space(1e-9)
  expect basis.size >= 5 - rows.size
  for i, vector in basis {
    for row in rows { expect dot(row, vector).abs() < 1e-9 }
    for j, other in basis {
      expect dot(vector, other).is_near(if i == j { 1.0 } else { 0.0 }, 1e-9)
    }
  }
}

test "rounding doesn't hide that a row depends on the others" {
  expect factor_of([[0.1, 0.2, 0.3], [0.4, 0.5, 0.6], [0.7, 0.8, 0.9]], 3).null_space(1e-9).size
    == 1
  expect factor_of([[0.1, 0.2, 0.3], [0.4, 0.5, 0.6], [0.7, 0.8, 0.900001]], 3).null_space(1e-9)
    == []
}
