// Solves simultaneous linear equations exactly, by Gauss-Jordan elimination.
import ./fraction { Fraction }

// Each equation has a coefficient for every unknown, and then its right-hand side. Returns none
// unless there's exactly one solution.
pub fn solve(equations: [List<Int>]) -> List<Fraction>? {
  var rows = equations.map(equation => equation.map(number => fraction.whole(number)))
  unknowns = rows.size
  for column in 0..unknowns {
    offset = try rows[column..].find_where(row => not row[column].is_zero())
    rows.swap(column, column + offset)
    pivot = rows[column].map(it => it.divided_by(rows[column][column]))
    for edit row in rows { eliminate(edit row, pivot, column) }
    rows[column] = pivot
  }

  rows.map(row => row[unknowns])
}

// Takes away the multiple of `pivot` that leaves a zero in this column, where `pivot` has a one.
fn eliminate(edit row: List<Fraction>, pivot: [Fraction], column: Int) {
  factor = row[column]
  if factor.is_zero() { return }
  for at in column..row.size { row[at] = row[at].minus(factor.times(pivot[at])) }
}
