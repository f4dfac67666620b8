// Solves the same linear equations for many right-hand sides, by LU factors.

import math

pub type Factors { rows: List<List<F64>> }

// It doesn't pivot, which is safe for bounced light: every bounce loses some, so each diagonal
// entry stays positive.
pub fn Factors.new(take matrix: List<List<F64>>) -> Factors {
  var rows = matrix
  for at in 1..rows.size { eliminate(edit rows[at], rows[..at]) }
  Factors { rows }
}

simd fn eliminate(edit row: [F64], finished: [List<F64>]) {
  for at, pivot_row in finished {
    if row[at] == 0.0 { continue }

    multiple = row[at] / pivot_row[at]
    row[at] = multiple
    for column in at + 1..row.size { row[column] -= multiple * pivot_row[column] }
  }
}

// Replaces the right-hand side with the answer.
pub fn Factors.solve(self, edit values: [F64]) {
  for at, row in @rows { values[at] -= math.dot(row[..at], values[..at]) }

  for at, row in reverse @rows {
    values[at] = (values[at] - math.dot(row[at + 1..], values[at + 1..])) / row[at]
  }
}
