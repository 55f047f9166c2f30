// Solves a system of linear equations in which each unknown depends only on those near it.

// A symmetric matrix whose entries are all near its diagonal. `rows[i][k]` is the entry in row `i`
// and column `i + k`, and every row has the same size.
pub data Band { rows: List<List<F64>> }

// Returns the x for which `band` times x is `totals`, by Gaussian elimination. The matrix has to be
// positive definite, since no rows are exchanged.
pub fn solve(take band: Band, take totals: List<F64>) -> List<F64> {
  require band.rows.size == totals.size

  size = totals.size
  for i in 0..size {
    row = copy band.rows[i]
    if not (row[0] > 0.0) { panic("the matrix is positive definite") }
    width = min(row.size, size - i)
    for k in 1..width {
      if row[k] == 0.0 { continue }
      factor = row[k] / row[0]
      totals[i + k] -= factor * totals[i]
      for later in k..width { band.rows[i + k][later - k] -= factor * row[later] }
    }
  }

  for i, row in reverse band.rows {
    for k in 1..min(row.size, size - i) { totals[i] -= row[k] * totals[i + k] }
    totals[i] /= row[0]
  }

  totals
}

test "solves a gambler's ruin" {
  // From the ith of three places between two cliffs, the chance of falling off the right is i / 4.
  band = Band { rows: [[2.0, -1.0], [2.0, -1.0], [2.0, 0.0]] }
  expect solve(band, [0.0, 0.0, 1.0]).map(x => x.to_fixed(9))
    == ["0.250000000", "0.500000000", "0.750000000"]
}
