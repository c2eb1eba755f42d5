// Linear equations modulo 3, solved by Gauss-Jordan elimination.

// Each of the `sums` lists the indexes of unknowns that have to add up to zero. Returns values that
// aren't all zero, if there are such values. The first that isn't zero is 1.
pub fn nonzero_solution(sums: [List<Int>], unknowns: Size) -> List<Int>? {
  var rows = sums.map(sum => List.filled_by(unknowns, i => Int(sum.count(term => term == i)) % 3))
  for column in 0..unknowns {
    if not eliminate(edit rows, column) { return solution_with_free(rows, column, unknowns) }
  }

  none
}

// Leaves a 1 in the column's own row and zeros in the others. Returns false if no row can supply
// it.
fn eliminate(edit rows: List<List<Int>>, column: Int) -> Bool {
  offset = rows[column..].find_where(row => row[column] != 0) else return false
  rows.swap(column, column + offset)
  pivot = divided(rows[column], rows[column][column])
  for edit row in rows {
    factor = 3 - row[column]
    if factor == 3 { continue }
    for i in column..pivot.size { row[i] = (row[i] + factor * pivot[i]) % 3 }
  }

  rows[column] = pivot
  true
}

// Sets the first free unknown to -1 and the later ones to 0, which decides the earlier ones.
fn solution_with_free(rows: [List<Int>], free: Int, unknowns: Size) -> List<Int> {
  var values = List.filled(unknowns, 0)
  values[free] = 2
  for i in 0..free { values[i] = rows[i][free] }
  divided(values, values.first_where(value => value != 0) else panic("the free one isn't zero"))
}

// Modulo 3, both 1 and 2 are their own inverses.
fn divided(values: [Int], divisor: Int) -> List<Int> { values.map(value => value * divisor % 3) }

expect nonzero_solution([[0, 1, 2], [0]], 3) == [0, 1, 2]
expect nonzero_solution([[0, 1], [0, 1, 1]], 2) is none
