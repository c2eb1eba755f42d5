// Linear equations modulo 3, solved by Gauss-Jordan elimination.
part proofs/mod_three

// Each of the `sums` lists the indexes of unknowns that have to add up to zero.
pub spec fn solves(values: [Int], sums: [List<Int>]) -> Bool {
  every sum in sums { total(sum, values) % 3 == 0 }
}

pub spec fn total(sum: [Int], values: [Int]) -> Int { sum.sum(term => values.get(term) else 0) }

pub spec fn force_zeros(sums: [List<Int>], unknowns: Int) -> Bool {
  every values: List<Int> {
    if values.size == unknowns and solves(values, sums) {
      every i in 0..unknowns { values[i] % 3 == 0 }
    }
  }
}

// Returns values that aren't all zero, if there are such values. The first that isn't zero is 1.
pub fn nonzero_solution(sums: [List<Int>], unknowns: Size) -> List<Int>? {
  claim if result is none { force_zeros(sums, unknowns) }

  var rows = List<List<Int>>()
  for sum in sums {
    row = List.filled_by(unknowns, i => Int(sum.count(term => term == i)) % 3)
    proof tally_follows(row, sum, sums, unknowns)
    rows.push(row)
  }

  for column in 0..unknowns {
    // No row rules out a solution of the given equations, and the earlier columns are done.
    invariant is_reduced(rows, column) and every row in rows { follows(row, sums, unknowns) }

    if not eliminate(edit rows, column, proof_only(sums), proof_only(unknowns)) {
      return solution_with_free(rows, column, unknowns)
    }
  }

  proof only_zero(rows, sums, unknowns)
  none
}

// Leaves a 1 in the column's own row and zeros in the others. Returns false if no row can supply
// it.
fn eliminate(
  edit rows: List<List<Int>>,
  column: Int,
  sums: ProofOnly<[List<Int>]>,
  unknowns: ProofOnly<Size>,
) -> Bool {
  proved require 0 <= column < unknowns and is_reduced(rows, column)
  proved require every row in rows { follows(row, sums, unknowns) }
  claim every row in rows { follows(row, sums, unknowns) }
  claim if result { is_reduced(rows, column + 1) }

  offset = rows[column..].find_where(row => row[column] != 0) else return false
  rows.swap(column, column + offset)
  pivot = divided(rows[column], rows[column][column])
  proof mix_follows(pivot, rows[column], rows[column][column] - 1, rows[column], sums, unknowns)
  prove pivot[column] == 1 and every i in 0..column { pivot[i] == 0 }
  for index in 0..rows.size {
    invariant every row in rows { follows(row, sums, unknowns) }
    invariant is_reduced(rows, column)
    invariant every done in 0..index { rows[done][column] == 0 }

    factor = 3 - rows[index][column]
    if factor == 3 { continue }
    spec before = rows[index]
    add_multiple(edit rows[index], factor, pivot, column)
    proof mix_follows(rows[index], before, factor, pivot, sums, unknowns)
  }

  rows[column] = pivot
  true
}

fn add_multiple(edit row: List<Int>, factor: Int, pivot: [Int], column: Int) {
  proved require 0 <= column <= pivot.size and is_row(row, pivot.size)
  proved require every i in 0..column { pivot[i] == 0 }
  claim is_mix(row, old row, factor, pivot)

  for i in column..pivot.size { row[i] = (row[i] + factor * pivot[i]) % 3 }
}

// Sets the first free unknown to -1 and the later ones to 0, which decides the earlier ones.
fn solution_with_free(rows: [List<Int>], free: Int, unknowns: Size) -> List<Int> {
  var values = List.filled(unknowns, 0)
  values[free] = 2
  for i in 0..free { values[i] = rows[i][free] }
  divided(values, values.first_where(value => value != 0) else panic("the free one isn't zero"))
}

// Modulo 3, both 1 and 2 are their own inverses.
fn divided(values: [Int], divisor: Int) -> List<Int> { values.map(value => value * divisor % 3) }

expect nonzero_solution([[0, 1, 2], [0]], 3) == [0, 1, 2]
expect nonzero_solution([[0, 1], [0, 1, 1]], 2) is none
