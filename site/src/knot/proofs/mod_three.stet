// Why elimination misses no solution: each row stays an equation that follows from the given ones,
// and in the end there's a row for each unknown that says that it's zero.
part of mod_three

spec fn is_row(row: [Int], unknowns: Int) -> Bool {
  row.size == unknowns and every digit in row { 0 <= digit <= 2 }
}

// The first `count` values, each times its coefficient in the row.
spec fn weighted(row: [Int], values: [Int], count: Int) -> Int {
  require 0 <= count <= row.size, count <= values.size

  if count == 0 {
    0
  } else {
    weighted(row, values, count - 1) + row[count - 1] * values[count - 1]
  }
}

spec fn follows(row: [Int], sums: [List<Int>], unknowns: Int) -> Bool {
  is_row(row, unknowns) and every values: List<Int> {
    if values.size == unknowns and solves(values, sums) { weighted(row, values, unknowns) % 3 == 0 }
  }
}

// The first columns are those of the identity matrix.
spec fn is_reduced(rows: [List<Int>], columns: Int) -> Bool {
  columns <= rows.size and every index, row in rows {
    columns <= row.size and every i in 0..columns {
      row[i] == if i == index { 1 } else { 0 }
    }
  }
}

spec fn is_mix(mix: [Int], row: [Int], factor: Int, other: [Int]) -> Bool {
  mix.size == row.size
    and row.size == other.size
    and every i in 0..mix.size { mix[i] == (row[i] + factor * other[i]) % 3 }
}

proof fn mix_follows(
  mix: [Int],
  row: [Int],
  factor: Int,
  other: [Int],
  sums: [List<Int>],
  unknowns: Int,
) {
  require 0 <= factor <= 2, is_mix(mix, row, factor, other)
  require follows(row, sums, unknowns), follows(other, sums, unknowns)
  claim follows(mix, sums, unknowns)

  prove every values: List<Int> {
    if values.size == unknowns and solves(values, sums) { weighted(mix, values, unknowns) % 3 == 0 }
  } by {
    mix_weight(mix, row, factor, other, values, unknowns)
  }
}

proof fn mix_weight(mix: [Int], row: [Int], factor: Int, other: [Int], values: [Int], count: Int) {
  require 0 <= factor <= 2, is_mix(mix, row, factor, other), 0 <= count <= values.size
  require is_row(row, values.size), is_row(other, values.size)
  claim (
    weighted(row, values, count) + factor * weighted(other, values, count)
      - weighted(mix, values, count)
  ) % 3 == 0

  if count > 0 { mix_weight(mix, row, factor, other, values, count - 1) }
}

spec fn is_tally(row: [Int], sum: [Int]) -> Bool {
  every i in 0..row.size { row[i] == sum.count(term => term == i) % 3 }
}

proof fn tally_follows(row: [Int], sum: List<Int>, sums: [List<Int>], unknowns: Int) {
  require row.size == unknowns, is_tally(row, sum), sums.has(sum)
  claim follows(row, sums, unknowns)

  prove every values: List<Int> {
    if values.size == unknowns and solves(values, sums) { weighted(row, values, unknowns) % 3 == 0 }
  } by {
    tally_weight(row, sum, values, unknowns)
  }
}

proof fn tally_weight(row: [Int], sum: [Int], values: [Int], count: Int) {
  require is_tally(row, sum), row.size == values.size, 0 <= count <= values.size
  claim (total(sum, values[..count]) - weighted(row, values, count)) % 3 == 0

  if count > 0 {
    tally_weight(row, sum, values, count - 1)
    one_more_unknown(sum, values, count - 1)
  }
}

proof fn one_more_unknown(sum: [Int], values: [Int], index: Int) {
  require 0 <= index < values.size
  claim total(sum, values[..index + 1])
    == total(sum, values[..index]) + sum.count(term => term == index) * values[index]

  if sum.size > 0 { one_more_unknown(sum[..sum.size - 1], values, index) }
}

proof fn only_zero(rows: [List<Int>], sums: [List<Int>], unknowns: Int) {
  require is_reduced(rows, unknowns), every row in rows { follows(row, sums, unknowns) }
  claim every values: List<Int> {
    if values.size == unknowns and solves(values, sums) {
      every i in 0..unknowns { values[i] % 3 == 0 }
    }
  }
}
