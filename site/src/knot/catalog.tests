import ../testing/knots { braid }
import ./jones

fn name_of(word: [Int]) -> Text? { name_for(try jones.of(braid(word))) }

test "each entry is the polynomial of that knot's braid" {
  words: List<List<Int>> = [
    [],
    [1, 1, 1],
    [-1, -1, -1],
    [1, -2, 1, -2],
    [1, 1, 1, 1, 1],
    [1, 1, 1, 2, -1, 2],
    [1, 1, 2, -1, -3, 2, -3],
    [1, 1, 1, -2, 1, -2],
    [1, 1, -2, 1, -2, -2],
    [1, 1, 1, 1, 1, 1, 1],
    [1, 1, 1, 2, -1, 2, 3, -2, 3],
    [1, 1, 1, 1, 1, 2, -1, 2],
    [1, 1, 2, -1, 2, 2, 3, -2, 3],
    [1, 1, 1, 1, 2, -1, 2, 2],
    [1, 1, -2, 1, 3, -2, 3],
    [1, -2, 1, -2, 3, -2, 3],
    [1, -2, 1, -2, 1, -2, 1, -2],
    [1, 2, 1, 2, 1, 2, 1, 2],
    [1, 1, 1, 2, 2, 2],
    [1, 1, 1, -2, -2, -2],
  ]

  expect words.filter_map(word => name_of(word)) == entries.map(entry => entry.0)
}

expect name_of([-1, -1, -1, -1, -1]) == "Cinquefoil, 5₁"
expect name_of(List.filled(9, 1)) is none
