import ../knot/catalog
import ../knot/jones
import ./reading { Reading }

fn describe(example: Example) -> Text? {
  code = try Reading(example.diagram()).code
  name = try catalog.name_for(try jones.of(code))
  "{code.passes.size / 2}: {name}"
}

test "each example has a code, and is the knot that it says" {
  expect Example.all.filter_map(describe) == [
    "0: Unknot, 0₁", "3: Right-handed trefoil, 3₁", "4: Figure-eight, 4₁", "5: Cinquefoil, 5₁",
    "6: Square knot, 3₁ # 3₁*", "7: Endless knot, 7₄", "8: Carrick mat, 8₁₈", "11: Unknot, 0₁",
  ]
}
