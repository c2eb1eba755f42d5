import ../testing/routes { pairings, random_route, routes_with }

// Gusein-Zade and Duzhin counted the curves that have a start and a direction. It's OEIS A054993.
test "as many codes are accepted as there are curves" {
  for crossings, curves in [1, 2, 8, 42, 260, 1796] {
    expect pairings(crossings).sum(partners => routes_with(partners).size) == curves
  }
}

fn by_turns(count: Int) -> List<Bool> { List.filled_by(count, pass => pass % 2 == 0) }

fn could_be_dowker(partners: [Int]) -> Bool {
  List.filled_by(partners.size, pass => (pass + partners[pass]) % 2).all(parity => parity == 1)
}

test "signs are found just when trying them all finds some, up to 6 crossings" {
  set_time_limit(120s)
  for partners in pairings(each(0..=6)).filter(could_be_dowker) {
    chosen = Route.with_signs_chosen(partners, by_turns(partners.size))
    expect (chosen is none) == routes_with(partners).is_empty()
  }
}

test "signs are found for any curve's code, and the first crossing is positive" (seed: u32) {
  route = random_route(seed, 1 + seed % 40)
  overpasses = route.symbols.map(symbol => symbol.is_over)
  chosen = Route.with_signs_chosen(route.partners, overpasses) else panic("it has a curve")
  expect chosen.partners == route.partners and chosen.symbols.map(it => it.is_over) == overpasses
  expect chosen.symbols[0].is_positive
}
