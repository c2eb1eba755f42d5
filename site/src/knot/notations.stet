// The codes that knot tables and other programs use.
import ./gauss { Code }

// The planar diagram code has the four edges at each crossing, counterclockwise from the one that
// arrives underneath. Edges are numbered in travel order, and the curve starts on edge 1.
pub fn planar(code: Code) -> List<[Int; 4]> {
  code.visits().map(visits => {
    (under_in, under_out) = (visits.under + 1, (visits.under + 1) % code.passes.size + 1)
    (over_in, over_out) = (visits.over + 1, (visits.over + 1) % code.passes.size + 1)
    if visits.is_positive {
      [under_in, over_out, under_out, over_in]
    } else {
      [under_in, over_in, under_out, over_out]
    }
  })
}

pub fn planar_text(code: Code) -> Text {
  crossings = planar(code).map(edges => "X[{edges.map(edge => "{edge}").join(",")}]")
  "PD[{crossings.join(", ")}]"
}

// When the passes are counted from 1, each crossing gets an odd and an even number. The
// Dowker-Thistlethwaite code lists the partners of 1, 3, 5 and so on, with a minus for an overpass.
pub fn dowker(code: Code) -> List<Int> {
  pairs = code.visits().map(visits => {
    (over, under) = (visits.over + 1, visits.under + 1)
    if over % 2 == 1 { (over, under) } else { (under, -over) }
  })

  pairs.sorted().map(((_, even)) => even)
}

pub fn dowker_text(code: Code) -> Text { "DT[{dowker(code).map(even => "{even}").join(", ")}]" }
