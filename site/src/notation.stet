// Which notation the drawing's code is shown in. The choice outlasts a moment when there's no code.

pub table Notation | label: Str | legend: Str {
  gauss            | "Gauss"    | "From the solid point, along the arrow: over or under, then the crossing's number and sign."
  dowker           | "DT"       | "Passes are counted from the solid point. These are the partners of 1, 3, 5…, with a minus for an overpass."
  planar           | "PD"       | "Each crossing's edges, counterclockwise from the one that arrives below. The solid point is on edge 1."
}

pub var chosen = Notation.gauss

pub fn choose(notation: Notation) { @chosen = notation }
