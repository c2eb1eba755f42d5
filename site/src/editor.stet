// The drawing that's open, and every way to change it.
import ./drawing/diagram { Diagram }
import ./drawing/figure { Figure }
import ./drawing/link
import ./drawing/reading { Reading }

const trefoil = "450.75_532.412_199.510_450.270_701.510_368.413~1_2_3"

pub var diagram: Diagram = link.parse(trefoil) else panic("the trefoil is a good link")

pub live reading = Reading(@diagram)
pub live figure = Figure(@diagram, @reading.coloring)

pub fn flip(number: Int) { @diagram = @diagram.flipped([number]) }
