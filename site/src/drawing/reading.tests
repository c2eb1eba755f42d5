import ../testing/shapes

expect Reading(Diagram(shapes.trefoil)).is_colorable() == true
expect Reading(Diagram(shapes.trefoil).flipped([2])).is_colorable() == false
expect Reading(Diagram(shapes.waist(50))).code?.text() == ""
expect Reading(Diagram(shapes.waist(0))).code is none
expect Reading(Diagram(shapes.propeller(0))).is_colorable() is none
