// Drawings to start from.
import ../geometry/sheet { Point }
import ./diagram { Diagram }

// Each one alternates, except at the crossings that it flips.
pub table Example | title: Str     | flips: [Int] {
  unknot          | "Unknot"       | []
  trefoil         | "Trefoil"      | []
  figure_eight    | "Figure-eight" | []
  cinquefoil      | "Cinquefoil"   | []
  square          | "Square knot"  | [1, 2, 3]
  endless         | "Endless knot" | []
  carrick_mat     | "Carrick mat"  | []
  tangle          | "Untangle me"  | [3, 5, 8]
}

pub fn Example.diagram(self) -> Diagram {
  Diagram(coordinates(self).map(((x, y)) => Point(x, y))).flipped(@flips)
}

table coordinates(example: Example) -> List<(Int, Int)> {
  :unknot       => [(450, 100), (613, 167), (680, 330), (613, 493), (450, 560), (287, 493), (220, 330), (287, 167)]
  :trefoil      => [(565, 110), (552, 427), (284, 596), (170, 397), (450, 250), (730, 397), (616, 596), (348, 427), (335, 110)]
  :figure_eight => [(548, 95), (548, 265), (378, 470), (612, 598), (722, 400), (450, 195), (178, 400), (288, 598), (522, 470), (352, 265), (352, 95)]
  :cinquefoil   => [(514, 67), (619, 290), (665, 532), (561, 607), (345, 489), (166, 320), (206, 198), (450, 167), (694, 198), (734, 320), (555, 489), (339, 607), (235, 532), (281, 290), (386, 67)]
  :square       => [(450, 405), (200, 408), (72, 204), (223, 117), (335, 330), (223, 543), (72, 456), (200, 252), (450, 255), (700, 252), (828, 456), (677, 543), (565, 330), (677, 117), (828, 204), (700, 408)]
  :endless      => [(114, 165), (263, 148), (395, 270), (505, 390), (637, 512), (786, 495), (670, 264), (450, 121), (230, 264), (114, 495), (263, 512), (395, 390), (505, 270), (637, 148), (786, 165), (670, 396), (450, 539), (230, 396)]
  :carrick_mat  => [(722, 203), (614, 400), (450, 425), (286, 400), (178, 203), (323, 58), (520, 166), (545, 330), (520, 494), (323, 602), (178, 457), (286, 260), (450, 235), (614, 260), (722, 457), (577, 602), (380, 494), (355, 330), (380, 166), (577, 58)]
  :tangle       => [(130, 110), (390, 90), (630, 330), (530, 575), (365, 520), (375, 275), (610, 75), (800, 190), (700, 445), (450, 440), (150, 450), (110, 580), (235, 560), (240, 250), (490, 215), (740, 320), (800, 550), (640, 560), (460, 335), (130, 310)]
}
