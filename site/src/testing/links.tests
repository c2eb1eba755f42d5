// Drawings for the tests, each as the part of its address that follows "#".

// The points of `shapes.bow_tie`. They aren't a good link by themselves, since they have a
// crossing.
pub const bow_tie_points = "250.430_650.230_650.430_250.230"

// Its code is "U1- O1-". The older form of the link has no length.
pub const bow_tie_link = "34~{bow_tie_points}~-1"
pub const older_bow_tie_link = "{bow_tie_points}~-1"

// These have codes, though other crossings stand close all round crossing 3, or crossing 2.
pub const link_with_3_hemmed_in =
  "76~269.36_207.80_174.340_463.544_791.154_214.576_525.243_195.497~-1_2_3_-4_5_-6"

pub const link_with_2_hemmed_in =
  "93~646.461_821.180_478.430_187.73_74.581_616.404_136.596_238.328_347.409_829.361~1_2_-3_-4_-5_-6"

// This has 40 crossings, 80 points, and 41 terms in its Jones polynomial.
pub const link_of_forty = "761~849.330_693.373_602.387_694.482_685.566_546.498_477.453_425.563_327.607_320.485_329.418_177.452_70.420_201.344_281.311_154.241_127.159_288.191_373.219_375.103_450.39_508.153_527.219_658.152_773.159_681.260_619.311_769.348_830.420_663.425_571.418_617.529_573.607_470.512_423.453_327.546_215.566_260.448_298.387_138.385_51.330_207.287_298.273_206.178_215.94_354.162_423.207_475.97_573.53_580.175_571.242_723.208_830.240_699.316_619.349_746.419_773.501_612.469_527.441_525.557_450.621_392.507_373.441_242.508_127.501_219.400_281.349_131.312_70.240_237.235_329.242_283.131_327.53_430.148_477.207_573.114_685.94_640.212_602.273_762.275~1_-2_-3_4_5_-6_-7_8_9_-10_-11_12_13_-14_-15_16_17_-18_-19_20_21_-22_-23_24_25_-26_-27_28_-29_30_-31_32_-33_34_-35_36_-37_38_-39_40"
