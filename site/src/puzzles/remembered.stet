// The elder's threads in each handmade log, as the pores along them. They were found by running
// `elder_network` for 25,000 rounds, which would keep a player waiting for too long.
import ../rules/lattice { Pore }

pub const threads_by_log: List<List<List<Pore>>> = [
  // First Light
  [[35, 36, 37, 38, 39, 54, 70, 84, 99, 98, 97, 96, 95, 79, 64, 49, 35]],
  // Two Larders
  [
    [76, 62, 47, 33, 34, 35, 36, 51, 67, 82, 97, 98, 99, 100, 101, 85, 70, 54, 40, 55],
    [55, 71, 72, 87, 88],
  ],
  // Heartwood
  [
    [5, 6, 7, 8, 9, 24, 25, 41, 56, 72, 86, 101, 115, 114, 129, 128, 127, 126, 125, 124],
    [5, 19, 18, 33, 47, 62, 77, 93, 108, 124],
  ],
  // The Narrows
  [
    [25, 26, 27, 43, 57, 73, 88, 103, 102, 116, 115, 114, 113, 112, 111, 110, 109, 108, 93, 78],
    [25, 40, 54, 53, 38, 37, 36, 35, 34, 33, 32, 47, 63, 64, 78],
  ],
  // Three Larders
  [
    [47, 32, 16, 31, 46, 62, 76, 92, 77, 63, 64, 65, 66, 51, 37, 22, 38, 53, 69, 84],
    [84, 99, 113, 112],
    [27, 42, 57, 73, 58, 43, 27],
    [92, 106, 107, 92],
  ],
  // Lean Season
  [
    [21, 22, 37, 52, 67, 68, 69, 70, 71, 85, 84, 99, 98, 97, 111, 110, 109, 108, 107, 92],
    [21, 36, 50, 49, 64, 78, 93, 92],
  ],
  // Company
  [
    [54, 39, 38, 37, 36, 35, 49, 64, 65, 66, 67, 68, 69, 54, 70, 84, 69],
    [64, 79, 95, 96, 97, 98, 99, 84],
  ],
  // Crossroads
  [
    [27, 26, 41, 40, 54, 53, 52, 51, 50, 65, 79, 95, 80, 66, 50],
    [54, 69, 84, 99, 98, 97, 96, 80],
    [95, 96, 111, 112, 97],
    [99, 113, 112],
  ],
  // Fairy Ring
  [
    [20, 21, 22, 23, 24, 39, 38, 52, 37, 36, 20, 35, 34, 48, 63, 64, 79, 80, 81, 67],
    [24, 40, 55, 71, 70, 54, 39],
    [52, 67, 82, 98, 99, 114, 100, 85, 71],
    [63, 78, 94, 109, 110, 95, 79],
    [110, 111, 112, 113, 114],
  ],
  // The Soft River
  [
    [25, 26, 42, 57, 73, 72, 56, 41, 25, 40, 54, 69, 68, 82, 97, 81, 80, 65, 49, 48],
    [47, 32, 16, 31, 46, 61, 76, 62, 47, 48],
    [49, 64, 63, 77, 76],
    [64, 79, 95, 96, 97],
    [72, 87, 103, 118, 104, 88, 73],
  ],
  // Gnarl
  [
    [16, 17, 18, 19, 35, 36, 21, 37, 36, 50, 35],
    [27, 26, 25, 40, 54, 53, 38, 37],
    [62, 46, 31, 16, 32, 47, 62, 77, 93, 108, 94, 79, 80, 65, 50, 66, 80],
    [71, 56, 42, 27, 43, 58, 73, 87, 103, 102, 86, 71, 70, 84, 99, 113, 112, 111, 110, 109],
    [103, 117, 116, 115, 114, 113],
    [108, 109],
  ],
  // The Old Giant
  [
    [22, 8, 23, 22, 21, 36, 35, 49, 64, 78, 77, 93, 108, 94, 78],
    [40, 24, 23, 39, 54, 40, 55, 71, 85, 84, 69, 54],
    [49, 65, 79, 94, 109, 108],
    [71, 86, 87, 103, 102, 101, 85],
    [84, 100, 101, 116, 102],
    [103, 117, 116],
  ],
]
