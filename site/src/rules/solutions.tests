// For each wreck, the x, y and size of puffs that raise it in few breaths.
pub const quick_solutions: List<List<(Int, Int, Int)>> = [
  [(370, 600, 7), (480, 600, 5)],
  [(370, 690, 9), (260, 690, 10), (330, 690, 9)],
  [(480, 600, 10), (480, 600, 10), (200, 690, 9)],
  [(350, 600, 8), (500, 600, 6), (500, 600, 8)],
  [(410, 690, 10), (410, 690, 9), (230, 690, 10), (230, 690, 6)],
  [(520, 600, 10), (420, 600, 10), (520, 600, 8), (420, 600, 5)],
  [(700, 690, 9), (490, 690, 10), (460, 690, 9)],
  [(200, 690, 3), (320, 600, 10), (320, 600, 10), (320, 600, 9)],
  [(90, 690, 10), (430, 690, 8), (430, 690, 8), (420, 690, 4)],
]

// These raise it with little air.
pub const thrifty_solutions: List<List<(Int, Int, Int)>> = [
  quick_solutions[0],
  [(410, 480, 7), (410, 480, 7), (370, 690, 10), (370, 690, 1)],
  quick_solutions[2],
  quick_solutions[3],
  [(230, 690, 10), (230, 690, 7), (550, 690, 5), (550, 690, 5), (550, 690, 3)],
  quick_solutions[5],
  [(700, 690, 1), (510, 530, 5), (490, 690, 10), (460, 690, 9)],
  quick_solutions[7],
  quick_solutions[8],
]
