import ./arch { Arch }

const dolphin = Point { x: 100, y: 600 }

fn landings(x: Int, y: Int, size: PuffSize, pockets: [Pocket] = []) -> List<(Int, Int)> {
  Puff { aim: Point { x, y }, size }.landings(dolphin, pockets).map(point => (point.x, point.y))
}

test "a puff fans out around its aim" {
  expect landings(300, 500, 3) == [(294, 500), (300, 500), (306, 500)]
}

test "a small puff carries farther than a big one" {
  expect landings(800, 600, 1) == [(590, 600)]
  expect Puff { aim: Point { x: 800, y: 600 }, size: 10 }.center(dolphin)
    == Point { x: 320, y: 600 }
}

test "a puff that's aimed at the dolphin itself stays there" {
  expect landings(100, 600, 1) == [(100, 600)]
}

test "rock stops a puff" {
  ledge = Arch {
    left: Point { x: 40, y: 440 },
    crown: Point { x: 100, y: 400 },
    right: Point { x: 160, y: 440 },
  }

  [(x, y)] = landings(100, 200, 1, pockets: [Pocket(ledge)]) else panic("there is one unit")
  expect x == 100 and 408 <= y <= 411
}

test "wherever it's aimed, a puff stays in the sea" (puff: Puff) {
  expect puff.landings(dolphin, []).all(point => point.is_in_sea())
}
