import ./arch { Arch }

// This is 120 wide, and has room for 5 units. It overflows to the right.
fn bowl(x: Int, y: Int) -> Arch {
  Arch {
    left: Point { x, y: y + 60 },
    crown: Point { x: x + 60, y },
    right: Point { x: x + 120, y: y + 30 },
  }
}

fn release_at(edit sea: Sea, x: Int, units: Int) {
  sea.release(List.filled(units, Bubble { at: Point { x, y: 700 }, motion: :rising }))
}

fn settle(edit sea: Sea) {
  while not sea.is_still() { _ = sea.tick() }
}

fn held(sea: Sea) -> List<Int> { sea.pockets.map(pocket => pocket.held) }

test "air in open water rises, and is lost" {
  var sea = Sea([Pocket(bowl(100, 400))])
  release_at(edit sea, 221, 3)
  _ = sea.tick()
  expect (sea.rising(), sea.trapped(), sea.lost) == (3, 0, 0)
  settle(edit sea)
  expect (sea.rising(), sea.trapped(), sea.lost) == (0, 0, 3)
}

test "a full pocket spills into the one above its lip, and that one to the surface" {
  var sea = Sea([Pocket(bowl(200, 300)), Pocket(bowl(100, 500))])
  release_at(edit sea, 110, 7)
  settle(edit sea)
  expect held(sea) == [2, 5] and sea.lost == 0
  release_at(edit sea, 110, 7)
  settle(edit sea)
  expect held(sea) == [5, 5] and sea.lost == 4
}

test "a bubble slides up a slope to the pocket beyond it, and never through the rock" {
  high_end = Point { x: 400, y: 500 }
  slope = Arch { left: Point { x: 100, y: 560 }, crown: high_end, right: high_end }
  var sea = Sea([Pocket(slope), Pocket(bowl(380, 300))])
  release_at(edit sea, 105, 1)
  while not sea.is_still() {
    expect not slope.is_within(0, sea.bubbles[0].at)
    _ = sea.tick()
  }

  expect held(sea) == [0, 1]
}

test "one unit can tip a shell, whose load tips the next" {
  shells = [
    Pocket(bowl(100, 500), held: 4, kind: :shell),
    Pocket(bowl(200, 300), held: 2, kind: :shell),
  ]
  var sea = Sea(shells)
  release_at(edit sea, 110, 1)
  settle(edit sea)
  expect held(sea) == [0, 2] and sea.lost == 5
}

test "a current carries air sideways, along the way that was foretold" {
  stream = Current {
    top_left: Point { x: 0, y: 501 },
    bottom_right: Point { x: 900, y: 560 },
    toward: :right,
  }

  var sea = Sea([Pocket(bowl(80, 400)), Pocket(bowl(200, 400))], currents: [stream])

  // The bubble spends 15 ticks in the current.
  expect sea.way_up(Point { x: 140, y: 700 }).last() == Point { x: 260, y: 400 }
  release_at(edit sea, 140, 2)
  settle(edit sea)
  expect held(sea) == [0, 2]
}

// A crown at 100 or 120 would have left this bubble stuck at a wall, so Arch refuses those.
test "a bubble reaches the crown of the steepest arch that's allowed" {
  (left, right) = (Point { x: 100, y: 450 }, Point { x: 120, y: 450 })
  var sea = Sea([Pocket(Arch { left, crown: Point { x: each(101, 119), y: 400 }, right })])
  release_at(edit sea, 112, 1)
  for _ in 0..200 { _ = sea.tick() }
  expect sea.is_still() and held(sea) == [1]
}
