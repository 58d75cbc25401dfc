import ./space { Point }

// This is 120 wide, with its crown at a y of 100. Filled to 130 it has room for 6 units.
fn bowl(left_y: Int, right_y: Int) -> Arch {
  Arch {
    left: Point { x: 0, y: left_y },
    crown: Point { x: 60, y: 100 },
    right: Point { x: 120, y: right_y },
  }
}

fn pour(edit pocket: Pocket, units: Int) -> List<Arrival> {
  var arrivals = List<Arrival>()
  for _ in 0..units { arrivals.push(pocket.receive()) }
  arrivals
}

test "a pocket fills to its higher lip, and then overflows there" {
  var pocket = Pocket(bowl(160, 130), held: 3)
  expect pour(edit pocket, 4) == [:trapped, :trapped, :overflowed(:right), :overflowed(:right)]
  expect pocket.held == 5 and pocket.waterline == 130
}

test "level lips take turns" {
  var pocket = Pocket(bowl(130, 130), held: 6)
  expect pour(edit pocket, 3) == [:overflowed(:left), :overflowed(:right), :overflowed(:left)]
}

test "a slope holds nothing, and sends air to its high end" {
  high_end = Point { x: 0, y: 100 }
  var slope = Pocket(Arch { left: high_end, crown: high_end, right: Point { x: 120, y: 150 } })
  expect pour(edit slope, 2) == [:overflowed(:left), :overflowed(:left)]
}

test "the waterline falls with each unit, fastest where the pocket is narrow" {
  // The area under a parabola grows as its depth to the power of 1.5.
  waterlines = [0, 1, 3, 6].map(held => Pocket(bowl(130, 130), held: held).waterline)
  expect waterlines == [100, 109, 119, 130]
}

test "a shell tips its whole load as it fills, and then starts again" {
  var shell = Pocket(bowl(160, 130), held: 3, kind: :shell)
  expect pour(edit shell, 3) == [:trapped, :tipped(:right, 5), :trapped]
  expect shell.held == 1
}

test "a closed lip is passed over, however high it is" {
  var pocket = Pocket(bowl(130, 115), held: 4, kind: :guarded(:right, true))
  expect pour(edit pocket, 3) == [:trapped, :trapped, :overflowed(:left)]
}

test "when a pufferfish lets go, the air below its lip has to leave" {
  var pocket = Pocket(bowl(130, 115), held: 6, kind: :guarded(:right, true))
  expect pocket.turn_fish() == 4 and pocket.outlet() == :right
  expect pocket.turn_fish() == 0 and pocket.outlet() == :left and pocket.held == 2
}

test "a shell can't begin full" {
  var shell = Pocket(bowl(160, 130), held: each(4, 5, 9), kind: :shell)
  expect shell.held == 4 and shell.capacity() == 5
  expect shell.receive() == :tipped(:right, 5)
}

test "a shell that has room for nothing tips each unit" {
  var shell = Pocket(bowl(160, 101), held: 1, kind: :shell)
  expect shell.held == 0 and pour(edit shell, 2) == [:tipped(:right, 1), :tipped(:right, 1)]
}

test "level lips remember whose turn it is while a pufferfish comes and goes" {
  var pocket = Pocket(bowl(130, 130), held: 6, kind: :guarded(:right, false))
  expect pocket.receive() == :overflowed(:left)
  expect pocket.turn_fish() == 0 and pocket.turn_fish() == 0
  expect pocket.receive() == :overflowed(:right)
}
