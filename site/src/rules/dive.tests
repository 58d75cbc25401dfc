import ./helpers { play, puff_at }

fn open_water() -> Dive {
  dolphin = Point { x: 450, y: 640 }
  Dive(Wreck { name: "", tip: "", mast_x: 450, load: Ends { bow: 5, stern: 5 }, dolphin, reef: [] })
}

fn under_bow(size: Int) -> Puff { puff_at(380, 600, size) }

fn under_stern(size: Int) -> Puff { puff_at(520, 600, size) }

test "the boat lifts once it has enough air at both ends" {
  var dive = open_water()
  play(edit dive, [under_bow(6)])
  expect dive.phase() == :aiming and dive.air() == Ends { bow: 6, stern: 0 }
  play(edit dive, [under_stern(5)])
  expect dive.phase() == :raised and dive.breaths_left() == 3
  expect not dive.blow(under_bow(1))
}

test "too much air at one end holds the boat down, until the other is topped up" {
  var dive = open_water()
  play(edit dive, [under_bow(6), under_stern(10)])
  expect dive.phase() == :aiming and dive.verdict() == :bow_down
  play(edit dive, [under_bow(2)])
  expect dive.phase() == :raised
}

test "the fifth breath is the last, and it can still raise the boat" {
  var lost = open_water(), won = open_water()
  play(edit lost, [2, 2, 1].map(under_bow) + [3, 2].map(under_stern))
  expect lost.phase() == :out_of_breath and not lost.blow(under_bow(1))
  play(edit won, [2, 2, 2].map(under_bow) + [3, 2].map(under_stern))
  expect won.phase() == :raised
}

test "the dolphin waits for its last puff to settle" {
  var dive = open_water()
  expect dive.blow(under_bow(3)) and not dive.blow(under_bow(3))
  expect dive.breaths_left() == 4
}

test "a full hold spills into the sea, and not into the other hold" {
  var dive = open_water()
  play(edit dive, [10, 10].map(under_bow))
  expect dive.air() == Ends { bow: 18, stern: 0 } and dive.sea.lost == 2
}
