import ./arch { Arch }
import ./helpers { play, puff_at }
import ./pocket { Pocket }
import ./space { Point }

fn new_dive(reef: List<Pocket> = []) -> Dive {
  dolphin = Point { x: 450, y: 640 }
  Dive(Wreck {
    name: "",
    tip: "",
    mast_x: 450,
    load: Ends { bow: 5, stern: 5 },
    par: Effort { breaths: 2, air: 11 },
    dolphin,
    reef,
  })
}

fn under_bow(size: Int) -> Puff { puff_at(380, 600, size) }

fn under_stern(size: Int) -> Puff { puff_at(520, 600, size) }

test "the boat lifts once it has enough air at both ends" {
  var dive = new_dive()
  play(edit dive, [under_bow(6)])
  expect dive.phase() == :aiming and dive.air() == Ends { bow: 6, stern: 0 }
  play(edit dive, [under_stern(5)])
  expect dive.phase() == :raised and dive.breaths_left() == 3
  expect not dive.blow(under_bow(1))
}

test "too much air at one end holds the boat down, until the other is topped up" {
  var dive = new_dive()
  play(edit dive, [under_bow(6), under_stern(10)])
  expect dive.phase() == :aiming and dive.verdict() == :bow_down(2)
  play(edit dive, [under_bow(2)])
  expect dive.phase() == :raised
}

test "the fifth breath is the last, and it can still raise the boat" {
  var lost = new_dive(), won = new_dive()
  play(edit lost, [2, 2, 1].map(under_bow) + [3, 2].map(under_stern))
  expect lost.phase() == :out_of_breath and not lost.blow(under_bow(1))
  play(edit won, [2, 2, 2].map(under_bow) + [3, 2].map(under_stern))
  expect won.phase() == :raised
}

test "the dolphin waits for its last puff to settle" {
  var dive = new_dive()
  expect dive.blow(under_bow(3)) and not dive.blow(under_bow(3))
  expect dive.breaths_left() == 4
}

test "while air is on its way, a press is heeded once half a second has passed" {
  var dive = new_dive()
  expect dive.heeds_press(0s) and dive.blow(under_bow(3))
  expect dive.can_puff() and not dive.heeds_press(500ms) and dive.heeds_press(501ms)
  dive.settle()
  expect dive.heeds_press(0s) and dive.air() == Ends { bow: 3, stern: 0 }
}

test "no press is heeded after the fifth breath, or once the boat is up" {
  var spent = new_dive(), won = new_dive()
  play(edit spent, [1, 1, 1, 1].map(under_bow))
  expect spent.blow(under_bow(1)) and not spent.heeds_press(1s)
  play(edit won, [under_bow(6), under_stern(5)])
  expect not won.heeds_press(1s)
}

test "an early press spends no breath if the earlier air raises her" {
  var dive = new_dive()
  for puff in [under_bow(6), under_stern(5)] { expect dive.press(puff, 1s) is not none }
  expect dive.press(under_stern(10), 1s) is none
  expect dive.phase() == :raised and dive.puffs == [6, 5]
}

test "a full hold spills into the sea, and not into the other hold" {
  var dive = new_dive()
  play(edit dive, [10, 10].map(under_bow))
  expect dive.air() == Ends { bow: 18, stern: 0 } and dive.sea.lost == 2
}

// A full pocket, whose pufferfish will let 4 of its 6 units go under the stern.
fn guarded_pocket(is_puffed: Bool) -> Pocket {
  arch = Arch {
    left: Point { x: 580, y: 415 },
    crown: Point { x: 640, y: 400 },
    right: Point { x: 700, y: 430 },
  }

  Pocket(arch, held: 6, kind: :guarded(:left, is_puffed))
}

test "a pufferfish turns once after each puff, and the air that it frees counts" {
  var dive = new_dive(reef: [guarded_pocket(true)])
  play(edit dive, [under_bow(6)])
  expect dive.air() == Ends { bow: 6, stern: 4 }
    and dive.sea.pockets[2].kind == :guarded(:left, false)
  play(edit dive, [under_bow(1)])
  expect dive.sea.pockets[2].kind == :guarded(:left, true)
}

test "a pufferfish can't upset a boat that's ready to lift" {
  var dive = new_dive(reef: [guarded_pocket(false)])
  play(edit dive, [under_bow(6), under_stern(3), under_stern(1)])

  // The fish is puffed up now. One of these units reaches the stern, and two go in behind the fish.
  play(edit dive, [puff_at(582, 600, 3)])
  expect dive.phase() == :raised and dive.air() == Ends { bow: 6, stern: 5 }
  expect dive.sea.pockets[2].held == 4
}
