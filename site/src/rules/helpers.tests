import ./dive { Dive }
import ./puff { Puff, PuffSize }
import ./space { Point }
import ./wreck { Wreck }

pub fn puff_at(x: Int, y: Int, size: PuffSize) -> Puff { Puff { aim: Point { x, y }, size } }

// Blows each puff, and waits for its air to settle.
pub fn play(edit dive: Dive, puffs: [Puff]) {
  for puff in puffs {
    expect dive.blow(puff)
    while dive.phase() == :bubbling { _ = dive.tick() }
  }
}

pub fn played(wreck: Wreck, solution: [(Int, Int, Int)]) -> Dive {
  var dive = Dive(wreck)
  play(edit dive, solution.map(((x, y, size)) => puff_at(x, y, size)))
  dive
}
