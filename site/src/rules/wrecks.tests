import random
import ./bubble { leaving }
import ./dive { Dive }
import ./helpers { played, puff_at }
import ./puff { Puff, PuffSize }
import ./solutions { quick_solutions, thrifty_solutions }
import ./space { sea_width, seabed_y, surface_y }
import ./wreck { rail_y }

test "every wreck can be raised, and none floats by itself" {
  index = each(0..wrecks.size)
  expect Dive(wrecks[index]).phase() == :aiming
  expect played(wrecks[index], quick_solutions[index]).phase() == :raised
  expect played(wrecks[index], thrifty_solutions[index]).phase() == :raised
}

test "every pearl can be won" {
  index = each(0..wrecks.size)
  wreck = wrecks[index]
  expect played(wreck, quick_solutions[index]).effort().breaths == wreck.par.breaths
  expect played(wreck, thrifty_solutions[index]).effort().air == wreck.par.air
}

// The logbook knows a wreck by its name.
expect Set.of(wrecks.map(wreck => wreck.name)).size == wrecks.size

test "each hold has room for more than its load" {
  dive = Dive(wrecks[each(0..wrecks.size)])
  expect 0 < dive.wreck.load.bow < dive.room().bow and 0 < dive.wreck.load.stern < dive.room().stern
}

// Level lips take turns, so the side that's shown as next would depend on air that's on its way.
test "no pufferfish's ledge has level lips" {
  for pocket in wrecks[each(0..wrecks.size)].reef {
    expect pocket.kind is not :guarded(_, _) or pocket.arch.left.y != pocket.arch.right.y
  }
}

test "no rock is in the way of a rising boat" {
  wreck = wrecks[each(0..wrecks.size)]
  for pocket in wreck.reef { expect pocket.arch.top_at(pocket.arch.crown.x) > rail_y + 10 }
}

// Air that went round in a loop would never settle, and the dive would never go on.
test "whichever lip air can leave by, it next meets a higher pocket or the surface" {
  sea = Dive(wrecks[each(0..wrecks.size)]).sea
  for index, pocket in sea.pockets {
    has_two_outlets = pocket.kind is :guarded(_, _) or pocket.arch.left.y == pocket.arch.right.y
    for side in Side.all {
      if side != pocket.outlet() and not has_two_outlets { continue }
      :spilling(past) = leaving(pocket, side, pocket.arch.crown).motion else panic("it's spilling")
      end = sea.way_up(past).last() else past
      met = sea.pockets.filter(
        other => other.arch.spans(end.x) and other.underside_at(end.x) == end.y
      )

      // The first two pockets are the holds, whose air has to reach the surface.
      expect end.y < surface_y + 8 or (index >= 2 and met.size == 1)
      expect met.all(other => other.arch.crown.y < pocket.arch.crown.y)
    }
  }
}

type WreckIndex = Int where 0 <= it < wrecks.size
type AimX = Int where 0 <= it <= sea_width
type AimY = Int where 0 <= it <= seabed_y

test "a bubble is never inside rock or outside the sea" (
  index: WreckIndex,
  puffs: [(AimX, AimY, PuffSize); 3],
) {
  watch_bubbles(wrecks[index], puffs.map(((x, y, size)) => puff_at(x, y, size)))
}

// Generated aims lean toward the corners, and seldom tip a shell or fill a pocket.
test "no bubble of a solution is ever inside rock or outside the sea" {
  index = each(0..wrecks.size)
  for solution in [quick_solutions[index], thrifty_solutions[index]] {
    watch_bubbles(wrecks[index], solution.map(((x, y, size)) => puff_at(x, y, size)))
  }
}

test "no bubble of five big puffs under the reef is inside rock or outside the sea" (seed: u16) {
  var rng = random.new(seed), puffs = List<Puff>()
  wreck = wrecks[rng.below(wrecks.size)]
  for _ in 0..5 {
    puffs.push(puff_at(rng.below(sea_width), rng.between(400, 700), 10 - rng.below(5)))
  }

  watch_bubbles(wreck, puffs)
}

fn watch_bubbles(wreck: Wreck, puffs: [Puff]) {
  var dive = Dive(wreck)
  for puff in puffs {
    _ = dive.blow(puff)
    while dive.phase() == :bubbling {
      _ = dive.tick()
      for bubble in dive.sea.bubbles {
        expect bubble.at.is_in_sea()
        expect not dive.sea.pockets.any(pocket => pocket.arch.is_within(0, bubble.at))
      }
    }
  }
}
