// A plain model of a dive, which has no bubbles and no clock. It follows each unit to its end
// before it starts on the next, so it also shows that timing never changes a result.
import random
import ./arch { Arch }
import ./dive { Dive }
import ./helpers { play, puff_at }
import ./pocket { Kind }
import ./puff { PuffSize }
import ./space { Point, Side }
import ./wreck { Wreck }
import ./wrecks { wrecks }

data Bowl { arch: Arch, kind: Kind, held: Int, spills: Int = 0 }
data Model { wreck: Wreck, bowls: List<Bowl>, lost: Int = 0 }

fn Bowl.outlet(self) -> Side {
  open = Side.all.filter(side => @kind != :guarded(side, true))
  highest = open.filter(side => open.all(other => @arch.lip(side).y <= @arch.lip(other).y))
  highest[@spills % highest.size]
}

fn Bowl.room(self) -> Int {
  var area = 0
  for x in @arch.left.x..@arch.right.x {
    area += max(0, @arch.lip(@outlet()).y - @arch.ceiling_at(x))
  }

  area / 400
}

fn Model.rise(edit self, from: Point) {
  var x = from.x, y = from.y
  while y > 70 {
    for current in @wreck.currents {
      (a, b) = (current.top_left, current.bottom_right)
      if a.x <= x <= b.x and a.y <= y <= b.y { x += 8 * current.toward.direction }
    }

    y -= 4
    is_met =
      @bowls.map(bowl => bowl.arch.spans(x) and bowl.arch.top_at(x) <= y <= bowl.arch.ceiling_at(x))
    if is_met.find(true) is some(index) {
      @bowls[index].held += 1
      @drain(index)
      return
    }
  }

  @lost += 1
}

fn Model.drain(edit self, index: Int) {
  bowl = copy @bowls[index]
  is_tipping = bowl.kind == :shell and bowl.held >= bowl.room()
  leaving = if is_tipping { bowl.held } else { max(0, bowl.held - bowl.room()) }
  @bowls[index].held -= leaving
  @bowls[index].spills += leaving
  lip = bowl.arch.lip(bowl.outlet())
  for _ in 0..leaving {
    @rise(Point { x: lip.x + 12 * bowl.outlet().direction, y: lip.y })
  }
}

fn Model.turn_fish(edit self) {
  for edit bowl in @bowls {
    if bowl.kind is :guarded(side, is_puffed) { bowl.kind = :guarded(side, not is_puffed) }
  }

  for index in 0..@bowls.size { @drain(index) }
}

fn Model.is_afloat(self) -> Bool {
  (bow, stern) = (@bowls[0].held - @wreck.load.bow, @bowls[1].held - @wreck.load.stern)
  bow + stern >= 1 and (bow - stern).abs() <= 2
}

// Generated numbers lean toward zero, so they're spread over the water near the dolphin.
test "a dive ends as the plain model does" (seed: u16, sizes: [PuffSize; 5]) {
  var rng = random.new(seed)
  wreck = wrecks[rng.below(wrecks.size)]
  bowls =
    wreck.pockets().map(pocket => Bowl { arch: pocket.arch, kind: pocket.kind, held: pocket.held })
  var dive = Dive(wreck), model = Model { wreck, bowls }
  for size in sizes {
    puff = puff_at(wreck.dolphin.x + rng.between(-300, 300), rng.between(400, 700), 11 - size)
    for landing in puff.landings(wreck.dolphin, dive.sea.pockets) { model.rise(landing) }
    if not model.is_afloat() { model.turn_fish() }
    play(edit dive, [puff])

    expect dive.sea.pockets.map(pocket => pocket.held) == model.bowls.map(bowl => bowl.held)
    expect dive.sea.lost == model.lost and (dive.phase() == :raised) == model.is_afloat()
    if model.is_afloat() { return }
  }
}
