// A plain model of a dive, which has no bubbles and no clock. It follows each unit to its end
// before it starts on the next, so it also shows that timing never changes a result. It
// takes the wrecks' layouts from the program, and works out all the rest itself.
import random
import ./arch { Arch }
import ./dive { Dive }
import ./helpers { play, puff_at }
import ./pocket { Kind }
import ./puff { Puff, PuffSize }
import ./solutions { quick_solutions, thrifty_solutions }
import ./space { Point, Side }
import ./wreck { Wreck }
import ./wrecks { wrecks }

data Bowl { arch: Arch, kind: Kind, held: Int, spills: Int = 0 }
data Model { wreck: Wreck, bowls: List<Bowl>, lost: Int = 0 }

fn Model.new(wreck: Wreck) -> Model {
  bowls =
    wreck.pockets().map(pocket => Bowl { arch: pocket.arch, kind: pocket.kind, held: pocket.held })
  Model { wreck, bowls }
}

fn Bowl.lip(self, side: Side) -> Point {
  match side {
    :left => @arch.left
    :right => @arch.right
  }
}

// Each half of a ceiling is a parabola, or a fourth power in a boat's hold.
fn Bowl.ceiling(self, x: Int) -> Int {
  crown = @arch.crown
  if x == crown.x { return crown.y }
  lip = @lip(if x < crown.x { :left } else { :right })
  power = if @arch.is_boxy { 4 } else { 2 }
  crown.y + (lip.y - crown.y) * (x - crown.x).pow(power) / (lip.x - crown.x).pow(power)
}

fn Bowl.top(self, x: Int) -> Int { (@arch.crown.y + @ceiling(x)) / 2 - 22 }

// A puff keeps 8 away from rock.
fn Bowl.stops_puff_at(self, point: Point) -> Bool {
  x = max(@arch.left.x, min(point.x, @arch.right.x))
  (point.x - x).abs() <= 8 and @top(x) - 8 <= point.y < @ceiling(x) + 8
}

fn Bowl.outlet(self) -> Side {
  open = Side.all.filter(side => @kind != :guarded(side, true))
  highest = open.filter(side => open.all(other => @lip(side).y <= @lip(other).y))
  highest[@spills % highest.size]
}

fn Bowl.room(self) -> Int {
  var area = 0
  for x in @arch.left.x..@arch.right.x { area += max(0, @lip(@outlet()).y - @ceiling(x)) }

  area / 400
}

fn length(dx: Int, dy: Int) -> Int { F64(dx * dx + dy * dy).sqrt().floor().to_int_clamped() }

// The aim is kept 30 inside the sea. The smallest puff carries 490, and each further unit takes 30
// off that. The units land in a row, 6 apart.
fn Model.landings(self, puff: Puff) -> List<Point> {
  from = @wreck.dolphin
  var dx = puff.aim.x.clamp(30, 870) - from.x, dy = puff.aim.y.clamp(100, 690) - from.y
  (wanted, reach) = (length(dx, dy), 490 - 30 * (puff.size - 1))
  if wanted > reach { (dx, dy) = (dx * reach / wanted, dy * reach / wanted) }
  List.filled_by(puff.size, unit => @throw(dx + 3 * (2 * unit + 1 - puff.size), dy))
}

// A unit flies straight, in hops of under 3, and doesn't take a hop that would end near rock.
fn Model.throw(self, dx: Int, dy: Int) -> Point {
  (from, hops) = (@wreck.dolphin, length(dx, dy) / 3 + 1)
  var at = from
  for hop in 1..=hops {
    next = Point { x: from.x + dx * hop / hops, y: from.y + dy * hop / hops }
    if @bowls.any(bowl => bowl.stops_puff_at(next)) { break }
    at = next
  }

  at
}

fn outward(side: Side) -> Int {
  if side == :left { -1 } else { 1 }
}

fn Model.rise(edit self, from: Point) {
  var x = from.x, y = from.y
  while y > 70 {
    for current in @wreck.currents {
      (a, b) = (current.top_left, current.bottom_right)
      if a.x <= x <= b.x and a.y <= y <= b.y { x += 8 * outward(current.toward) }
    }

    y -= 4
    is_met = @bowls.map(
      bowl => bowl.arch.left.x <= x <= bowl.arch.right.x and bowl.top(x) <= y <= bowl.ceiling(x)
    )
    if is_met.find(true) is some(index) {
      @bowls[index].held += 1
      @drain(index)
      return
    }
  }

  @lost += 1
}

fn Model.drain(edit self, index: Int) {
  bowl = copy @bowls[index]
  is_tipping = bowl.kind == :shell and bowl.held >= bowl.room()
  leaving = if is_tipping { bowl.held } else { max(0, bowl.held - bowl.room()) }
  @bowls[index].held -= leaving
  @bowls[index].spills += leaving
  lip = bowl.lip(bowl.outlet())
  for _ in 0..leaving {
    @rise(Point { x: lip.x + 12 * outward(bowl.outlet()), y: lip.y })
  }
}

fn Model.turn_fish(edit self) {
  for edit bowl in @bowls {
    if bowl.kind is :guarded(side, is_puffed) { bowl.kind = :guarded(side, not is_puffed) }
  }

  for index in 0..@bowls.size { @drain(index) }
}

fn Model.is_afloat(self) -> Bool {
  (bow, stern) = (@bowls[0].held - @wreck.load.bow, @bowls[1].held - @wreck.load.stern)
  bow + stern >= 1 and (bow - stern).abs() <= 2
}

// Plays the puffs in both, until the boat is up. A hurried dive, whose presses come a second apart,
// has to go the same way.
fn compare(wreck: Wreck, puffs: [Puff]) {
  var dive = Dive(wreck), hurried = Dive(wreck), model = Model(wreck)
  for puff in puffs {
    for landing in model.landings(puff) { model.rise(landing) }
    if not model.is_afloat() { model.turn_fish() }
    expect hurried.press(puff, 1s) == dive
    for _ in 0..60 { _ = hurried.tick() }
    play(edit dive, [puff])

    expect dive.sea.pockets.map(pocket => pocket.held) == model.bowls.map(bowl => bowl.held)
    expect dive.sea.lost == model.lost and (dive.phase() == :raised) == model.is_afloat()
    if model.is_afloat() { break }
  }

  hurried.settle()
  expect hurried == dive
}

// Generated numbers lean toward zero, so they're spread over the water near the dolphin.
test "a dive ends as the plain model does" (seed: u16, sizes: [PuffSize; 5]) {
  var rng = random.new(seed), puffs = List<Puff>()
  wreck = wrecks[rng.below(wrecks.size)]
  for size in sizes {
    puffs.push(puff_at(wreck.dolphin.x + rng.between(-300, 300), rng.between(400, 700), 11 - size))
  }

  compare(wreck, puffs)
}

test "a dive that's aimed anywhere, even out of the sea, ends as the plain model does" (seed: u16) {
  var rng = random.new(seed), puffs = List<Puff>()
  wreck = wrecks[rng.below(wrecks.size)]
  for _ in 0..5 {
    puffs.push(puff_at(rng.between(-50, 950), rng.between(0, 800), 1 + rng.below(10)))
  }

  compare(wreck, puffs)
}

// Random dives seldom win.
test "each solution ends as the plain model does" {
  index = each(0..wrecks.size)
  for solution in [quick_solutions[index], thrifty_solutions[index]] {
    compare(wrecks[index], solution.map(((x, y, size)) => puff_at(x, y, size)))
  }
}

// A slip of a pixel or two seldom changes which pocket a unit reaches.
test "every unit of a puff lands just where the plain model has it" {
  wreck = wrecks[each(0..wrecks.size)]
  (model, pockets) = (Model(wreck), wreck.pockets())
  for column in 0..10 {
    for row in 0..10 {
      puff = puff_at(column * 101 - 5, row * 83, 1 + (column + row) % 10)
      expect puff.landings(wreck.dolphin, pockets) == model.landings(puff)
    }
  }
}
