// The puffs that a hint chooses among. There are some 50,000 to try, but two that send their units
// to the same pockets do the same thing, and that leaves a few hundred.
import ./puff { Puff, in_open_water, largest_puff, last_clear_point }
import ./sea { Sea }
import ./space { Point, sea_width, seabed_y }
import ./wreck { Wreck }

// The x and y of every aim are multiples of this.
const aim_spacing = 10

// An aim at about this distance from the dolphin is the easiest to see.
const easy_distance = 120

pub data Choice {
  puff: Puff,
  // The first pocket that each unit reaches, sorted. A unit that's lost has none.
  pockets: List<Int>,
  // Lower is better: a smaller puff, then one that lands where it's aimed, then an easier aim.
  rank: (Int, Int, Int),
}

// The best puff for each thing that a puff can do at this wreck, with the best of those first.
pub fn choices_at(wreck: Wreck) -> List<Choice> {
  var throws = Throws(wreck), best = Map<List<Int>, Choice>()
  for aim in aims() {
    for size in 1..=largest_puff {
      choice = throws.try_out(Puff { aim, size })
      if best.get(choice.pockets) is some(other) and other.rank <= choice.rank { continue }
      best[choice.pockets] = choice
    }
  }

  best.values().sorted_by(choice => choice.rank)
}

// An aim that's outside the open water does the same as the nearest of these.
fn aims() -> List<Point> {
  var points = List<Point>()
  for y in 0..=seabed_y by aim_spacing {
    for x in 0..=sea_width by aim_spacing {
      point = Point { x, y }
      if in_open_water(point) == point { points.push(point) }
    }
  }

  points
}

// What becomes of one unit that's thrown at a target.
data Throw { short_by: Int, pocket: Int? }

// Many puffs share a target, and many targets a landing, so each is worked out once. They're kept
// by number, which is much quicker to look up than a Point.
type Throws {
  dolphin: Point,
  sea: Sea,
  by_target: Map<Int, Throw> = Map(),
  pocket_by_landing: Map<Int, Int?> = Map(),
}

fn number_of(point: Point) -> Int { point.y * (sea_width + 1) + point.x }

fn Throws.new(wreck: Wreck) -> Throws {
  Throws { dolphin: wreck.dolphin, sea: wreck.starting_sea() }
}

fn Throws.try_out(edit self, puff: Puff) -> Choice {
  var pockets = List<Int>(), short_by = puff.center(@dolphin).distance_to(puff.aim)
  for target in puff.targets(@dolphin) {
    throw = @throw_at(target)
    short_by += throw.short_by
    if throw.pocket is some(index) { pockets.push(index) }
  }

  pockets.sort()
  awkwardness = (@dolphin.distance_to(puff.aim) - easy_distance).abs()
  Choice { puff, pockets, rank: (puff.size, short_by, awkwardness) }
}

fn Throws.throw_at(edit self, target: Point) -> Throw {
  if @by_target.get(number_of(target)) is some(known) { return known }
  landing = last_clear_point(@dolphin, target, @sea.pockets)
  throw = Throw { short_by: landing.distance_to(target), pocket: @pocket_above(landing) }
  @by_target[number_of(target)] = throw
  throw
}

fn Throws.pocket_above(edit self, landing: Point) -> Int? {
  if @pocket_by_landing.get(number_of(landing)) is some(known) { return known }
  pocket = @sea.pocket_above(landing)
  @pocket_by_landing[number_of(landing)] = pocket
  pocket
}
