// Where a puff's bubbles go before they begin to rise.
import ./bubble { Bubble }
import ./pocket { Pocket }
import ./space { Point, sea_width, seabed_y, surface_y }

pub const largest_puff = 10

const gap_in_fan = 6
const ticks_between_bubbles = 4
const rock_clearance = 8
const edge_clearance = 30

pub type PuffSize = Int where 1 <= it <= largest_puff

pub data Puff { aim: Point, size: PuffSize }

// A big puff is more buoyant, so it doesn't carry as far.
pub fn reach(size: PuffSize) -> Int { 220 + 30 * (largest_puff - size) }

pub proof fn bigger_puffs_fall_shorter(smaller: PuffSize, bigger: PuffSize) {
  require smaller < bigger
  claim reach(smaller) > reach(bigger) > 0
}

// The nearest point that's clear of the surface, the seabed and the sides.
pub fn in_open_water(point: Point) -> Point {
  claim result.is_in_sea()

  Point {
    x: point.x.clamp(edge_clearance, sea_width - edge_clearance),
    y: point.y.clamp(surface_y + edge_clearance, seabed_y - edge_clearance),
  }
}

// The middle of the puff, if no rock is in its way.
pub fn Puff.center(self, dolphin: Point) -> Point {
  aim = in_open_water(@aim)
  distance = dolphin.distance_to(aim)
  if distance <= reach(@size) { aim } else { dolphin.toward(aim, reach(@size), distance) }
}

// Where each unit would stop in open water. They fan out sideways.
pub fn Puff.targets(self, dolphin: Point) -> List<Point> {
  center = @center(dolphin)
  leftmost = center.x - (@size - 1) * gap_in_fan / 2
  List.filled_by(@size, unit => Point { ..center, x: leftmost + unit * gap_in_fan })
}

// Where each unit stops, since rock cuts its flight short.
pub fn Puff.landings(self, dolphin: Point, pockets: [Pocket]) -> List<Point> {
  claim result.size == @size

  // No unit is thrown into rock.
  claim every landing in result {
    landing == dolphin or (every pocket in pockets { not pocket.arch.is_within(0, landing) })
  }

  @targets(dolphin).map(target => last_clear_point(dolphin, target, pockets))
}

pub fn Puff.bubbles(self, dolphin: Point, pockets: [Pocket]) -> List<Bubble> {
  claim result.size == @size

  // The air goes to the landings that the aiming guide shows.
  claim every unit in 0..result.size {
    result[unit].at == dolphin
      and result[unit].motion is :thrown(_, to, _)
      and to == @landings(dolphin, pockets)[unit]
  }

  landings = @landings(dolphin, pockets)
  List.filled_by(landings.size, unit => {
    Bubble { at: dolphin, motion: :thrown(dolphin, landings[unit], -unit * ticks_between_bubbles) }
  })
}

pub fn last_clear_point(from: Point, to: Point, pockets: [Pocket]) -> Point {
  claim result == from or not is_near_rock(result, pockets)

  steps = from.distance_to(to) / 3 + 1
  for step in 1..=steps {
    if is_near_rock(from.toward(to, step, steps), pockets) {
      return from.toward(to, step - 1, steps)
    }
  }

  to
}

fn is_near_rock(point: Point, pockets: [Pocket]) -> Bool {
  pockets.any(pocket => pocket.arch.is_within(rock_clearance, point))
}
