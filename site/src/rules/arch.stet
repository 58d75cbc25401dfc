// The shape of anything that air can rise against.
import ./space { Point, Side }

// An underside that curves down from its crown to a lip on each side. If the crown is at one end,
// the arch is a slope. A greater `squareness` flattens the roof and steepens the walls.
pub data Arch { left: Point, crown: Point, right: Point, squareness: Squareness = 2 }
  where left.x <= crown.x <= right.x
    and crown.y <= left.y
    and crown.y <= right.y
    and left.is_in_sea()
    and crown.is_in_sea()
    and right.is_in_sea()

type Squareness = Int where 2 <= it <= 4

const thickness_at_crown = 22

pub fn Arch.lip(self, side: Side) -> Point {
  if side == :left { @left } else { @right }
}

pub fn Arch.spans(self, x: Int) -> Bool { @left.x <= x <= @right.x }

// The y of the underside, at an x that the arch spans.
pub fn Arch.ceiling_at(self, x: Int) -> Int {
  if x == @crown.x { return @crown.y }
  lip = if x < @crown.x { @left } else { @right }
  run = (x - @crown.x).abs().pow(@squareness)
  whole_run = (lip.x - @crown.x).abs().pow(@squareness)
  @crown.y + (lip.y - @crown.y) * run / whole_run
}

// The y of the upper side, which falls away half as fast as the underside does.
pub fn Arch.top_at(self, x: Int) -> Int { (@crown.y + @ceiling_at(x)) / 2 - thickness_at_crown }

// The area of the hollow between the underside and the level `y`.
pub fn Arch.area_above(self, y: Int) -> Int {
  claim result >= 0

  var area = 0
  for x in @left.x..@right.x {
    invariant area >= 0

    area += max(0, y - @ceiling_at(x))
  }

  area
}

// Whether the point is in the arch's body, or no more than `margin` to the side of it, above it or
// below it.
pub fn Arch.is_within(self, margin: Int, point: Point) -> Bool {
  if point.x < @left.x - margin or point.x > @right.x + margin { return false }
  x = point.x.clamp(@left.x, @right.x)
  @top_at(x) - margin <= point.y < @ceiling_at(x) + margin
}
