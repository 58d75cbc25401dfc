// The shape of anything that air can rise against.
import ./space { Point, Side }

// An underside that curves down from its crown to a lip on each side. If the crown is at one end,
// the arch is a slope. A boxy one has a flatter roof and steeper walls. No lip is straight below
// the crown, since a sliding bubble could then be stuck at that wall.
pub data Arch { left: Point, crown: Point, right: Point, is_boxy: Bool = false }
  where left.x <= crown.x <= right.x
    and (left.x < crown.x or left == crown)
    and (crown.x < right.x or crown == right)
    and crown.y <= left.y
    and crown.y <= right.y
    and left.is_in_sea()
    and crown.is_in_sea()
    and right.is_in_sea()

const thickness_at_crown = 22

pub fn Arch.lip(self, side: Side) -> Point {
  if side == :left { @left } else { @right }
}

pub fn Arch.has_level_lips(self) -> Bool { @left.y == @right.y }

pub fn Arch.spans(self, x: Int) -> Bool { @left.x <= x <= @right.x }

// The y of the underside. Beyond a lip, it's the y of that lip.
pub fn Arch.ceiling_at(self, x: Int) -> Int {
  claim never panics
  claim @crown.y <= result <= max(@left.y, @right.y)
  claim every point in [@left, @crown, @right] {
    if x == point.x { result == point.y }
  }

  if x <= @left.x { return @left.y }
  if x >= @right.x { return @right.y }
  lip = if x < @crown.x { @left } else { @right }
  var run = (x - @crown.x).pow(2), whole_run = (lip.x - @crown.x).pow(2)
  prove 0 <= run <= whole_run <= 810_000
  if @is_boxy { (run, whole_run) = (run * run, whole_run * whole_run) }
  @crown.y + (lip.y - @crown.y) * run / whole_run
}

// The y of the upper side, which falls away half as fast as the underside does.
pub fn Arch.top_at(self, x: Int) -> Int { (@crown.y + @ceiling_at(x)) / 2 - thickness_at_crown }

// The area of the hollow between the underside and the level `y`.
pub spec fn Arch.room_above(self, y: Int) -> Int {
  range_list(@left.x, @right.x).sum(x => max(0, y - @ceiling_at(x)))
}

pub fn Arch.area_above(self, y: Int) -> Int {
  claim result == @room_above(y)
  claim result >= 0

  var area = 0
  for x in @left.x..@right.x { area += max(0, y - @ceiling_at(x)) }

  area
}

// Whether the point is in the arch's body, or no more than `margin` to the side of it, above it or
// below it.
pub fn Arch.is_within(self, margin: Int, point: Point) -> Bool {
  if point.x < @left.x - margin or point.x > @right.x + margin { return false }

  // A hint asks this millions of times, and mostly of points that are far above or below.
  if point.y < @crown.y - thickness_at_crown - margin { return false }
  if point.y >= max(@left.y, @right.y) + margin { return false }
  x = point.x.clamp(@left.x, @right.x)
  @top_at(x) - margin <= point.y < @ceiling_at(x) + margin
}

// A lower level never has less room above it.
pub proof fn room_grows_with_depth(arch: Arch, higher: Int, lower: Int) {
  require higher <= lower
  claim arch.room_above(higher) <= arch.room_above(lower)
}
