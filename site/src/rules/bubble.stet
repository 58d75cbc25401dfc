// How one loose unit of air moves in one tick. Nothing here changes a count.
import ./arch { Arch }
import ./current { Current, drift_at }
import ./pocket { Pocket }
import ./space { Point, Side, surface_y }

const rising_speed = 4
const sliding_speed = 4
const gap_in_pour = 13
const ticks_in_flight = 24

// How far past a lip a bubble goes before it rises again.
const lip_clearance = 12

// A thrown bubble whose `age` is below zero is still waiting its turn to leave the dolphin.
pub type Motion =
  | thrown(from: Point, to: Point, age: Int)
  | rising
  | sliding(pocket: Int)
  | spilling(past: Point)

pub data Bubble { at: Point, motion: Motion }

pub type Move = goes_on(Bubble) | enters(pocket: Int) | surfaces

// Whether the bubble is bound for the open water 12 outside this lip.
pub spec fn Bubble.is_leaving_by(self, arch: Arch, side: Side) -> Bool {
  @motion is :spilling(past) and match side {
    :left => past.x == arch.left.x - 12 and past.y == arch.left.y
    :right => past.x == arch.right.x + 12 and past.y == arch.right.y
  }
}

// A bubble keeps to its course. One that's bound for a place rises from there and nowhere else.
pub spec fn Bubble.may_become(self, next: Bubble) -> Bool {
  match @motion {
    :thrown(_, to, _) => (next.motion is :thrown(_, still_to, _) and still_to == to)
      or (next.motion == :rising and next.at == to)
    :rising => next.motion is :rising | :sliding(_)
    :sliding(_) => next.motion == @motion
    :spilling(past) => next.motion == @motion or (next.motion == :rising and next.at == past)
  }
}

// Whether the bubble is within one tick's rise of the surface.
pub spec fn Bubble.is_at_surface(self) -> Bool { @motion == :rising and @at.y <= surface_y + 4 }

spec fn grid_distance(a: Point, b: Point) -> Int { (a.x - b.x).abs() + (a.y - b.y).abs() }

pub fn Bubble.next_move(self, pockets: [Pocket], currents: [Current]) -> Move {
  claim match result {
    :goes_on(moved) => @may_become(moved) and moved != self
    :enters(index) => @motion == :sliding(index)
    :surfaces => @is_at_surface()
  }

  // No bubble is ever stuck. Until its motion changes, each tick takes it nearer to where it's
  // bound.
  claim if result is :goes_on(moved) {
    match (@motion, moved.motion) {
      (:thrown(_, _, age), :thrown(_, _, new_age)) => age < new_age < ticks_in_flight
      (:rising, :rising) => surface_y < moved.at.y < @at.y
      (:sliding(index), _) => (moved.at.x - pockets[index].arch.crown.x).abs()
        < (@at.x - pockets[index].arch.crown.x).abs()
      (:spilling(past), :spilling(_)) => grid_distance(moved.at, past) < grid_distance(@at, past)
      else => true
    }
  }

  // A rising bubble never goes on into rock, and is only stopped by a pocket that it has reached.
  claim if @motion == :rising and result is :goes_on(moved) {
    (moved.at.x - @at.x).abs() <= 8 and match moved.motion {
      :sliding(index) => pockets[index].is_met_at(moved.at.x, @at.y - 4)
      else => moved.at.y == @at.y - 4
        and (every pocket in pockets { not pocket.is_met_at(moved.at.x, moved.at.y) })
    }
  }

  match @motion {
    :thrown(from, to, age) => :goes_on(fly(from, to, age + 1))
    :rising => rise(@at, pockets, currents)
    :sliding(index) => slide(@at, pockets[index], index)
    :spilling(past) => :goes_on(spill(@at, past))
  }
}

// A bubble that sets out from `from` to leave a pocket by one of its lips.
pub fn leaving(pocket: Pocket, side: Side, from: Point) -> Bubble {
  claim result.at == from and result.is_leaving_by(pocket.arch, side)

  Bubble { at: from, motion: :spilling(outside_lip(pocket.arch, side)) }
}

// Where air that leaves by this lip starts to rise again.
pub fn outside_lip(arch: Arch, side: Side) -> Point {
  lip = arch.lip(side)
  Point { x: lip.x + side.direction * lip_clearance, y: lip.y }
}

// Many units that leave a pocket at once, lined up behind the lip.
pub fn pouring(pocket: Pocket, side: Side, units: Size) -> List<Bubble> {
  claim result.size == units
  claim every bubble in result { bubble.is_leaving_by(pocket.arch, side) }

  lip = pocket.arch.lip(side)
  List.filled_by(units, unit => {
    x = (lip.x - side.direction * unit * gap_in_pour).clamp(pocket.arch.left.x, pocket.arch.right.x)
    leaving(pocket, side, Point { x, y: max(lip.y, pocket.arch.ceiling_at(x)) })
  })
}

// The water slows a thrown bubble to a stop.
fn fly(from: Point, to: Point, age: Int) -> Bubble {
  if age >= ticks_in_flight { return Bubble { at: to, motion: :rising } }
  ticks_left = ticks_in_flight - max(age, 0)
  at = to.toward(from, ticks_left * ticks_left, ticks_in_flight * ticks_in_flight)
  Bubble { at, motion: :thrown(from, to, age) }
}

fn rise(from: Point, pockets: [Pocket], currents: [Current]) -> Move {
  to = Point { x: from.x + drift_at(from, currents), y: from.y - rising_speed }
  for index, pocket in pockets {
    if not pocket.arch.spans(to.x) or to.y < pocket.arch.top_at(to.x) { continue }
    if to.y <= pocket.underside_at(to.x) { return :goes_on(sliding_at(to.x, pocket, index)) }
  }

  if to.y <= surface_y { :surfaces } else { :goes_on(Bubble { at: to, motion: :rising }) }
}

// A bubble climbs the ceiling until it meets the pocket's air, or else the crown.
fn slide(from: Point, pocket: Pocket, index: Int) -> Move {
  if pocket.arch.ceiling_at(from.x) <= pocket.waterline { return :enters(index) }
  :goes_on(sliding_at(approach(from.x, pocket.arch.crown.x), pocket, index))
}

fn sliding_at(x: Int, pocket: Pocket, index: Int) -> Bubble {
  Bubble { at: Point { x, y: pocket.underside_at(x) }, motion: :sliding(index) }
}

fn spill(from: Point, past: Point) -> Bubble {
  at = Point { x: approach(from.x, past.x), y: approach(from.y, past.y) }
  Bubble { at, motion: if at == past { :rising } else { :spilling(past) } }
}

fn approach(from: Int, to: Int) -> Int { from + (to - from).clamp(-sliding_speed, sliding_speed) }
