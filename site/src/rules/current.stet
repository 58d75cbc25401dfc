// A stream of water that carries rising air sideways.
import ./space { Point, Side }

const current_speed = 8

pub data Current { top_left: Point, bottom_right: Point, toward: Side }

// How far to the right the currents carry a bubble in one tick.
pub fn drift_at(point: Point, currents: [Current]) -> Int {
  current = currents.first_where(current => current.covers(point)) else return 0
  current.toward.direction * current_speed
}

fn Current.covers(self, point: Point) -> Bool {
  @top_left.x <= point.x <= @bottom_right.x and @top_left.y <= point.y <= @bottom_right.y
}
