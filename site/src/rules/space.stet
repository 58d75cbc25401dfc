// Places in the sea. The rules use whole numbers alone, so that a dive plays out the same way on
// every device. As on a canvas, y grows downward.

pub const sea_width = 900
pub const surface_y = 70
pub const seabed_y = 720

pub data Point { x: Int, y: Int }

pub fn Point.is_in_sea(self) -> Bool { 0 <= @x <= sea_width and surface_y <= @y <= seabed_y }

pub table Side | direction: Int {
  left         | -1
  right        | 1
}

pub fn Side.opposite(self) -> Side {
  if self == :left { :right } else { :left }
}

pub fn Point.distance_to(self, other: Point) -> Int {
  ((other.x - @x).pow(2) + (other.y - @y).pow(2)).isqrt()
}

// The point that's `part` of `whole` of the way to `other`.
pub fn Point.toward(self, other: Point, part: Int, whole: Int) -> Point {
  Point { x: @x + (other.x - @x) * part / whole, y: @y + (other.y - @y) * part / whole }
}
