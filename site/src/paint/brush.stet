// Small helpers that all the paintings share.
import browser
import math { tau }

pub type Pen = CanvasRenderingContext2D

// The picture's size in the sea's own units, whatever its size on the screen.
pub const picture_width = 900.0
pub const picture_height = 760.0

// `outline` is in SVG's notation for paths.
pub fn fill_shape(pen: Pen, outline: Str, color: Str) {
  pen.fill_style = color
  pen.fill(Path2D(outline), :nonzero)
}

pub fn stroke_shape(pen: Pen, outline: Str, color: Str, width: F64) {
  pen.stroke_style = color
  pen.line_width = width
  pen.stroke(Path2D(outline))
}

pub fn stroke_with(pen: Pen, color: Str, width: F64) {
  pen.stroke_style = color
  pen.line_width = width
  pen.stroke()
}

pub fn disc(pen: Pen, x: F64, y: F64, radius: F64, color: Str) {
  pen.begin_path()
  pen.arc(x, y, radius, 0, tau)
  pen.fill_style = color
  pen.fill()
}

pub fn ring(pen: Pen, x: F64, y: F64, radius: F64, color: Str, width: F64) {
  pen.begin_path()
  pen.arc(x, y, radius, 0, tau)
  stroke_with(pen, color, width)
}

// A gradient that runs through evenly spaced colors, from one y down to another.
pub fn fade(pen: Pen, top: F64, bottom: F64, colors: [Str]) -> CanvasGradient {
  gradient = pen.create_linear_gradient(0, top, 0, bottom)
  for i, color in colors {
    gradient.add_color_stop(F64(i) / F64(colors.size - 1), color)
  }

  gradient
}

// Paints with the origin at (x, y), and then puts the pen back as it was.
pub fn at(pen: Pen, x: F64, y: F64, paint: fn()) {
  pen.save()
  pen.translate(x, y)
  paint()
  pen.restore()
}

// A number from 0 to 1 that looks random, and is always the same for the same seed.
pub fn scatter(seed: Int) -> F64 { ((F64(seed) * 12.9898).sin() * 43758.5453).floor_mod(1.0) }
