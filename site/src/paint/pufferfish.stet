// The pufferfish, which closes a lip whenever it's puffed up.
import browser
import math { tau }
import ../rules/space { Point, Side }
import ./brush { Pen, at, disc, fade, fill_shape, ring, stroke_with }

const spine_count = 16

// `swell` goes from 0 for a slim fish that idles below the lip, to 1 for one that's wedged in it.
pub fn paint_pufferfish(pen: Pen, lip: Point, side: Side, swell: F64, seconds: F64) {
  (half_length, half_height) = (14.0 + 8.0 * swell, 8.0 + 14.0 * swell)
  idling = (1.0 - swell) * (26.0 + 3.0 * (seconds * 2.0).sin())
  at(pen, F64(lip.x + side.direction * 6), F64(lip.y) + 14.0 + idling, () => {
    pen.scale(side.direction, 1)
    at(pen, 2.0 - half_length, 0.0, () => fill_shape(pen, "M0 0L-11-7L-8 0L-11 7Z", "#e8913a"))
    paint_spines(pen, half_length, half_height, 6.0 * swell)
    pen.begin_path()
    pen.ellipse(0, 0, half_length, half_height, 0, 0, tau)
    pen.fill_style = fade(pen, -half_height, half_height, ["#eba63c", "#ffd873", "#fff6dc"])
    pen.fill()
    paint_face(pen, half_length, half_height)
  })
}

fn paint_spines(pen: Pen, half_length: F64, half_height: F64, length: F64) {
  pen.begin_path()
  for spine in 0..spine_count {
    angle = tau * F64(spine) / F64(spine_count)
    pen.move_to(0, 0)
    pen.line_to(
      (half_length + length - 1.0) * angle.cos(),
      (half_height + length - 1.0) * angle.sin(),
    )
  }

  stroke_with(pen, "#ffe9b0", 2.0)
}

fn paint_face(pen: Pen, half_length: F64, half_height: F64) {
  (x, y) = (half_length * 0.45, -half_height * 0.3)
  disc(pen, x, y, 4.4, "#ffffff")
  disc(pen, x + 1.0, y, 2.4, "#16263d")
  ring(pen, half_length - 3.0, half_height * 0.2, 1.8, "#c8483a", 1.6)
  fill_shape(pen, "M0 2L-8-2L-7 7Z", "#e8913a")
}
