// A current shows as a pale band, with streaks that run along it.
import browser
import math { pi }
import ../rules/current { Current }
import ./brush { Pen, at, scatter, stroke_shape }

const streak = "M-44 0Q-30-4-20 0T4 0M-2-4L4 0L-2 4"

pub fn paint_current(pen: Pen, current: Current, seconds: F64) {
  (left, top) = (F64(current.top_left.x), F64(current.top_left.y))
  (width, height) = (F64(current.bottom_right.x) - left, F64(current.bottom_right.y) - top)
  band = pen.create_linear_gradient(left, 0, left + width, 0)
  for (stop, strength) in [(0.0, 0.03), (0.2, 0.14), (0.8, 0.14), (1.0, 0.03)] {
    band.add_color_stop(stop, "rgb(150 240 230 / {strength})")
  }

  pen.begin_path()
  pen.round_rect(left, top, width, height, 18)
  pen.fill_style = band
  pen.fill()

  streak_count = (width * height / 1500.0).to_int_clamped(4, 40)
  for i in 0..streak_count {
    along = (F64(i) * 0.618 + seconds * (90.0 + 50.0 * scatter(i)) / width).floor_mod(1.0)
    x = left + width * (if current.toward == :right { along } else { 1.0 - along })
    at(pen, x, top + height * (F64(i) + 0.5) / F64(streak_count), () => {
      pen.scale(current.toward.direction, 1)
      pen.global_alpha = 0.6 * (pi * along).sin()
      stroke_shape(pen, streak, "#c9fff4", 1.6)
    })
  }
}
