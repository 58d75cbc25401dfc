// The sky, most of which shows only once a boat is up.
import browser
import ../rules/space { surface_y }
import ./brush { Pen, at, disc, fade, fill_shape, picture_width, stroke_shape }

const top = -220.0

const cloud = "M-52 0Q-58-16-38-17Q-32-34-12-28Q4-42 22-25Q44-28 44-13Q62-12 56 0Z"

pub fn paint_sky(pen: Pen, seconds: F64) {
  pen.fill_style = fade(pen, top, F64(surface_y), ["#5fb0e6", "#a9dcf2", "#ffe9c4"])
  pen.fill_rect(0, top, picture_width, F64(surface_y) - top + 20.0)
  disc(pen, 790.0, 34.0, 46.0, "rgb(255 250 225 / 0.45)")
  disc(pen, 790.0, 34.0, 24.0, "#fffbe6")
  for i, (start, y) in [(190.0, 44.0), (620.0, 38.0), (250.0, -80.0), (820.0, -105.0)] {
    x = (start + seconds * (3.0 + F64(i))).floor_mod(picture_width + 140.0) - 70.0
    at(pen, x, y, () => fill_shape(pen, cloud, "rgb(255 255 255 / 0.75)"))
  }

  for i, (x, y) in [(110.0, -40.0), (150.0, -58.0), (740.0, -50.0)] {
    flap = (-5.0 + 4.0 * (seconds * 4.0 + F64(i)).sin()).to_fixed(1)
    gull = "M-12 {flap}Q-5-7 0 0Q5-7 12 {flap}"
    at(
      pen,
      x + 14.0 * (seconds * 0.4 + F64(i)).sin(),
      y,
      () => stroke_shape(pen, gull, "#3c5679", 2.0),
    )
  }
}
