// The water and the seabed.
import browser
import ../rules/space { seabed_y, surface_y }
import ./brush { Pen, disc, fade, picture_height, picture_width, scatter, stroke_with }

const surface = F64(surface_y)
const seabed = F64(seabed_y)

pub fn paint_water(pen: Pen, seconds: F64) {
  trace_waves(pen, seconds)
  pen.line_to(picture_width, picture_height)
  pen.line_to(0, picture_height)
  pen.fill_style = fade(pen, surface, picture_height, ["#35b8c9", "#1787ab", "#0f5a87", "#0b3560"])
  pen.fill()
}

// This goes over the boat, so that whatever is below the waves looks wet.
pub fn paint_shallows(pen: Pen, seconds: F64) {
  trace_waves(pen, seconds)
  stroke_with(pen, "#f2fdff", 3.0)
  pen.line_to(picture_width, surface + 70.0)
  pen.line_to(0, surface + 70.0)
  pen.fill_style =
    fade(pen, surface, surface + 70.0, ["rgb(70 200 215 / 0.75)", "rgb(53 184 201 / 0)"])
  pen.fill()
}

fn trace_waves(pen: Pen, seconds: F64) {
  pen.begin_path()
  for step in 0..=60 {
    x = F64(step) * picture_width / 60.0
    swell = 3.0 * (x / 52.0 + seconds * 1.3).sin() + 1.6 * (x / 23.0 - seconds * 1.9).sin()
    pen.line_to(x, surface + swell)
  }
}

pub fn paint_seabed(pen: Pen) {
  pen.begin_path()
  for step in 0..=45 {
    x = F64(step) * picture_width / 45.0
    pen.line_to(x, seabed + 5.0 * (x / 90.0).sin() + 3.0 * (x / 37.0).cos())
  }

  pen.line_to(picture_width, picture_height)
  pen.line_to(0, picture_height)
  pen.fill_style = fade(pen, seabed - 8.0, picture_height, ["#7d9a9c", "#3d5d78"])
  pen.fill()
  for pebble in 0..36 {
    (x, y) = (scatter(pebble) * picture_width, seabed + 12.0 + scatter(pebble + 50) * 26.0)
    disc(pen, x, y, 1.2 + scatter(pebble + 99) * 2.4, "rgb(20 45 75 / 0.3)")
  }
}
