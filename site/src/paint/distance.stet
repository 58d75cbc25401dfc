// What lies behind the puzzle. It's kept faint, so that nobody takes it for something in the way.
import browser
import ../rules/arch { Arch }
import ../rules/space { seabed_y, surface_y }
import ../rules/wreck { rail_y }
import ./brush { Pen, at, disc, fade, fill_shape, picture_height, picture_width, scatter }

const surface = F64(surface_y)
const seabed = F64(seabed_y)

const small_fish = "M8 0Q0-5-6-1L-11-4V4L-6 1Q0 5 8 0Z"

pub fn paint_distance(pen: Pen, seed: Int, seconds: F64) {
  paint_ridge(pen, 470.0, F64(seed), "rgb(12 62 105 / 0.25)")
  paint_ridge(pen, 600.0, F64(seed) + 2.0, "rgb(9 45 86 / 0.35)")
  paint_sunbeams(pen, seconds)
  paint_shoal(pen, 150.0, 26.0, seconds)
  paint_shoal(pen, 420.0, -17.0, seconds + 20.0)
  for mote in 0..40 {
    x = (scatter(mote) * picture_width + seconds * (2.0 + 5.0 * scatter(mote + 7))).floor_mod(
      picture_width
    )
    y = surface + 30.0 + scatter(mote + 40) * 600.0 + 6.0 * (seconds * 0.5 + F64(mote)).sin()
    disc(pen, x, y, 0.7 + scatter(mote + 80), "rgb(210 245 255 / 0.22)")
  }
}

fn paint_ridge(pen: Pen, height: F64, phase: F64, color: Str) {
  pen.begin_path()
  for step in 0..=60 {
    x = F64(step) * picture_width / 60.0
    hills = 60.0 * (x / 150.0 + phase).sin() + 26.0 * (x / 57.0 + phase * 2.0).sin()
    pen.line_to(x, height + hills + 7.0 * (x / 17.0).sin())
  }

  pen.line_to(picture_width, picture_height)
  pen.line_to(0, picture_height)
  pen.fill_style = color
  pen.fill()
}

fn paint_sunbeams(pen: Pen, seconds: F64) {
  pen.fill_style = fade(pen, surface, 600.0, ["rgb(255 252 220 / 0.13)", "rgb(255 252 220 / 0)"])
  for beam in 0..6 {
    x = 150.0 + F64(beam) * 145.0 + 22.0 * (seconds * 0.25 + F64(beam) * 1.7).sin()
    width = 22.0 + 40.0 * scatter(beam + 3)
    pen.begin_path()
    pen.move_to(x, surface + 4.0)
    pen.line_to(x + width, surface + 4.0)
    pen.line_to(x + width * 2.0 - 150.0, 600)
    pen.line_to(x - width - 150.0, 600)
    pen.fill()
  }
}

fn paint_shoal(pen: Pen, depth: F64, speed: F64, seconds: F64) {
  lead = (260.0 + seconds * speed).floor_mod(picture_width + 300.0) - 150.0
  for fish in 0..9 {
    x = lead + 130.0 * (scatter(fish + 11) - 0.5)
    y = depth + 56.0 * (scatter(fish + 23) - 0.5) + 4.0 * (seconds + F64(fish)).sin()
    at(pen, x, y, () => {
      pen.scale(speed.sign(), 1)
      fill_shape(pen, small_fish, "rgb(8 55 95 / 0.3)")
    })
  }
}

// The two stacks of rock that the boat has come to rest on.
pub fn paint_perch(pen: Pen, mast_x: Int) {
  for x in [mast_x - 132, mast_x + 132] { paint_stack(pen, F64(x), F64(rail_y) - 8.0, 26.0) }
}

// The stack of rock that a ledge juts out from.
pub fn paint_support(pen: Pen, arch: Arch) {
  x = (arch.left.x + arch.right.x) / 2
  paint_stack(
    pen,
    F64(x),
    F64(arch.top_at(x)) + 26.0,
    min(F64(arch.right.x - arch.left.x) * 0.3, 48.0),
  )
}

fn paint_stack(pen: Pen, x: F64, top: F64, half_width: F64) {
  layers = ((seabed - top) / 24.0).to_int_clamped(1, 40)
  pen.begin_path()
  for layer in 0..=layers { trace_layer(pen, x, top, half_width, layer, layers) }
  for layer in reverse 0..=layers { trace_layer(pen, x, top, -half_width, layer, layers) }
  pen.quadratic_curve_to(x, top - half_width, x + half_width, top)
  pen.fill_style = fade(pen, top, seabed, ["rgb(14 58 100 / 0.5)", "rgb(10 44 84 / 0.3)"])
  pen.fill()
}

// A stack has a waist, and is widest at its foot.
fn trace_layer(pen: Pen, x: F64, top: F64, half_width: F64, layer: Int, layers: Int) {
  down = F64(layer) / F64(layers)
  roughness = 0.3 * scatter(layer + (x + half_width).to_int_clamped())
  spread = 0.85 - 1.1 * down + 1.9 * down * down + roughness
  pen.line_to(x + half_width * spread, top + (seabed + 10.0 - top) * down)
}
