// Weed and coral, which air passes straight through.
import browser
import ../rules/arch { Arch }
import ../rules/space { seabed_y }
import ./brush { Pen, at, disc, fill_shape, picture_width, scatter, stroke_shape }
import ./rock { rough_top }

const branching_coral = "M0 2V-9M0-5L-7-12V-18M0-9L6-15L5-22M6-15L12-18M0-9L-1-20"
const sponges = "M-9 3V-11Q-6-15-3-11V3ZM-2 3V-18Q1-22 4-18V3ZM5 3V-8Q8-12 11-8V3Z"
const tuft = "M0 2Q-2-8-8-13M0 2Q0-10 1-17M0 2Q4-7 9-11"
const starfish = "M0-9L2-3L9-3L4 1L6 8L0 4L-6 8L-4 1L-9-3L-2-3Z"

pub fn paint_kelp(pen: Pen, seconds: F64) {
  for frond in 0..14 {
    // The kelp keeps to the two sides, and is tallest at the very edge.
    inset = 8.0 + 110.0 * scatter(frond + 5)
    x = if frond % 2 == 0 { inset } else { picture_width - inset }
    height = 230.0 - 1.5 * inset + 40.0 * scatter(frond)
    color = if frond % 3 == 0 { "#17756f" } else { "#115c66" }
    at(pen, x, F64(seabed_y) + 12.0, () => paint_frond(pen, height, seconds + F64(frond), color))
  }
}

fn paint_frond(pen: Pen, height: F64, phase: F64, color: Str) {
  pen.begin_path()
  for step in -14..=14 {
    up = 1.0 - F64(step.abs()) / 14.0
    sway = 15.0 * up * (phase * 0.8 - up * 4.0).sin()
    half_width = (7.0 + 2.0 * (up * 22.0).sin()) * (1.0 - up * up * up)
    pen.line_to(sway + half_width.copysign(F64(step)), -height * up)
  }

  pen.fill_style = color
  pen.fill()
}

pub fn paint_seabed_life(pen: Pen, seed: Int, seconds: F64) {
  for i in 0..9 {
    x = (F64(i) + scatter(seed + i)) * picture_width / 9.0
    at(pen, x, F64(seabed_y) + 12.0 + 16.0 * scatter(i), () => {
      pen.global_alpha = 0.75
      pen.scale(1.3, 1.3)
      if i % 4 == 1 {
        fill_shape(pen, starfish, "#e98a5b")
      } else {
        paint_sprig(pen, seed + i, seconds)
      }
    })
  }
}

pub fn paint_ledge_life(pen: Pen, arch: Arch, seconds: F64) {
  for x in arch.left.x + 14..arch.right.x - 8 by 27 {
    if scatter(x) < 0.25 { continue }
    at(pen, F64(x), rough_top(arch, x), () => paint_sprig(pen, x, seconds))
  }
}

fn paint_sprig(pen: Pen, seed: Int, seconds: F64) {
  size = 0.7 + 0.4 * scatter(seed + 2)
  pen.scale(size, size)
  pen.rotate(0.1 * (seconds * 1.2 + F64(seed)).sin())
  match (scatter(seed + 1) * 5.0).to_int_clamped(0, 4) {
    0 => stroke_shape(pen, branching_coral, "#ff8f8a", 3.2)
    1 => fill_shape(pen, sponges, "#f2b155")
    2 => {
      disc(pen, -3.0, -2.0, 7.0, "#c77dd4")
      disc(pen, 6.0, 0.0, 4.5, "#dba0e4")
    }
    else => stroke_shape(pen, tuft, "#7fd6a0", 2.4)
  }
}
