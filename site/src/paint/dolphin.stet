// The dolphin. Its outlines are measured from the tip of its beak, with the dolphin facing right.
import browser
import math { pi, tau }
import ../rules/space { sea_width, surface_y }
import ./brush { Pen, at, disc, fade, fill_shape, stroke_shape }
import ./salvage { Salvage }
import ./scene { Scene }

const body = "M0 0C-2-4-10-5-17-6C-20-18-34-23-52-23C-80-23-104-10-124-1V5C-100 8-80 17-54 16"
  + "C-36 15-24 9-15 6C-8 5-1 4 0 0Z"

const belly =
  "M-1 2C-10 2-18 1-24 2C-44 8-80 5-112 5C-96 10-78 17-54 16C-36 15-24 9-15 6C-8 5-3 4-1 2Z"

const back_fin = "M-54-21C-61-34-72-41-84-41C-78-34-77-26-82-16Z"
const flukes = "M6-3C-6-6-10-16-24-18C-20-10-18-4-14 0C-18 4-20 10-24 17C-10 15-6 6 6 3Z"
const flipper = "M4-1C0 10-8 18-19 20C-15 12-12 6-11 0Z"
const smile = "M-2 1C-10 2-18 3-24-1"

const half_length = 70.0

// The dolphin points along its aim, and follows a raised boat up to turn somersaults beside it.
pub fn paint_swimmer(pen: Pen, scene: Scene, salvage: Salvage) {
  (beak, poses, joy) = (scene.dive.wreck.dolphin, scene.poses, salvage.risen)
  pitch = poses.pitch + 0.03 * (poses.seconds * 1.3).sin()
  side = if scene.dive.wreck.mast_x < sea_width / 2 { 1.0 } else { -1.0 }
  turn = (max(0.0, poses.seconds_afloat - 2.0) * 1.7).floor_mod(tau)
  leap_x = F64(scene.dive.wreck.mast_x) + side * (300.0 + 60.0 * turn.cos())
  leap_y = F64(surface_y) + 35.0 - 105.0 * turn.sin()
  at(pen, mix(F64(beak.x), leap_x, joy), mix(F64(beak.y), leap_y, joy), () => {
    pen.scale(mix(poses.facing, -side, min(1.0, joy * 5.0)), 1)
    pen.rotate(mix(pitch, turn - pi / 2.0, joy))
    pen.translate(half_length * joy, 0)
    paint_dolphin(pen, poses.seconds)
  })
}

fn mix(from: F64, to: F64, share: F64) -> F64 { from + (to - from) * share }

fn paint_dolphin(pen: Pen, seconds: F64) {
  stroke = (seconds * 2.6).sin()
  fill_shape(pen, back_fin, "#7d9fc4")
  at(pen, -121.0, 2.0, () => {
    pen.rotate(0.28 * stroke)
    fill_shape(pen, flukes, "#7d9fc4")
  })

  pen.fill_style = fade(pen, -23.0, 14.0, ["#86a9ce", "#b9d3ea"])
  pen.fill(Path2D(body), :nonzero)
  fill_shape(pen, belly, "#f1f7fc")
  at(pen, -44.0, 9.0, () => {
    pen.rotate(-0.14 * stroke)
    fill_shape(pen, flipper, "#7295bc")
  })

  stroke_shape(pen, smile, "#3c5679", 1.4)
  disc(pen, -29.0, -7.0, 2.8, "#16263d")
  disc(pen, -28.2, -8.0, 0.9, "#ffffff")
}
