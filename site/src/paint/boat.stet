// The boat in its place, whether it's sunk, rising or afloat.
import browser
import math { pi }
import ../rules/space { surface_y }
import ../rules/wreck { bow_hold, rail_y, stern_hold }
import ./air { paint_pool }
import ./brush { Pen, at }
import ./hull { paint_hold, paint_hull, paint_mast_stump, paint_name, paint_rigging }
import ./labels { paint_hold_tags }
import ./salvage { Salvage }
import ./scene { Scene }

// The boat rolls about a line that's this far from its rail.
const axis_depth = 40.0
const floating_rail_y = F64(surface_y) + 22.0

pub fn paint_boat(pen: Pen, scene: Scene, salvage: Salvage) {
  (x, y, seconds) = (F64(scene.dive.wreck.mast_x), F64(rail_y), scene.poses.seconds)
  bobbing = 3.0 * (seconds * 1.3).sin()
  roll = (pi * salvage.rolled).cos()
  at(pen, x, y + (floating_rail_y + bobbing - y) * salvage.risen - axis_depth, () => {
    pen.rotate(scene.poses.lean + 0.022 * salvage.risen * (seconds * 1.1).cos())
    pen.scale(1, max(roll.abs(), 0.08).copysign(roll))
    pen.translate(0, axis_depth)
    if roll > 0.0 {
      paint_hull(pen)
      at(pen, -x, -y, () => paint_holds(pen, scene))
      paint_mast_stump(pen)
    } else {
      paint_rigging(pen, salvage.rigged, seconds)
      paint_hull(pen)
      paint_name(pen, scene.dive.wreck.name)
    }
  })
}

fn paint_holds(pen: Pen, scene: Scene) {
  (loads, needs) = (scene.dive.wreck.load, scene.dive.needs())
  ends = [(bow_hold, loads.bow, needs.bow), (stern_hold, loads.stern, needs.stern)]
  for (index, load, need) in ends {
    hold = scene.dive.sea.pockets[index]
    paint_hold(pen, hold.arch)
    paint_pool(pen, hold.arch, scene.poses.pockets[index].waterline, scene.poses.seconds)
    if scene.dive.phase() != :raised { paint_hold_tags(pen, hold, load, need, scene.overlay_zoom) }
  }
}
