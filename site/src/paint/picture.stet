// Puts the whole picture together, from the back to the front.
import browser
import ../rules/dive { Dive }
import ../rules/wreck { Wreck, rail_y }
import ../rules/puff { Puff }
import ./aim { paint_aim }
import ./air { paint_bubbles, paint_pool }
import ./brush { Pen, at }
import ./dolphin { paint_dolphin }
import ./hull { paint_hold, paint_hull, paint_mast_stump }
import ./rock { paint_ledge }
import ./water { paint_seabed, paint_sky, paint_water }

pub data Scene { wreck: read Wreck, dive: read Dive, puff: Puff }

pub fn paint_picture(pen: Pen, scene: Scene, seconds: F64) {
  (wreck, dive) = (scene.wreck, scene.dive)
  pen.line_cap = :round
  pen.line_join = :round
  paint_sky(pen)
  paint_water(pen, seconds)
  paint_seabed(pen)
  at(pen, F64(wreck.mast_x), F64(rail_y), () => paint_hull(pen))
  for index, pocket in dive.sea.pockets {
    if index < 2 { paint_hold(pen, pocket.arch) } else { paint_ledge(pen, pocket.arch) }
    paint_pool(pen, pocket.arch, F64(pocket.waterline), seconds)
  }

  at(pen, F64(wreck.mast_x), F64(rail_y), () => paint_mast_stump(pen))
  at(pen, F64(dive.dolphin.x), F64(dive.dolphin.y), () => paint_dolphin(pen, seconds))
  paint_bubbles(pen, dive.sea.bubbles)
  if dive.phase() == :aiming { paint_aim(pen, dive, scene.puff, seconds) }
}
