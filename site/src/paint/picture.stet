// Puts the whole picture together, from the back to the front.
import browser
import ../rules/dive { Dive }
import ../rules/pocket { Pocket }
import ../rules/puff { Puff }
import ../rules/wreck { Wreck, hold_count, rail_y }
import ./aim { paint_aim }
import ./air { paint_bubbles, paint_pool, paint_ripples }
import ./boat { paint_boat }
import ./brush { Pen, at }
import ./current { paint_current }
import ./dolphin { paint_dolphin }
import ./markers { paint_hold_markers, paint_pocket_markers }
import ./poses { PocketPose, Poses }
import ./pufferfish { paint_pufferfish }
import ./rock { paint_ledge }
import ./salvage { Salvage }
import ./shell { paint_shell }
import ./water { paint_seabed, paint_shallows, paint_sky, paint_water }

// The view follows a rising boat this far up, to make room for its sail.
const view_rise = 170.0

pub data Scene { wreck: read Wreck, dive: read Dive, puff: Puff, poses: read Poses, tag_zoom: F64 }

pub fn paint_picture(pen: Pen, scene: Scene) {
  (dive, poses) = (scene.dive, scene.poses)
  salvage = Salvage.after(poses.seconds_afloat)
  pen.translate(0, view_rise * salvage.risen)
  pen.line_cap = :round
  pen.line_join = :round
  paint_sky(pen)
  paint_water(pen, poses.seconds)
  paint_seabed(pen)
  for current in dive.sea.currents { paint_current(pen, current, poses.seconds) }
  paint_boat(pen, scene, salvage)
  paint_shallows(pen, poses.seconds)
  paint_reef(pen, scene)
  paint_swimmer(pen, scene)
  if dive.phase() == :aiming { paint_aim(pen, dive, scene.puff, poses.seconds) }
  paint_bubbles(pen, dive.sea.bubbles)
  paint_ripples(pen, poses.ripples)
}

fn paint_reef(pen: Pen, scene: Scene) {
  pockets = scene.dive.sea.pockets
  for index in hold_count..pockets.size {
    paint_pocket(pen, pockets[index], scene.poses.pockets[index], scene.poses.seconds)
  }

  for pocket in pockets[hold_count..] { paint_pocket_markers(pen, pocket, scene.tag_zoom) }
}

fn paint_pocket(pen: Pen, pocket: Pocket, pose: PocketPose, seconds: F64) {
  if pocket.kind == :shell {
    paint_shell(pen, pocket, pose.waterline, pose.seconds_since_tip, seconds)
    return
  }

  paint_pool(pen, pocket.arch, pose.waterline, seconds)
  paint_ledge(pen, pocket.arch)
  if pocket.kind is :guarded(side, _) {
    paint_pufferfish(pen, pocket.arch.lip(side), side, pose.fish_swell, seconds)
  }
}

fn paint_swimmer(pen: Pen, scene: Scene) {
  (beak, poses) = (scene.dive.dolphin, scene.poses)
  at(pen, F64(beak.x), F64(beak.y), () => {
    pen.scale(poses.facing, 1)
    pen.rotate(poses.pitch + 0.03 * (poses.seconds * 1.3).sin())
    paint_dolphin(pen, poses.seconds)
  })
}
