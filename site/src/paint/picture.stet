// Puts the whole picture together, from the back to the front.
import browser
import ../rules/pocket { Pocket }
import ./aim { paint_aim }
import ./air { paint_bubbles, paint_pool, paint_ripples }
import ./boat { paint_boat }
import ./brush { Pen }
import ./current { paint_current }
import ./distance { paint_distance, paint_perch, paint_support }
import ./dolphin { paint_swimmer }
import ./labels { paint_next_tag, paint_pocket_labels }
import ./mark { paint_mark }
import ./plants { paint_kelp, paint_ledge_life, paint_seabed_life }
import ./poses { PocketPose }
import ./pufferfish { paint_pufferfish }
import ./rock { paint_ledge }
import ./salvage { Salvage }
import ./scene { Scene }
import ./shell { paint_shell }
import ./sky { paint_sky }
import ./water { paint_seabed, paint_shallows, paint_water }

// The view follows a rising boat this far up, to make room for its sail.
const view_rise = 170.0

pub fn paint_picture(pen: Pen, scene: Scene) {
  (dive, poses) = (scene.dive, scene.poses)
  salvage = Salvage.after(poses.seconds_afloat)
  pen.translate(0, view_rise * salvage.risen)
  pen.line_cap = :round
  pen.line_join = :round
  paint_backdrop(pen, scene)
  for current in dive.sea.currents { paint_current(pen, current, poses.seconds) }
  paint_boat(pen, scene, salvage)
  paint_reef(pen, scene)
  paint_swimmer(pen, scene, salvage)
  paint_shallows(pen, poses.seconds)
  if scene.marked is some(shown) { paint_mark(pen, dive, shown, scene.overlay_zoom) }
  if dive.can_puff() { paint_aim(pen, dive, scene.puff, poses.seconds) }
  paint_bubbles(pen, dive.sea.bubbles)
  paint_ripples(pen, poses.ripples)

  // These show only while air is on its way, so it mustn't cover them.
  for index in dive.wreck.reef_indexes() {
    if dive.next_pocket(index) is some(next) { paint_next_tag(pen, next, scene.overlay_zoom) }
  }
}

fn paint_backdrop(pen: Pen, scene: Scene) {
  (wreck, seconds) = (scene.dive.wreck, scene.poses.seconds)
  paint_sky(pen, seconds)
  paint_water(pen, seconds)
  paint_distance(pen, wreck.mast_x + wreck.dolphin.x, seconds)
  paint_perch(pen, wreck.mast_x)
  for pocket in wreck.reef { paint_support(pen, pocket.arch) }
  paint_kelp(pen, seconds)
  paint_seabed(pen)
  paint_seabed_life(pen, wreck.mast_x, seconds)
}

fn paint_reef(pen: Pen, scene: Scene) {
  (pockets, reef) = (scene.dive.sea.pockets, scene.dive.wreck.reef_indexes())
  for index in reef {
    paint_pocket(pen, pockets[index], scene.poses.pockets[index], scene.poses.seconds)
  }

  for index in reef { paint_pocket_labels(pen, pockets[index], scene.overlay_zoom) }
}

fn paint_pocket(pen: Pen, pocket: Pocket, pose: PocketPose, seconds: F64) {
  if pocket.kind == :shell {
    paint_shell(pen, pocket, pose.waterline, pose.seconds_since_tip, seconds)
    return
  }

  paint_pool(pen, pocket.arch, pose.waterline, seconds)
  paint_ledge_life(pen, pocket.arch, seconds)
  paint_ledge(pen, pocket.arch)
  if pocket.kind is :guarded(side, _) {
    paint_pufferfish(pen, pocket.arch.lip(side), side, pose.fish_swell, seconds)
  }
}
