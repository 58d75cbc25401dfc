// What moves only for the eye. Poses follow the dive smoothly, and never affect it.
import ../rules/boat { tilt }
import ../rules/dive { Dive }
import ../rules/pocket { Pocket }
import ../rules/sea { Event }
import ../rules/space { Point }
import ./salvage { salvage_seconds }

pub const ripple_seconds = 0.7

// The boat leans this many radians for each unit by which its ends differ.
const lean_per_unit = 0.009

pub data Ripple { at: Point, age: F64 = 0.0 }

pub data PocketPose { waterline: F64, fish_swell: F64, seconds_since_tip: F64 = F64.infinity() }

pub data Poses {
  // The clock for waves, weeds and fins, which stands still for someone who wants less motion.
  seconds: F64 = 0.0,
  pockets: List<PocketPose>,
  // This is 1 if the dolphin faces right and -1 if it faces left, and in between as it turns.
  facing: F64 = 1.0,
  pitch: F64 = 0.0,
  lean: F64 = 0.0,
  seconds_afloat: F64 = 0.0,
  ripples: List<Ripple> = [],
}

pub fn Poses.new(dive: Dive) -> Poses { Poses { pockets: dive.sea.pockets.map(resting_pose) } }

fn resting_pose(pocket: Pocket) -> PocketPose {
  fish_swell = if pocket.kind is :guarded(_, true) { 1.0 } else { 0.0 }
  PocketPose { waterline: F64(pocket.waterline), fish_swell }
}

pub fn Poses.follow(edit self, dive: Dive, aim: Point, events: [Event], seconds: F64) {
  share = 1.0 - (-11.0 * seconds).exp()
  for i, pocket in dive.sea.pockets {
    resting = resting_pose(pocket)
    ease(edit @pockets[i].waterline, resting.waterline, share)
    ease(edit @pockets[i].fish_swell, resting.fish_swell, share)
    @pockets[i].seconds_since_tip += seconds
  }

  if gaze(dive, aim) is some(point) { @turn_dolphin(dive.wreck.dolphin, point, share) }
  ease(edit @lean, lean_of(dive), share / 3.0)
  @seconds_afloat = if dive.phase() == :raised { @seconds_afloat + seconds } else { 0.0 }

  for edit ripple in @ripples { ripple.age += seconds }
  @ripples.retain(ripple => ripple.age < ripple_seconds)
  for event in events {
    match event {
      :pooled(at, _) | :spilled(at) | :surfaced(at) => @ripples.push(Ripple { at })
      :tipped(index) => @pockets[index].seconds_since_tip = 0.0
    }
  }
}

// This holds a raised boat and the dolphin still, at the end of the rise.
pub fn Poses.skip_salvage(edit self) {
  if @seconds_afloat > 0.0 { @seconds_afloat = salvage_seconds }
}

// The dolphin faces its puff as that leaves, and then its next aim. After its last breath it keeps
// still until the air has settled.
fn gaze(dive: Dive, aim: Point) -> Point? {
  last = dive.sea.bubbles.last() else return aim
  if last.motion is :thrown(_, to, _) { return to }
  if dive.can_puff() { aim } else { none }
}

fn Poses.turn_dolphin(edit self, dolphin: Point, aim: Point, share: F64) {
  (across, down) = (F64(aim.x - dolphin.x), F64(aim.y - dolphin.y))
  ease(edit @facing, if across < 0.0 { -1.0 } else { 1.0 }, share)
  ease(edit @pitch, down.atan2(across.abs()).clamp(-0.55, 0.3), share)
}

// An empty boat lies flat on its rocks, however its load is stowed.
fn lean_of(dive: Dive) -> F64 {
  air = dive.air()
  if dive.phase() == :raised { return 0.0 }
  if air.bow <= dive.wreck.load.bow and air.stern <= dive.wreck.load.stern { return 0.0 }
  F64(tilt(air, dive.wreck.load).clamp(-8, 8)) * lean_per_unit
}

fn ease(edit value: F64, target: F64, share: F64) { value += (target - value) * share }
