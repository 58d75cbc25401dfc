// The aim and the size of the next puff.
import ./game
import ./rules/puff { Puff, PuffSize, in_open_water, largest_puff }
import ./rules/space { Point }
import ./rules/wreck { Wreck }

pub var size: PuffSize = 6
var aim = first_aim(game.wreck)

// A mouse or a lifted pen only borrows the aim, so that it isn't dragged along on the way to a
// button.
var hover: Point? = none

pub live puff = Puff { aim: @hover else @aim, size: @size }

pub fn first_aim(wreck: Wreck) -> Point {
  sideways = if wreck.dolphin.x < wreck.mast_x { 110 } else { -110 }
  Point { x: wreck.dolphin.x + sideways, y: wreck.dolphin.y - 70 }
}

pub fn aim_at(point: Point) {
  @aim = in_open_water(point)
  @hover = none
}

pub fn hover_at(point: Point?) { @hover = point }

// The aim stays where it is now, even once a pointer that has borrowed it leaves.
pub fn keep_aim() { @aim = in_open_water(@puff.aim) }

pub fn nudge_aim(dx: Int, dy: Int) { aim_at(Point { x: @puff.aim.x + dx, y: @puff.aim.y + dy }) }

pub fn choose_size(units: Int) { @size = units.clamp(1, largest_puff) }
