// Shows where the next puff will go, as far as the first thing that it will meet.
import browser
import ../rules/dive { Dive }
import ../rules/puff { Puff, reach }
import ../rules/space { sea_width, seabed_y, surface_y }
import ./brush { Pen, disc, ring, stroke_with }

pub fn paint_aim(pen: Pen, dive: Dive, puff: Puff, seconds: F64) {
  landings = puff.landings(dive.wreck.dolphin, dive.sea.pockets)
  middle = landings[landings.size / 2]
  pen.save()
  pen.begin_path()
  pen.rect(0, surface_y, sea_width, seabed_y - surface_y)
  pen.clip()
  pen.set_line_dash([2.0, 9.0])
  ring(
    pen,
    F64(dive.wreck.dolphin.x),
    F64(dive.wreck.dolphin.y),
    F64(reach(puff.size)),
    "rgb(255 224 138 / 0.4)",
    2.0,
  )

  pen.line_dash_offset = -seconds * 22.0
  pen.begin_path()
  pen.move_to(dive.wreck.dolphin.x, dive.wreck.dolphin.y)
  pen.line_to(middle.x, middle.y)
  stroke_with(pen, "#ffe08a", 3.0)

  pen.begin_path()
  for landing in landings {
    pen.move_to(landing.x, landing.y)
    for point in dive.sea.way_up(landing) { pen.line_to(point.x, point.y) }
  }

  stroke_with(pen, "rgb(225 250 255 / 0.45)", 1.6)
  pen.restore()

  for landing in landings { disc(pen, F64(landing.x), F64(landing.y), 3.0, "#ffe08a") }
  ring(pen, F64(puff.aim.x), F64(puff.aim.y), 11.0, "rgb(255 224 138 / 0.8)", 2.0)
}
