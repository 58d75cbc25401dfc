// The mark that Show me leaves, which has a disc around the place where each unit will land.
import browser
import math { tau }
import ../rules/dive { Dive }
import ../rules/puff { Puff }
import ../rules/space { Point }
import ./brush { Pen, disc, picture_height, picture_width, stroke_with }
import ./colors { faint_green, green }

const mark_radius = 20.0
const rim_width = 2.5

// `zoom` enlarges the mark, to leave a finger something to tap on a small screen.
pub fn paint_mark(pen: Pen, dive: Dive, shown: Puff, zoom: F64) {
  landings = shown.landings(dive.wreck.dolphin, dive.sea.pockets)
  trace_discs(pen, landings, mark_radius * zoom)
  pen.fill_style = faint_green(0.3)
  pen.fill()

  // Each disc is cut out of the stroke, which leaves one rim around them all.
  pen.save()
  for landing in landings {
    trace_discs(pen, [landing], mark_radius * zoom)
    pen.rect(0, 0, picture_width, picture_height)
    pen.clip(:evenodd)
  }

  trace_discs(pen, landings, mark_radius * zoom)
  stroke_with(pen, green, 2.0 * rim_width * zoom)
  pen.restore()
  for landing in landings { disc(pen, F64(landing.x), F64(landing.y), 3.0, green) }
}

// The rim counts, and so does one more unit, since a pointer's place is rounded.
pub fn is_on_mark(point: Point, dive: Dive, shown: Puff, zoom: F64) -> Bool {
  shown.landings(dive.wreck.dolphin, dive.sea.pockets).any(landing => {
    F64(point.x - landing.x).hypot(F64(point.y - landing.y))
      <= (mark_radius + rim_width) * zoom + 1.0
  })
}

fn trace_discs(pen: Pen, centers: [Point], radius: F64) {
  pen.begin_path()
  for center in centers {
    pen.move_to(F64(center.x) + radius, center.y)
    pen.arc(center.x, center.y, radius, 0, tau)
  }
}
