// The boat. Its outlines are measured from the foot of its mast, with the boat upside down.
import browser
import ../rules/arch { Arch }
import ./air { trace_ceiling }
import ./brush { Pen, at, fade, fill_shape, stroke_shape, stroke_with }
import ./colors { gold }

// Each hold ends 150 from the mast, and air rises freely past that. So only the rudder may reach
// beyond 158, even when the boat's lean swings her rail out by 3.
const hull = "M-154-3C-146-46-124-86-74-86H114C143-86 151-56 154-2L150 0H-150Z"
const planks = "M-180-18H170M-180-36H170M-180-54H170"
const keel = "M-116-76C-104-91-92-94-76-94H128L122-80Z"
const rudder = "M130-95H162C171-80 167-58 150-44L136-70Z"
const rail = "M-152.5-3L-150-2M150-2H152.5"
const gunwale = "M-155-3H155"
const mast_stump = "M-5-60H5V8L2 15L-1 9L-5 13Z"

pub fn paint_hull(pen: Pen) {
  fill_shape(pen, rudder, "#7a4526")
  fill_shape(pen, keel, "#5e2a24")
  pen.save()
  pen.clip(Path2D(hull), :nonzero)
  pen.fill_style = fade(pen, -86.0, 12.0, ["#d9954f", "#a9622f"])
  pen.fill_rect(-180, -90, 360, 110)
  fill_shape(pen, "M-180-90H180V-68H-180Z", "#c8483a")
  stroke_shape(pen, "M-180-68H180", "#fbf0d8", 4.0)
  stroke_shape(pen, planks, "rgb(70 35 15 / 0.45)", 1.5)
  pen.restore()
  stroke_shape(pen, rail, "#fbf0d8", 5.0)
}

// The hull is cut away to show each hold. This one is painted in the sea's own coordinates.
pub fn paint_hold(pen: Pen, arch: Arch) {
  pen.begin_path()
  trace_ceiling(pen, arch)
  stroke_with(pen, "#5b3119", 6.0)
  pen.fill_style = fade(pen, F64(arch.crown.y), F64(arch.crown.y) + 72.0, ["#143f58", "#17759a"])
  pen.fill()
  pen.begin_path()
  for x in arch.left.x + 25..arch.right.x by 25 {
    pen.move_to(x, arch.ceiling_at(x) + 2)
    pen.line_to(x, min(arch.left.y, arch.right.y) - 2)
  }

  stroke_with(pen, "rgb(10 35 55 / 0.28)", 4.0)
}

pub fn paint_mast_stump(pen: Pen) { fill_shape(pen, mast_stump, "#6d3d1f") }

// The rest are painted on a boat that has rolled upright, so they turn the pen over again.
pub fn paint_name(pen: Pen, name: Str) {
  stroke_shape(pen, gunwale, "#fbf0d8", 6.0)
  at(pen, 0.0, -34.0, () => {
    pen.scale(1, -1)
    pen.font = "italic 700 23px Georgia, serif"
    pen.text_align = :center
    pen.text_baseline = :alphabetic
    pen.fill_style = "#4a2210"
    pen.fill_text(name, 0, 0)
  })
}

pub fn paint_rigging(pen: Pen, raised: F64, seconds: F64) {
  flutter = (3.0 * (seconds * 4.0).sin()).to_fixed(1)
  at(pen, 0.0, 0.0, () => {
    pen.scale(1, -raised)
    fill_shape(pen, "M6-142C60-110 104-64 124-16H6Z", "#fffaf0")
    fill_shape(pen, "M-7-132C-66-96-112-52-148-12Q-66-26-7-12Z", gold)
    stroke_shape(pen, "M0 0V-160M0-13H128", "#6d3d1f", 6.0)
    pen.translate(3, -154)
    fill_shape(pen, "M0-7Q16 {flutter} 36 {flutter}Q16 3 0 7Z", "#c8483a")
  })
}
