// The tags, arrows and brim lines that let a player work a puzzle out.
import browser
import ../pocket_words { next_label, tally }
import ../rules/pocket { Pocket }
import ../rules/space { Side }
import ./brush { Pen, at, stroke_shape, stroke_with }
import ./colors { faint_white, gold, green, white }

const overflow_arrow = "M-2 8C10 10 13 2 13-14M8-9L13-16L18-9"

// `zoom` enlarges a tag, to keep it readable on a small screen.
fn paint_tag(pen: Pen, text: Str, x: Int, y: Int, color: Str, zoom: F64) {
  at(pen, F64(x), F64(y), () => {
    pen.scale(zoom, zoom)
    pen.font = "700 14px system-ui, sans-serif"
    pen.text_align = :center
    pen.text_baseline = :middle
    width = pen.measure_text(text).width + 14.0
    pen.begin_path()
    pen.round_rect(-width / 2.0, -20, width, 20, 10)
    pen.fill_style = "rgb(7 29 51 / 0.82)"
    pen.fill()
    pen.fill_style = color
    pen.fill_text(text, 0, -9.5)
  })
}

// Shows how full a pocket is, how far it can fill and where it will overflow.
pub fn paint_pocket_labels(pen: Pen, pocket: Pocket, zoom: F64) {
  paint_outlet(pen, pocket, pocket.outlet(), 0.8)
  if pocket.arch.has_level_lips() { paint_outlet(pen, pocket, pocket.outlet().opposite(), 0.4) }

  capacity = pocket.capacity()
  if capacity == 0 { return }
  if pocket.held < capacity { paint_brim(pen, pocket) }
  crown = pocket.arch.crown
  color = if pocket.held == capacity { green } else { white }
  paint_tag(pen, tally(pocket), crown.x, crown.y - 5, color, zoom)
}

// Shows the room and the side of spill that the next puff will meet, above the pocket's tally. It
// stands toward the lower lip, which keeps the Twin Sisters' tags apart on a phone.
pub fn paint_next_tag(pen: Pen, next: Pocket, zoom: F64) {
  arch = next.arch
  x = arch.crown.x + if arch.left.y > arch.right.y { -22 } else { 22 }
  y = arch.crown.y - 5 - (21.0 * zoom).to_int_clamped()
  paint_tag(pen, next_label(next), x, y, gold, zoom)
}

pub fn paint_hold_tags(pen: Pen, hold: Pocket, load: Int, need: Int, zoom: F64) {
  crown = hold.arch.crown
  middle = (hold.arch.left.x + hold.arch.right.x) / 2
  paint_tag(pen, "load {load}", middle, crown.y - 5, gold, zoom)
  color = if need == 0 { green } else { white }
  paint_tag(pen, "air {hold.held}", middle, hold.brim() + 12, color, zoom)
}

fn paint_outlet(pen: Pen, pocket: Pocket, side: Side, opacity: F64) {
  lip = pocket.arch.lip(side)
  at(pen, F64(lip.x), F64(lip.y), () => {
    pen.scale(side.direction, 1)
    stroke_shape(pen, overflow_arrow, faint_white(opacity), 2.0)
  })
}

fn paint_brim(pen: Pen, pocket: Pocket) {
  (arch, brim) = (pocket.arch, pocket.brim())
  pen.begin_path()
  for x in arch.left.x..arch.right.x by 10 {
    if max(arch.ceiling_at(x), arch.ceiling_at(min(x + 4, arch.right.x))) > brim { continue }
    pen.move_to(x, brim)
    pen.line_to(x + 4, brim)
  }

  stroke_with(pen, faint_white(0.4), 1.5)
}
