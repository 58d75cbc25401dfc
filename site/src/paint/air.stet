// Air, whether it's pooled or loose.
import browser
import math { tau }
import ../rules/arch { Arch }
import ../rules/bubble { Bubble }
import ./brush { Pen, disc, fade, ring, stroke_with }
import ./poses { Ripple, ripple_seconds }

const bubble_radius = 8.0

// Adds an arch's underside to the pen's path, from its left lip to its right.
pub fn trace_ceiling(pen: Pen, arch: Arch) {
  for x in arch.left.x..arch.right.x by 6 { pen.line_to(x, arch.ceiling_at(x)) }
  pen.line_to(arch.right.x, arch.right.y)
}

// Traces the space under an arch, down to its lower lip.
pub fn trace_hollow(pen: Pen, arch: Arch) {
  floor = max(arch.left.y, arch.right.y)
  pen.begin_path()
  trace_ceiling(pen, arch)
  pen.line_to(arch.right.x, floor)
  pen.line_to(arch.left.x, floor)
}

pub fn paint_pool(pen: Pen, arch: Arch, waterline: F64, seconds: F64) {
  crown = F64(arch.crown.y)
  if waterline < crown + 1.0 { return }
  pen.save()
  trace_hollow(pen, arch)
  pen.clip()

  pen.begin_path()
  for x in arch.left.x..arch.right.x + 8 by 8 {
    pen.line_to(x, waterline + 1.1 * (F64(x) / 11.0 + seconds * 3.0).sin())
  }

  stroke_with(pen, "#ffffff", 4.0)
  pen.line_to(arch.right.x + 8, crown)
  pen.line_to(arch.left.x, crown)
  pen.fill_style = fade(pen, crown, waterline, ["#f6feff", "#b4eef7"])
  pen.fill()
  pen.restore()
}

pub fn paint_bubbles(pen: Pen, bubbles: [Bubble]) {
  for bubble in bubbles {
    (x, y) = (F64(bubble.at.x), F64(bubble.at.y))
    match bubble.motion {
      :thrown(_, _, age) if age <= 0 => continue
      :thrown(_, _, age) => paint_bubble(pen, x, y, min(bubble_radius, 2.0 + F64(age)))

      // The rules follow the top of a bubble, where it touches a ceiling.
      else => paint_bubble(pen, x + 3.0 * (y / 13.0 + x).sin(), y + 5.0, bubble_radius)
    }
  }
}

pub fn paint_bubble(pen: Pen, x: F64, y: F64, radius: F64) {
  disc(pen, x, y, radius, "rgb(200 245 255 / 0.45)")
  ring(pen, x, y, radius, "rgb(240 254 255 / 0.95)", 1.6)
  disc(pen, x - radius * 0.35, y - radius * 0.35, radius * 0.26, "#ffffff")
}

pub fn paint_ripples(pen: Pen, ripples: [Ripple]) {
  for ripple in ripples {
    spent = ripple.age / ripple_seconds
    pen.begin_path()
    pen.ellipse(ripple.at.x, ripple.at.y, 6.0 + 22.0 * spent, 3.0 + 6.0 * spent, 0, 0, tau)
    stroke_with(pen, "rgb(255 255 255 / {(0.8 - 0.8 * spent).to_fixed(2)})", 2.0)
  }
}
