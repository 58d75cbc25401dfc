// The ledges. Each one's underside is drawn just where the rules have it.
import browser
import ../rules/arch { Arch }
import ./air { trace_ceiling }
import ./brush { Pen, disc, scatter, stroke_with }

pub fn paint_ledge(pen: Pen, arch: Arch) {
  trace_body(pen, arch)
  pen.fill_style = "#6f5b85"
  pen.fill()

  pen.save()
  pen.clip()
  paint_grain(pen, arch)
  pen.begin_path()
  trace_ceiling(pen, arch)
  stroke_with(pen, "#3d3158", 11.0)
  pen.begin_path()
  trace_top(pen, arch)
  stroke_with(pen, "#927ea6", 20.0)
  pen.restore()

  pen.begin_path()
  trace_top(pen, arch)
  stroke_with(pen, "#6fb98f", 5.0)
}

// The y of a ledge's upper side, roughened a little.
pub fn rough_top(arch: Arch, x: Int) -> F64 {
  F64(arch.top_at(x)) + 2.0 * (F64(x) / 13.0).sin() + 1.4 * (F64(x) / 5.3).cos()
}

fn trace_body(pen: Pen, arch: Arch) {
  (left, right) = (arch.left, arch.right)
  pen.begin_path()
  trace_ceiling(pen, arch)
  pen.quadratic_curve_to(right.x + 11, right.y - 14, right.x, rough_top(arch, right.x))
  trace_top(pen, arch)
  pen.quadratic_curve_to(left.x - 11, left.y - 14, left.x, left.y)
}

// This runs from right to left, to follow on from the underside.
fn trace_top(pen: Pen, arch: Arch) {
  steps = (arch.right.x - arch.left.x) / 7 + 1
  for step in 0..=steps {
    x = arch.right.x - (arch.right.x - arch.left.x) * step / steps
    pen.line_to(x, rough_top(arch, x))
  }
}

fn paint_grain(pen: Pen, arch: Arch) {
  for x in arch.left.x..arch.right.x by 9 {
    (top, bottom) = (F64(arch.top_at(x)), F64(arch.ceiling_at(x)))
    color = if x % 2 == 0 { "#83709a" } else { "#594970" }
    disc(pen, F64(x), top + (bottom - top) * scatter(x), 1.5 + 3.0 * scatter(x + 1), color)
  }
}
