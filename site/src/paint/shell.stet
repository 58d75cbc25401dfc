// A clam shell, which hangs from a hinge at its lower lip.
import browser
import math { pi }
import ../rules/arch { Arch }
import ../rules/pocket { Pocket }
import ./air { paint_pool, trace_ceiling }
import ./brush { Pen, at, disc, fade, stroke_with }

const swing_seconds = 1.1
const widest_swing = 0.5
const rib_count = 9

pub fn paint_shell(pen: Pen, shell: Pocket, waterline: F64, seconds_since_tip: F64, seconds: F64) {
  hinge = shell.arch.lip(shell.outlet().opposite())
  (x, y) = (F64(hinge.x), F64(hinge.y))
  at(pen, x, y, () => {
    pen.rotate(-F64(shell.outlet().direction) * swing(seconds_since_tip))
    pen.translate(-x, -y)
    paint_pool(pen, shell.arch, waterline, seconds)
    paint_valve(pen, shell.arch)
  })

  disc(pen, x, y - 5.0, 11.0, "#4b4166")
  disc(pen, x, y - 5.0, 6.5, "#ffe9d6")
  disc(pen, x, y - 5.0, 2.5, "#8d4a5e")
}

// The shell flies open, and then sinks back.
fn swing(seconds_since_tip: F64) -> F64 {
  if seconds_since_tip >= swing_seconds { return 0.0 }
  widest_swing * (pi * (seconds_since_tip / swing_seconds).sqrt()).sin()
}

fn paint_valve(pen: Pen, arch: Arch) {
  ribs =
    List.filled_by(rib_count + 1, i => arch.right.x - (arch.right.x - arch.left.x) * i / rib_count)
  pen.begin_path()
  trace_ceiling(pen, arch)
  for i in 1..ribs.size {
    between = (ribs[i - 1] + ribs[i]) / 2
    end_y = if i == rib_count { arch.left.y } else { back_at(arch, ribs[i]) }
    outward = (between - arch.crown.x) / 6
    pen.quadratic_curve_to(between + outward, back_at(arch, between) - 12, ribs[i], end_y)
  }

  pen.fill_style = fade(pen, F64(arch.crown.y - 24), F64(arch.left.y), ["#ffd9c4", "#f58f94"])
  pen.fill()

  pen.begin_path()
  for x in ribs[1..rib_count] {
    pen.move_to(x, back_at(arch, x))
    pen.line_to(x, arch.ceiling_at(x) - 2)
  }

  stroke_with(pen, "#cf6679", 1.6)
  pen.begin_path()
  trace_ceiling(pen, arch)
  stroke_with(pen, "#c25a72", 3.0)
}

fn back_at(arch: Arch, x: Int) -> Int { (arch.top_at(x) * 3 + arch.ceiling_at(x)) / 4 }
