// A clam shell, which hangs from a hinge at its lower lip.
import browser
import math { pi }
import ../rules/arch { Arch }
import ../rules/pocket { Pocket }
import ../rules/space { Point }
import ./air { paint_pool, trace_ceiling }
import ./brush { Pen, at, disc, fade, stroke_with }

const swing_seconds = 1.1
const rib_count = 9

// How far a tipping shell lifts its lip. The rules move air under the shell as it lies at rest, so
// this is no more than a bubble's radius.
const highest_lift = 8.0

pub fn paint_shell(pen: Pen, shell: Pocket, waterline: F64, seconds_since_tip: F64, seconds: F64) {
  hinge = shell.arch.lip(shell.outlet().opposite())
  (x, y) = (F64(hinge.x), F64(hinge.y))
  at(pen, x, y, () => {
    pen.rotate(swing(shell, seconds_since_tip))
    pen.translate(-x, -y)
    paint_pool(pen, shell.arch, waterline, seconds)
    paint_valve(pen, shell.arch)
  })

  disc(pen, x, y - 5.0, 11.0, "#4b4166")
  disc(pen, x, y - 5.0, 6.5, "#ffe9d6")
  disc(pen, x, y - 5.0, 2.5, "#8d4a5e")
}

// The angle about the hinge. The shell jumps open, and then sinks back.
fn swing(shell: Pocket, seconds_since_tip: F64) -> F64 {
  if seconds_since_tip >= swing_seconds { return 0.0 }
  lift = highest_lift * (pi * (seconds_since_tip / swing_seconds).sqrt()).sin()
  (left, right) = (shell.arch.left, shell.arch.right)
  -F64(shell.outlet().direction) * lift / F64(right.x - left.x).hypot(F64(right.y - left.y))
}

// One curve of a shell's back, which ends at a rib.
data Scallop { bend: Point, end: Point }

// These run from the right lip to the left.
fn scallops(arch: Arch) -> List<Scallop> {
  ribs =
    List.filled_by(rib_count + 1, i => arch.right.x - (arch.right.x - arch.left.x) * i / rib_count)
  List.filled_by(rib_count, i => {
    (between, x) = ((ribs[i] + ribs[i + 1]) / 2, ribs[i + 1])
    outward = (between - arch.crown.x) / 6
    Scallop {
      bend: Point { x: between + outward, y: back_at(arch, between) - 12 },
      end: if i + 1 == rib_count { arch.left } else { Point { x, y: back_at(arch, x) } },
    }
  })
}

fn paint_valve(pen: Pen, arch: Arch) {
  back = scallops(arch)
  pen.begin_path()
  trace_ceiling(pen, arch)
  for curve in back {
    pen.quadratic_curve_to(curve.bend.x, curve.bend.y, curve.end.x, curve.end.y)
  }

  pen.fill_style = fade(pen, F64(arch.crown.y - 24), F64(arch.left.y), ["#ffd9c4", "#f58f94"])
  pen.fill()

  pen.begin_path()
  for curve in back[..rib_count - 1] {
    pen.move_to(curve.end.x, curve.end.y)
    pen.line_to(curve.end.x, arch.ceiling_at(curve.end.x) - 2)
  }

  stroke_with(pen, "#cf6679", 1.6)
  pen.begin_path()
  trace_ceiling(pen, arch)
  stroke_with(pen, "#c25a72", 3.0)
}

fn back_at(arch: Arch, x: Int) -> Int { (arch.top_at(x) * 3 + arch.ceiling_at(x)) / 4 }
