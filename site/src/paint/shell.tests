import test_tabs { BrowserTab, becomes_true, css, wait }
import ../helpers { color, holds, open_game, puff, shows_air, start_puff }
import ../rules/wreck { rail_y }
import ../rules/wrecks { wrecks }

// Times since a shell tipped. It's at rest, half open and wide open.
const moments = [0.0, 0.03, 0.275]

type Spot = (F64, F64)

fn gap(a: Spot, b: Spot) -> F64 { (a.0 - b.0).hypot(a.1 - b.1) }

fn hinge_of(shell: Pocket) -> Spot {
  lip = if shell.arch.left.y > shell.arch.right.y { shell.arch.left } else { shell.arch.right }
  (F64(lip.x), F64(lip.y))
}

fn underside(arch: Arch) -> List<Spot> {
  List.filled_by(arch.right.x - arch.left.x + 1, i => {
    (F64(arch.left.x + i), F64(arch.ceiling_at(arch.left.x + i)))
  })
}

fn outline(arch: Arch) -> List<Spot> {
  var spots = underside(arch), start = arch.right
  for curve in scallops(arch) {
    for step in 0..40 {
      t = F64(step) / 40.0
      (a, b, c) = ((1.0 - t) * (1.0 - t), 2.0 * t * (1.0 - t), t * t)
      spots.push(
        (
          a * F64(start.x) + b * F64(curve.bend.x) + c * F64(curve.end.x),
          a * F64(start.y) + b * F64(curve.bend.y) + c * F64(curve.end.y),
        )
      )
    }

    start = curve.end
  }

  spots
}

fn swung(shell: Pocket, spots: [Spot], moment: F64) -> List<Spot> {
  ((x, y), angle) = (hinge_of(shell), swing(shell, moment))
  spots.map(
    spot => (
      x + (spot.0 - x) * angle.cos() - (spot.1 - y) * angle.sin(),
      y + (spot.0 - x) * angle.sin() + (spot.1 - y) * angle.cos(),
    )
  )
}

test "a tipping shell keeps clear of the other shells, even if they tip too" {
  shells = wrecks[each(0..wrecks.size)].reef.filter(pocket => pocket.kind == :shell)
  (moment, other_moment) = (moments[each(0..3)], moments[each(0..3)])
  for shell in shells {
    for other in shells.filter(other => other != shell) {
      (x, y) = hinge_of(other)
      others = swung(other, outline(other.arch), other_moment)
      for spot in swung(shell, outline(shell.arch), moment) {
        // A hinge's knob stands 5 above its lip, and has a radius of 11.
        expect gap(spot, (x, y - 5.0)) > 11.0 and others.all(near => gap(spot, near) > 2.0)
      }
    }
  }
}

test "a tipping shell keeps clear of the rock and the boat, and close to its air" {
  (wreck, moment) = (wrecks[each(0..wrecks.size)], moments[each(0..3)])
  rocks = wreck.reef.filter(pocket => pocket.kind != :shell)
  for shell in wreck.reef.filter(pocket => pocket.kind == :shell) {
    for (x, y) in swung(shell, outline(shell.arch), moment) {
      point = Point { x: x.round().to_int_clamped(), y: y.round().to_int_clamped() }
      expect not rocks.any(rock => rock.arch.is_within(3, point))

      // The stump of the mast reaches 15 below the rail.
      expect point.y > rail_y + 15
    }

    // Air slides along the underside as it is at rest, and a bubble's radius is 8.
    at_rest = underside(shell.arch)
    for i, spot in swung(shell, at_rest, moment) { expect gap(spot, at_rest[i]) <= 8.0 }
  }
}

fn shows_shell(tab: BrowserTab, x: Int, y: Int) -> Bool {
  seen = color(tab, x, y)
  seen.r > seen.b + 20
}

test "at Domino the lowest shell is seen to tip, and stays over its air" with test_tabs {
  tab = open_game()
  tab.click("Domino")
  tab.set_frame_rate(20)
  start_puff(tab, 700, 600, 1)
  expect shows_shell(tab, 652, 539) and not shows_shell(tab, 668, 497)
  expect becomes_true(3s, () => tab.texts(css(".reef li"))[0].starts_with("A shell with 0"))
  wait(250ms)

  // The lip has lifted from 542, and there's still water below its neighbor's hinge.
  expect not shows_shell(tab, 652, 541) and shows_shell(tab, 658, 522)
  expect not shows_shell(tab, 686, 484)
  wait(1s)
  expect shows_shell(tab, 652, 539)
}

test "a shell gives the boat nothing until it tips" with test_tabs {
  tab = open_game()
  tab.click("Oyster Girl")
  puff(tab, 500, 600, 5)
  expect holds(tab) == ["0", "0"] and shows_air(tab, 500, 455)
  puff(tab, 500, 600, 1)
  wait(1s)
  expect holds(tab) == ["0", "8"] and not shows_air(tab, 500, 455)
}
