import test_tabs { BrowserTab, wait }
import ../helpers { counts, holds, open_game, puff, shows_boat }
import ../rules/wreck { Wreck, rail_y }
import ../rules/wrecks { wrecks }

with test_tabs

test "air that misses the bow rises through water, and not through her planks" {
  tab = open_game()
  expect not shows_boat(tab, 285, 262) and shows_boat(tab, 298, 262)
  puff(tab, 285, 560, 1)
  expect counts(tab) == ["0", "1", "1"]
  puff(tab, 305, 560, 1)
  expect holds(tab) == ["1", "0"]
}

test "at every wreck, each end of the hull is within 8 units of its hold's lip" {
  set_time_limit(2m)
  tab = open_game()
  for wreck in wrecks {
    tab.click(wreck.name)
    wait(500ms)
    expect_hull_to_fit(tab, wreck)
  }
}

test "the hull ends within 8 units of its holds when she leans as far as she can, either way" {
  tab = open_game()
  puff(tab, each(370, 480), 600, 10)
  wait(3s)
  expect_hull_to_fit(tab, wrecks[0])
}

fn expect_hull_to_fit(tab: BrowserTab, wreck: Wreck) {
  pockets = wreck.pockets()
  (bow, stern) = (pockets[0].arch.left.x, pockets[1].arch.right.x)
  (keel_y, below_rudder, below_rail) = (rail_y - 110, rail_y - 30, rail_y + 18)
  expect boat_rows(tab, bow - 9, keel_y, below_rail) == []
  expect boat_rows(tab, stern + 9, below_rudder, below_rail) == []
  for x in [bow, stern] { expect boat_rows(tab, x, below_rudder, below_rail) != [] }
}

fn boat_rows(tab: BrowserTab, x: Int, top: Int, bottom: Int) -> List<Int> {
  var rows = List<Int>()
  for y in top..bottom by 3 {
    if shows_boat(tab, x, y) { rows.push(y) }
  }

  rows
}
