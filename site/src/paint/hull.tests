import test_tabs
import ../helpers { counts, holds, open_game, puff, shows_boat }

with test_tabs

test "air that misses the bow rises through water, and not through her planks" {
  tab = open_game()
  expect not shows_boat(tab, 285, 262) and shows_boat(tab, 298, 262)
  puff(tab, 285, 560, 1)
  expect counts(tab) == ["0", "1", "1"]
  puff(tab, 305, 560, 1)
  expect holds(tab) == ["1", "0"]
}
