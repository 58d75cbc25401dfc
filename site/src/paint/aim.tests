import test_tabs { wait }
import ../helpers { color, open_game, point }

with test_tabs

test "the guide shows a big puff falling short" {
  tab = open_game()
  tab.type("Puff size", "9")
  point(tab, 100, 630)
  wait(500ms)

  // A puff of 9 carries 250 from the dolphin, which is at an x of 440. Its leftmost unit is 24
  // beyond.
  expect color(tab, 166, 630).r > 220 and color(tab, 154, 630).r < 100
}
