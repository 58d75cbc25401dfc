import test_tabs { wait }
import ../helpers { color, holds, open_game, puff }

with test_tabs

test "the pufferfish is drawn at its lip only while that's closed" {
  tab = open_game()
  tab.click("Old Grumble")
  wait(500ms)
  expect color(tab, 340, 408).r > 200
  puff(tab, 420, 600, 5)
  wait(1s)

  // The pocket had 8 units, and keeps the 4 that fit above the open lip.
  expect color(tab, 340, 408).r < 120 and holds(tab) == ["4", "0"]
}
