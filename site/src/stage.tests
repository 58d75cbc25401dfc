import test_tabs { wait }
import ./helpers { click_sea, counts, holds, on_screen, open_game, point, sea, settle }

with test_tabs

test "a second click spends nothing while the air is still moving" {
  tab = open_game()
  click_sea(tab, 370, 580)
  wait(1s)
  expect counts(tab) == ["6", "1", "0"] and tab.is_disabled("Puff 6 units")
  click_sea(tab, 370, 500)
  settle(tab)
  expect holds(tab) == ["6", "0"] and tab.is_visible("4 breaths left")
}

test "a press that's let go outside the sea spends nothing" {
  tab = open_game()
  point(tab, 370, 580)
  tab.pointer_down()
  point(tab, 960, 580)
  tab.pointer_up()
  expect tab.is_visible("5 breaths left")
}

test "the arrow keys aim, and Space puffs" {
  tab = open_game()

  // The aim starts at an x of 550, under the ledge.
  for _ in 0..18 { tab.press("left") }
  tab.press("space")
  settle(tab)
  expect holds(tab) == ["6", "0"]
}

test "a finger only aims, and the button puffs there" {
  tab = open_game()
  tab.finger_down(sea(), on_screen(tab, 370), on_screen(tab, 580))
  tab.finger_up()
  expect tab.is_visible("5 breaths left")
  tab.tap("Puff 6 units")
  settle(tab)
  expect holds(tab) == ["6", "0"]
}

test "a mouse on its way to the button doesn't take the aim with it" {
  tab = open_game()
  point(tab, 880, 300)
  tab.click("Puff 6 units")
  settle(tab)
  expect counts(tab) == ["0", "7", "0"]
}

test "the wheel changes the puff's size" {
  tab = open_game()
  tab.scroll_by(sea(), 0.0, -100.0)
  expect tab.is_visible("Puff 7 units")
}
