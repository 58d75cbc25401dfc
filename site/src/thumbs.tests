// One thumb holds the aim, and the other taps a button.
import test_tabs { BrowserTab, css, wait }
import ./helpers { answer, holds, on_screen, open_in_window, puff, sea, settle }

with test_tabs

fn hold_aim(tab: BrowserTab, x: Int, y: Int) {
  tab.finger_down(sea(), on_screen(tab, x), on_screen(tab, y))
}

fn put_thumb_on(tab: BrowserTab, button: Str) { tab.finger_down(button, 30.0, 18.0, finger: 2) }

test "a tap on Puff blows where the other thumb is aiming, and lifting that thumb blows nothing" {
  tab = open_in_window(844, 390)
  tab.type("Puff size", "7")
  hold_aim(tab, 370, 600)
  put_thumb_on(tab, "Puff 7 units")
  tab.finger_up(finger: 2)
  expect tab.is_visible("4 breaths left")
  wait(700ms)
  tab.finger_up()
  settle(tab)
  expect tab.is_visible("4 breaths left") and holds(tab) == ["7", "0"]
}

test "each of the dolphin's buttons works once, whichever thumb lands first and lifts first" {
  set_time_limit(2m)
  (button, spent, words) = each(
    ("Puff 3 units", 3, ""),
    ("Undo", 1, ""),
    ("Start over", 0, ""),
    ("Hint", 2, "She can be raised in 1 more breath."),
  )

  (aim_lands_first, aim_lifts_first) = (each(true, false), each(true, false))
  tab = open_in_window(844, 390)
  for _ in 0..2 { puff(tab, 370, 600, 3) }
  if aim_lands_first { hold_aim(tab, 480, 600) }
  put_thumb_on(tab, button)
  if not aim_lands_first { hold_aim(tab, 480, 600) }
  for finger in (if aim_lifts_first { [1, 2] } else { [2, 1] }) { tab.finger_up(finger: finger) }
  settle(tab)
  expect tab.count(css(".spent")) == spent and answer(tab) == words
  expect holds(tab)[1] == if spent == 3 { "3" } else { "0" }
}
