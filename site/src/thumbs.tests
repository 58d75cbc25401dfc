// One thumb holds the aim, and the other taps a button.
import test_tabs { BrowserTab, wait }
import ./helpers { holds, on_screen, open_in_window, sea, settle }

with test_tabs

fn hold_aim(tab: BrowserTab, x: Int, y: Int) {
  tab.finger_down(sea(), on_screen(tab, x), on_screen(tab, y))
}

fn put_thumb_on(tab: BrowserTab, button: Str) { tab.finger_down(button, 30.0, 18.0, finger: 2) }

test "a tap on Puff blows where the other thumb is aiming, and lifting that thumb blows nothing" {
  tab = open_in_window(844, 390)
  tab.type("Puff size", "7")
  hold_aim(tab, 370, 600)
  put_thumb_on(tab, "Puff 7 units")
  tab.finger_up(finger: 2)
  expect tab.is_visible("4 breaths left")
  wait(700ms)
  tab.finger_up()
  settle(tab)
  expect tab.is_visible("4 breaths left") and holds(tab) == ["7", "0"]
}
