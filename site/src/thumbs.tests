// One thumb holds the aim, and the other taps a button.
import test_tabs { BoundingBox, BrowserTab, css, wait }
import ./helpers {
  answer, ask, hold_aim, holds, middle_of, open_in_window, open_large, puff, scroll_to, scrolled,
  sea, settle,
}

with test_tabs

fn put_thumb_on(tab: BrowserTab, button: Str) { tab.finger_down(button, 30.0, 18.0, finger: 2) }

test "a tap on Puff blows where the other thumb is aiming, and lifting that thumb blows nothing" {
  tab = open_in_window(844, 390)
  tab.type("Puff size", "7")
  hold_aim(tab, 370, 600)
  put_thumb_on(tab, "Puff 7 units")
  tab.finger_up(finger: 2)
  expect tab.is_visible("4 breaths left")
  wait(700ms)
  tab.finger_up()
  settle(tab)
  expect tab.is_visible("4 breaths left") and holds(tab) == ["7", "0"]
}

test "each of the dolphin's buttons works once, whichever thumb lands first and lifts first" {
  set_time_limit(2m)
  (button, spent, words) = each(
    ("Puff 3 units", 3, ""),
    ("Undo", 1, ""),
    ("Start over", 0, ""),
    ("Hint", 2, "She can be raised in 1 more breath."),
  )

  (aim_lands_first, aim_lifts_first) = (each(true, false), each(true, false))
  tab = open_in_window(844, 390)
  for _ in 0..2 { puff(tab, 370, 600, 3) }
  if aim_lands_first { hold_aim(tab, 480, 600) }
  put_thumb_on(tab, button)
  if not aim_lands_first { hold_aim(tab, 480, 600) }
  for finger in (if aim_lifts_first { [1, 2] } else { [2, 1] }) { tab.finger_up(finger: finger) }
  settle(tab)
  expect tab.count(css(".spent")) == spent and answer(tab) == words
  expect holds(tab)[1] == if spent == 3 { "3" } else { "0" }
}

test "a thumb that slides off Puff or is interrupted blows nothing, and a double tap blows one" {
  set_time_limit(2m)
  tab = open_in_window(844, 390)
  hold_aim(tab, 370, 600)
  put_thumb_on(tab, "Puff 6 units")
  way = each("slides off", "is interrupted", "taps twice")
  match way {
    "slides off" => {
      tab.finger_move("Puff 6 units", 30.0, -80.0, finger: 2)
      tab.finger_up(finger: 2)
    }
    "is interrupted" => tab.cancel_touch()
    else => {
      tab.finger_up(finger: 2)
      wait(300ms)
      put_thumb_on(tab, "Puff 6 units")
      tab.finger_up(finger: 2)
    }
  }

  expect tab.is_visible(if way == "taps twice" { "4 breaths left" } else { "5 breaths left" })
}

test "a second thumb's repeats keep to their button, though the page has scrolled" {
  set_time_limit(2m)
  tab = open_in_window(844, 390)
  _ = ask(tab)
  scroll_to(tab, 70.0)
  (button, aim) = (middle_of(tab, "Show me"), middle_of(tab, sea()))

  // A test's finger on the sea itself would scroll it into view.
  tab.finger_down(css("main"), aim.x, aim.y + scrolled(tab))
  for _ in 0..2 {
    tab.finger_down(css("main"), button.x, button.y + scrolled(tab), finger: 2)
    tab.finger_up(finger: 2)
    wait(700ms)
  }

  expect tab.bounding_box("Puff 2 units")
    .overlaps(BoundingBox { x: button.x, y: button.y, width: 1.0, height: 1.0 })
  expect tab.is_visible("5 breaths left")
}

test "a wreck's button does nothing while a finger is on the sea, and then works by itself" {
  tab = open_large()
  puff(tab, 370, 600, 3)
  hold_aim(tab, 480, 600)
  tab.finger_down("Marigold", 15.0, 18.0, finger: 2)
  for finger in [2, 1] {
    tab.finger_up(finger: finger)
    expect tab.texts(css("header h2")) == ["Puddle Duck"] and holds(tab) == ["3", "0"]
  }

  tab.tap("Marigold")
  expect tab.texts(css("header h2")) == ["Marigold"]
}

test "a second thumb's tap on Undo isn't taken for a key's, so the keys go to the sea" {
  tab = open_in_window(844, 390)
  for _ in 0..2 { puff(tab, 370, 600, 3) }
  hold_aim(tab, 480, 600)
  tab.focus("Undo")
  put_thumb_on(tab, "Undo")
  tab.finger_up(finger: 2)
  expect tab.is_visible("4 breaths left") and tab.is_focused(sea())
}
