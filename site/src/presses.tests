import test_tabs { wait }
import ./helpers {
  aim_by_finger, answer, click_sea, counts, hold_key, holds, open_game, point, puff, sea, settle,
  start_puff, wait_midway,
}

with test_tabs

test "a second click within half a second spends nothing while the air is still moving" {
  tab = open_game()
  click_sea(tab, 370, 580)
  wait(400ms)
  expect counts(tab) == ["6", "1", "0"]
  click_sea(tab, 370, 500)
  settle(tab)
  expect holds(tab) == ["6", "0"] and tab.is_visible("4 breaths left")
}

// A test's tab has no slow double click, so this asks about the events of one. A key's click has a
// count of 0.
test "a double click's second half is never a press, and later clicks are only early ones" {
  clicks = [0, 1, 2, 3, 4].map(click_count => PointerEvent { click_count })
  expect clicks.map(click => click_counts_for_puff(click, :bubbling))
    == [true, true, false, true, true]
  expect clicks.map(click => click_counts_for_puff(click, :aiming))
    == [true, true, false, false, false]
}

test "a press that's let go outside the sea spends nothing" {
  tab = open_game()
  point(tab, 370, 580)
  tab.pointer_down()
  point(tab, 960, 580)
  tab.pointer_up()
  expect tab.is_visible("5 breaths left")
}

test "a double click, a double tap or a held key spends one breath, in still water or early" {
  set_time_limit(3m)
  tab = open_game()
  tab.type("Puff size", "1")
  aim_by_finger(tab, 370, 600)
  is_early = each(false, true)
  if is_early {
    tab.tap("Puff 1 unit")
    wait_midway(tab)
  }

  match each("sea", "button", "tap", "space", "enter on Puff") {
    "sea" => {
      point(tab, 370, 600)
      tab.double_click(sea())
    }
    "button" => tab.double_click("Puff 1 unit")
    "tap" => for _ in 0..2 {
      tab.tap("Puff 1 unit")
      wait(300ms)
    }
    "space" => hold_key(tab, sea(), "space", 8, 250ms)
    else => hold_key(tab, "Puff 1 unit", "enter", 8, 250ms)
  }

  settle(tab)
  expect holds(tab) == [if is_early { "2" } else { "1" }, "0"] and tab.is_focused(sea())
  expect tab.is_visible(if is_early { "3 breaths left" } else { "4 breaths left" })
}

test "the half second between puffs runs from the press that puffed, whichever control is next" {
  tab = open_game()
  start_puff(tab, 370, 600, 1)
  wait(450ms)
  tab.press("space")
  tab.click("Puff 1 unit")
  expect counts(tab) == ["1", "1", "0"] and tab.is_visible("4 breaths left")
  wait(100ms)
  tab.press("enter")
  expect counts(tab) == ["1", "2", "0"] and tab.is_visible("3 breaths left")
}

test "in still water a press puffs, however soon it follows the last" {
  tab = open_game()
  start_puff(tab, 370, 600, 1)
  for key in ["u", "space"] { tab.press(key) }
  expect tab.is_visible("4 breaths left")
}

test "no double press or held key reaches a hint's second step" {
  set_time_limit(3m)
  tab = open_game()
  for _ in 0..4 { puff(tab, 285, 560, 1) }
  match each("click", "tap", "h", "enter", "space") {
    "click" => tab.double_click("Hint")
    "tap" => for _ in 0..2 {
      tab.tap("Hint")
      wait(300ms)
    }
    key => hold_key(tab, "Hint", key, 4, 400ms)
  }

  expect answer(tab) == "The dolphin can see no way from here. Take back 1 breath."
  expect tab.is_visible("1 breath left")
}
