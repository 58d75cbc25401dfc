import test_tabs { css, wait }
import ./helpers { holds, open_game, open_large, puff, settle }

with test_tabs

test "the keys in the help do what it says, but not while it's open" {
  tab = open_game()
  for _ in 0..6 { tab.press("x") }
  tab.press("z")
  expect tab.is_visible("Puff 9 units")
  for _ in 0..2 { puff(tab, 370, 580, 1) }
  tab.press("?")
  tab.press("r")
  tab.click("Dive in")
  tab.press("u")
  expect tab.is_visible("4 breaths left")
  tab.press("r")
  expect tab.is_visible("5 breaths left")
}

test "a newcomer is told how to puff, until they have" {
  tab = open_game()
  expect tab.texts(css(".prompt")) == ["Point under the boat, and click to puff"]
  puff(tab, 370, 580, 1)
  expect not tab.is_visible("Point under the boat, and click to puff")
}

test "the sound stays off after a reload" {
  tab = open_game()
  expect tab.attribute("Sound", "aria-pressed") == "true"
  tab.press("m")
  tab.reload()
  expect tab.attribute("Sound", "aria-pressed") == "false"
}

test "random clicking and typing breaks nothing" {
  set_time_limit(2m)
  tab = open_game()
  tab.run_random_steps(60)
}

// README.md gives this as a newcomer's first dive.
test "the first wreck can be raised by the keys alone, for all three pearls" {
  set_time_limit(2m)
  tab = open_large()
  for key in ["x"] + List.filled(18, "left") + ["space"] { tab.press(key) }
  settle(tab)
  expect holds(tab) == ["7", "0"] and tab.is_visible("Her stern needs 5 more.")
  for key in ["z", "z"] + List.filled(11, "right") + ["space"] { tab.press(key) }
  settle(tab)
  wait(1s)
  expect holds(tab) == ["7", "5"] and tab.is_visible("You used 2 breaths and 12 units of air.")
  expect tab.texts(css(".outcome li.won")) == ["Raise her", "in 2 breaths", "with 12 units"]
}
