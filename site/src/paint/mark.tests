import test_tabs { BrowserTab, css, wait }
import ../helpers {
  aim_by_finger, answer, ask, click_sea, color, holds, is_helped, open_game, open_in_window,
  open_large, point, puff, settle,
}

with test_tabs

// Deep water has about 42 less green than blue, and the mark makes that about 15.
fn shows_mark(tab: BrowserTab, x: Int, y: Int) -> Bool {
  wait(300ms)
  seen = color(tab, x, y)
  seen.r > 35 and seen.g > seen.b - 28
}

// From here, only a puff of 9 that straddles the mast raises her. Its units land from 436 to 484.
fn show_straddling_puff(tab: BrowserTab) {
  puff(tab, 370, 600, 3)
  expect ask(tab) == "She can be raised in 1 more breath." and not shows_mark(tab, 496, 510)
  tab.click("Show me")
  expect tab.value("Puff size") == "9"
}

test "the mark stays while the aim moves, and a click near its edge blows the puff that was shown" {
  set_time_limit(2m)
  tab = open_game()
  tab.click("Old Grumble")
  puff(tab, 420, 600, 10)
  tab.double_click("Hint")
  expect holds(tab) == ["8", "1"] and answer(tab) == "She can be raised in 3 more breaths."
  expect not is_helped(tab)
  tab.click("Show me")
  for x in 100..=800 by 100 { point(tab, x, 620) }
  expect shows_mark(tab, 386, 520)
  click_sea(tab, 386, 520)
  settle(tab)
  expect ask(tab) == "She can be raised in 2 more breaths."
}

test "a click aims as shown just where the mark is drawn" {
  set_time_limit(2m)
  tab = open_game()
  show_straddling_puff(tab)
  (x, y, is_on) =
    each((505, 510, true), (415, 510, true), (484, 530, true), (510, 510, false), (484, 536, false))
  expect shows_mark(tab, x, y) == is_on
  click_sea(tab, x, y)
  settle(tab)
  expect tab.is_visible("She floats!") == is_on
}

test "on a phone the mark is bigger, and a tap on it aims as shown" {
  set_time_limit(2m)
  tab = open_in_window(320, 568)
  show_straddling_puff(tab)
  for x in [200, 400] { aim_by_finger(tab, x, 510) }
  expect shows_mark(tab, 405, 510) and tab.is_visible("4 breaths left")
  tab.tap("Puff 9 units")
  settle(tab)
  expect tab.is_visible("She floats!")
}

test "the arrow keys can still aim anywhere on the mark" {
  set_time_limit(2m)
  tab = open_game()
  show_straddling_puff(tab)
  for key in ["right", "right", "space"] { tab.press(key) }
  settle(tab)
  expect holds(tab) == ["3", "9"]
}

test "the mark goes with the words, and Undo doesn't bring it back" {
  set_time_limit(2m)
  tab = open_game()
  show_straddling_puff(tab)
  expect shows_mark(tab, 496, 510)
  steps: List<Text> = each(["Undo"], ["Start over", "Undo"], ["Puff 9 units", "Undo"])
  for step in steps {
    tab.click(step)
    expect not shows_mark(tab, 496, 510)
  }
}

test "a click on the mark aims as shown, and leaves the size as it has been changed" {
  set_time_limit(2m)
  tab = open_large()
  show_straddling_puff(tab)
  tab.press("z")
  click_sea(tab, 505, 510)
  settle(tab)
  expect tab.texts(css(".breaths .spent")) == ["3", "8"]
  expect holds(tab) == ["5", "6"] and tab.is_visible("Her bow needs 1 more.")
}
