import test_tabs { BrowserTab, css, wait }
import ./helpers {
  answer, ask, counts, hint_words, hold_key, holds, is_helped, is_in_window, losing_puffs,
  open_game, open_in_window, puff, puff_each, sea, settle, shows_top_of_sea, start_puff,
}

with test_tabs

test "asking is free, and only works in still water while the boat is down" {
  set_time_limit(2m)
  tab = open_game()
  puff(tab, 370, 600, 7)
  expect ask(tab) == "She can be raised in 1 more breath." and tab.is_enabled("Show me")
  expect counts(tab) == ["0", "8", "0"] and tab.is_visible("4 breaths left")
  start_puff(tab, 480, 600, 5)
  tab.press("h")
  expect tab.is_disabled("Hint") and hint_words(tab) == ""
  settle(tab)
  tab.press("h")
  wait(1s)
  expect tab.is_disabled("Hint") and hint_words(tab) == ""
  expect tab.count(css(".outcome li.won")) == 3 and not tab.has_text(css(".outcome"), "with help")
}

test "Go back undoes the fewest breaths that leave a way, as Undo would" {
  set_time_limit(2m)
  tab = open_game()
  tab.click("Grand Duchess")
  for _ in 0..4 { puff(tab, 90, 690, 10) }
  expect holds(tab) == ["18", "0"] and tab.is_visible("1 breath left")
  expect ask(tab) == "The dolphin can see no way from here. Take back 2 breaths."
  tab.click("Go back")
  expect holds(tab) == ["18", "0"] and tab.is_visible("3 breaths left") and hint_words(tab) == ""
  expect ask(tab) == "She can be raised in 3 more breaths." and not is_helped(tab)
  for _ in 0..2 { tab.click("Undo") }
  expect holds(tab) == ["0", "0"] and tab.is_visible("5 breaths left") and tab.is_disabled("Undo")
}

test "H works when the dolphin is out of breath" {
  set_time_limit(2m)
  tab = open_game()
  puff_each(tab, losing_puffs)
  expect tab.is_visible("Out of breath")
  tab.press("h")
  expect answer(tab) == "The dolphin can see no way from here. Take back 1 breath."
  tab.press("h")
  expect holds(tab) == ["4", "0"] and tab.is_focused(sea())
  expect ask(tab) == "She can be raised in 1 more breath."
  tab.press("h")
  tab.press("space")
  settle(tab)
  expect tab.is_visible("She floats!")

  // The dive before this one is still in the history, and is no part of the answer.
  tab.press("r")
  for _ in 0..5 { puff(tab, 285, 560, 1) }
  expect ask(tab) == "The dolphin can see no way from here. Take back 2 breaths."
}

test "an answer for another wreck never appears" {
  set_time_limit(2m)
  tab = open_game()
  tab.click("Grand Duchess")
  tab.click("Hint")
  expect hint_words(tab) == "The dolphin is thinking…"
  tab.click("Puddle Duck")
  wait(10s)
  expect hint_words(tab) == ""
  expect ask(tab) == "She can be raised in 2 more breaths."
}

test "a puff, Undo, starting over or another wreck clears the hint, even one that's on its way" {
  set_time_limit(3m)
  tab = open_game()
  puff(tab, 370, 600, 3)
  tab.click("Hint")
  match each("at once", "once it's found", "once it's given") {
    "at once" => {}
    "once it's found" => wait(200ms)
    else => expect answer(tab) == "She can be raised in 1 more breath."
  }

  tab.click(each("Puff 3 units", "Undo", "Start over", "Marigold"))
  expect hint_words(tab) == "" and tab.is_visible("Hint")
  wait(1s)
  expect hint_words(tab) == "" and tab.is_visible("Hint")
}

test "no double press or held key reaches the second step" {
  set_time_limit(3m)
  tab = open_game()
  for _ in 0..4 { puff(tab, 285, 560, 1) }
  match each("click", "tap", "h", "enter", "space") {
    "click" => tab.double_click("Hint")
    "tap" => for _ in 0..2 {
      tab.tap("Hint")
      wait(300ms)
    }
    key => hold_key(tab, "Hint", key, 4, 400ms)
  }

  expect answer(tab) == "The dolphin can see no way from here. Take back 1 breath."
  expect tab.is_visible("1 breath left")
}

test "Space still puffs after a click on Hint" {
  tab = open_game()
  expect ask(tab) == "She can be raised in 2 more breaths."
  tab.press("space")
  expect tab.is_visible("4 breaths left")
}

fn expect_hint_in_view(tab: BrowserTab, button: Str) {
  for target in [button, css(".hint-words")] { expect is_in_window(tab, target, 320, 568) }
}

// The mark can be anywhere in the sea.
test "in a window of 320 by 568, the button, its words and the whole sea are in view together" {
  set_time_limit(3m)
  tab = open_in_window(320, 568)
  tab.click("Old Grumble")
  puff(tab, 420, 600, 10)
  (scroll, uses_keys) = (each(-2000.0, 2000.0), each(true, false))
  tab.scroll_by(css(".breaths"), 0.0, scroll)
  if uses_keys { tab.press("h") } else { tab.double_click("Hint") }
  expect answer(tab) == "She can be raised in 3 more breaths." and not is_helped(tab)
  expect_hint_in_view(tab, "Show me")
  if uses_keys { tab.press("h") } else { tab.double_click("Show me") }
  expect_hint_in_view(tab, "Show me")
  expect is_helped(tab) and tab.is_visible("4 breaths left")
  expect shows_top_of_sea(tab)
}

test "so are the longest words, under the Out of breath card, and they move nothing" {
  set_time_limit(2m)
  tab = open_in_window(320, 568)
  for _ in 0..5 { puff(tab, 285, 560, 1) }
  height = tab.bounding_box(css(".controls")).height
  tab.press("h")
  expect answer(tab) == "The dolphin can see no way from here. Take back 2 breaths."
  expect_hint_in_view(tab, "Go back")
  expect tab.bounding_box(css(".controls")).height == height
}

test "the three buttons have room for their labels in the narrowest column" {
  tab = open_in_window(667, 375)
  _ = ask(tab)
  expect not tab.overflows_horizontally(css(".second-thoughts button"))
}
