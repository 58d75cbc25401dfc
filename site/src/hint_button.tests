import test_tabs { BrowserTab, css }
import ./helpers { answer, ask, is_helped, is_in_window, open_in_window, puff, shows_top_of_sea }

with test_tabs

fn expect_hint_in_view(tab: BrowserTab, button: Str) {
  for target in [button, css(".hint-words")] { expect is_in_window(tab, target, 320, 568) }
}

// The mark can be anywhere in the sea.
test "in a window of 320 by 568, Hint, its words and the whole sea are in view together" {
  set_time_limit(3m)
  tab = open_in_window(320, 568)
  tab.click("Old Grumble")
  puff(tab, 420, 600, 10)
  (scroll, uses_keys) = (each(-2000.0, 2000.0), each(true, false))
  tab.scroll_by(css(".breaths"), 0.0, scroll)
  if uses_keys { tab.press("h") } else { tab.double_click("Hint") }
  expect answer(tab) == "She can be raised in 3 more breaths." and not is_helped(tab)
  expect_hint_in_view(tab, "Show me")
  if uses_keys { tab.press("h") } else { tab.double_click("Show me") }
  expect_hint_in_view(tab, "Show me")
  expect is_helped(tab) and tab.is_visible("4 breaths left")
  expect shows_top_of_sea(tab)
}

test "on a phone, the longest hint shows under the Out of breath card, and moves nothing" {
  set_time_limit(2m)
  tab = open_in_window(320, 568)
  for _ in 0..5 { puff(tab, 285, 560, 1) }
  height = tab.bounding_box(css(".controls")).height
  tab.press("h")
  expect answer(tab) == "The dolphin can see no way from here. Take back 2 breaths."
  expect_hint_in_view(tab, "Go back")
  expect tab.bounding_box(css(".controls")).height == height
}

test "Undo, Start over and Hint have room for their labels in the narrowest column" {
  tab = open_in_window(667, 375)
  _ = ask(tab)
  expect not tab.overflows_horizontally(css(".second-thoughts button"))
}
