import test_tabs { css, wait }
import ./helpers { is_in_window, open_game, open_in_window }

with test_tabs

test "on a small phone, the help opens at its beginning" {
  tab = open_in_window(320, 568)
  tab.click("How to play")
  wait(500ms)
  expect is_in_window(tab, css(".help h2"), 320, 568)
}

test "in any window the help shows its beginning and its button, and can be read to its end" {
  set_time_limit(2m)
  (width, height) = each((360, 640), (667, 375), (1024, 600), (1280, 1000))
  tab = open_in_window(width, height)
  tab.press("?")
  wait(500ms)
  expect is_in_window(tab, css(".help h2"), width, height)
  expect is_in_window(tab, "Dive in", width, height) and tab.is_focused("Dive in")

  tab.scroll_by(css(".help h2"), 0.0, 2000.0)
  wait(500ms)
  (keys, button) = (tab.bounding_box(css(".help dl")), tab.bounding_box("Dive in"))
  expect 0.0 < keys.y + keys.height <= button.y
}

test "the help explains early puffs" {
  tab = open_game()
  tab.press("?")
  for words in ["while air is still on its way", "half a second", "waits for still water"] {
    expect tab.has_text(css(".help"), words)
  }
}

test "the help explains the hint and its price" {
  tab = open_game()
  tab.press("?")
  for words in ["Hint is free", "Go back", "can win only the “Raise her” pearl", "Hint, and then"] {
    expect tab.has_text(css(".help"), words)
  }
}
