// After a button is pressed, each repeat works that same button or does nothing.
import test_tabs { BrowserTab, css, wait }
import ./helpers {
  ask, click_sea, holds, middle_of, open_in_window, press_at, puff, scroll_to, settle,
}

with test_tabs

fn open_large() -> BrowserTab { open_in_window(1366, 900) }

fn tab_to_undo(tab: BrowserTab) {
  for _ in 0..3 { tab.press("tab") }
  expect tab.is_focused("Undo")
}

test "a second click on Show me doesn't change the size, though the page has scrolled" {
  set_time_limit(2m)
  tab = open_in_window(1280, 600)
  scroll_to(tab, 2000.0)
  _ = ask(tab)
  button = middle_of(tab, "Show me")
  press_at(tab, button, false)
  wait(each(200ms, 700ms))
  press_at(tab, button, false)
  expect tab.value("Puff size") == "2" and tab.is_visible("5 breaths left")
}

test "Undo can be pressed again and again by keyboard" {
  set_time_limit(2m)
  (key, presses, gap) = each(("enter", 2, 2s), ("enter", 4, 700ms), ("space", 4, 700ms))
  tab = open_large()
  for _ in 0..2 { puff(tab, 370, 600, 3) }
  tab_to_undo(tab)
  for _ in 0..presses {
    tab.press(key)
    wait(gap)
  }

  expect tab.is_visible("5 breaths left") and holds(tab) == ["0", "0"]
}

test "a second press of Take back the last breath doesn't spend it again" {
  set_time_limit(2m)
  tab = open_large()
  for _ in 0..5 { puff(tab, 370, 600, 1) }
  wait(1s)
  (button, by_key) = (middle_of(tab, "Take back the last breath"), each(false, true))
  if by_key { tab.focus("Take back the last breath") }
  for _ in 0..2 {
    if by_key { tab.press("enter") } else { press_at(tab, button, false) }
    wait(if by_key { 200ms } else { 700ms })
  }

  expect tab.is_visible("1 breath left") and holds(tab) == ["4", "0"]
}

test "a second Enter on Next wreck spends nothing, unless another key came between" {
  set_time_limit(2m)
  tab = open_large()
  puff(tab, 370, 600, 7)
  puff(tab, 480, 600, 5)
  wait(1s)
  tab.press("enter")
  wait(200ms)
  has_aimed = each(false, true)
  if has_aimed { tab.press("left") }
  tab.press("enter")
  expect tab.texts(css("header h2")) == ["Marigold"]
  expect tab.is_visible(if has_aimed { "4 breaths left" } else { "5 breaths left" })
}

test "a click on the sea puffs straight after a click on Undo" {
  tab = open_large()
  puff(tab, 370, 600, 3)
  tab.click("Undo")
  wait(200ms)
  click_sea(tab, 370, 600)
  settle(tab)
  expect tab.is_visible("4 breaths left") and holds(tab) == ["3", "0"]
}
