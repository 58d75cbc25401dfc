import random
import test_tabs { css, wait }
import ./helpers {
  ask, holds, is_in_window, losing_puffs, middle_of, open_game, open_in_window, open_large,
  press_at, puff, puff_each, scroll_to, scrolled, sea, shows_top_of_sea, tab_to_undo,
}
import ./rules/wrecks { wrecks }

with test_tabs

test "in a scrolled page, Undo twice in one place takes back two breaths" {
  set_time_limit(2m)
  (width, height, top, by_finger, gap) =
    each((1366, 650, 2000.0, false, 700ms), (390, 664, 160.0, true, 450ms))
  tab = open_in_window(width, height)
  for _ in 0..2 { puff(tab, 370, 600, 3) }
  scroll_to(tab, top)
  (before, undo) = (scrolled(tab), middle_of(tab, "Undo"))
  for _ in 0..2 {
    press_at(tab, undo, by_finger)
    wait(gap)
  }

  expect tab.is_visible("5 breaths left") and holds(tab) == ["0", "0"]
  expect before > 0.0 and scrolled(tab) == before
}

test "in a scrolled page, two taps on Puff blow one puff and do nothing else" {
  tab = open_in_window(390, 664)
  tab.type("Puff size", "1")
  scroll_to(tab, 160.0)
  button = middle_of(tab, "Puff 1 unit")
  for _ in 0..2 {
    press_at(tab, button, true)
    wait(300ms)
  }

  expect tab.value("Puff size") == "1" and tab.is_visible("4 breaths left")
  expect scrolled(tab) == 160.0
}

// No wreck after the first can be raised in two breaths, so no card comes.
test "however Puff, Undo and Start over are pressed, in any window, nothing moves" {
  set_time_limit(3m)
  (width, height) = each((320, 568), (390, 664), (667, 375), (844, 390), (1280, 600))
  var rng = random.new(width)
  tab = open_in_window(width, height)
  tab.click(wrecks[1 + rng.below(wrecks.size - 1)].name)
  steps = [("Puff 6 units", "space"), ("Undo", "u"), ("Puff 6 units", "enter"), ("Start over", "r")]
  for way in ["click", "tap", "enter", "space", "shortcut"] {
    for (button, shortcut) in steps {
      wait(1100ms)
      tab.focus(if way == "shortcut" { sea() } else { button })
      scroll_to(tab, scrolled(tab) + middle_of(tab, button).y - F64(rng.between(30, 150)))
      (top, spot, breaths) = (scrolled(tab), middle_of(tab, button), tab.texts(css(".breaths h3")))
      match way {
        "click" | "tap" => press_at(tab, spot, way == "tap")
        "shortcut" => tab.press(shortcut)
        key => tab.press(key)
      }

      wait(300ms)
      expect tab.texts(css(".breaths h3")) != breaths
      expect top > 0.0 and scrolled(tab) == top and middle_of(tab, button) == spot
    }
  }
}

test "a wreck, Go back and the card's buttons bring the sea into view" {
  set_time_limit(2m)
  tab = open_in_window(390, 664)
  puff_each(tab, losing_puffs)
  button = each("Marigold", "Go back", "Take back the last breath", "Try again")
  if button == "Go back" { _ = ask(tab) }
  scroll_to(tab, 200.0)
  expect not is_in_window(tab, sea(), 390, 664)
  tab.click(button)
  expect shows_top_of_sea(tab) and tab.is_focused(sea())
}

test "closing the help by Escape brings the sea into view, and gives it the keys" {
  tab = open_in_window(390, 664)
  scroll_to(tab, 2000.0)
  expect not shows_top_of_sea(tab)
  for key in ["?", "escape"] { tab.press(key) }
  wait(500ms)
  box = tab.bounding_box(sea())
  expect shows_top_of_sea(tab) and box.y + box.height <= 664.0 and tab.is_focused(sea())
  tab.press("space")
  expect tab.is_visible("4 breaths left")
}

test "the keys go back to the sea after the help, and after the Puff button" {
  tab = open_game()
  tab.click("How to play")
  tab.click("Dive in")
  wait(500ms)
  expect tab.is_focused(sea())
  tab.click("Puff 6 units")
  expect tab.is_focused(sea())
}

test "Space still puffs after a click on Hint" {
  tab = open_game()
  expect ask(tab) == "She can be raised in 2 more breaths."
  tab.press("space")
  expect tab.is_visible("4 breaths left")
}

test "Undo keeps the keys only if it's pressed by them, and only while it has a step left" {
  set_time_limit(2m)
  tab = open_large()
  for _ in 0..2 { puff(tab, 370, 600, 3) }
  tab_to_undo(tab)
  way = each("enter", "space", "u", "click", "tap")
  for has_step_left in [true, false] {
    match way {
      "click" | "tap" => press_at(tab, middle_of(tab, "Undo"), way == "tap")
      key => tab.press(key)
    }

    expect tab.is_focused(if has_step_left and way is "enter" | "space" { "Undo" } else { sea() })
  }

  // The button is disabled now.
  if way == "click" { press_at(tab, middle_of(tab, "Undo"), false) }
  expect tab.is_focused(sea())
}
