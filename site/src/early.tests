// Puffs that are blown while earlier air is still on its way.
import test_tabs { BrowserTab, css, wait }
import ./helpers {
  aim_by_finger, ask, click_sea, color, counts, hold_key, holds, open_game, point, puff_early, sea,
  settle, start_puff, wait_midway,
}
import ./rules/solutions { quick_solutions }
import ./rules/wrecks { wrecks }

with test_tabs

// This looks for the yellow dot where a unit would land.
fn shows_aim(tab: BrowserTab, x: Int, y: Int) -> Bool {
  wait(300ms)
  seen = color(tab, x, y)
  seen.r > 220 and seen.b < 170 and tab.is_visible("The air is on its way…")
}

test "an early click puffs, and can win every pearl" {
  tab = open_game()
  start_puff(tab, 370, 600, 7)
  puff_early(tab, 480, 600, 5)
  wait(500ms)
  expect tab.is_visible("3 breaths left")
  settle(tab)
  expect holds(tab) == ["7", "5"] and tab.is_visible("She floats!")
  expect tab.count(css(".chart .won")) == 3
}

test "a finger can aim and puff early, but Hint waits for still water" {
  tab = open_game()
  tab.click("Marigold")
  tab.type("Puff size", "8")
  aim_by_finger(tab, 280, 620)
  tab.tap("Puff 8 units")
  wait_midway(tab)
  tab.type("Puff size", "10")
  aim_by_finger(tab, 320, 620)
  expect shows_aim(tab, 293, 620)
  expect tab.is_enabled("Puff 10 units") and tab.is_disabled("Hint")
  tab.tap("Puff 10 units")
  settle(tab)
  expect holds(tab) == ["10", "0"] and counts(tab) == ["0", "25", "0"]
}

test "after five early puffs a press does nothing, and the card waits for the last air" {
  set_time_limit(2m)
  tab = open_game()
  key = each("space", "enter")
  tab.type("Puff size", "1")
  aim_by_finger(tab, 370, 600)
  tab.focus(sea())
  for _ in 0..5 {
    expect tab.is_enabled("Puff 1 unit")
    tab.press(key)
    wait_midway(tab)
  }

  expect tab.is_disabled("Puff 1 unit")
  tab.press(key)
  click_sea(tab, 370, 600)
  expect counts(tab) == ["1", "5", "0"] and not tab.is_visible("Out of breath")
  settle(tab)
  expect holds(tab) == ["5", "0"] and tab.is_visible("Out of breath")
}

test "the aim is drawn and the dolphin follows it, for as long as a breath is left" {
  set_time_limit(2m)
  tab = open_game()
  for breath in 1..=5 {
    start_puff(tab, 370, 600, 1)
    wait(600ms)
    point(tab, 700, 630)
    expect shows_aim(tab, 700, 630) == (breath < 5)

    // Its beak stays at an x of 440, so its body is on the left when it faces the new aim.
    wait(300ms)
    expect (color(tab, 385, 628).r > 120) == (breath < 5)
  }
}

test "a double click, a double tap or a held key spends one breath, in still water or early" {
  set_time_limit(3m)
  tab = open_game()
  tab.type("Puff size", "1")
  aim_by_finger(tab, 370, 600)
  is_early = each(false, true)
  if is_early {
    tab.tap("Puff 1 unit")
    wait_midway(tab)
  }

  match each("sea", "button", "tap", "space", "enter on Puff") {
    "sea" => {
      point(tab, 370, 600)
      tab.double_click(sea())
    }
    "button" => tab.double_click("Puff 1 unit")
    "tap" => for _ in 0..2 {
      tab.tap("Puff 1 unit")
      wait(300ms)
    }
    "space" => hold_key(tab, sea(), "space", 8, 250ms)
    else => hold_key(tab, "Puff 1 unit", "enter", 8, 250ms)
  }

  settle(tab)
  expect holds(tab) == [if is_early { "2" } else { "1" }, "0"] and tab.is_focused(sea())
  expect tab.is_visible(if is_early { "3 breaths left" } else { "4 breaths left" })
}

test "the half second runs from the press that puffed, whichever control is pressed next" {
  tab = open_game()
  start_puff(tab, 370, 600, 1)
  wait(450ms)
  tab.press("space")
  tab.click("Puff 1 unit")
  expect counts(tab) == ["1", "1", "0"] and tab.is_visible("4 breaths left")
  wait(100ms)
  tab.press("enter")
  expect counts(tab) == ["1", "2", "0"] and tab.is_visible("3 breaths left")
}

test "in still water a press puffs, however soon it follows the last" {
  tab = open_game()
  start_puff(tab, 370, 600, 1)
  for key in ["u", "space"] { tab.press(key) }
  expect tab.is_visible("4 breaths left")
}

test "an early puff is one step for Undo" {
  tab = open_game()
  tab.click("Fair Share")
  start_puff(tab, 400, 550, 9)
  puff_early(tab, 480, 520, 10)
  settle(tab)
  expect holds(tab) == ["9", "3"]
  tab.click("Undo")
  expect holds(tab) == ["5", "0"] and counts(tab)[0] == "0" and tab.is_visible("4 breaths left")
  tab.click("Undo")
  expect holds(tab) == ["0", "0"] and tab.is_visible("5 breaths left") and tab.is_disabled("Undo")
}

test "an early puff has the aim and size of its press" {
  tab = open_game()
  start_puff(tab, 370, 600, 3)
  puff_early(tab, 480, 600, 2)
  point(tab, 100, 300)
  tab.type("Puff size", "10")
  settle(tab)
  expect holds(tab) == ["3", "2"] and tab.is_visible("3 breaths left")
}

test "starting over straight after an early puff leaves nothing to come" {
  tab = open_game()
  start_puff(tab, 370, 600, 3)
  puff_early(tab, 480, 600, 2)
  tab.press("r")
  wait(10s)
  expect holds(tab) == ["0", "0"] and counts(tab) == ["0", "1", "0"]
  expect tab.is_visible("5 breaths left")
}

test "if the earlier air raises her, an early press spends nothing and the pearls are kept" {
  tab = open_game()
  start_puff(tab, 370, 600, 7)
  puff_early(tab, 480, 600, 5)
  puff_early(tab, 480, 600, 10)
  wait(1s)
  expect holds(tab) == ["7", "5"] and tab.is_visible("You used 2 breaths and 12 units of air.")
  tab.click("Undo")
  expect holds(tab) == ["7", "0"] and tab.is_visible("4 breaths left")
  tab.reload()
  expect tab.count(css(".chart .won")) == 3
}

test "every wreck's solution works when it's blown early, pufferfish and all" {
  set_time_limit(3m)
  index = each(0..wrecks.size)
  tab = open_game()
  tab.click(wrecks[index].name)
  for breath, (x, y, size) in quick_solutions[index] {
    if breath == 0 { start_puff(tab, x, y, size) } else { puff_early(tab, x, y, size) }
  }

  settle(tab)
  expect tab.is_visible("She floats!")
  expect tab.texts(css(".breaths .spent")) == quick_solutions[index].map(((_, _, size)) => "{size}")
}

test "a hint counts early puffs, and Go back ends in still water" {
  set_time_limit(2m)
  tab = open_game()
  start_puff(tab, 285, 560, 1)
  for _ in 0..4 { puff_early(tab, 285, 560, 1) }
  settle(tab)
  expect ask(tab) == "The dolphin can see no way from here. Take back 2 breaths."
  tab.click("Go back")
  expect counts(tab) == ["0", "1", "3"] and tab.is_visible("2 breaths left")
}
