import test_tabs { BrowserTab, css, wait }
import ./helpers {
  aim_by_finger, color, counts, holds, open_game, open_large, point, puff_early, sea, settle,
  start_puff, wait_midway,
}

with test_tabs

test "the arrow keys stop at the edge of the open water" {
  set_time_limit(2m)
  tab = open_large()
  for key in List.filled(60, "left") + List.filled(34, "right") + ["space"] { tab.press(key) }
  settle(tab)
  expect holds(tab) == ["6", "0"] and counts(tab)[2] == "0"
}

test "the size stops at 1, small turns of the wheel add up, and another wreck keeps the size" {
  tab = open_large()
  for _ in 0..7 { tab.press("z") }
  expect tab.value("Puff size") == "1"
  for size in ["1", "1", "2"] {
    tab.scroll_by(sea(), 0.0, -20.0)
    expect tab.value("Puff size") == size
  }

  tab.click("Marigold")
  expect tab.texts(css("header h2")) == ["Marigold"] and tab.value("Puff size") == "2"
}

test "a mouse on its way to the button doesn't take the aim with it" {
  tab = open_game()
  point(tab, 200, 600)
  tab.click("Puff 6 units")
  settle(tab)
  expect counts(tab) == ["0", "7", "0"]
}

// This looks for the yellow dot where a unit would land.
fn shows_aim(tab: BrowserTab, x: Int, y: Int) -> Bool {
  wait(300ms)
  seen = color(tab, x, y)
  seen.r > 220 and seen.b < 170 and tab.is_visible("The air is on its way…")
}

test "a finger can aim and puff early, but Hint waits for still water" {
  tab = open_game()
  tab.click("Marigold")
  tab.type("Puff size", "8")
  aim_by_finger(tab, 280, 620)
  tab.tap("Puff 8 units")
  wait_midway(tab)
  tab.type("Puff size", "10")
  aim_by_finger(tab, 320, 620)
  expect shows_aim(tab, 293, 620)
  expect tab.is_enabled("Puff 10 units") and tab.is_disabled("Hint")
  tab.tap("Puff 10 units")
  settle(tab)
  expect holds(tab) == ["10", "0"] and counts(tab) == ["0", "25", "0"]
}

test "the aim is drawn and the dolphin follows it, for as long as a breath is left" {
  set_time_limit(2m)
  tab = open_game()
  for breath in 1..=5 {
    start_puff(tab, 370, 600, 1)
    wait(600ms)
    point(tab, 700, 630)
    expect shows_aim(tab, 700, 630) == (breath < 5)

    // Its beak stays at an x of 440, so its body is on the left when it faces the new aim.
    wait(300ms)
    expect (color(tab, 385, 628).r > 120) == (breath < 5)
  }
}

test "an early puff has the aim and size of its press" {
  tab = open_game()
  start_puff(tab, 370, 600, 3)
  puff_early(tab, 480, 600, 2)
  point(tab, 100, 300)
  tab.type("Puff size", "10")
  settle(tab)
  expect holds(tab) == ["3", "2"] and tab.is_visible("3 breaths left")
}
