import test_tabs { BrowserTab, wait }
import ../helpers { color, open_game, open_in_window, puff, settle, start_puff, wait_midway }

with test_tabs

test "an arrow stands beside the higher lip, and not the lower" {
  tab = open_game()
  expect [496, 497, 498].any(x => color(tab, x, 462).r > 120)
  expect [682, 683, 684].all(x => color(tab, x, 492).r < 120)
}

test "a hold's tag in the picture is green when its gauge is" {
  tab = open_game()
  puff(tab, 370, 600, 6)
  expect has_green_tag(tab, 375) and not has_green_tag(tab, 525)
  puff(tab, 480, 600, 10)
  wait(2s)
  expect not has_green_tag(tab, 375) and has_green_tag(tab, 525)
}

fn has_green_tag(tab: BrowserTab, middle: Int) -> Bool {
  for x in middle - 20..middle + 20 {
    seen = color(tab, x, 272)
    if seen.g > 170 and seen.g > seen.b + 15 { return true }
  }

  false
}

// This looks for gold letters above the tally at Old Grumble, to the right of an orange coral.
fn has_next_tag(tab: BrowserTab, y: Int) -> Bool {
  for x in 425..465 {
    seen = color(tab, x, y)
    if seen.r > 150 and seen.r > seen.b + 60 { return true }
  }

  false
}

test "the picture has a tag for what's next, which is larger on a phone" {
  set_time_limit(2m)
  (width, height, y) = each((1366, 900, 350), (360, 740, 323))
  tab = open_in_window(width, height)
  tab.click("Old Grumble")
  start_puff(tab, 520, 600, 10)
  wait_midway(tab)
  expect has_next_tag(tab, y)
  settle(tab)
  wait(300ms)
  expect not has_next_tag(tab, y)
}
