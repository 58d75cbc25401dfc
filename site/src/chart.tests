import test_tabs { css, open_tab, role, wait }
import ./helpers {
  click_sea, counts, open_game, open_with_logbook, puff, puff_each, settle, start_puff,
}
import ./rules/solutions { quick_solutions }

with test_tabs

test "choosing another wreck leaves nothing of the last dive behind" {
  tab = open_game()
  click_sea(tab, 370, 580)
  wait(500ms)
  tab.click("Marigold")
  wait(5s)
  expect tab.texts(css("header h2")) == ["Marigold"]
  expect counts(tab) == ["0", "7", "0"]
    and tab.is_visible("5 breaths left")
    and tab.is_disabled("Undo")
}

test "choosing the wreck that's open keeps its dive" {
  tab = open_game()
  puff(tab, 370, 580, 3)
  tab.click("Puddle Duck")
  expect tab.is_visible("4 breaths left")
}

test "the goals give each wreck's own targets" {
  tab = open_game()
  expect tab.texts(css(".goals li")) == ["Raise her", "in 2 breaths", "with 12 units"]
  tab.click("Wandering Star")
  expect tab.texts(css(".goals li")) == ["Raise her", "in 4 breaths", "with 30 units"]
}

test "pearls are won by the dive's own figures, and are still there after a reload" {
  tab = open_game()
  puff(tab, 370, 580, 7)
  puff(tab, 480, 580, 6)
  wait(2s)
  expect tab.texts(css(".outcome li.won")) == ["Raise her", "in 2 breaths"]

  tab.reload()
  expect tab.texts(css("header h2")) == ["Marigold"] and tab.count(css(".goals li.won")) == 0
  expect tab.attribute("Puddle Duck", "data-tip") == "Puddle Duck: 2 of 3 pearls"
  expect tab.count(css(".chart .won")) == 2
}

test "a dive that runs out of breath wins nothing" {
  tab = open_game()
  for _ in 0..5 { puff(tab, 370, 580, 1) }
  expect tab.is_visible("Out of breath") and tab.count(css(".pearl.won")) == 0
}

test "a logbook that was saved earlier keeps its pearls, even after a worse dive" {
  tab = open_with_logbook(`{"bests":{"Puddle Duck":{"breaths":2,"air":12}}}`)
  tab.click("Puddle Duck")
  wait(600ms)
  for (x, size) in [(370, 4), (370, 4), (480, 6)] { puff(tab, x, 580, size) }
  wait(2s)
  expect tab.is_visible("You used 3 breaths and 14 units of air.")
  expect tab.attribute("Puddle Duck", "data-tip") == "Puddle Duck: 3 of 3 pearls"
}

test "two tabs that dive at the same time keep each other's pearls" {
  set_time_limit(2m)
  (first, second) = (open_game(), open_game())
  second.click("Oyster Girl")
  puff(first, 370, 600, 7)
  for (x, size) in [(350, 8), (500, 6)] { puff(second, x, 600, size) }
  start_puff(first, 480, 600, 6)
  start_puff(second, 500, 600, 8)
  for tab in [first, second] { settle(tab) }
  wait(1s)
  for tab in [first, second] {
    expect tab.attribute("Puddle Duck", "data-tip") == "Puddle Duck: 2 of 3 pearls"
    expect tab.attribute("Oyster Girl", "data-tip") == "Oyster Girl: 3 of 3 pearls"
  }
}

test "a logbook that can't be read is treated as empty" {
  tab = open_tab("/")
  tab.store(:local, "logbook", "seaweed")
  tab.reload()
  expect tab.texts(css("header h2")) == ["Puddle Duck"] and tab.count(css(".pearl.won")) == 0
}

test "the whole fleet can be raised with the mouse" {
  set_time_limit(4m)
  tab = open_game()
  for index, solution in quick_solutions {
    if index > 0 { tab.click("Next wreck") }
    puff_each(tab, solution)
    wait(1s)
  }

  // Marigold, Wandering Star and Domino each take another way to earn the pearl for air.
  expect tab.texts(css(".finale")) == ["The whole fleet is up, and you have 24 of 27 pearls."]
  expect not tab.is_visible("Next wreck")
}

test "the keyboard can learn each wreck's name without giving up the dive" {
  tab = open_game()
  tab.focus("Puddle Duck")
  for wreck in wrecks[1..] {
    tab.press("tab")
    wait(500ms)
    expect tab.texts(role(:tooltip)) == ["{wreck.name}: 0 of 3 pearls"]

    // A screen reader is told the same.
    id = tab.attribute(wreck.name, "aria-describedby") else ""
    expect tab.has_text(css("#{id}"), "{wreck.name}: 0 of 3 pearls")
  }

  expect tab.texts(css("header h2")) == ["Puddle Duck"]
}
