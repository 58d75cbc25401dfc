import test_tabs { css, wait }
import ./helpers {
  answer, ask, be_shown, counts, hint_words, holds, is_helped, losing_puffs, open_game,
  open_with_logbook, pearls_on_card, point, puff, puff_button, puff_each, puff_early, sea, settle,
  start_puff,
}

with test_tabs

test "a hint is free, and only works in still water while the boat is down" {
  set_time_limit(2m)
  tab = open_game()
  puff(tab, 370, 600, 7)
  expect ask(tab) == "She can be raised in 1 more breath." and tab.is_enabled("Show me")
  expect counts(tab) == ["0", "8", "0"] and tab.is_visible("4 breaths left")
  start_puff(tab, 480, 600, 5)
  tab.press("h")
  expect tab.is_disabled("Hint") and hint_words(tab) == ""
  settle(tab)
  tab.press("h")
  wait(1s)
  expect tab.is_disabled("Hint") and hint_words(tab) == ""
  expect tab.count(css(".outcome li.won")) == 3 and not tab.has_text(css(".outcome"), "with help")
}

test "Go back undoes the fewest breaths that leave a way, as Undo would" {
  set_time_limit(2m)
  tab = open_game()
  tab.click("Grand Duchess")
  for _ in 0..4 { puff(tab, 90, 690, 10) }
  expect holds(tab) == ["18", "0"] and tab.is_visible("1 breath left")
  expect ask(tab) == "The dolphin can see no way from here. Take back 2 breaths."
  tab.click("Go back")
  expect holds(tab) == ["18", "0"] and tab.is_visible("3 breaths left") and hint_words(tab) == ""
  expect ask(tab) == "She can be raised in 3 more breaths." and not is_helped(tab)
  for _ in 0..2 { tab.click("Undo") }
  expect holds(tab) == ["0", "0"] and tab.is_visible("5 breaths left") and tab.is_disabled("Undo")
}

test "H works when the dolphin is out of breath" {
  set_time_limit(2m)
  tab = open_game()
  puff_each(tab, losing_puffs)
  expect tab.is_visible("Out of breath")
  tab.press("h")
  expect answer(tab) == "The dolphin can see no way from here. Take back 1 breath."
  tab.press("h")
  expect holds(tab) == ["4", "0"] and tab.is_focused(sea())
  expect ask(tab) == "She can be raised in 1 more breath."
  tab.press("h")
  tab.press("space")
  settle(tab)
  expect tab.is_visible("She floats!")

  // The dive before this one is still in the history, and is no part of the answer.
  tab.press("r")
  for _ in 0..5 { puff(tab, 285, 560, 1) }
  expect ask(tab) == "The dolphin can see no way from here. Take back 2 breaths."
}

test "a hint for another wreck never appears" {
  set_time_limit(2m)
  tab = open_game()
  tab.click("Grand Duchess")
  tab.click("Hint")
  expect hint_words(tab) == "The dolphin is thinking…"
  tab.click("Puddle Duck")
  wait(10s)
  expect hint_words(tab) == ""
  expect ask(tab) == "She can be raised in 2 more breaths."
}

test "a puff, Undo, starting over or another wreck clears the hint, even one that's on its way" {
  set_time_limit(3m)
  tab = open_game()
  puff(tab, 370, 600, 3)
  tab.click("Hint")
  match each("at once", "once it's found", "once it's given") {
    "at once" => {}
    "once it's found" => wait(200ms)
    else => expect answer(tab) == "She can be raised in 1 more breath."
  }

  tab.click(each("Puff 3 units", "Undo", "Start over", "Marigold"))
  expect hint_words(tab) == "" and tab.is_visible("Hint")
  wait(1s)
  expect hint_words(tab) == "" and tab.is_visible("Hint")
}

test "a hint counts early puffs, and Go back ends in still water" {
  set_time_limit(2m)
  tab = open_game()
  start_puff(tab, 285, 560, 1)
  for _ in 0..4 { puff_early(tab, 285, 560, 1) }
  settle(tab)
  expect ask(tab) == "The dolphin can see no way from here. Take back 2 breaths."
  tab.click("Go back")
  expect counts(tab) == ["0", "1", "3"] and tab.is_visible("2 breaths left")
}

test "the whole fleet can be raised by following the hints, for one pearl each" {
  set_time_limit(8m)
  tab = open_game()
  for index, fewest in [2, 3, 3, 3, 4, 4, 3, 4, 4] {
    if index > 0 { tab.click("Next wreck") }
    for breaths in reverse 1..=fewest {
      noun = if breaths == 1 { "breath" } else { "breaths" }
      expect ask(tab) == "She can be raised in {breaths} more {noun}."
      tab.click("Show me")
      tab.click(puff_button(tab))
      settle(tab)
    }

    expect pearls_on_card(tab) == ["Raise her"]
  }

  expect tab.texts(css(".finale")) == ["The whole fleet is up, and you have 9 of 27 pearls."]
  tab.reload()
  expect tab.count(css(".chart .won")) == 9 and tab.count(css(".prompt")) == 0
}

test "a helped win earns one pearl, and the same puffs earn the rest in an unhelped dive" {
  set_time_limit(2m)
  tab = open_game()
  goals: List<Text> = ["Raise her", "in 2 breaths", "with 12 units"]
  for (is_shown, pearls) in [(true, 1), (false, 3), (true, 3)] {
    puff(tab, 370, 600, 7)
    expect not is_helped(tab)
    if is_shown { be_shown(tab) }
    puff(tab, 480, 600, 5)
    expect pearls_on_card(tab) == goals[..pearls]
    ending = if is_shown { ", with help." } else { "." }
    expect tab.texts(css(".outcome p")) == ["You used 2 breaths and 12 units of air{ending}"]
    tab.click("Dive again")
  }
}

test "a logbook from before there were hints keeps its pearls through a helped win" {
  set_time_limit(2m)
  tab = open_with_logbook(`{"bests":{"Puddle Duck":{"breaths":2,"air":13}}}`)
  tab.click("Puddle Duck")
  puff(tab, 370, 600, 7)
  be_shown(tab)
  puff(tab, 480, 600, 5)
  expect pearls_on_card(tab) == ["Raise her", "in 2 breaths"]
}

test "Show me changes nothing in the sea, and a second press restores the aim and the size" {
  set_time_limit(2m)
  tab = open_game()
  tab.click("Old Grumble")
  (reef, air) = (tab.texts(css(".reef li")), counts(tab))
  be_shown(tab)
  size = tab.value("Puff size")
  for key in ["x", "x", "left", "left", "left", "left", "left"] { tab.press(key) }
  point(tab, 800, 650)
  tab.press("h")
  wait(1s)
  expect tab.value("Puff size") == size and tab.is_visible("5 breaths left")
  expect tab.texts(css(".reef li")) == reef and counts(tab) == air
  tab.press("space")
  settle(tab)
  expect ask(tab) == "She can be raised in 3 more breaths."
}
