// Show me, and its price.
import test_tabs { BrowserTab, css, wait }
import ./helpers {
  ask, counts, hint_words, holds, is_helped, open_game, open_with_logbook, point, puff, puff_button,
  puff_each, settle, winning_puffs,
}

with test_tabs

fn be_shown(tab: BrowserTab) {
  _ = ask(tab)
  tab.click("Show me")
}

fn pearls_on_card(tab: BrowserTab) -> List<Text> {
  wait(1s)
  tab.texts(css(".outcome li.won"))
}

test "the whole fleet can be raised by following the hints, for one pearl each" {
  set_time_limit(8m)
  tab = open_game()
  for index, fewest in [2, 3, 3, 3, 4, 4, 3, 4, 4] {
    if index > 0 { tab.click("Next wreck") }
    for breaths in reverse 1..=fewest {
      noun = if breaths == 1 { "breath" } else { "breaths" }
      expect ask(tab) == "She can be raised in {breaths} more {noun}."
      tab.click("Show me")
      tab.click(puff_button(tab))
      settle(tab)
    }

    expect pearls_on_card(tab) == ["Raise her"]
  }

  expect tab.texts(css(".finale")) == ["The whole fleet is up, and you have 9 of 27 pearls."]
  tab.reload()
  expect tab.count(css(".chart .won")) == 9 and tab.count(css(".prompt")) == 0
}

test "a helped win earns one pearl, and the same puffs earn the rest in an unhelped dive" {
  set_time_limit(2m)
  tab = open_game()
  goals: List<Text> = ["Raise her", "in 2 breaths", "with 12 units"]
  for (is_shown, pearls) in [(true, 1), (false, 3), (true, 3)] {
    puff(tab, 370, 600, 7)
    expect not is_helped(tab)
    if is_shown { be_shown(tab) }
    puff(tab, 480, 600, 5)
    expect pearls_on_card(tab) == goals[..pearls]
    ending = if is_shown { ", with help." } else { "." }
    expect tab.texts(css(".outcome p")) == ["You used 2 breaths and 12 units of air{ending}"]
    tab.click("Dive again")
  }
}

test "a logbook from before there were hints keeps its pearls through a helped win" {
  set_time_limit(2m)
  tab = open_with_logbook(`{"bests":{"Puddle Duck":{"breaths":2,"air":13}}}`)
  tab.click("Puddle Duck")
  puff(tab, 370, 600, 7)
  be_shown(tab)
  puff(tab, 480, 600, 5)
  expect pearls_on_card(tab) == ["Raise her", "in 2 breaths"]
}

test "starting over ends the help and is a step, but undoing a breath doesn't end it" {
  set_time_limit(2m)
  tab = open_game()
  be_shown(tab)
  expect is_helped(tab) and tab.is_disabled("Undo")
  tab.click("Start over")
  expect not is_helped(tab) and tab.is_disabled("Start over")
  tab.click("Undo")
  expect is_helped(tab) and hint_words(tab) == ""
  puff(tab, 370, 600, 7)
  tab.click("Undo")
  expect is_helped(tab)
  puff_each(tab, winning_puffs)
  expect pearls_on_card(tab) == ["Raise her"]
}

test "help stays with its own dive, back to before it was given and no further" {
  set_time_limit(2m)
  tab = open_game()
  puff(tab, 370, 600, 2)
  tab.click("Start over")
  puff(tab, 370, 600, 7)
  be_shown(tab)
  tab.click("Undo")
  expect holds(tab) == ["0", "0"] and is_helped(tab)
  tab.click("Undo")
  expect holds(tab) == ["2", "0"] and not is_helped(tab)
}

test "Show me changes nothing in the sea, and a second press restores the aim and the size" {
  set_time_limit(2m)
  tab = open_game()
  tab.click("Old Grumble")
  (reef, air) = (tab.texts(css(".reef li")), counts(tab))
  be_shown(tab)
  size = tab.value("Puff size")
  for key in ["x", "x", "left", "left", "left", "left", "left"] { tab.press(key) }
  point(tab, 800, 650)
  tab.press("h")
  wait(1s)
  expect tab.value("Puff size") == size and tab.is_visible("5 breaths left")
  expect tab.texts(css(".reef li")) == reef and counts(tab) == air
  tab.press("space")
  settle(tab)
  expect ask(tab) == "She can be raised in 3 more breaths."
}
