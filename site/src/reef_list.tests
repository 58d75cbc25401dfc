// What a pufferfish's ledge shows as next, while its fish has yet to turn.
import random
import test_tabs { BrowserTab, css, wait }
import ./helpers {
  color, holds, open_game, open_in_window, open_large, puff, puff_button, settle, start_puff,
  wait_midway,
}
import ./pocket_words { next_label }
import ./rules/dive { Dive }
import ./rules/helpers as dives { puff_at }
import ./rules/wrecks { wrecks }

with test_tabs

fn ledges(tab: BrowserTab) -> List<Text> { tab.texts(css(".reef li", showing: "pufferfish")) }

fn shows_next(tab: BrowserTab) -> Bool { tab.has_text(css(".reef"), "Next") }

test "Old Grumble's ledge shows what an early puff will meet, until the water is still" {
  tab = open_game()
  tab.click("Old Grumble")
  start_puff(tab, 520, 600, 10)
  wait_midway(tab)
  expect ledges(tab) == [
    "A pufferfish's ledge with 3 of 12, which spills right for now. Next: room for 4, spilling left",
  ]

  settle(tab)
  expect ledges(tab) == ["A pufferfish's ledge with 3 of 4, which spills left for now"]
}

test "the Twin Sisters each show their own" {
  tab = open_game()
  tab.click("Twin Sisters")
  start_puff(tab, 330, 630, 10)
  wait_midway(tab)
  expect ledges(tab) == [
    "A pufferfish's ledge with 7 of 14, which spills left for now. Next: room for 4, spilling right",
    "A pufferfish's ledge with 2 of 4, which spills left for now. Next: room for 14, spilling right",
  ]
}

test "nothing is next once the fish have turned, or with no breath left" {
  set_time_limit(2m)
  tab = open_game()
  tab.click("Twin Sisters")
  start_puff(tab, 390, 540, 2)
  wait_midway(tab)
  expect not shows_next(tab)
  settle(tab)
  for _ in 0..2 { puff(tab, 330, 630, 1) }
  for has_breath_left in [true, false] {
    start_puff(tab, 100, 630, 1)
    wait_midway(tab)
    expect shows_next(tab) == has_breath_left
  }
}

// This looks for gold letters above the tally at Old Grumble, to the right of an orange coral.
fn has_next_tag(tab: BrowserTab, y: Int) -> Bool {
  for x in 425..465 {
    seen = color(tab, x, y)
    if seen.r > 150 and seen.r > seen.b + 60 { return true }
  }

  false
}

test "the picture has a tag for what's next, which is larger on a phone" {
  set_time_limit(2m)
  (width, height, y) = each((1366, 900, 350), (360, 740, 323))
  tab = open_in_window(width, height)
  tab.click("Old Grumble")
  start_puff(tab, 520, 600, 10)
  wait_midway(tab)
  expect has_next_tag(tab, y)
  settle(tab)
  wait(300ms)
  expect not has_next_tag(tab, y)
}

test "the tag gives the room, and points the way of the spill" {
  var dive = Dive(wrecks[5])
  for label in ["← next room 4", "next room 12 →"] {
    expect dive.press(puff_at(520, 600, 1), 1s) is not none
    expect dive.next_pocket(2).map(next_label) == label
  }
}

// The room and the side of spill in a ledge's words, which are the next ones if it has those.
fn room_and_side(words: Str) -> (Text, Text) {
  last = words.cut_text("Next").1 else words.cut_text(" of ").1 else panic("it has a tally")
  room = last.words().list().first_where(word => word.ends_with(",")) else panic("it has a room")
  (room, if last.contains("left") { "left" } else { "right" })
}

test "at any moment of any dive, the next puff meets what the ledges showed" {
  set_time_limit(3m)
  guarded = wrecks.filter(wreck => wreck.reef.any(pocket => pocket.kind is :guarded(_, _)))
  wreck = guarded[each(0..guarded.size)]
  var rng = random.new(wreck.mast_x)
  tab = open_game()
  tab.click(wreck.name)
  for _ in 0..20 {
    if tab.is_disabled(puff_button(tab)) {
      tab.press(if rng.below(2) == 0 { "u" } else { "r" })
    }

    (shown, spent) = (ledges(tab).map(room_and_side), tab.count(css(".spent")))
    size = rng.between(1, 5)
    start_puff(tab, wreck.dolphin.x + rng.between(-130, 130), rng.between(520, 640), size)
    met = ledges(tab).map(words => room_and_side(words.cut_text("Next").0))
    expect tab.count(css(".spent")) == spent + 1 and met == shown
    wait(Duration.from_ms(rng.between(600, 3000)))
  }
}

test "starting over takes away what's next, and Undo brings it back" {
  tab = open_large()
  tab.click("Grand Duchess")
  start_puff(tab, 420, 630, 10)
  wait_midway(tab)
  midway = ledges(tab)
  expect midway == [
    "A pufferfish's ledge with 9 of 12, which spills right for now. Next: room for 4, spilling left",
  ]

  tab.press("r")
  expect not shows_next(tab)
  wait(2s)
  tab.press("u")
  expect ledges(tab) == midway
  settle(tab)
  expect ledges(tab) == ["A pufferfish's ledge with 4 of 4, which spills left for now"]
  expect holds(tab) == ["12", "0"]
}
