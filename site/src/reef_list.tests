import random
import test_tabs { BrowserTab, css, wait }
import ./helpers {
  holds, open_game, open_large, puff, puff_button, settle, start_puff, wait_midway,
}
import ./rules/wrecks { wrecks }

with test_tabs

fn ledges(tab: BrowserTab) -> List<Text> { tab.texts(css(".reef li", showing: "pufferfish")) }

fn shows_next(tab: BrowserTab) -> Bool { tab.has_text(css(".reef"), "Next") }

test "the reef's counts and outlets are given in words, as on its tags" {
  tab = open_game()
  tab.click("Old Grumble")
  expect tab.texts(css(".reef li")) == [
    "A pufferfish's ledge with 3 of 12, which spills right for now",
    "A slope that leads left",
    "A slope that leads right",
    "A ledge with 0 of 7, which spills left",
  ]

  puff(tab, 520, 600, 2)
  expect tab.texts(css(".reef li"))[0]
    == "A pufferfish's ledge with 3 of 4, which spills left for now"
  expect tab.texts(css(".reef li"))[3] == "A ledge with 2 of 7, which spills left"
}

test "Old Grumble's ledge shows what an early puff will meet, until the water is still" {
  tab = open_game()
  tab.click("Old Grumble")
  start_puff(tab, 520, 600, 10)
  wait_midway(tab)
  expect ledges(tab) == [
    "A pufferfish's ledge with 3 of 12, which spills right for now. Next: room for 4, spilling left",
  ]

  settle(tab)
  expect ledges(tab) == ["A pufferfish's ledge with 3 of 4, which spills left for now"]
}

test "each of the Twin Sisters' ledges shows what an early puff will meet there" {
  tab = open_game()
  tab.click("Twin Sisters")
  start_puff(tab, 330, 630, 10)
  wait_midway(tab)
  expect ledges(tab) == [
    "A pufferfish's ledge with 7 of 14, which spills left for now. Next: room for 4, spilling right",
    "A pufferfish's ledge with 2 of 4, which spills left for now. Next: room for 14, spilling right",
  ]
}

test "no ledge shows a next once the fish have turned, or with no breath left" {
  set_time_limit(2m)
  tab = open_game()
  tab.click("Twin Sisters")
  start_puff(tab, 390, 540, 2)
  wait_midway(tab)
  expect not shows_next(tab)
  settle(tab)
  for _ in 0..2 { puff(tab, 330, 630, 1) }
  for has_breath_left in [true, false] {
    start_puff(tab, 100, 630, 1)
    wait_midway(tab)
    expect shows_next(tab) == has_breath_left
  }
}

// The room and the side of spill in a ledge's words, which are the next ones if it has those.
fn room_and_side(words: Str) -> (Text, Text) {
  last = words.cut_text("Next").1 else words.cut_text(" of ").1 else panic("it has a tally")
  room = last.words().list().first_where(word => word.ends_with(",")) else panic("it has a room")
  (room, if last.contains("left") { "left" } else { "right" })
}

test "at any moment of any dive, the next puff meets what the ledges showed" {
  set_time_limit(3m)
  guarded = wrecks.filter(wreck => wreck.reef.any(pocket => pocket.kind is :guarded(_, _)))
  wreck = guarded[each(0..guarded.size)]
  var rng = random.new(wreck.mast_x)
  tab = open_game()
  tab.click(wreck.name)
  for _ in 0..20 {
    if tab.is_disabled(puff_button(tab)) {
      tab.press(if rng.below(2) == 0 { "u" } else { "r" })
    }

    (shown, spent) = (ledges(tab).map(room_and_side), tab.count(css(".spent")))
    size = rng.between(1, 5)
    start_puff(tab, wreck.dolphin.x + rng.between(-130, 130), rng.between(520, 640), size)
    met = ledges(tab).map(words => room_and_side(words.cut_text("Next").0))
    expect tab.count(css(".spent")) == spent + 1 and met == shown
    wait(Duration.from_ms(rng.between(600, 3000)))
  }
}

test "starting over takes away what's next, and Undo brings it back" {
  tab = open_large()
  tab.click("Grand Duchess")
  start_puff(tab, 420, 630, 10)
  wait_midway(tab)
  midway = ledges(tab)
  expect midway == [
    "A pufferfish's ledge with 9 of 12, which spills right for now. Next: room for 4, spilling left",
  ]

  tab.press("r")
  expect not shows_next(tab)
  wait(2s)
  tab.press("u")
  expect ledges(tab) == midway
  settle(tab)
  expect ledges(tab) == ["A pufferfish's ledge with 4 of 4, which spills left for now"]
  expect holds(tab) == ["12", "0"]
}
