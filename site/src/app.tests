import test_tabs { css, wait }
import ./helpers {
  color, counts, holds, is_in_window, open_game, open_in_window, open_large, puff, settle,
  shows_air,
}

with test_tabs

test "the figures follow each puff" {
  tab = open_game()
  expect counts(tab) == ["0", "1", "0"]
  expect tab.is_visible("5 breaths left")
    and tab.is_visible("Her bow needs 6 more and her stern 5, and then 1 at either end.")

  // The ledge's hollow is 134 wide and 30 deep, which is room for 6 units. It starts with 1, so 4
  // of these spill into the stern.
  puff(tab, 580, 580, 9)
  expect counts(tab) == ["0", "10", "0"]
  expect tab.texts(css(".gauge p")) == ["0 air, load 6", "4 air, load 5"]

  puff(tab, 250, 580, 2)
  expect counts(tab) == ["0", "10", "2"] and holds(tab) == ["0", "4"]
  expect tab.texts(css(".breaths .spent")) == ["9", "2"] and tab.is_visible("3 breaths left")
  expect tab.is_visible("Her bow needs 6 more and her stern 1, and then 1 at either end.")
}

test "the page says which end is dragging" {
  tab = open_game()
  puff(tab, 370, 580, 10)
  puff(tab, 480, 580, 3)
  expect tab.is_visible("She's uneven. Her stern needs 4 more.")
  puff(tab, 480, 580, 4)
  expect holds(tab) == ["10", "7"] and tab.is_visible("She floats!")
}

test "pooled air is drawn as deep as the rules have it" {
  tab = open_game()
  expect shows_air(tab, 580, 444) and not shows_air(tab, 580, 464)
  puff(tab, 580, 580, 6)
  wait(1s)
  expect shows_air(tab, 580, 464) and not shows_air(tab, 580, 477)
}

test "the boat leans toward the end that's short of air" {
  tab = open_game()

  // This is just above the front of the keel.
  expect color(tab, 372, 173).b > 150
  puff(tab, 370, 580, 10)
  wait(2s)
  expect color(tab, 372, 173).b < 80
}

test "the page warns when one end is past balancing" {
  tab = open_game()
  tab.click("Fair Share")

  // The bow's load is 14 and it has room for 18, so the stern may have 6 to spare over its 7.
  for _ in 0..3 { puff(tab, 480, 600, 10) }
  expect holds(tab) == ["14", "13"] and tab.is_visible("She's uneven. Her bow needs 4 more.")
  puff(tab, 480, 600, 1)
  expect tab.is_visible("One end has more air than the other could ever balance.")
}

test "the page warns of too much air in the bow too, and Undo takes the warning back" {
  tab = open_game()
  tab.click("Oyster Girl")

  // The stern's load is 15, so the bow may have 5 to spare over its 11. Its shell tips 6 at a time.
  for size in [10, 4] { puff(tab, 350, 600, size) }
  expect holds(tab) == ["18", "0"]
  expect tab.is_visible("One end has more air than the other could ever balance.")
  tab.click("Undo")
  expect holds(tab) == ["12", "0"] and tab.is_visible("Her stern needs 15 more.")
}

test "the keys in the help do what it says, but not while it's open" {
  tab = open_game()
  for _ in 0..6 { tab.press("x") }
  tab.press("z")
  expect tab.is_visible("Puff 9 units")
  for _ in 0..2 { puff(tab, 370, 580, 1) }
  tab.press("?")
  tab.press("r")
  tab.click("Dive in")
  tab.press("u")
  expect tab.is_visible("4 breaths left")
  tab.press("r")
  expect tab.is_visible("5 breaths left")
}

test "a newcomer is told how to puff, until they have" {
  tab = open_game()
  expect tab.texts(css(".prompt")) == ["Point under the boat, and click to puff"]
  puff(tab, 370, 580, 1)
  expect not tab.is_visible("Point under the boat, and click to puff")
}

test "the sound stays off after a reload" {
  tab = open_game()
  expect tab.attribute("Sound", "aria-pressed") == "true"
  tab.press("m")
  tab.reload()
  expect tab.attribute("Sound", "aria-pressed") == "false"
}

test "a gauge is filled by the air, and marked at the load" {
  tab = open_game()
  puff(tab, 370, 580, 9)

  // A hold has room for 18 units.
  expect tab.attribute(css(".afloat .air"), "style") == "width: 50%;"
  expect tab.attribute(css(".afloat .load"), "style") == "left: 33%;"

  puff(tab, 480, 580, 3)
  expect tab.attribute(css(".gauge:not(.afloat) .air"), "style") == "width: 16%;"
  expect tab.attribute(css(".gauge:not(.afloat) .load"), "style") == "left: 27%;"
}

test "a shell gives the boat nothing until it tips" {
  tab = open_game()
  tab.click("Oyster Girl")
  puff(tab, 500, 600, 5)
  expect holds(tab) == ["0", "0"] and shows_air(tab, 500, 455)
  puff(tab, 500, 600, 1)
  wait(1s)
  expect holds(tab) == ["0", "8"] and not shows_air(tab, 500, 455)
}

test "the pufferfish is drawn at its lip only while that's closed" {
  tab = open_game()
  tab.click("Old Grumble")
  wait(500ms)
  expect color(tab, 340, 408).r > 200
  puff(tab, 420, 600, 5)
  wait(1s)

  // The pocket had 8 units, and keeps the 4 that fit above the open lip.
  expect color(tab, 340, 408).r < 120 and holds(tab) == ["4", "0"]
}

test "random clicking and typing breaks nothing" {
  set_time_limit(2m)
  tab = open_game()
  tab.run_random_steps(60)
}

test "the reef's counts and outlets are given in words, as on its tags" {
  tab = open_game()
  tab.click("Old Grumble")
  expect tab.texts(css(".reef li")) == [
    "A pufferfish's ledge with 3 of 12, which spills right for now",
    "A slope that leads left",
    "A slope that leads right",
    "A ledge with 0 of 7, which spills left",
  ]

  puff(tab, 520, 600, 2)
  expect tab.texts(css(".reef li"))[0]
    == "A pufferfish's ledge with 3 of 4, which spills left for now"
  expect tab.texts(css(".reef li"))[3] == "A ledge with 2 of 7, which spills left"
}

test "an arrow stands beside the higher lip, and not the lower" {
  tab = open_game()
  expect [496, 497, 498].any(x => color(tab, x, 462).r > 120)
  expect [682, 683, 684].all(x => color(tab, x, 492).r < 120)
}

test "on a small phone, the help opens at its beginning" {
  tab = open_in_window(320, 568)
  tab.click("How to play")
  wait(500ms)
  expect is_in_window(tab, css(".help h2"), 320, 568)
}

test "in any window the help shows its beginning and its button, and can be read to its end" {
  set_time_limit(2m)
  (width, height) = each((360, 640), (667, 375), (1024, 600), (1280, 1000))
  tab = open_in_window(width, height)
  tab.press("?")
  wait(500ms)
  expect is_in_window(tab, css(".help h2"), width, height)
  expect is_in_window(tab, "Dive in", width, height) and tab.is_focused("Dive in")

  tab.scroll_by(css(".help h2"), 0.0, 2000.0)
  wait(500ms)
  (keys, button) = (tab.bounding_box(css(".help dl")), tab.bounding_box("Dive in"))
  expect 0.0 < keys.y + keys.height <= button.y
}

// README.md gives this as a newcomer's first dive.
test "the first wreck can be raised by the keys alone, for all three pearls" {
  set_time_limit(2m)
  tab = open_large()
  for key in ["x"] + List.filled(18, "left") + ["space"] { tab.press(key) }
  settle(tab)
  expect holds(tab) == ["7", "0"] and tab.is_visible("Her stern needs 5 more.")
  for key in ["z", "z"] + List.filled(11, "right") + ["space"] { tab.press(key) }
  settle(tab)
  wait(1s)
  expect holds(tab) == ["7", "5"] and tab.is_visible("You used 2 breaths and 12 units of air.")
  expect tab.texts(css(".outcome li.won")) == ["Raise her", "in 2 breaths", "with 12 units"]
}
