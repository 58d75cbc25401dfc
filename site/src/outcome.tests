import test_tabs { BrowserTab, becomes_true, css, wait }
import ./helpers {
  click_sea, color, counts, is_in_window, losing_puffs, on_screen, open_game, open_in_window,
  open_with_logbook, point, puff, puff_button, puff_each, sea, settle, shows_boat, shows_top_of_sea,
  winning_puffs,
}
import ./rules/solutions { quick_solutions }

with test_tabs

test "a boat with enough air at both ends leaves the seabed and sets its sail" {
  tab = open_game()
  puff(tab, 370, 580, 7)
  expect tab.count(css(".outcome")) == 0
  puff(tab, 480, 580, 5)
  wait(4s)
  expect tab.texts(css(".outcome h2")) == ["Puddle Duck is afloat!"]
  expect tab.is_visible("You used 2 breaths and 12 units of air.")

  // The view has risen by 170, to show the sail above the waves and open water where the keel was.
  expect color(tab, 480, 140).r > 240
  expect color(tab, 450, 182 + 170).b > 150
}

test "after the fifth breath, the dive can be tried again from the start" {
  tab = open_game()
  for _ in 0..5 { puff(tab, 370, 580, 2) }
  expect tab.texts(css(".outcome p")) == ["Her stern needs 7 more."]
  click_sea(tab, 480, 330)
  expect counts(tab) == ["0", "11", "0"]

  // The second press of a double click lands on the sea.
  tab.double_click("Try again")
  expect counts(tab) == ["0", "1", "0"] and tab.is_visible("5 breaths left")
  expect tab.is_disabled("Start over") and tab.is_enabled("Undo") and tab.is_focused(sea())
}

test "holding Space for the last breath doesn't throw the dive away" {
  tab = open_game()
  for _ in 0..4 { puff(tab, 370, 580, 2) }
  tab.key_down("space")
  settle(tab)
  tab.key_repeat("space")
  tab.key_up("space")
  expect tab.texts(css(".breaths h3")) == ["0 breaths left"] and tab.is_enabled("Undo")
}

test "a click on the sea as the boat lifts doesn't press a button that's still unseen" {
  tab = open_game()
  puff(tab, 370, 580, 7)
  puff(tab, 480, 580, 5)

  // Next wreck will be here.
  click_sea(tab, 520, 665)
  expect tab.texts(css("header h2")) == ["Puddle Duck"]
}

// Plays all but the last puff of a dive, and aims that one.
fn before_last_puff(is_won: Bool) -> BrowserTab {
  tab = open_game()
  puffs = if is_won { winning_puffs } else { losing_puffs }
  puff_each(tab, puffs[..puffs.size - 1])
  (x, y, size) = puffs[puffs.size - 1]
  tab.type("Puff size", "{size}")
  tab.focus(sea())
  point(tab, x, y)
  tab
}

test "however a dive ends, the card is pressed by a new keystroke and not by a held one" {
  (is_won, key) = (each(true, false), each("space", "enter"))
  tab = before_last_puff(is_won)
  tab.key_down(key)
  settle(tab)
  for _ in 0..4 {
    tab.key_repeat(key)
    wait(500ms)
  }

  tab.key_up(key)
  expect tab.is_visible(css(".outcome")) and not tab.is_visible("5 breaths left")
  tab.press(key)
  expect not tab.is_visible(css(".outcome")) and tab.is_visible("5 breaths left")
}

test "while the boat starts to rise, the keys and all the deep water are still the sea's" {
  tab = before_last_puff(true)
  tab.press("space")
  settle(tab)
  match each("space", "enter", "click") {
    "click" => for x in 300..=600 by 100 { click_sea(tab, x, 665) }
    key => tab.press(key)
  }

  wait(1s)
  expect tab.texts(css(".outcome h2")) == ["Puddle Duck is afloat!"]
}

// A boat keeps above this y in the picture, from the rocks until she's under sail.
const below_boat = 295

test "on a phone, the winning card leaves the boat in view, and Next wreck too" {
  set_time_limit(2m)
  (width, height) = each((320, 568), (390, 844), (667, 375))
  tab = open_in_window(width, height)
  puff_each(tab, winning_puffs)
  expect becomes_true(1s, () => tab.is_visible(css(".outcome")))
  for _ in 0..14 {
    expect_boat_in_view(tab, height)
    expect is_in_window(tab, "Next wreck", width, height)
    wait(250ms)
  }
}

test "the boat keeps to the top of the picture as she rises, rolls over and sets sail" {
  set_time_limit(2m)
  tab = open_game()
  puff_each(tab, winning_puffs)
  for _ in 0..18 {
    for x in 290..=620 by 20 { expect not shows_boat(tab, x, below_boat) }
    wait(250ms)
  }

  expect shows_boat(tab, 450, below_boat - 25)
}

// The last wreck's card is the tallest, since it tells of the whole fleet too.
test "in any window, however it was scrolled, the card leaves the boat and the controls clear" {
  set_time_limit(3m)
  (index, width) = (each(0, wrecks.size - 1), each(320, 568, 621, 1024))
  bests = wrecks[..index].map(wreck => `"` + wreck.name + `":{"breaths":5,"air":50}`)
  tab = open_with_logbook(`{"bests":{` + bests.join(",") + `}}`)
  puff_each(tab, quick_solutions[index])
  (up, down) = (-2000.0, 2000.0)
  for (height, scroll) in [(200, up), (320, up), (320, down), (480, down), (900, up)] {
    tab.click("Undo")
    tab.resize(width, height)
    tab.click(puff_button(tab))
    tab.scroll_by(css(".breaths"), 0.0, scroll)
    settle(tab)
    wait(1500ms)
    expect tab.is_visible(css(".finale")) == (index > 0)
    expect_boat_in_view(tab, height)
    expect not tab.bounding_box(css(".outcome")).overlaps(tab.bounding_box(css(".controls")))
    expect not tab.overflows_horizontally(css("html"))
  }
}

fn expect_boat_in_view(tab: BrowserTab, window_height: Int) {
  bottom = tab.bounding_box(sea()).y + on_screen(tab, below_boat)
  expect tab.bounding_box(css(".outcome")).y >= bottom
  expect shows_top_of_sea(tab) and bottom <= F64(window_height)
}
