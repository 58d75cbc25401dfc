// Steps that the page tests share. Places are given in the sea's own units.
import test_tabs { BrowserTab, TestColor, becomes_true, css, open_blank_tab, wait }

pub fn sea() -> Text { css("canvas") }

// Puff is always found by its label. This is for a test that doesn't know the size.
pub fn puff_button(tab: BrowserTab) -> Text {
  size = tab.value("Puff size")
  if size == "1" { "Puff 1 unit" } else { "Puff {size} units" }
}

pub fn open_game() -> BrowserTab { open_in_window(1280, 800) }

pub fn open_large() -> BrowserTab { open_in_window(1366, 900) }

// The window has this size from the start, which isn't the same as being resized to it.
pub fn open_in_window(width: Int, height: Int, pixel_ratio: F64 = 1.0) -> BrowserTab {
  tab = open_blank_tab()
  tab.resize(width, height, pixel_ratio: pixel_ratio)
  tab.visit("/")
  tab.set_frame_rate(4)
  wait(600ms)
  tab
}

pub fn open_with_logbook(saved: Str) -> BrowserTab {
  tab = open_game()
  tab.store(:local, "logbook", saved)
  tab.reload()
  tab.set_frame_rate(4)
  tab
}

pub fn on_screen(tab: BrowserTab, units: Int) -> F64 {
  F64(units) * tab.bounding_box(sea()).width / 900.0
}

pub fn point(tab: BrowserTab, x: Int, y: Int) {
  tab.point_at(sea(), on_screen(tab, x), on_screen(tab, y))
}

pub fn click_sea(tab: BrowserTab, x: Int, y: Int) {
  point(tab, x, y)
  tab.pointer_down()
  tab.pointer_up()
}

// The finger stays on the sea.
pub fn hold_aim(tab: BrowserTab, x: Int, y: Int) {
  tab.finger_down(sea(), on_screen(tab, x), on_screen(tab, y))
}

pub fn aim_by_finger(tab: BrowserTab, x: Int, y: Int) {
  hold_aim(tab, x, y)
  tab.finger_up()
}

pub fn hold_key(tab: BrowserTab, target: Str, key: Str, repeats: Int, gap: Duration) {
  tab.focus(target)
  tab.key_down(key)
  for _ in 0..repeats {
    wait(gap)
    tab.key_repeat(key)
  }

  tab.key_up(key)
}

// A place in the window, in pixels. It stays where it is when the page moves.
pub data Spot { x: F64, y: F64 }

pub fn middle_of(tab: BrowserTab, target: Str) -> Spot {
  box = tab.bounding_box(target)
  Spot { x: box.x + box.width / 2.0, y: box.y + box.height / 2.0 }
}

// Clicks or taps whatever is there now.
pub fn press_at(tab: BrowserTab, spot: Spot, by_finger: Bool) {
  front = css(if tab.is_visible(css("dialog")) { "dialog" } else { "main" })
  box = tab.bounding_box(front)
  (x, y) = (spot.x - box.x, spot.y - box.y)
  if by_finger {
    tab.finger_down(front, x, y)
    tab.finger_up()
  } else {
    tab.point_at(front, x, y)
    tab.pointer_down()
    tab.pointer_up()
  }
}

pub fn scrolled(tab: BrowserTab) -> F64 { -tab.bounding_box(css("main")).y }

// This stops at the page's end.
pub fn scroll_to(tab: BrowserTab, top: F64) {
  tab.hover(css(".breaths"))
  tab.scroll_by(css(".breaths"), 0.0, top - scrolled(tab))
  wait(300ms)
}

pub fn settle(tab: BrowserTab) {
  expect becomes_true(30s, () => not tab.is_visible("The air is on its way…"))
}

// Lets a second pass, after which the air has to be still on its way.
pub fn wait_midway(tab: BrowserTab) {
  wait(1s)
  expect tab.is_visible("The air is on its way…")
}

pub fn start_puff(tab: BrowserTab, x: Int, y: Int, size: Int) {
  tab.type("Puff size", "{size}")
  click_sea(tab, x, y)
}

pub fn puff(tab: BrowserTab, x: Int, y: Int, size: Int) {
  start_puff(tab, x, y, size)
  settle(tab)
}

pub fn puff_early(tab: BrowserTab, x: Int, y: Int, size: Int) {
  wait_midway(tab)
  start_puff(tab, x, y, size)
}

// At Puddle Duck, the first of these wins every pearl, and the second runs out of breath.
pub const winning_puffs: List<(Int, Int, Int)> = [(370, 600, 7), (480, 600, 5)]
pub const losing_puffs: List<(Int, Int, Int)> = List.filled(5, (370, 600, 1))

pub fn puff_each(tab: BrowserTab, puffs: [(Int, Int, Int)]) {
  for (x, y, size) in puffs { puff(tab, x, y, size) }
}

// The air that's rising, trapped and lost.
pub fn counts(tab: BrowserTab) -> List<Text> { tab.texts(css(".count dd")) }

// The air in the bow and in the stern.
pub fn holds(tab: BrowserTab) -> List<Text> { tab.texts(css(".gauge b")) }

pub fn color(tab: BrowserTab, x: Int, y: Int) -> TestColor {
  tab.color_at(sea(), on_screen(tab, x), on_screen(tab, y))
}

// Pooled air is nearly white.
pub fn shows_air(tab: BrowserTab, x: Int, y: Int) -> Bool {
  seen = color(tab, x, y)
  seen.r > 170 and seen.b > 235
}

// The boat's wood, paint and sails have about as much red as blue or more, even under the waves,
// and water has far less.
pub fn shows_boat(tab: BrowserTab, x: Int, y: Int) -> Bool {
  seen = color(tab, x, y)
  seen.r * 3 > seen.b * 2
}

// Whether all of the target can be seen without scrolling, in a window of this size.
pub fn is_in_window(tab: BrowserTab, target: Str, width: Int, height: Int) -> Bool {
  box = tab.bounding_box(target)
  box.x >= 0.0
    and box.y >= 0.0
    and box.x + box.width <= F64(width)
    and box.y + box.height <= F64(height)
}

// A page scrolls by whole pixels, so a part of one may be cut off.
pub fn shows_top_of_sea(tab: BrowserTab) -> Bool { tab.bounding_box(sea()).y > -1.0 }

pub fn hint_words(tab: BrowserTab) -> Text { tab.texts(css(".hint-words [role=status]")).join("") }

// Waits for the dolphin to finish thinking, and returns what it says.
pub fn answer(tab: BrowserTab) -> Text {
  expect becomes_true(5s, () => hint_words(tab) != "The dolphin is thinking…")
  hint_words(tab)
}

pub fn is_helped(tab: BrowserTab) -> Bool {
  said = tab.texts(css(".price"))
  if said == ["This dive is helped, so it can win only the “Raise her” pearl."] { return true }
  expect said == ["A hint is free. After Show me, a dive can win only the “Raise her” pearl."]
  false
}

pub fn ask(tab: BrowserTab) -> Text {
  tab.click("Hint")
  answer(tab)
}

pub fn tab_to_undo(tab: BrowserTab) {
  for _ in 0..3 { tab.press("tab") }
  expect tab.is_focused("Undo")
}

pub fn be_shown(tab: BrowserTab) {
  _ = ask(tab)
  tab.click("Show me")
}

pub fn pearls_on_card(tab: BrowserTab) -> List<Text> {
  wait(1s)
  tab.texts(css(".outcome li.won"))
}
