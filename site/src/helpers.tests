// Steps that the page tests share. Places are given in the sea's own units.
import test_tabs { BrowserTab, TestColor, becomes_true, css, open_blank_tab, open_tab, wait }

pub fn sea() -> Text { css("canvas") }

pub fn open_game() -> BrowserTab {
  tab = open_tab("/")
  tab.set_frame_rate(4)
  wait(600ms)
  tab
}

// The window has this size from the start, which isn't the same as being resized to it.
pub fn open_in_window(width: Int, height: Int, pixel_ratio: F64 = 1.0) -> BrowserTab {
  tab = open_blank_tab()
  tab.resize(width, height, pixel_ratio: pixel_ratio)
  tab.visit("/")
  tab.set_frame_rate(4)
  wait(600ms)
  tab
}

pub fn on_screen(tab: BrowserTab, units: Int) -> F64 {
  F64(units) * tab.bounding_box(sea()).width / 900.0
}

pub fn point(tab: BrowserTab, x: Int, y: Int) {
  tab.point_at(sea(), on_screen(tab, x), on_screen(tab, y))
}

pub fn click_sea(tab: BrowserTab, x: Int, y: Int) {
  point(tab, x, y)
  tab.pointer_down()
  tab.pointer_up()
}

// A place in the window, in pixels. It stays where it is when the page moves.
pub data Spot { x: F64, y: F64 }

pub fn middle_of(tab: BrowserTab, target: Str) -> Spot {
  box = tab.bounding_box(target)
  Spot { x: box.x + box.width / 2.0, y: box.y + box.height / 2.0 }
}

// Clicks or taps whatever is there now.
pub fn press_at(tab: BrowserTab, spot: Spot, by_finger: Bool) {
  front = css(if tab.is_visible(css("dialog")) { "dialog" } else { "main" })
  box = tab.bounding_box(front)
  (x, y) = (spot.x - box.x, spot.y - box.y)
  if by_finger {
    tab.finger_down(front, x, y)
    tab.finger_up()
  } else {
    tab.point_at(front, x, y)
    tab.pointer_down()
    tab.pointer_up()
  }
}

pub fn scrolled(tab: BrowserTab) -> F64 { -tab.bounding_box(css("main")).y }

// This stops at the page's end.
pub fn scroll_to(tab: BrowserTab, top: F64) {
  tab.hover(css(".breaths"))
  tab.scroll_by(css(".breaths"), 0.0, top - scrolled(tab))
  wait(300ms)
}

pub fn settle(tab: BrowserTab) {
  expect becomes_true(30s, () => not tab.is_visible("The air is on its way…"))
}

pub fn puff(tab: BrowserTab, x: Int, y: Int, size: Int) {
  tab.type("Puff size", "{size}")
  click_sea(tab, x, y)
  settle(tab)
}

// The air that's rising, trapped and lost.
pub fn counts(tab: BrowserTab) -> List<Text> { tab.texts(css(".count dd")) }

// The air in the bow and in the stern.
pub fn holds(tab: BrowserTab) -> List<Text> { tab.texts(css(".gauge b")) }

pub fn color(tab: BrowserTab, x: Int, y: Int) -> TestColor {
  tab.color_at(sea(), on_screen(tab, x), on_screen(tab, y))
}

// Pooled air is nearly white.
pub fn shows_air(tab: BrowserTab, x: Int, y: Int) -> Bool {
  seen = color(tab, x, y)
  seen.r > 170 and seen.b > 235
}

// The boat's wood, paint and sails have about as much red as blue or more, even under the waves,
// and water has far less.
pub fn shows_boat(tab: BrowserTab, x: Int, y: Int) -> Bool {
  seen = color(tab, x, y)
  seen.r * 3 > seen.b * 2
}

// Whether all of the target can be seen without scrolling, in a window of this size.
pub fn is_in_window(tab: BrowserTab, target: Str, width: Int, height: Int) -> Bool {
  box = tab.bounding_box(target)
  box.x >= 0.0
    and box.y >= 0.0
    and box.x + box.width <= F64(width)
    and box.y + box.height <= F64(height)
}

pub fn hint_words(tab: BrowserTab) -> Text { tab.texts(css(".hint-words [role=status]")).join("") }

// Waits for the dolphin to finish thinking, and returns what it says.
pub fn answer(tab: BrowserTab) -> Text {
  expect becomes_true(5s, () => hint_words(tab) != "The dolphin is thinking…")
  hint_words(tab)
}

pub fn is_helped(tab: BrowserTab) -> Bool {
  said = tab.texts(css(".price"))
  if said == ["This dive is helped, so it can win only the “Raise her” pearl."] { return true }
  expect said == ["A hint is free. After Show me, a dive can win only the “Raise her” pearl."]
  false
}

pub fn ask(tab: BrowserTab) -> Text {
  tab.click("Hint")
  answer(tab)
}
