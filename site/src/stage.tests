import test_tabs { BrowserTab, css, wait }
import ./helpers {
  aim_by_finger, click_sea, color, hold_aim, holds, is_in_window, open_game, open_in_window, sea,
  settle, shows_air,
}

with test_tabs

test "the arrow keys aim, and Space puffs" {
  tab = open_game()

  // The aim starts at an x of 550, under the ledge.
  for _ in 0..18 { tab.press("left") }
  tab.press("space")
  settle(tab)
  expect holds(tab) == ["6", "0"]
}

test "the keys can aim as finely as the mouse, and the help says how" {
  tab = open_game()
  tab.type("Puff size", "1")
  tab.focus(sea())

  // The ledge begins at an x of 510, and the stern is above the water beside it.
  for _ in 0..4 { tab.press("left") }
  tab.press("space")
  settle(tab)
  expect holds(tab) == ["0", "0"]
  tab.press("shift+left")
  tab.press("space")
  settle(tab)
  expect holds(tab) == ["0", "1"]

  tab.press("?")
  expect tab.has_text(css(".help"), "Shift")
}

test "a finger only aims, and the button puffs there" {
  tab = open_game()
  aim_by_finger(tab, 370, 580)
  expect tab.is_visible("5 breaths left")
  tab.tap("Puff 6 units")
  settle(tab)
  expect holds(tab) == ["6", "0"]
}

// A test's tab has no pen, so this asks about the event that a browser sends for one.
test "a pen that's been lifted off the glass doesn't drag the aim" {
  expect not drags_aim(PointerEvent { pen: true, pressure: 0.0 })
}

// Some screens give a finger no pressure, but a finger is only ever heard while it's on the glass.
test "only a finger or a pen that's on the glass drags the aim" (force: u8) {
  pressure = F64(force) / 255.0
  expect drags_aim(PointerEvent { touch: true, pressure })
  expect drags_aim(PointerEvent { pen: true, pressure }) == (force != 0)
  expect not drags_aim(PointerEvent { pressure })
}

test "the wheel changes the puff's size" {
  tab = open_game()
  tab.scroll_by(sea(), 0.0, -100.0)
  expect tab.is_visible("Puff 7 units")
}

test "the wheel doesn't scroll the page as well" {
  tab = open_in_window(360, 560)
  top = tab.bounding_box(sea()).y
  tab.scroll_by(sea(), 0.0, 100.0)
  expect tab.value("Puff size") == "5" and tab.bounding_box(sea()).y == top
  tab.scroll_by(css(".tip"), 0.0, 100.0)
  expect tab.bounding_box(sea()).y < top
}

// A test's tab sends no held keys with its wheel, so this asks about the event itself.
test "the wheel with Ctrl is left to the browser, which zooms" {
  expect not sizes_puff(PointerEvent { dy: -100.0, ctrl: true })
}

test "the wheel sizes the puff unless one of the browser's own keys is held" (
  ctrl: Bool,
  alt: Bool,
  meta: Bool,
  shift: Bool,
) {
  wheel = PointerEvent { dy: 100.0, ctrl, alt, meta, shift }
  expect sizes_puff(wheel) == not [ctrl, alt, meta].has(true)
}

test "no key aims, sizes or spends a puff while Ctrl, Alt or Meta is held" {
  tab = open_game()
  held = each("ctrl", "alt", "meta")
  for key in List.filled(5, "left") + ["x", "space", "enter"] { tab.press("{held}+{key}") }
  expect tab.value("Puff size") == "6" and tab.is_visible("5 breaths left")

  // The aim is still under the ledge, which has room for all but one of these.
  tab.click("Puff 6 units")
  settle(tab)
  expect holds(tab) == ["0", "1"]
}

test "a touch that's interrupted spends nothing" {
  tab = open_game()
  hold_aim(tab, 370, 580)
  tab.cancel_touch()
  expect tab.is_visible("5 breaths left")
}

test "the page fits a phone, and aiming is scaled to match" {
  tab = open_game()
  tab.resize(360, 740, pixel_ratio: 2.0)
  wait(500ms)
  expect not tab.overflows_horizontally(css("html"))
  click_sea(tab, 370, 580)
  settle(tab)
  expect holds(tab) == ["6", "0"]
}

// The sea is 300 pixels wide here, which is also the width that a canvas is born with.
test "the whole sea is drawn in a window that's 320 wide" {
  tab = open_in_window(320, 568)
  expect shows_air(tab, 580, 444)
  expect tab.attribute(sea(), "height") == "253"
}

test "at any width and sharpness, the picture fills the canvas without being stretched" {
  set_time_limit(2m)
  (width, pixel_ratio) = (each(170, 220, 320, 411, 1000), each(1.0, 1.5, 3.0))
  tab = open_in_window(width, 800, pixel_ratio: pixel_ratio)
  expect_whole_picture(tab)
  tab.resize(width + 150, 800, pixel_ratio: pixel_ratio)
  wait(500ms)
  expect_whole_picture(tab)
}

fn expect_whole_picture(tab: BrowserTab) {
  (width, height) = (canvas_pixels(tab, "width"), canvas_pixels(tab, "height"))
  expect (height - width * 760.0 / 900.0).abs() <= 0.5

  // The dolphin's back is where a press would find it.
  expect color(tab, 392, 650).r > 110
}

// A canvas that hasn't been given a size is 300 by 150.
fn canvas_pixels(tab: BrowserTab, side: Str) -> F64 {
  given = tab.attribute(sea(), side) else return if side == "width" { 300.0 } else { 150.0 }
  given.to_float() else panic("a canvas's size is a number")
}

// A finger on the sea aims and doesn't scroll, so what's off the screen here is out of reach.
test "a phone on its side shows the dolphin and the Puff button" {
  tab = open_in_window(667, 375)
  expect is_in_window(tab, sea(), 667, 375) and is_in_window(tab, "Puff 6 units", 667, 375)
}

test "in any window the whole sea fits, and a finger has room to scroll to the rest" {
  set_time_limit(2m)
  tab = open_game()
  (fingertip, width) = (40.0, each(320, 400, 480, 568, 620, 667, 760, 800, 1024))
  for height in 200..1100 by 60 {
    tab.resize(width, height)
    box = tab.bounding_box(sea())
    expect box.height <= F64(height) and not tab.overflows_horizontally(css("html"))
    expect F64(width) - box.width >= 2.0 * fingertip or F64(height) - box.height >= fingertip
  }
}
