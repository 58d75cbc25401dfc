// After a button is pressed, each repeat works that same button or does nothing.
import random
import test_tabs { BrowserTab, css, wait }
import ./helpers {
  Spot, ask, click_sea, hold_key, holds, losing_puffs, middle_of, on_screen, open_in_window,
  open_large, press_at, puff, puff_each, scroll_to, sea, settle, start_puff, tab_to_undo,
  winning_puffs,
}

with test_tabs

test "a second press of Show me doesn't change the size, though the page has scrolled" {
  set_time_limit(2m)
  tab = open_in_window(1280, 600)
  scroll_to(tab, 2000.0)
  _ = ask(tab)
  button = middle_of(tab, "Show me")
  by_finger = each(false, true)
  press_at(tab, button, by_finger)
  wait(each(200ms, 700ms))
  press_at(tab, button, by_finger)
  expect tab.value("Puff size") == "2" and tab.is_visible("5 breaths left")
}

test "Undo can be pressed again and again by keyboard" {
  set_time_limit(2m)
  (key, presses, gap) = each(("enter", 2, 2s), ("enter", 4, 700ms), ("space", 4, 700ms))
  tab = open_large()
  for _ in 0..2 { puff(tab, 370, 600, 3) }
  tab_to_undo(tab)
  for _ in 0..presses {
    tab.press(key)
    wait(gap)
  }

  expect tab.is_visible("5 breaths left") and holds(tab) == ["0", "0"]
}

test "a second press of Take back the last breath doesn't spend it again" {
  set_time_limit(2m)
  tab = open_large()
  puff_each(tab, losing_puffs)
  wait(1s)
  (button, by_key) = (middle_of(tab, "Take back the last breath"), each(false, true))
  if by_key { tab.focus("Take back the last breath") }
  for _ in 0..2 {
    if by_key { tab.press("enter") } else { press_at(tab, button, false) }
    wait(if by_key { 200ms } else { 700ms })
  }

  expect tab.is_visible("1 breath left") and holds(tab) == ["4", "0"]
}

test "a second Enter on Next wreck spends nothing, unless another key came between" {
  set_time_limit(2m)
  tab = open_large()
  puff_each(tab, winning_puffs)
  wait(1s)
  tab.press("enter")
  wait(200ms)
  has_aimed = each(false, true)
  if has_aimed { tab.press("left") }
  tab.press("enter")
  expect tab.texts(css("header h2")) == ["Marigold"]
  expect tab.is_visible(if has_aimed { "4 breaths left" } else { "5 breaths left" })
}

test "a click on the sea puffs straight after a click on Undo" {
  tab = open_large()
  puff(tab, 370, 600, 3)
  tab.click("Undo")
  wait(200ms)
  click_sea(tab, 370, 600)
  settle(tab)
  expect tab.is_visible("4 breaths left") and holds(tab) == ["3", "0"]
}

// Each button but Puff, and the breaths that are left once it has done all that it can.
const buttons: List<(Text, Int)> = [
  ("Undo", 5),
  ("Start over", 5),
  ("Hint", 3),
  ("Show me", 3),
  ("Go back", 1),
  ("Sound", 3),
  ("How to play", 3),
  ("Dive in", 3),
  ("Puddle Duck", 3),
  ("Marigold", 5),
  ("Take back the last breath", 1),
  ("Try again", 5),
  ("Dive again", 5),
  ("Next wreck", 5),
]

fn play_until_offered(tab: BrowserTab, button: Str) {
  puffs = match button {
    "Go back" | "Take back the last breath" | "Try again" => losing_puffs
    "Dive again" | "Next wreck" => winning_puffs
    else => List.filled(2, (370, 600, 3))
  }

  for (x, y, size) in puffs {
    start_puff(tab, x, y, size)
    wait(600ms)
  }

  settle(tab)
  if button is "Show me" | "Go back" { _ = ask(tab) }
  if button == "Dive in" { tab.press("?") }
  wait(1100ms)
}

// What no repeat may change, except that Hint goes on to Show me, which sets the size.
fn lasting(tab: BrowserTab, button: Str) -> (List<Text>, Text) {
  size = if button is "Hint" | "Go back" { "" } else { tab.value(css("#size")) }
  (tab.texts(css("header h2, .outcome h2, .help h2")), size)
}

test "no button but Puff spends a breath or reaches another control, however it's repeated" {
  set_time_limit(3m)
  (way, width, height) =
    each(("click", 1280, 600), ("tap", 390, 664), ("enter", 667, 375), ("space", 1366, 900))
  index = each(0..buttons.size)
  (button, breaths) = buttons[index]
  var rng = random.new(width + index)
  tab = open_in_window(width, height)
  play_until_offered(tab, button)
  if button != "Dive in" { scroll_to(tab, 2000.0) }
  tab.hover(button)
  if way is "enter" | "space" { tab.focus(button) }
  middle = middle_of(tab, button)
  var after_first = lasting(tab, button)
  for count in 1..=5 {
    near = Spot { x: middle.x + F64(rng.between(-7, 7)), y: middle.y + F64(rng.between(-7, 7)) }
    if way is "enter" | "space" { tab.press(way) } else { press_at(tab, near, way == "tap") }
    wait(Duration.from_ms(rng.between(100, 950)))
    if count == 1 { after_first = lasting(tab, button) }
    expect lasting(tab, button) == after_first
  }

  expect tab.count(css(".breaths .spent")) == 5 - breaths
}

// Puff is 10 pixels above Start over.
test "a click or a tap is a repeat within 20 pixels and a second, and otherwise works at once" {
  set_time_limit(2m)
  tab = open_large()
  puff(tab, 370, 600, 3)
  by_finger = each(false, true)
  (across, up, gap, is_repeat) = each(
    (0.0, 20.0, 100ms, true),
    (0.0, 21.0, 100ms, false),
    (12.0, 16.0, 950ms, true),
    (15.0, 16.0, 950ms, false),
    (12.0, 16.0, 1050ms, false),
  )

  box = tab.bounding_box("Start over")
  first = Spot { x: box.x.round() + 50.0, y: box.y.round() + 2.0 }
  press_at(tab, first, by_finger)
  wait(gap)
  press_at(tab, Spot { x: first.x + across, y: first.y - up }, by_finger)
  expect tab.is_visible(if is_repeat { "5 breaths left" } else { "4 breaths left" })
}

test "a key is a repeat if it's the same one within a second, and otherwise works at once" {
  set_time_limit(2m)
  tab = open_large()
  puff(tab, 370, 600, 3)
  (first, second, gap) = (each("enter", "space"), each("enter", "space"), each(950ms, 1050ms))
  tab.press_in("Start over", first)
  wait(gap)
  tab.press(second)
  expect tab.is_visible("5 breaths left") == (first == second and gap < 1s)
  expect tab.is_focused(sea())
}

test "a key that's held on a button can be repeated until a second after it's let go" {
  tab = open_large()
  puff(tab, 370, 600, 3)
  key = each("enter", "space")
  hold_key(tab, "Start over", key, 4, 400ms)
  wait(900ms)
  tab.press(key)
  expect tab.is_visible("5 breaths left")
}

test "a key that's repeated after Puff goes on puffing, and stops short of the card" {
  set_time_limit(2m)
  tab = open_large()
  tab.type("Puff size", "1")
  tab.focus("Puff 1 unit")
  for _ in 0..12 {
    tab.press("enter")
    wait(700ms)
  }

  expect tab.is_visible("Out of breath")
  wait(400ms)
  tab.press("enter")
  expect tab.is_visible("5 breaths left")
}

test "where a card has just been, a tap leaves the aim, and a drag moves it" {
  set_time_limit(2m)
  tab = open_large()
  puff_each(tab, losing_puffs)
  wait(1s)
  (button, top_left) = (middle_of(tab, "Try again"), tab.bounding_box(sea()))
  press_at(tab, button, true)
  wait(700ms)
  tab.finger_down(sea(), button.x - top_left.x, button.y - top_left.y)
  is_drag = each(false, true)
  if is_drag {
    tab.finger_move(sea(), on_screen(tab, 480), on_screen(tab, 500))
  }

  tab.finger_up()
  tab.tap("Puff 1 unit")
  settle(tab)
  expect holds(tab) == if is_drag { ["0", "1"] } else { ["1", "0"] }
}

test "a card that Undo brings back takes the keys, and a repeat doesn't press it" {
  set_time_limit(2m)
  tab = open_large()
  (leave, offered) = each(("Try again", "Try again"), ("Dive again", "Next wreck"))
  play_until_offered(tab, leave)
  tab.click(leave)
  tab.focus("Undo")
  for _ in 0..4 {
    tab.press("enter")
    wait(400ms)
  }

  expect tab.is_focused(offered) and tab.texts(css("header h2")) == ["Puddle Duck"]
}
