// After a button is pressed, each repeat works that same button or does nothing. By then the page
// may have scrolled, or the button may have gone or passed the keys on. So every press is screened
// here, before any control hears of it. presses.stet says what a press meets next.
import browser
import ./ids
import ./presses { is_by_key }

// A repeat is the same key, or a pointer within this many pixels, this soon after the press before.
const repeat_reach = 20.0
const repeat_time = 1s

type Press = key(Text) | pointer(id: Int, x: F64, y: F64)

var latest: Press? = none

// The button that the latest press worked, or is a repeat of.
var worked: Element? = none

pub fn screen_presses() {
  window.on_keydown(event => hear_key(event), capture: true)
  window.on_keyup(event => hear_key(event), capture: true)
  window.on_pointerdown(event => hear_pointer(event), capture: true)
  window.on_pointermove(event => hear_pointer(event), capture: true)
  window.on_pointerup(event => hear_pointer(event), capture: true)
  window.on_pointercancel(_ => end_repeats_later(), capture: true)
  window.on_mousedown(event => screen(event), capture: true)
  window.on_click(event => hear_click(event), capture: true)
}

// A slider follows a finger by this event, and needs no click.
pub fn screen_touches(slider: HTMLInputElement) {
  slider.on_touchstart(event => screen(event), passive: false)
}

// A busy page hears the presses that have piled up before its timers, so a repeat is never late.
action end_repeats_later() {
  restart if running

  await sleep(repeat_time)
  @worked = none
}

fn is_like_latest(press: Press) -> Bool {
  match (press, @latest) {
    (:pointer(_, x, y), some(:pointer(_, last_x, last_y))) =>
      (x - last_x).hypot(y - last_y) <= repeat_reach
    else => @latest == press
  }
}

fn begin(press: Press) {
  if not is_like_latest(press) { @worked = none }
  @latest = press
  end_repeats_later.stop()
}

// A key that's held is one long press.
fn hear_key(event: KeyboardEvent) {
  press = Press.key(event.key)
  if event.type == "keydown" and not event.repeat { begin(press) }
  if @latest != press { return }
  end_repeats_later()

  // Puff passes the keys to the sea, where they do the same.
  if not (@worked?.id == ids.puff_button and event.target_element?.id == ids.sea) { screen(event) }
}

fn hear_pointer(event: browser.PointerEvent) {
  press = Press.pointer(event.pointer_id, event.client_x, event.client_y)
  if event.type == "pointerdown" { begin(press) }
  some(:pointer(id, _, _)) = @latest else return
  is_hovering = event.type == "pointermove" and event.buttons == 0
  if id != event.pointer_id or is_hovering { return }

  // A pointer that strays is a drag, and no repeat.
  if not is_like_latest(press) { @worked = none }
  screen(event)
  if event.type == "pointerup" {
    @latest = press
    end_repeats_later()
  }
}

// A key's click is on the focused button, and the key has been screened. One from voice control is
// no repeat.
fn hear_click(event: browser.PointerEvent) {
  if is_by_key(event.detail) {
    @worked = document.active_element?.closest("button")
  } else {
    screen(event)
    if @worked is none { @worked = event.target_element?.closest("button") }
  }

  end_repeats_later()
}

// This is for a finger that works a button with no click.
pub fn note_tap(lift: PointerEvent) {
  @latest = :pointer(lift.id, lift.client_x, lift.client_y)
  @worked = browser.event_of(lift.handle)?.target_element?.closest("button")
  end_repeats_later()
}

// A press on a disabled button would take the keys from the sea.
fn screen(event: Event) {
  button = @worked else return
  if button.contains(event.target_element) and button.matches(":enabled") { return }
  event.prevent_default()
  event.stop_immediate_propagation()
}
