// A browser sends no click for a finger that shares the screen with another. The dolphin's buttons
// have to work while a thumb holds the aim, so then they act as the finger lifts.
import browser
import ./ids
import ./presses { is_let_go_inside }
import ./repeats

// Like the browser's own state, this lasts until a finger lands alone.
var is_beside_aim = false

pub fn watch_thumbs() {
  window.on_touchstart(event => {
    is_aiming = event.touches.any(touch => touch.target.as<Element>()?.id == ids.sea)
    @is_beside_aim = is_aiming and event.touches.size > 1
  })

  // If some browser did send a click too, the button would act twice.
  window.on_touchend(event => if @is_beside_aim { event.prevent_default() })
}

pub view ThumbButton(on.press: PointerEvent, children: view(), ...button) {
  fn lift(event: PointerEvent) {
    if not (event.touch and @is_beside_aim and is_let_go_inside(event)) { return }
    repeats.note_tap(event)

    // This stands for a single click. With no count, it would be taken for a key's.
    on.press(PointerEvent { ..event, click_count: 1 })
  }

  <button on.click={on.press(event)} on.pointerup={lift(event)} ...>children()</button>
}
