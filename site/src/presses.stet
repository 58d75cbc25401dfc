// Whether a press counts. It meets these in order, and each covers a case that the others miss.
//
// 1. repeats.stet keeps a repeat of one button from reaching any other control. It lets through
//    repeats on the same button, and whatever follows a press on the sea.
// 2. thumbs.stet stops nothing. It makes the click that a browser leaves out while another finger
//    is on the sea, and that click goes on like any other.
// 3. The control asks this file about the event, which stops a double click or a held key however
//    slow it is. Undo and Start over skip this, since their repeats do no harm.
// 4. Time stops what the event doesn't give away, such as a double tap in a browser that doesn't
//    count taps, or a click and then Space. For a puff that's `Dive.heeds_press`, which is a rule
//    of the dive, and for a hint it's `shortest_thought`.
//
// Stet's own page also presses a button only once for a held Enter, and drops the rest of a double
// click whose first half put another control in its place.
import ./rules/dive { Phase }

// No hint is ready in time for the second tap of a double tap, which would take the second step.
pub const shortest_thought = 500ms

// For the sea and Puff. The second half of a double click is no press. Later clicks are heard only
// while air is on its way, since in still water they may be meant for a button that has just gone.
pub fn click_counts_for_puff(click: PointerEvent, phase: Phase) -> Bool {
  click.click_count <= 1 or (click.click_count > 2 and phase == :bubbling)
}

// For Hint, whose later clicks would go on to Show me or Go back.
pub fn click_counts_for_hint(click: PointerEvent) -> Bool { click.click_count <= 1 }

// For Space and Enter on the sea, and for H. The arrows and the other letters repeat when held.
pub fn is_new_keystroke(key: KeyEvent) -> Bool { not key.repeat }

// For a card, which takes the keys while Space may still be down from the last puff. That was a
// press on the sea, so repeats.stet lets it through.
pub fn ignore_held_space(key: KeyEvent) {
  if key.key == " " and not is_new_keystroke(key) { key.prevent_default() }
}

// No pointer made a click that has no count. It's a key's, or from something like voice control.
pub fn is_by_key(click_count: Int) -> Bool { click_count == 0 }

// A pointer can be let go outside the control that it pressed, and the control still hears of it.
pub fn is_let_go_inside(event: PointerEvent) -> Bool {
  0.0 <= event.x <= event.width and 0.0 <= event.y <= event.height
}
