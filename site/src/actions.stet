// What the player can do to the game, and where the keys go afterward. Each action says that once,
// at its end. Otherwise the keys are moved only by a card or the help, which take them on
// appearing.
import browser
import ./aiming
import ./clock
import ./game
import ./hints
import ./ids
import ./presses { click_counts_for_puff, is_by_key }
import ./rules/dive { Dive }
import ./rules/puff { Puff }

// A click, Space or Enter on the sea.
pub fn press_sea(time_stamp: F64) {
  if try_to_puff(time_stamp) { focus_sea_without_scrolling() }
}

// The keys go back to the sea even if the press is ignored.
pub fn press_puff(click: PointerEvent) {
  if click_counts_for_puff(click, game.phase) { _ = try_to_puff(click.time_stamp) }
  focus_sea_without_scrolling()
}

pub fn press_undo(click: PointerEvent) {
  claim never uses Storage.set

  if is_by_key(click.click_count) { undo_from_focused_button() } else { undo() }
}

// A click, a tap or U. A lost dive comes back with its card, which takes the keys.
pub fn undo() {
  step_back()
  if game.phase != :out_of_breath { focus_sea_without_scrolling() }
}

// The button keeps the keys while it has a step left. A won dive's card comes after a pause, and
// until then they're the sea's.
fn undo_from_focused_button() {
  step_back()
  if not game.can_undo or game.phase == :raised { focus_sea_without_scrolling() }
}

pub fn start_over() {
  if try_to_restart() { focus_sea_without_scrolling() }
}

// The cards' Try again and Dive again.
pub fn dive_again() {
  _ = try_to_restart()
  scroll_to_sea_and_focus()
}

pub fn take_back_last_breath() {
  step_back()
  scroll_to_sea_and_focus()
}

pub fn choose_wreck(index: Int) {
  if not game.visit(index) { return }
  hints.clear()
  aiming.aim_at(aiming.first_aim(game.wreck))
  scroll_to_sea_and_focus()
}

// The first press asks where the dive stands, and leaves the keys where they are. The next acts on
// the answer.
pub fn press_hint() {
  if not hints.can_ask { return }
  Window.scroll_into_view(ids.hint_words)
  hint = hints.hint else {
    hints.think()
    return
  }

  match hint {
    :take_back(breaths) => for _ in 0..breaths { step_back() }
    :raise_in(_, first) => show(first)
  }

  scroll_to_sea_and_focus()
}

// The help has to be gone first, since it holds the keys while it's open.
pub fn return_from_help() { scroll_to_sea_and_focus() }

// The actions share these steps, which leave the keys alone.

fn try_to_puff(time_stamp: F64) -> Bool {
  if not game.press(aiming.puff, clock.since_last_puff(time_stamp)) { return false }
  clock.note_puff(time_stamp)
  hints.clear()
  aiming.keep_aim()
  true
}

fn try_to_restart() -> Bool {
  if not game.restart() { return false }
  hints.clear()
  true
}

fn step_back() {
  if game.undo() { hints.clear() }
}

fn show(next: Puff) {
  claim Dive.blow never called and Dive.tick never called

  game.accept_help()
  hints.mark(next)
  aiming.choose_size(next.size)
  aiming.aim_at(next.aim)
}

// The control that was pressed may be disabled or gone now. The page stays where it is, since the
// pointer may be about to press again.
fn focus_sea_without_scrolling() {
  document.element("canvas#{ids.sea}").focus(prevent_scroll: true)
}

fn scroll_to_sea_and_focus() {
  Window.scroll_into_view(ids.sea)
  focus_sea_without_scrolling()
}
