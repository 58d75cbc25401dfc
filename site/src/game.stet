// The game that's being played, and all that can change it.
import browser
import storage
import worker
import extra/undo { History }
import ./ids
import ./presses { shortest_thought }
import ./rules/dive { Dive }
import ./rules/hint { Hint, find_hint }
import ./rules/logbook { Logbook }
import ./rules/puff { Puff, PuffSize, in_open_water, largest_puff }
import ./rules/sea { Event }
import ./rules/space { Point }
import ./rules/wreck { Wreck }
import ./rules/wrecks { wrecks }
import ./sound

const ticks_a_second = 60.0

live saved = storage.slot("logbook", Logbook())
pub live logbook = @saved.value

pub var wreck_index = @logbook.next_sunk(wrecks, 0) else 0
pub live wreck = wrecks[@wreck_index]
pub var dive = Dive(@wreck)
pub live phase = @dive.phase()

var history = new_history()
pub live can_undo = @history.can_undo()
pub live can_restart = not @dive.puffs.is_empty() or @dive.is_helped

pub var size: PuffSize = 6
var aim = first_aim(@wreck)

// A mouse or a lifted pen only borrows the aim, so that it isn't dragged along on the way to a
// button.
var hover: Point? = none

pub live puff = Puff { aim: @hover else @aim, size: @size }

pub var hint: Hint? = none
pub var marked: Puff? = none
pub live is_thinking = think.running
pub live can_hint = @phase is :aiming | :out_of_breath

// When the press that last puffed was made, on the clock that stamps events.
var last_puff_at = 0s

// The part of a tick that the last frame had left over.
var spare_ticks = 0.0

// Starting over is a step too, so there can be any number of them.
fn new_history() -> History<Dive> { History<Dive>.new(max_steps: Size.largest()) }

fn first_aim(wreck: Wreck) -> Point {
  sideways = if wreck.dolphin.x < wreck.mast_x { 110 } else { -110 }
  Point { x: wreck.dolphin.x + sideways, y: wreck.dolphin.y - 70 }
}

pub fn aim_at(point: Point) {
  @aim = in_open_water(point)
  @hover = none
}

pub fn hover_at(point: Point?) { @hover = point }

pub fn nudge_aim(dx: Int, dy: Int) { aim_at(Point { x: @puff.aim.x + dx, y: @puff.aim.y + dy }) }

pub fn choose_size(units: Int) { @size = units.clamp(1, largest_puff) }

// A press is timed by its event's stamp, since a busy page may hear of it much later.
pub fn blow(time_stamp: F64) {
  pressed_at = Duration.from_float_seconds(time_stamp / 1000.0) else panic("a stamp is a time")
  is_early = @phase == :bubbling
  before = @dive.press(@puff, pressed_at - @last_puff_at) else {
    if is_early and @phase == :raised { celebrate() }
    return
  }

  @last_puff_at = pressed_at
  @history.record(before)
  clear_hint()
  @aim = in_open_water(@puff.aim)
  sound.play_puff(@size)
  focus_sea()
}

// The button that was pressed may be disabled or gone now, and the keys belong to the sea.
// The page stays where it is, since the pointer may be about to press again.
pub fn focus_sea() {
  document.element("canvas#{ids.sea}").focus(prevent_scroll: true)
}

// The page scrolls to the sea if it has to.
pub fn go_to_sea() {
  Window.scroll_into_view(ids.sea)
  focus_sea()
}

// `keeps_keys` leaves them with the Undo button for as long as it has a step left.
pub fn undo(keeps_keys: Bool = false) {
  // Undo never gives or takes a pearl.
  claim never uses Storage.set

  // With no breath to take back, the step is a Start over, and the earlier dive returns as it was.
  stays_helped = @dive.is_helped and not @dive.puffs.is_empty()
  if @history.undo(edit @dive) { clear_hint() }
  if stays_helped { @dive.accept_help() }

  // A lost dive comes back with its card, which takes the focus. A won dive's card comes later.
  if @phase == :out_of_breath { return }
  if not (keeps_keys and @can_undo and @phase != :raised) { focus_sea() }
}

pub fn restart() {
  if not @can_restart { return }
  @history.record(replace(edit @dive, Dive(@wreck)))
  clear_hint()
  focus_sea()
}

pub fn visit(index: Int) {
  if index == @wreck_index { return }
  @wreck_index = index
  @dive = Dive(@wreck)
  @history.clear()
  clear_hint()
  aim_at(first_aim(@wreck))
  go_to_sea()
}

// The first press asks where the dive stands, and the next acts on the answer.
pub fn press_hint() {
  if not @can_hint { return }
  Window.scroll_into_view(ids.hint_words)
  match @hint {
    none => think()
    some(:take_back(breaths)) => {
      for _ in 0..breaths { undo() }
      go_to_sea()
    }
    some(:raise_in(_, first)) => show(first)
  }
}

fn show(next: Puff) {
  claim Dive.blow never called and Dive.tick never called

  @dive.accept_help()
  @marked = next
  @size = next.size
  aim_at(next.aim)
  go_to_sea()
}

action think() {
  skip if running

  (dives, started) = (dives_back_to_start(), Clock.monotonic())

  // If a worker's script can't be loaded, the sea stands still for a moment instead.
  found = await worker.run(() => find_hint(dives)) else find_hint(dives)
  await sleep(shortest_thought - (Clock.monotonic() - started))
  @hint = found
}

// The dive, and then what each Undo of one of its breaths would bring back.
fn dives_back_to_start() -> List<Dive> {
  var steps = copy @history, earlier = copy @dive, dives: List<Dive> = [@dive]
  while not earlier.puffs.is_empty() and steps.undo(edit earlier) { dives.push(earlier) }
  dives
}

// This also drops an answer that's still on its way.
fn clear_hint() {
  think.stop()
  @hint = none
  @marked = none
}

// The rules run at one rate on every screen.
pub fn advance(seconds: F64) -> List<Event> {
  var events = List<Event>()
  if @phase != :bubbling { return events }
  @spare_ticks += seconds * ticks_a_second
  while @spare_ticks >= 1.0 {
    @spare_ticks -= 1.0
    events.append(@dive.tick())
  }

  sound.play_events(events)
  if @phase == :raised { celebrate() }
  events
}

fn celebrate() {
  sound.play_fanfare()
  finished = copy @dive
  @saved.change(it => it.record_dive(finished))
}
