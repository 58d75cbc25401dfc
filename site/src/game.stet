// The dive that's being played, its Undo and the logbook. The player changes them through
// actions.stet, and time does through clock.stet.
import storage
import extra/undo { History }
import ./rules/dive { Dive, Phase }
import ./rules/logbook { Logbook }
import ./rules/puff { Puff }
import ./rules/sea { Event }
import ./rules/wrecks { wrecks }
import ./sound

live saved = storage.slot("logbook", Logbook())
pub live logbook = @saved.value

pub var wreck_index = @logbook.next_sunk(wrecks, 0) else 0
pub live wreck = wrecks[@wreck_index]
pub var dive = Dive(@wreck)
pub live phase = @dive.phase()

var history = new_history()
pub live can_undo = @history.can_undo()
pub live can_restart = not @dive.puffs.is_empty() or @dive.is_helped

// Starting over is a step too, so there can be any number of them.
fn new_history() -> History<Dive> { History<Dive>.new(max_steps: Size.largest()) }

// Returns whether a breath was spent.
pub fn press(puff: Puff, since_last_puff: Duration) -> Bool {
  was = copy @phase
  before = @dive.press(puff, since_last_puff) else {
    celebrate_if_just_raised(was)
    return false
  }

  @history.record(before)
  sound.play_puff(puff.size)
  true
}

// Returns whether there was a step to take back.
pub fn undo() -> Bool {
  // Undo never gives or takes a pearl.
  claim never uses Storage.set

  // With no breath to take back, the step is a Start over, and the earlier dive returns as it was.
  stays_helped = @dive.is_helped and not @dive.puffs.is_empty()
  if not @history.undo(edit @dive) { return false }
  if stays_helped { @dive.accept_help() }
  true
}

// Returns whether there was anything to start over from.
pub fn restart() -> Bool {
  if not @can_restart { return false }
  @history.record(replace(edit @dive, Dive(@wreck)))
  true
}

// Returns false, and keeps the dive, if that wreck is open already.
pub fn visit(index: Int) -> Bool {
  if index == @wreck_index { return false }
  @wreck_index = index
  @dive = Dive(@wreck)
  @history.clear()
  true
}

pub fn accept_help() { @dive.accept_help() }

// The dive, and then what each Undo of one of its breaths would bring back.
pub fn dives_back_to_start() -> List<Dive> {
  var steps = copy @history, earlier = copy @dive, dives: List<Dive> = [@dive]
  while not earlier.puffs.is_empty() and steps.undo(edit earlier) { dives.push(earlier) }
  dives
}

// Moves the air on, and records the dive if that raises her.
pub fn run(ticks: Int) -> List<Event> {
  was = copy @phase
  var events = List<Event>()
  for _ in 0..ticks { events.append(@dive.tick()) }
  sound.play_events(events)
  celebrate_if_just_raised(was)
  events
}

fn celebrate_if_just_raised(was: Phase) {
  if was == :raised or @phase != :raised { return }
  sound.play_fanfare()
  finished = copy @dive
  @saved.change(it => it.record_dive(finished))
}
