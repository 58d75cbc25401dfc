// Turns the page's time into the rules' time: frames into ticks, and presses into gaps.
import ./game
import ./rules/sea { Event }

const ticks_a_second = 60.0

// The part of a tick that the last frame had left over.
var spare_ticks = 0.0

// When the press that last puffed was made, on the clock that stamps events.
var last_puff_at = 0s

// The rules run at one rate on every screen.
pub fn advance(seconds: F64) -> List<Event> {
  if game.phase != :bubbling { return [] }
  @spare_ticks += seconds * ticks_a_second
  var ticks = 0
  while @spare_ticks >= 1.0 {
    @spare_ticks -= 1.0
    ticks += 1
  }

  game.run(ticks)
}

// A press is timed by its event's stamp, since a busy page may hear of it much later.
pub fn since_last_puff(time_stamp: F64) -> Duration { time_of(time_stamp) - @last_puff_at }

pub fn note_puff(time_stamp: F64) { @last_puff_at = time_of(time_stamp) }

fn time_of(time_stamp: F64) -> Duration {
  Duration.from_float_seconds(time_stamp / 1000.0) else panic("a stamp is a time")
}
