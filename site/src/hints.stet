// The dolphin's thinking, its answer, and the puff that Show me has marked.
import worker
import ./game
import ./presses { shortest_thought }
import ./rules/hint { Hint, find_hint }
import ./rules/puff { Puff }

pub var hint: Hint? = none
pub var marked: Puff? = none
pub live is_thinking = think.running
pub live can_ask = game.phase is :aiming | :out_of_breath

pub action think() {
  skip if running

  (dives, started) = (game.dives_back_to_start(), Clock.monotonic())

  // If a worker's script can't be loaded, the sea stands still for a moment instead.
  found = await worker.run(() => find_hint(dives)) else find_hint(dives)
  await sleep(shortest_thought - (Clock.monotonic() - started))
  @hint = found
}

pub fn mark(shown: Puff) { @marked = shown }

// This also drops an answer that's still on its way.
pub fn clear() {
  think.stop()
  @hint = none
  @marked = none
}
