import test_tabs { wait }
import ./helpers { counts, open_game, start_puff }

with test_tabs

// The puff flies for 24 ticks, and then rises 4 a tick from 580 to the surface at 70. That's 152
// ticks, or 2.53 s.
test "air moves at the same speed whatever the screen's frame rate" {
  set_time_limit(2m)
  tab = open_game()
  tab.set_frame_rate(each(8, 25, 90))
  wait(500ms)
  start_puff(tab, 250, 580, 1)
  wait(2300ms)
  expect counts(tab) == ["1", "1", "0"]
  wait(400ms)
  expect counts(tab) == ["0", "1", "1"]
}
