import test_tabs { wait }
import ../helpers { click_sea, color, open_game }

with test_tabs

test "the dolphin turns to face a puff that's blown behind it all at once" {
  tab = open_game()
  click_sea(tab, 250, 630)
  wait(1s)

  // Its beak stays at an x of 440, so its body is now to the right of that.
  expect color(tab, 495, 626).r > 120 and color(tab, 385, 660).r < 60
}
