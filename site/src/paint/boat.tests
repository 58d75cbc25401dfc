import test_tabs { wait }
import ../helpers { color, open_game, open_large, puff, puff_each, shows_boat, winning_puffs }

with test_tabs

test "the boat leans toward the end that's short of air" {
  tab = open_game()

  // This is just above the front of the keel.
  expect color(tab, 372, 173).b > 150
  puff(tab, 370, 580, 10)
  wait(2s)
  expect color(tab, 372, 173).b < 80
}

test "with reduced motion the boat is under sail at once, where otherwise there's still water" {
  is_reduced = each(true, false)
  tab = open_large()
  tab.set_reduced_motion(is_reduced)
  puff_each(tab, winning_puffs)
  wait(500ms)
  expect (color(tab, 480, 140).r > 240) == is_reduced and shows_boat(tab, 480, 140) == is_reduced
}
