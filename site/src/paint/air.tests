import test_tabs { wait }
import ../helpers { open_game, puff, shows_air }

with test_tabs

test "pooled air is drawn as deep as the rules have it" {
  tab = open_game()
  expect shows_air(tab, 580, 444) and not shows_air(tab, 580, 464)
  puff(tab, 580, 580, 6)
  wait(1s)
  expect shows_air(tab, 580, 464) and not shows_air(tab, 580, 477)
}
