import test_tabs { css, wait }
import ./helpers { click_sea, counts, open_game, puff }

with test_tabs

test "choosing another wreck leaves nothing of the last dive behind" {
  tab = open_game()
  click_sea(tab, 370, 580)
  wait(500ms)
  tab.click("Marigold")
  wait(5s)
  expect tab.texts(css("header h2")) == ["Marigold"]
  expect counts(tab) == ["0", "7", "0"]
    and tab.is_visible("5 breaths left")
    and tab.is_disabled("Undo")
}

test "choosing the wreck that's open keeps its dive" {
  tab = open_game()
  puff(tab, 370, 580, 3)
  tab.click("Puddle Duck")
  expect tab.is_visible("4 breaths left")
}
