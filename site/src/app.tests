import test_tabs { css, open_tab, wait }

with test_tabs

test "the ledge's air is drawn where the rules have it" {
  tab = open_tab("/")
  wait(100ms)
  expect tab.color_at(css("canvas"), 580.0, 444.0).r > 170
  expect tab.color_at(css("canvas"), 580.0, 462.0).r < 90
}
