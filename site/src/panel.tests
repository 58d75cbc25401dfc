import test_tabs { BrowserTab, css }
import ./helpers { holds, open_game, puff }

fn status(tab: BrowserTab) -> Text { tab.texts(css(".boat [role=status]")).join("") }

fn green_gauges(tab: BrowserTab) -> List<Text> { tab.texts(css(".gauge.afloat h3")) }

test "the advice counts the air that it takes to even her out" with test_tabs {
  tab = open_game()
  puff(tab, 370, 600, 10)
  expect holds(tab) == ["10", "0"] and status(tab) == "Her stern needs 7 more."
  puff(tab, 480, 600, 7)
  expect status(tab) == "She floats!"
}

test "an end that's dragging isn't green, even with air for its load" with test_tabs {
  tab = open_game()
  puff(tab, 370, 600, 6)
  puff(tab, 480, 600, 10)
  expect holds(tab) == ["6", "10"] and status(tab) == "She's uneven. Her bow needs 3 more."
  expect green_gauges(tab) == ["Stern"]
}
