import test_tabs { BrowserTab, css }
import ./helpers { counts, holds, open_game, puff }
import ./rules/boat { Ends, tilt }
import ./rules/helpers as dives { play, puff_at }
import ./rules/space { Point }
import ./rules/wreck { Wreck }
import ./rules/wrecks { wrecks }

fn status(tab: BrowserTab) -> Text { tab.texts(css(".boat [role=status]")).join("") }

fn green_gauges(tab: BrowserTab) -> List<Text> { tab.texts(css(".gauge.afloat h3")) }

test "the figures follow each puff" with test_tabs {
  tab = open_game()
  expect counts(tab) == ["0", "1", "0"]
  expect tab.is_visible("5 breaths left")
    and tab.is_visible("Her bow needs 6 more and her stern 5, and then 1 at either end.")

  // The ledge's hollow is 134 wide and 30 deep, which is room for 6 units. It starts with 1, so 4
  // of these spill into the stern.
  puff(tab, 580, 580, 9)
  expect counts(tab) == ["0", "10", "0"]
  expect tab.texts(css(".gauge p")) == ["0 air, load 6", "4 air, load 5"]

  puff(tab, 250, 580, 2)
  expect counts(tab) == ["0", "10", "2"] and holds(tab) == ["0", "4"]
  expect tab.texts(css(".breaths .spent")) == ["9", "2"] and tab.is_visible("3 breaths left")
  expect tab.is_visible("Her bow needs 6 more and her stern 1, and then 1 at either end.")
}

test "the advice counts the air that it takes to even her out" with test_tabs {
  tab = open_game()
  expect status(tab) == "Her bow needs 6 more and her stern 5, and then 1 at either end."
  puff(tab, 370, 600, 10)
  expect holds(tab) == ["10", "0"] and status(tab) == "Her stern needs 7 more."
  puff(tab, 480, 600, 7)
  expect status(tab) == "She floats!"
}

test "once both ends have what they need, the last unit can go to either" with test_tabs {
  tab = open_game()
  puff(tab, 370, 600, 6)
  puff(tab, 480, 600, 2)
  expect status(tab) == "Her stern needs 3 more, and then 1 at either end."
  expect green_gauges(tab) == ["Bow"]
  puff(tab, 480, 600, 3)
  expect status(tab) == "She needs 1 more, at either end." and green_gauges(tab) == ["Bow", "Stern"]
  puff(tab, each(370, 480), 600, 1)
  expect status(tab) == "She floats!"
}

test "a full stern leaves the bow needing more than its load" with test_tabs {
  tab = open_game()
  tab.click("Domino")
  puff(tab, 700, 690, 9)
  expect holds(tab) == ["0", "18"] and status(tab) == "Her bow needs 15 more."
}

test "the page says which end is dragging" with test_tabs {
  tab = open_game()
  puff(tab, 370, 580, 10)
  puff(tab, 480, 580, 3)
  expect tab.is_visible("She's uneven. Her stern needs 4 more.")
  puff(tab, 480, 580, 4)
  expect holds(tab) == ["10", "7"] and tab.is_visible("She floats!")
}

test "the page warns when one end is past balancing" with test_tabs {
  tab = open_game()
  tab.click("Fair Share")

  // The bow's load is 14 and it has room for 18, so the stern may have 6 to spare over its 7.
  for _ in 0..3 { puff(tab, 480, 600, 10) }
  expect holds(tab) == ["14", "13"] and tab.is_visible("She's uneven. Her bow needs 4 more.")
  puff(tab, 480, 600, 1)
  expect tab.is_visible("One end has more air than the other could ever balance.")
}

test "the page warns of too much air in the bow, until it's undone" with test_tabs {
  tab = open_game()
  tab.click("Oyster Girl")

  // The stern's load is 15, so the bow may have 5 to spare over its 11. Its shell tips 6 at a time.
  for size in [10, 4] { puff(tab, 350, 600, size) }
  expect holds(tab) == ["18", "0"]
  expect tab.is_visible("One end has more air than the other could ever balance.")
  tab.click("Undo")
  expect holds(tab) == ["12", "0"] and tab.is_visible("Her stern needs 15 more.")
}

test "a gauge is filled by the air, and marked at the load" with test_tabs {
  tab = open_game()
  puff(tab, 370, 580, 9)

  // A hold has room for 18 units.
  expect tab.attribute(css(".afloat .air"), "style") == "width: 50%;"
  expect tab.attribute(css(".afloat .load"), "style") == "left: 33%;"

  puff(tab, 480, 580, 3)
  expect tab.attribute(css(".gauge:not(.afloat) .air"), "style") == "width: 16%;"
  expect tab.attribute(css(".gauge:not(.afloat) .load"), "style") == "left: 27%;"
}

test "an end that's dragging isn't green, even with air for its load" with test_tabs {
  tab = open_game()
  puff(tab, 370, 600, 6)
  puff(tab, 480, 600, 10)
  expect holds(tab) == ["6", "10"] and status(tab) == "She's uneven. Her bow needs 3 more."
  expect green_gauges(tab) == ["Stern"]
}

const hold_room = 18

// Every way of topping up the holds that would lift her, found by trying them all.
fn top_ups(air: Ends, load: Ends) -> List<Ends> {
  var found = List<Ends>()
  for bow in air.bow..=hold_room {
    for stern in air.stern..=hold_room {
      (at_bow, at_stern) = (bow - load.bow, stern - load.stern)
      if at_bow + at_stern > 0 and (at_bow - at_stern).abs() <= 2 {
        found.push(Ends { bow: bow - air.bow, stern: stern - air.stern })
      }
    }
  }

  found
}

fn advice_by_search(air: Ends, load: Ends) -> Text {
  ways = top_ups(air, load)
  if ways.is_empty() {
    return "One end has more air than the other could ever balance."
  }

  bow = ways.map(way => way.bow).min() else panic("there's a way")
  stern = ways.map(way => way.stern).min() else panic("there's a way")
  is_enough = ways.has(Ends { bow, stern })
  if bow + stern == 0 {
    return if is_enough { "She floats!" } else { "She needs 1 more, at either end." }
  }

  start = if air.total() > load.total() { "She's uneven. Her" } else { "Her" }
  first = if bow > 0 { "bow needs {bow}" } else { "stern needs {stern}" }
  second = if bow > 0 and stern > 0 { " and her stern {stern}" } else { "" }
  last = if is_enough { "" } else { ", and then 1 at either end" }
  "{start} {first} more{second}{last}."
}

// The dive is in open water. The higher end is filled first, so it ends early only if this much air
// would lift her too.
fn dive_toward(air: Ends, wreck: Wreck) -> Dive {
  dolphin = Point { x: wreck.mast_x, y: 400 }
  var dive = Dive(Wreck { ..wreck, dolphin, reef: [], currents: [] })
  var ends = [(-70, air.bow), (70, air.stern)]
  if tilt(air, wreck.load) < 0 { ends.reverse() }
  for (side, units) in ends {
    for size in [min(units, 10), units - 10] {
      if size > 0 and dive.phase() == :aiming {
        play(edit dive, [puff_at(dolphin.x + side, dolphin.y, size)])
      }
    }
  }

  dive
}

test "for every load and any air in the holds, the advice names the least that would lift her" {
  wreck = wrecks[each(0..wrecks.size)]
  for bow in 0..=hold_room {
    for stern in 0..=hold_room {
      dive = dive_toward(Ends { bow, stern }, wreck)
      expect advice(dive) == advice_by_search(Ends { bow, stern }, wreck.load)
    }
  }
}

test "a gauge is green exactly when she could lift with no more air at its end" with test_tabs {
  set_time_limit(2m)
  tab = open_game()
  bow = each(5, 6, 7, 10)
  puff(tab, 370, 600, bow)
  for stern in [4, 5, 6, 10] {
    puff(tab, 480, 600, stern)
    ways = top_ups(Ends { bow, stern }, wrecks[0].load)
    expect green_gauges(tab).has("Bow") == ways.any(way => way.bow == 0)
    expect green_gauges(tab).has("Stern") == ways.any(way => way.stern == 0)
    tab.click("Undo")
  }
}
