import random
import test_tabs { BrowserTab, css, wait }
import ./helpers {
  aim_by_finger, answer, be_shown, click_sea, counts, hint_words, holds, is_helped, open_game,
  open_large, pearls_on_card, puff, puff_button, puff_each, puff_early, sea, settle, start_puff,
  wait_midway, winning_puffs,
}
import ./rules/solutions { quick_solutions }

with test_tabs

test "an early click puffs, and can win every pearl" {
  tab = open_game()
  start_puff(tab, 370, 600, 7)
  puff_early(tab, 480, 600, 5)
  wait(500ms)
  expect tab.is_visible("3 breaths left")
  settle(tab)
  expect holds(tab) == ["7", "5"] and tab.is_visible("She floats!")
  expect tab.count(css(".chart .won")) == 3
}

test "after five early puffs a press does nothing, and the card waits for the last air" {
  set_time_limit(2m)
  tab = open_game()
  key = each("space", "enter")
  tab.type("Puff size", "1")
  aim_by_finger(tab, 370, 600)
  tab.focus(sea())
  for _ in 0..5 {
    expect tab.is_enabled("Puff 1 unit")
    tab.press(key)
    wait_midway(tab)
  }

  expect tab.is_disabled("Puff 1 unit")
  tab.press(key)
  click_sea(tab, 370, 600)
  expect counts(tab) == ["1", "5", "0"] and not tab.is_visible("Out of breath")
  settle(tab)
  expect holds(tab) == ["5", "0"] and tab.is_visible("Out of breath")
}

test "starting over straight after an early puff leaves nothing to come" {
  tab = open_game()
  start_puff(tab, 370, 600, 3)
  puff_early(tab, 480, 600, 2)
  tab.press("r")
  wait(10s)
  expect holds(tab) == ["0", "0"] and counts(tab) == ["0", "1", "0"]
  expect tab.is_visible("5 breaths left")
}

test "if the earlier air raises her, an early press spends nothing and the pearls are kept" {
  tab = open_game()
  start_puff(tab, 370, 600, 7)
  puff_early(tab, 480, 600, 5)
  puff_early(tab, 480, 600, 10)
  wait(1s)
  expect holds(tab) == ["7", "5"] and tab.is_visible("You used 2 breaths and 12 units of air.")
  tab.click("Undo")
  expect holds(tab) == ["7", "0"] and tab.is_visible("4 breaths left")
  tab.reload()
  expect tab.count(css(".chart .won")) == 3
}

test "every wreck's solution works when it's blown early, pufferfish and all" {
  set_time_limit(3m)
  index = each(0..wrecks.size)
  tab = open_game()
  tab.click(wrecks[index].name)
  for breath, (x, y, size) in quick_solutions[index] {
    if breath == 0 { start_puff(tab, x, y, size) } else { puff_early(tab, x, y, size) }
  }

  settle(tab)
  expect tab.is_visible("She floats!")
  expect tab.texts(css(".breaths .spent")) == quick_solutions[index].map(((_, _, size)) => "{size}")
}

test "an early puff is one step for Undo" {
  tab = open_game()
  tab.click("Fair Share")
  start_puff(tab, 400, 550, 9)
  puff_early(tab, 480, 520, 10)
  settle(tab)
  expect holds(tab) == ["9", "3"]
  tab.click("Undo")
  expect holds(tab) == ["5", "0"] and counts(tab)[0] == "0" and tab.is_visible("4 breaths left")
  tab.click("Undo")
  expect holds(tab) == ["0", "0"] and tab.is_visible("5 breaths left") and tab.is_disabled("Undo")
}

test "Undo takes back one breath at a time, even one that's still rising" {
  tab = open_game()
  puff(tab, 370, 580, 3)
  click_sea(tab, 250, 580)
  wait(1s)
  tab.click("Undo")
  wait(5s)
  expect counts(tab) == ["0", "4", "0"] and tab.is_visible("4 breaths left")
  tab.click("Undo")
  expect holds(tab) == ["0", "0"] and tab.is_disabled("Undo")
}

test "starting over is one step, and the dive that comes back can be undone in turn" {
  tab = open_game()
  expect tab.is_disabled("Start over")
  puff(tab, 370, 600, 7)
  for _ in 0..2 { tab.press("r") }
  puff(tab, 480, 600, 3)
  expect holds(tab) == ["0", "3"]
  tab.click("Undo")
  expect holds(tab) == ["0", "0"] and tab.is_visible("5 breaths left")
  expect tab.is_disabled("Start over")
  tab.click("Undo")
  expect holds(tab) == ["7", "0"] and tab.is_visible("4 breaths left")
  tab.click("Undo")
  expect holds(tab) == ["0", "0"] and tab.is_disabled("Undo")
}

test "Undo brings back air that was still rising, but not after another wreck" {
  tab = open_game()
  start_puff(tab, 370, 600, 7)
  wait(1s)
  tab.click("Start over")
  wait(5s)
  expect counts(tab) == ["0", "1", "0"]
  tab.click("Undo")
  expect counts(tab) == ["7", "1", "0"]
  settle(tab)
  expect holds(tab) == ["7", "0"] and tab.is_visible("4 breaths left")

  tab.click("Start over")
  for name in ["Marigold", "Puddle Duck"] {
    tab.click(name)
    expect tab.is_disabled("Undo")
  }
}

test "a reload drops the dive and all its Undo" {
  tab = open_game()
  puff(tab, 370, 600, 7)
  tab.press("r")
  puff(tab, 480, 600, 3)
  tab.reload()
  expect holds(tab) == ["0", "0"] and tab.is_disabled("Undo")
}

test "Undo takes back Try again, and the card can then take back the last breath" {
  tab = open_game()
  for _ in 0..5 { puff(tab, 370, 600, 2) }
  tab.click("Try again")
  tab.click("Undo")
  wait(1s)
  expect tab.texts(css(".outcome p")) == ["Her stern needs 7 more."] and tab.is_focused("Try again")
  tab.click("Take back the last breath")
  expect holds(tab) == ["8", "0"] and tab.is_visible("1 breath left") and tab.is_focused(sea())
}

test "Undo takes back Dive again, and the pearls stay won all the way back" {
  tab = open_game()
  puff(tab, 370, 600, 7)
  puff(tab, 480, 600, 6)
  wait(1s)
  tab.click("Dive again")
  tab.click("Undo")
  wait(1s)
  expect tab.is_visible("You used 2 breaths and 13 units of air.") and tab.is_focused("Next wreck")
  for _ in 0..2 { tab.click("Undo") }
  expect holds(tab) == ["0", "0"] and tab.is_disabled("Undo")
  expect tab.attribute("Puddle Duck", "data-tip") == "Puddle Duck: 2 of 3 pearls"
}

test "a winning puff that's brought back earns its pearls only when it lands" {
  tab = open_game()
  puff(tab, 370, 600, 7)
  start_puff(tab, 480, 600, 5)
  tab.click("Start over")
  wait(5s)
  tab.click("Undo")
  expect tab.count(css(".chart .won")) == 0
  settle(tab)
  expect tab.count(css(".chart .won")) == 3
}

test "Undo brings back whose turn it is between level lips" {
  tab = open_large()
  tab.click("Fair Share")
  puff(tab, 480, 600, 4)
  for _ in 0..2 {
    expect holds(tab) == ["1", "0"]
    expect tab.texts(css(".reef li"))[0] == "A ledge with 8 of 8, which spills right"
    puff(tab, 480, 600, 1)
    expect holds(tab) == ["1", "1"]
    expect tab.texts(css(".reef li"))[0] == "A ledge with 8 of 8, which spills left"
    tab.click("Undo")
  }
}

test "starting over ends the help and is a step, but undoing a breath doesn't end it" {
  set_time_limit(2m)
  tab = open_game()
  be_shown(tab)
  expect is_helped(tab) and tab.is_disabled("Undo")
  tab.click("Start over")
  expect not is_helped(tab) and tab.is_disabled("Start over")
  tab.click("Undo")
  expect is_helped(tab) and hint_words(tab) == ""
  puff(tab, 370, 600, 7)
  tab.click("Undo")
  expect is_helped(tab)
  puff_each(tab, winning_puffs)
  expect pearls_on_card(tab) == ["Raise her"]
}

test "help stays with its own dive, back to before it was given and no further" {
  set_time_limit(2m)
  tab = open_game()
  puff(tab, 370, 600, 2)
  tab.click("Start over")
  puff(tab, 370, 600, 7)
  be_shown(tab)
  tab.click("Undo")
  expect holds(tab) == ["0", "0"] and is_helped(tab)
  tab.click("Undo")
  expect holds(tab) == ["2", "0"] and not is_helped(tab)
}

test "the history keeps the first dive, however many follow it" {
  var steps = new_history(), current = Dive(wrecks[1])
  for _ in 0..5000 { steps.record(replace(edit current, Dive(wrecks[0]))) }
  for _ in 0..5000 { expect steps.undo(edit current) }
  expect current.wreck.name == "Marigold" and not steps.can_undo()
}

// All that the page says of the dive.
fn shown(tab: BrowserTab) -> List<Text> {
  tab.texts(css("header h2, .reef li, .breaths li, .gauge p, .boat [role=status], .count dd"))
}

// `attempt` tells one dive from another, since help belongs to a whole dive.
data Step { shown: List<Text>, attempt: Int }

test "in any game, Undo goes back through just the dives that were had at this wreck" {
  set_time_limit(4m)
  var rng = random.new(each(1, 2, 3, 4)), earlier = List<Step>(), attempt = 0, helped = Set<Int>()
  tab = open_game()
  for turn in 1..=60 {
    (before, pearls) = (shown(tab), tab.stored(:local, "logbook"))
    (can_puff, is_fresh) = (tab.is_enabled(puff_button(tab)), tab.is_visible("5 breaths left"))
    expect tab.is_disabled("Undo") == earlier.is_empty()
      and tab.is_disabled("Start over") == (is_fresh and not helped.has(attempt))
    expect is_helped(tab) == helped.has(attempt)
    match rng.below(24) {
      0..=7 if can_puff => {
        tab.type("Puff size", "{rng.between(4, 8)}")
        x = 370 + 110 * rng.below(2)
        if tab.is_visible("The air is on its way…") and not puff_early_and_undo(tab, x) { continue }
        earlier.push(Step { shown: shown(tab), attempt })
        click_sea(tab, x, 600)
        if rng.below(3) > 0 { settle(tab) } else { wait(1s) }
      }
      0..=7 => wait(1s)
      8..=11 => {
        tab.press("r")
        if not is_fresh or helped.has(attempt) {
          earlier.push(Step { shown: before, attempt })
          attempt = turn
        }

        expect tab.is_visible("5 breaths left") and holds(tab) == ["0", "0"]
      }
      12..=18 => {
        tab.press("u")
        step = earlier.pop() else Step { shown: before, attempt }
        attempt = step.attempt
        expect shown(tab) == step.shown
        expect tab.stored(:local, "logbook") == pearls
      }
      19..=22 => {
        if tab.is_visible("Hint") { tab.press("h") }
        words = answer(tab)
        expect shown(tab) == before
        tab.press("h")
        if words.starts_with("She can be raised") { helped.add(attempt) }
        var now = before
        for _ in 0..breaths_to_take_back(words) {
          now = (earlier.pop() else panic("there's a breath to take back")).shown
        }

        expect shown(tab) == now
      }
      else => {
        tab.click(if before[0] == "Puddle Duck" { "Old Grumble" } else { "Puddle Duck" })
        earlier.clear()
        attempt = turn
      }
    }
  }
}

// This leaves the dive as it was, but settled. Returns false if that has raised her.
fn puff_early_and_undo(tab: BrowserTab, x: Int) -> Bool {
  spent = tab.texts(css(".breaths .spent"))
  click_sea(tab, x, 600)
  is_raised = tab.is_visible("She floats!")
  if not is_raised { tab.press("u") }
  expect tab.texts(css(".breaths .spent")) == spent and counts(tab)[0] == "0"
  not is_raised
}

fn breaths_to_take_back(words: Str) -> Int {
  (_, some(rest)) = words.cut_text("Take back ") else return 0
  rest.cut(' ').0.to_int() else panic("a number comes next")
}
