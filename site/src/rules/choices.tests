import ./helpers { puff_at }
import ./pocket { Kind, Pocket }
import ./wrecks { wrecks }

fn pockets_reached(puff: Puff, wreck: Wreck, sea: Sea) -> List<Int> {
  puff.landings(wreck.dolphin, sea.pockets).filter_map(at => sea.pocket_above(at)).sorted()
}

test "whatever a puff on the grid does, a choice that's no bigger does too" {
  set_time_limit(3m)
  wreck = wrecks[each(0..wrecks.size)]
  (sea, choices) = (Sea(wreck.pockets(), currents: wreck.currents), choices_at(wreck))
  for choice in choices {
    expect pockets_reached(choice.puff, wreck, sea) == choice.pockets
  }

  sizes = choices.map(choice => Int(choice.puff.size))
  expect sizes == sizes.sorted()

  size_for = Map.of(choices, choice => (choice.pockets, Int(choice.puff.size)))
  for x in 0..=900 by 10 {
    for y in 0..=760 by 10 {
      for size in 1..=10 {
        expect size_for.get(pockets_reached(puff_at(x, y, size), wreck, sea)) is some(least)
          and least <= size
      }
    }
  }
}

// The choices are worked out once, for the reef as it begins. A current that ran through pooled
// air would spoil that.
test "the pocket that air reaches first doesn't depend on how full any pocket is" {
  set_time_limit(3m)
  wreck = wrecks[each(0..wrecks.size)]
  empty = Sea(wreck.pockets().map(pocket => Pocket(pocket.arch)), currents: wreck.currents)
  full = Sea(wreck.pockets().map(fullest), currents: wreck.currents)
  for x in 0..=900 {
    // Air rises 4 at a time, so a step of 13 tries each phase of that.
    for y in 100..=690 by 13 {
      from = Point { x, y }
      if empty.pockets.any(pocket => pocket.arch.is_within(0, from)) { continue }
      expect full.pocket_above(from) == empty.pocket_above(from)
    }
  }
}

fn fullest(pocket: Pocket) -> Pocket {
  kind: Kind = if pocket.kind is :guarded(side, _) { :guarded(side, true) } else { :fixed }
  Pocket(pocket.arch, held: 99, kind: kind)
}

test "a choice lands where it's aimed, if any aim that does the same would" {
  wreck = wrecks[0]
  choice = choices_at(wreck).first_where(choice => choice.pockets == [0, 0, 0]) else panic("none")
  expect choice.puff.size == 3
  expect choice.puff.landings(wreck.dolphin, wreck.pockets())[1] == choice.puff.aim
}
