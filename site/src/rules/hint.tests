import random
import ./helpers { play, played }
import ./wreck { Wreck }
import ./wrecks { wrecks }

fn hint_after(wreck: Wreck, puffs: [(Int, Int, Int)]) -> Hint {
  find_hint(List.filled_by(puffs.size + 1, undone => played(wreck, puffs[..puffs.size - undone])))
}

test "at each wreck, the puffs that are shown raise her in just the breaths that were given" {
  set_time_limit(2m)
  index = each(0..wrecks.size)
  var dive = Dive(wrecks[index])
  for breaths in reverse 1..=[2, 3, 3, 3, 4, 4, 3, 4, 4][index] {
    :raise_in(given, puff) = find_hint([dive]) else panic("there's a way")
    expect given == breaths
    play(edit dive, [puff])
  }

  expect dive.phase() == :raised
}

test "a hint takes back no more breaths than it has to" {
  set_time_limit(2m)
  expect hint_after(wrecks[8], List.filled(4, (90, 690, 10))) == :take_back(2)
  expect hint_after(wrecks[8], List.filled(2, (90, 690, 10))) is :raise_in(3, _)
  expect hint_after(wrecks[0], List.filled(5, (370, 600, 1))) == :take_back(1)
  expect hint_after(wrecks[0], List.filled(5, (285, 560, 1))) == :take_back(2)
}

test "a position gets the same puff however it was reached" {
  hint = hint_after(wrecks[0], [(370, 600, 4)])
  expect hint_after(wrecks[0], [(350, 580, 1), (285, 560, 2), (400, 600, 3)]) == hint
}

// Tries every choice from every position that can be reached, with no short cuts.
fn fewest_breaths(search: Search, dive: Dive, most: Int) -> Int? {
  if dive.phase() == :raised { return 0 }
  var positions = Set.of([search.forecast.position_of(dive)])
  for breaths in 1..=most {
    var reached = Set<Position>()
    for position in positions {
      for choice in search.choices {
        var next = copy position
        if search.forecast.blow(edit next, choice.pockets) { return breaths }
        if breaths < most { reached.add(next) }
      }
    }

    positions = reached
  }

  none
}

fn has_way(search: Search, dive: Dive) -> Bool {
  fewest_breaths(search, dive, dive.breaths_left()) is not none
}

test "all through random dives, a hint agrees with a plain search, and no smaller puff would do" {
  set_time_limit(5m)
  wreck = wrecks[each(0..wrecks.size)]
  var search = Search(Dive(wreck)), rng = random.new(2)
  for _ in 0..6 {
    var dives: List<Dive> = [Dive(wreck)]
    while dives[0].phase() == :aiming {
      var dive = copy dives[0]
      play(edit dive, [search.choices[rng.below(search.choices.size)].puff])
      if dive.phase() == :raised { break }
      dives.insert(0, dive)
      match search.hint(dives) {
        :take_back(breaths) => expect dives.find_where(it => has_way(search, it)) == breaths
        :raise_in(breaths, puff) => {
          expect fewest_breaths(search, dive, dive.breaths_left()) == breaths
          for size in 1..=puff.size {
            var after = copy dive
            play(edit after, [Puff { ..puff, size }])
            expect (fewest_breaths(search, after, breaths - 1) is none) == (size < puff.size)
          }
        }
      }
    }
  }
}
