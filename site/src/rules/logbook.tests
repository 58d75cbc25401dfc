import json
import ./helpers { play, played, puff_at }
import ./wrecks { wrecks }

test "the pearls for breaths and for air can come from different dives" {
  // Marigold's par is 3 breaths and 25 units.
  var logbook = Logbook {}
  expect logbook.pearls(wrecks[1]) == Pearls {}
  logbook.record("Marigold", Effort { breaths: 3, air: 26 })
  expect logbook.pearls(wrecks[1]) == Pearls { raised: true, quick: true }
  logbook.record("Marigold", Effort { breaths: 5, air: 25 })
  expect logbook.pearl_count(wrecks) == 3
}

test "the next wreck is one that was skipped, once the later ones are up" {
  var logbook = Logbook {}
  for wreck in wrecks[2..] { logbook.record(wreck.name, wreck.par) }
  expect logbook.next_sunk(wrecks, 4) == 0 and logbook.next_sunk(wrecks, 1) == 1
  for wreck in wrecks[..2] { logbook.record(wreck.name, wreck.par) }
  expect logbook.next_sunk(wrecks, 4) is none
}

test "a dive is recorded only once its boat is up" {
  var logbook = Logbook {}, dive = played(wrecks[0], [(370, 600, 7)])
  logbook.record_dive(dive)
  expect dive.blow(puff_at(480, 600, 6))
  while dive.phase() == :bubbling {
    logbook.record_dive(dive)
    _ = dive.tick()
  }

  expect logbook.bests.is_empty()
  logbook.record_dive(dive)
  expect logbook.bests.get("Puddle Duck") == Effort { breaths: 2, air: 13 }
}

test "the fleet isn't up while any one wreck is sunk, wherever the search starts" {
  (sunk, start) = (each(0..wrecks.size), each(0..wrecks.size))
  var logbook = Logbook {}
  for index, wreck in wrecks {
    if index != sunk { logbook.record(wreck.name, wreck.par) }
  }

  expect logbook.next_sunk(wrecks, start) == sunk
}

// These puffs meet both of Puddle Duck's targets.
fn helped_win() -> Dive {
  var dive = played(wrecks[0], [(370, 600, 7)])
  dive.accept_help()
  play(edit dive, [puff_at(480, 600, 5)])
  dive
}

test "a helped win raises the wreck and sets no best, even after it's been saved" {
  var logbook = Logbook {}
  logbook.record_dive(helped_win())
  logbook = json.decode<Logbook>(json.encode(logbook))
  expect logbook.pearls(wrecks[0]) == Pearls { raised: true } and logbook.bests.is_empty()
  expect logbook.next_sunk(wrecks, 0) == 1 and not logbook.is_empty()

  logbook.record_dive(played(wrecks[0], [(370, 600, 7), (480, 600, 5)]))
  logbook.record_dive(helped_win())
  expect logbook.pearl_count(wrecks) == 3
}

test "a logbook from before there was help keeps its pearls, and a helped win adds none" {
  var logbook = json.decode<Logbook>(`{"bests":{"Puddle Duck":{"breaths":2,"air":13}}}`)
  logbook.record_dive(helped_win())
  expect logbook.pearls(wrecks[0]) == Pearls { raised: true, quick: true }
}
