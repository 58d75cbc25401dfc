import ./helpers { played, puff_at }
import ./wrecks { wrecks }

test "the pearls for breaths and for air can come from different dives" {
  // Marigold's par is 3 breaths and 25 units.
  var logbook = Logbook {}
  expect logbook.pearls(wrecks[1]) == Pearls {}
  logbook.record("Marigold", Effort { breaths: 3, air: 26 })
  expect logbook.pearls(wrecks[1]) == Pearls { raised: true, quick: true }
  logbook.record("Marigold", Effort { breaths: 5, air: 25 })
  expect logbook.pearl_count(wrecks) == 3
}

test "the next wreck is one that was skipped, once the later ones are up" {
  var logbook = Logbook {}
  for wreck in wrecks[2..] { logbook.record(wreck.name, wreck.par) }
  expect logbook.next_sunk(wrecks, 4) == 0 and logbook.next_sunk(wrecks, 1) == 1
  for wreck in wrecks[..2] { logbook.record(wreck.name, wreck.par) }
  expect logbook.next_sunk(wrecks, 4) is none
}

test "a dive is recorded only once its boat is up" {
  var logbook = Logbook {}, dive = played(wrecks[0], [(370, 600, 7)])
  logbook.record_dive(dive)
  expect dive.blow(puff_at(480, 600, 6))
  while dive.phase() == :bubbling {
    logbook.record_dive(dive)
    _ = dive.tick()
  }

  expect logbook.bests.is_empty()
  logbook.record_dive(dive)
  expect logbook.bests.get("Puddle Duck") == Effort { breaths: 2, air: 13 }
}

test "the fleet isn't up while any one wreck is sunk, wherever the search starts" {
  (sunk, start) = (each(0..wrecks.size), each(0..wrecks.size))
  var logbook = Logbook {}
  for index, wreck in wrecks {
    if index != sunk { logbook.record(wreck.name, wreck.par) }
  }

  expect logbook.next_sunk(wrecks, start) == sunk
}
