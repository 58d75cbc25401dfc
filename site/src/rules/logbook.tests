import ./wrecks { wrecks }

test "the pearls for breaths and for air can come from different dives" {
  // Marigold's par is 3 breaths and 25 units.
  var logbook = Logbook {}
  expect logbook.pearls(wrecks[1]) == Pearls {}
  logbook.record("Marigold", Effort { breaths: 3, air: 26 })
  expect logbook.pearls(wrecks[1]) == Pearls { raised: true, quick: true }
  logbook.record("Marigold", Effort { breaths: 5, air: 25 })
  expect logbook.pearl_count(wrecks) == 3
}

test "the next wreck is one that was skipped, once the later ones are up" {
  var logbook = Logbook {}
  for wreck in wrecks[2..] { logbook.record(wreck.name, wreck.par) }
  expect logbook.next_sunk(wrecks, 4) == 0 and logbook.next_sunk(wrecks, 1) == 1
  for wreck in wrecks[..2] { logbook.record(wreck.name, wreck.par) }
  expect logbook.next_sunk(wrecks, 4) is none
}
