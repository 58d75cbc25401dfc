// The player's best results, and the pearls that they've earned.
import json { Json }
import ./wreck { Effort, Wreck }

// A wreck has a pearl for raising it, one for few breaths and one for little air.
pub const pearls_per_wreck = 3

// The fewest breaths and the least air for each wreck that's been raised, by its name. The two may
// come from different dives.
pub data Logbook { bests: Map<Text, Effort> = Map() }
Logbook is Json

pub fn Logbook.record(edit self, name: Str, effort: Effort) {
  claim @bests.get(name) is some(best) and best.breaths <= effort.breaths and best.air <= effort.air

  // No record is ever lost or made worse, so nor is a pearl.
  claim every other, before in old @bests {
    @bests.get(other) is some(after) and after.breaths <= before.breaths and after.air <= before.air
  }

  best = @bests.get(name) else effort
  @bests[name] = Effort {
    breaths: min(best.breaths, effort.breaths),
    air: min(best.air, effort.air),
  }
}

pub data Pearls { raised: Bool = false, quick: Bool = false, thrifty: Bool = false }

pub fn Pearls.count(self) -> Int { [@raised, @quick, @thrifty].count(is_won => is_won) }

pub fn Logbook.pearls(self, wreck: Wreck) -> Pearls {
  best = @bests.get(wreck.name) else return Pearls {}
  Pearls {
    raised: true,
    quick: best.breaths <= wreck.par.breaths,
    thrifty: best.air <= wreck.par.air,
  }
}

pub fn Logbook.pearl_count(self, wrecks: [Wreck]) -> Int {
  wrecks.sum(wreck => @pearls(wreck).count())
}

// The first wreck that's still sunk, looking from `start` and then from the beginning.
pub fn Logbook.next_sunk(self, wrecks: [Wreck], start: Int) -> Int? {
  for step in 0..wrecks.size {
    index = (start + step) % wrecks.size
    if not @bests.has(wrecks[index].name) { return index }
  }

  none
}
