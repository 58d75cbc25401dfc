// The player's best results, and the pearls that they've earned.
import json { Json }
import ./dive { Dive }
import ./wreck { Effort, Wreck }

// A wreck has a pearl for raising it, one for few breaths and one for little air.
pub const pearls_per_wreck = 3

// A wreck is known by its name.
pub type Logbook {
  // The fewest breaths and the least air for each wreck that's been raised without help. The two
  // may come from different dives.
  pub readonly bests: Map<Text, Effort> = Map(),
  pub readonly raised_with_help: Set<Text> = Set(),
}
  // No record is ever lost or made worse, so nor is a pearl.
  claim every method {
    every name, before in old @bests {
      @bests.get(name) is some(after)
        and after.breaths <= before.breaths
        and after.air <= before.air
    }
  }

  claim every method {
    every name in old @raised_with_help { @raised_with_help.has(name) }
  }

pub Logbook is Json

pub fn Logbook.new() -> Logbook {
  claim result.bests.is_empty() and result.raised_with_help.is_empty()

  Logbook {}
}

pub fn Logbook.is_empty(self) -> Bool { @bests.is_empty() and @raised_with_help.is_empty() }

fn Logbook.has_raised(self, name: Str) -> Bool { @bests.has(name) or @raised_with_help.has(name) }

// Does nothing unless the dive has raised its boat.
pub fn Logbook.record_dive(edit self, dive: Dive) {
  claim if not dive.is_afloat() { identical(self, old self) }
  claim every other: Text {
    if other != dive.wreck.name {
      @bests.get(other) == (old @bests).get(other)
        and @raised_with_help.has(other) == (old @raised_with_help).has(other)
    }
  }

  // A helped dive sets no best, so it can't win the pearl for breaths or for air.
  claim if dive.is_helped { identical(@bests, old @bests) }

  // A pearl is given exactly when it was held already, or this dive has won it.
  spec had = old @pearls(dive.wreck.value)
  spec par = dive.wreck.par
  claim if dive.is_afloat() {
    now = @pearls(dive.wreck.value)
    now.raised
      and now.quick == (had.quick or (not dive.is_helped and dive.puffs.size <= par.breaths))
      and now.thrifty == (had.thrifty or (not dive.is_helped and dive.puffs.sum() <= par.air))
  }

  if dive.phase() != :raised { return }
  if dive.is_helped {
    @raised_with_help.add(dive.wreck.name)
  } else {
    @record(dive.wreck.name, dive.effort())
  }
}

fn Logbook.record(edit self, name: Str, effort: Effort) {
  // Each figure that's kept is the better of this dive's and the one from before.
  spec before = (old @bests).get(name) else effort
  claim @bests.get(name) is some(after)
    and after.breaths == min(before.breaths, effort.breaths)
    and after.air == min(before.air, effort.air)

  best = @bests.get(name) else effort
  @bests[name] = Effort {
    breaths: min(best.breaths, effort.breaths),
    air: min(best.air, effort.air),
  }
}

pub data Pearls { raised: Bool = false, quick: Bool = false, thrifty: Bool = false }

pub fn Pearls.count(self) -> Int { [@raised, @quick, @thrifty].count(is_won => is_won) }

pub fn Logbook.pearls(self, wreck: Wreck) -> Pearls {
  claim result.raised == (@bests.has(wreck.name) or @raised_with_help.has(wreck.name))
  claim result.quick == (@bests.get(wreck.name) is some(best) and best.breaths <= wreck.par.breaths)
  claim result.thrifty == (@bests.get(wreck.name) is some(best) and best.air <= wreck.par.air)

  best = @bests.get(wreck.name) else return Pearls { raised: @has_raised(wreck.name) }
  Pearls {
    raised: true,
    quick: best.breaths <= wreck.par.breaths,
    thrifty: best.air <= wreck.par.air,
  }
}

pub fn Logbook.pearl_count(self, wrecks: [Wreck]) -> Int {
  wrecks.sum(wreck => @pearls(wreck).count())
}

// The first wreck that's still sunk, looking from `start` and then from the beginning.
pub fn Logbook.next_sunk(self, wrecks: [Wreck], start: Int) -> Int? {
  require 0 <= start < wrecks.size
  claim if result is some(index) { not @pearls(wrecks[index]).raised }

  // The whole fleet is never said to be up while a wreck is sunk.
  claim if result is none {
    every wreck in wrecks { @pearls(wreck).raised }
  }

  for step in 0..wrecks.size {
    invariant every i in 0..wrecks.size {
      if start <= i < start + step or i + wrecks.size < start + step { @has_raised(wrecks[i].name) }
    }

    index = (start + step) % wrecks.size
    if not @has_raised(wrecks[index].name) { return index }
  }

  none
}
