// One attempt at a wreck, from the first breath to the last.
import ./boat { Ends, Verdict, judge }
import ./puff { Puff, largest_puff }
import ./sea { Event, Sea }
import ./space { Point }
import ./wreck { Effort, Wreck }

pub const breaths_in_a_dive = 5

pub type Phase = aiming | bubbling | raised | out_of_breath

pub type Dive {
  pub readonly sea: Sea,
  pub readonly load: Ends,
  pub readonly dolphin: Point,
  // The size of each puff so far.
  pub readonly puffs: List<Int> = [],
  // The air that the reef held before the dolphin came.
  old_air: Int,
  have_fish_turned: Bool = true,
}
  claim @sea.pockets.size >= 2

  // There are five breaths, and they're the only source of new air.
  claim @puffs.size <= 5
  claim @sea.total == @old_air + @puffs.sum()

pub fn Dive.new(wreck: Wreck) -> Dive {
  claim result.puffs.is_empty() and result.load == wreck.load

  sea = Sea(wreck.pockets(), currents: wreck.currents)
  old_air = sea.total
  Dive { sea, load: wreck.load, dolphin: wreck.dolphin, old_air }
}

// The air that's trapped in the boat.
pub fn Dive.air(self) -> Ends {
  Ends { bow: @sea.pockets[0].held, stern: @sea.pockets[1].held }
}

pub fn Dive.room(self) -> Ends {
  Ends { bow: @sea.pockets[0].capacity(), stern: @sea.pockets[1].capacity() }
}

pub fn Dive.verdict(self) -> Verdict { judge(@air(), @load) }

pub fn Dive.effort(self) -> Effort { Effort { breaths: @puffs.size, air: @puffs.sum() } }

pub fn Dive.breaths_left(self) -> Int { breaths_in_a_dive - @puffs.size }

// The boat is judged only in still water, or any stream of air would lift it on passing through
// the right amount.
pub fn Dive.phase(self) -> Phase {
  spec spare_at_bow = @sea.pockets[0].held - @load.bow
  spec spare_at_stern = @sea.pockets[1].held - @load.stern
  claim (result == :raised)
    == (@sea.bubbles.is_empty()
      and spare_at_bow + spare_at_stern > 0
      and -2 <= spare_at_bow - spare_at_stern <= 2)

  claim (result == :bubbling) == (not @sea.bubbles.is_empty())

  // Nobody loses with a breath in hand, or with air still on its way.
  claim if result == :out_of_breath { @puffs.size == 5 and @sea.bubbles.is_empty() }

  if not @sea.is_still() { return :bubbling }
  if @verdict() == :lifts { return :raised }
  if @breaths_left() == 0 { :out_of_breath } else { :aiming }
}

// Returns false, and does nothing, unless the dolphin is ready.
pub fn Dive.blow(edit self, puff: Puff) -> Bool {
  claim result == (old @phase() == :aiming)
  claim if result { @puffs == old @puffs + [puff.size] } else { identical(self, old self) }

  if @phase() != :aiming { return false }
  @sea.release(puff.bubbles(@dolphin, @sea.pockets))
  @puffs.push(puff.size)
  @have_fish_turned = false
  true
}

// The pufferfish turn once each puff has settled, unless the boat is already lifting. So a puff
// always meets the reef that the player saw.
pub fn Dive.tick(edit self) -> List<Event> {
  claim @puffs == old @puffs and @load == old @load

  events = @sea.tick()
  if @sea.is_still() and not @have_fish_turned and @verdict() != :lifts {
    @sea.turn_fish()
    @have_fish_turned = true
  }

  events
}
