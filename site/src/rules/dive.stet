// One attempt at a wreck, from the first breath to the last.
import ./boat { Ends, Verdict, judge }
import ./puff { Puff }
import ./sea { Event, Sea, is_later_state }
import ./wreck { Effort, Wreck }

pub const breaths_in_a_dive = 5

pub type Phase = aiming | bubbling | raised | out_of_breath

pub type Dive {
  pub readonly wreck: Frozen<Wreck>,
  pub readonly sea: Sea,
  // The size of each puff so far.
  pub readonly puffs: List<Int> = [],
  have_fish_turned: Bool = true,
}
  // The sea has the boat's two holds, and then the wreck's own reef and currents.
  claim @sea.pockets.size == 2 + @wreck.reef.size and @sea.currents == @wreck.currents
  claim @sea.pockets[0].kind == :fixed and @sea.pockets[1].kind == :fixed
  claim every i in 0..@wreck.reef.size { @sea.pockets[2 + i].arch == @wreck.reef[i].arch }

  // There are five breaths, and they're the only source of new air.
  claim @puffs.size <= 5
  claim @sea.total == @wreck.reef.sum(pocket => pocket.held) + @puffs.sum()

  claim every method { @continues(old self) }

// The wreck and its load are the same, no breath has been given back, and no hold has lost air.
spec fn Dive.continues(self, earlier: Dive) -> Bool {
  identical(@wreck, earlier.wreck)
    and @puffs.size >= earlier.puffs.size
    and @puffs[..earlier.puffs.size] == earlier.puffs
    and @sea.lost >= earlier.sea.lost
    and is_later_state(@sea.pockets[0], earlier.sea.pockets[0])
    and is_later_state(@sea.pockets[1], earlier.sea.pockets[1])
}

pub fn Dive.new(wreck: Wreck) -> Dive {
  claim identical(result.wreck.value, wreck) and result.sea.pockets == wreck.pockets()
  claim result.puffs.is_empty() and result.sea.is_still() and result.sea.lost == 0

  sea = Sea(wreck.pockets(), currents: wreck.currents)
  Dive { wreck: Frozen.of(wreck), sea }
}

// The air that's trapped in the boat.
pub fn Dive.air(self) -> Ends {
  Ends { bow: @sea.pockets[0].held, stern: @sea.pockets[1].held }
}

pub fn Dive.room(self) -> Ends {
  Ends { bow: @sea.pockets[0].capacity(), stern: @sea.pockets[1].capacity() }
}

pub fn Dive.verdict(self) -> Verdict { judge(@air(), @wreck.load) }

pub fn Dive.effort(self) -> Effort { Effort { breaths: @puffs.size, air: @puffs.sum() } }

pub fn Dive.breaths_left(self) -> Int {
  claim result + @puffs.size == 5

  breaths_in_a_dive - @puffs.size
}

// The boat is judged only in still water, or any stream of air would lift it on passing through
// the right amount.
pub fn Dive.phase(self) -> Phase {
  spec spare_at_bow = @sea.pockets[0].held - @wreck.load.bow
  spec spare_at_stern = @sea.pockets[1].held - @wreck.load.stern
  claim (result == :raised)
    == (@sea.bubbles.is_empty()
      and spare_at_bow + spare_at_stern > 0
      and -2 <= spare_at_bow - spare_at_stern <= 2)

  claim (result == :bubbling) == (not @sea.bubbles.is_empty())

  // Nobody loses with a breath in hand, or with air still on its way.
  claim if result == :out_of_breath { @puffs.size == 5 and @sea.bubbles.is_empty() }

  if not @sea.is_still() { return :bubbling }
  if @verdict() == :lifts { return :raised }
  if @breaths_left() == 0 { :out_of_breath } else { :aiming }
}

// Returns false, and does nothing, unless the dolphin is ready.
pub fn Dive.blow(edit self, puff: Puff) -> Bool {
  claim result == (old @phase() == :aiming)
  claim if result { @puffs == old @puffs + [puff.size] } else { identical(self, old self) }

  // A puff's air all sets out from the dolphin, and none of it goes straight into a pocket.
  claim @sea.pockets == old @sea.pockets
  claim if result { @sea.bubbles == puff.bubbles(@wreck.dolphin, @sea.pockets) }

  if @phase() != :aiming { return false }
  @sea.release(puff.bubbles(@wreck.dolphin, @sea.pockets))
  @puffs.push(puff.size)
  @have_fish_turned = false
  true
}

// The pufferfish turn once each puff has settled, unless the boat is already lifting. So a puff
// always meets the reef that the player saw.
pub fn Dive.tick(edit self) -> List<Event> {
  claim @puffs == old @puffs

  events = @sea.tick()
  if @sea.is_still() and not @have_fish_turned and @verdict() != :lifts {
    @sea.turn_fish()
    @have_fish_turned = true
  }

  events
}
