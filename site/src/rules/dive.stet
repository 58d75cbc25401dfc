// One attempt at a wreck, from the first breath to the last.
import ./boat { Ends, Verdict, is_past_balancing, judge, needs, would_lift }
import ./pocket { Pocket }
import ./puff { Puff }
import ./sea { Event, Sea, is_later_state }
import ./wreck { Effort, Wreck, bow_hold, stern_hold }

pub const breaths_in_a_dive = 5

// A press that comes this soon after the last puff is taken for part of the same one.
const double_press = 500ms

pub type Phase = aiming | bubbling | raised | out_of_breath

pub type Dive {
  pub readonly wreck: Frozen<Wreck>,
  pub readonly sea: Sea,
  // The size of each puff so far.
  pub readonly puffs: List<Int> = [],
  // Whether the player has been shown a puff.
  pub readonly is_helped: Bool = false,
  // Whether the pufferfish have turned for the latest puff, as they do once its air has settled.
  have_fish_turned: Bool = true,
}
  // The sea has the boat's two holds, and then the wreck's own reef and currents.
  claim @sea.pockets.size == 2 + @wreck.reef.size and @sea.currents == @wreck.currents
  claim @sea.pockets[0].kind == :fixed and @sea.pockets[1].kind == :fixed
  claim every i in 0..@wreck.reef.size { @sea.pockets[2 + i].arch == @wreck.reef[i].arch }

  // There are five breaths, and they're the only source of new air.
  claim @puffs.size <= 5
  claim @sea.total == @wreck.reef.sum(pocket => pocket.held) + @puffs.sum()

  // Each pufferfish has turned once for each puff. The last turn is put off only while that puff is
  // on its way, or for good if it has lifted the boat.
  claim every i in 0..@wreck.reef.size {
    turns = if @have_fish_turned { @puffs.size } else { @puffs.size - 1 }
    first = @wreck.reef[i].kind
    @sea.pockets[2 + i].kind == if turns % 2 == 0 { first } else { first.turned() }
  }

  claim @have_fish_turned or (@puffs.size > 0 and (not @sea.is_still() or @has_lift()))

  claim every method { @continues(old self) }

  // No puff or tick makes a dive helped, or makes a helped one unhelped.
  claim every method except [accept_help] { @is_helped == old @is_helped }

  // A dive that has been won or lost stays that way.
  claim every method {
    if old @is_over() { identical(self, old self) }
  }

pub spec fn Dive.has_lift(self) -> Bool {
  would_lift(@sea.pockets[0].held, @sea.pockets[1].held, @wreck.load)
}

pub spec fn Dive.is_afloat(self) -> Bool { @sea.bubbles.is_empty() and @has_lift() }

spec fn Dive.is_over(self) -> Bool {
  @is_afloat() or (@sea.bubbles.is_empty() and @puffs.size == 5)
}

// The wreck and its load are the same, no breath has been given back, and no hold has lost air.
spec fn Dive.continues(self, earlier: Dive) -> Bool {
  identical(@wreck, earlier.wreck)
    and @puffs.size >= earlier.puffs.size
    and @puffs[..earlier.puffs.size] == earlier.puffs
    and @sea.lost >= earlier.sea.lost
    and is_later_state(@sea.pockets[0], earlier.sea.pockets[0])
    and is_later_state(@sea.pockets[1], earlier.sea.pockets[1])
}

pub fn Dive.new(wreck: Wreck) -> Dive {
  claim identical(result.wreck.value, wreck) and result.sea.pockets == wreck.pockets()
  claim result.puffs.is_empty() and result.sea.is_still() and result.sea.lost == 0
  claim not result.is_helped

  Dive { wreck: Frozen.of(wreck), sea: wreck.starting_sea() }
}

// The air that's trapped in the boat.
pub fn Dive.air(self) -> Ends {
  claim result.bow == @sea.pockets[0].held and result.stern == @sea.pockets[1].held

  air_in_holds(@sea)
}

// `tick` needs this partway through, when the dive's claims may not hold, so it can't call `air`.
fn air_in_holds(sea: Sea) -> Ends {
  Ends { bow: sea.pockets[bow_hold].held, stern: sea.pockets[stern_hold].held }
}

pub fn Dive.room(self) -> Ends {
  claim @sea.pockets[0].is_full_with(result.bow) and @sea.pockets[1].is_full_with(result.stern)

  Ends { bow: @sea.pockets[bow_hold].capacity(), stern: @sea.pockets[stern_hold].capacity() }
}

pub fn Dive.needs(self) -> Ends {
  claim result
    == needs(Ends { bow: @sea.pockets[0].held, stern: @sea.pockets[1].held }, @wreck.load)

  needs(@air(), @wreck.load)
}

pub fn Dive.verdict(self) -> Verdict {
  claim result
    == judge(Ends { bow: @sea.pockets[0].held, stern: @sea.pockets[1].held }, @wreck.load)

  judge(@air(), @wreck.load)
}

// Whether to warn that one end has more air than the other could ever balance.
pub fn Dive.is_past_balancing(self) -> Bool {
  // However the dive goes on from here, the boat stays down.
  claim if result {
    every later: Dive {
      if later.continues(self) { not later.has_lift() }
    }
  }

  // Without the warning, there's room for air that would lift her, if each hold can outdo its load.
  spec can_outdo_load = @wreck.load.bow < @room().bow and @wreck.load.stern < @room().stern
  claim if not result and can_outdo_load {
    any bow in @air().bow..=@room().bow {
      any stern in @air().stern..=@room().stern { would_lift(bow, stern, @wreck.load) }
    }
  }

  // And an end that's said to need more air has room for it.
  claim if not result {
    match @verdict() {
      :too_heavy(needed, extra) => if can_outdo_load {
        @air().bow + needed.bow + extra <= @room().bow
          and @air().stern + needed.stern + extra <= @room().stern
      }
      :bow_down(short) => @air().bow + short <= @room().bow
      :stern_down(short) => @air().stern + short <= @room().stern
      :lifts => true
    }
  }

  is_past_balancing(@air(), @wreck.load, @room())
}

pub fn Dive.effort(self) -> Effort { Effort { breaths: @puffs.size, air: @puffs.sum() } }

pub fn Dive.breaths_left(self) -> Int {
  claim result + @puffs.size == 5

  breaths_in_a_dive - @puffs.size
}

// The boat is judged only in still water, or any stream of air would lift it on passing through
// the right amount.
pub fn Dive.phase(self) -> Phase {
  claim (result == :raised) == @is_afloat()
  claim (result == :bubbling) == (not @sea.bubbles.is_empty())

  // Nobody loses with a breath in hand, or with air still on its way.
  claim if result == :out_of_breath { @puffs.size == 5 and @sea.bubbles.is_empty() }
  claim if result == :aiming { @puffs.size < 5 }

  // No pufferfish is still to turn when the player aims, or when the dive is lost.
  claim if result is :aiming | :out_of_breath { @have_fish_turned }

  if not @sea.is_still() { return :bubbling }
  if @verdict() == :lifts { return :raised }
  if @breaths_left() == 0 { :out_of_breath } else { :aiming }
}

// Whether the player can aim a puff, either in still water or early.
pub fn Dive.can_puff(self) -> Bool {
  claim result == (@puffs.size < 5 and not @is_afloat())

  @breaths_left() > 0 and @phase() != :raised
}

// A pocket as the next puff will meet it, if its pufferfish has yet to turn. Its air isn't
// foretold, so it's given empty.
pub fn Dive.next_pocket(self, index: Int) -> Pocket? {
  require 0 <= index < @sea.pockets.size
  claim (result is not none)
    == (@can_puff() and not @have_fish_turned and @sea.pockets[index].kind is :guarded(_, _))

  if @have_fish_turned or not @can_puff() { return none }
  pocket = @sea.pockets[index]
  :guarded(side, is_puffed) = pocket.kind else return none
  Pocket(pocket.arch, kind: :guarded(side, not is_puffed))
}

// This is the last of the guards that presses.stet lists.
fn Dive.heeds_press(self, since_last_puff: Duration) -> Bool {
  claim result
    == (@puffs.size < 5
      and if @sea.bubbles.is_empty() { not @has_lift() } else { since_last_puff > 500ms })

  @can_puff() and (@sea.is_still() or since_last_puff > double_press)
}

// Does nothing unless the phase is `:aiming`, since there's no puff to be shown otherwise.
pub fn Dive.accept_help(edit self) {
  claim @is_helped == (old @is_helped or old @phase() == :aiming)

  // It spends no breath, moves no air and turns no pufferfish.
  claim identical(@puffs, old @puffs) and identical(@sea, old @sea)

  if @phase() == :aiming { @is_helped = true }
}

// Returns false, and does nothing, unless the phase is `:aiming`. An early puff goes by `press`,
// which settles the water first.
pub fn Dive.blow(edit self, puff: Puff) -> Bool {
  claim result == (old @phase() == :aiming)
  claim if result { @puffs == old @puffs + [puff.size] } else { identical(self, old self) }

  // A puff's air all sets out from the dolphin, and none of it goes straight into a pocket.
  claim @sea.pockets == old @sea.pockets
  claim if result { @sea.bubbles == puff.bubbles(@wreck.dolphin, @sea.pockets) }

  if @phase() != :aiming { return false }
  @sea.release(puff.bubbles(@wreck.dolphin, @sea.pockets))
  @puffs.push(puff.size)
  @have_fish_turned = false
  true
}

// What the player's press does. Any earlier air arrives first, and may leave no need for this puff.
// Returns the dive as it was just before the puff, or none if no breath was spent.
pub fn Dive.press(edit self, puff: Puff, since_last_puff: Duration) -> Dive? {
  // One press never spends two breaths, or any but the one that was asked for.
  claim @puffs == if result is none { old @puffs } else { old @puffs + [puff.size] }

  // An ignored press doesn't even hurry the air. Any other press spends a breath, unless the
  // earlier air raises her.
  claim if old @heeds_press(since_last_puff) {
    (result is none) == @is_afloat()
  } else {
    result is none and identical(self, old self)
  }

  // The puff sets out in still water with the boat down, and the pufferfish have turned.
  claim if result is some(before) {
    before.sea.is_still()
      and not before.has_lift()
      and before.have_fish_turned
      and before.puffs == old @puffs
      and @sea.pockets == before.sea.pockets
      and @sea.bubbles == puff.bubbles(@wreck.dolphin, @sea.pockets)
  }

  // Each pocket has the room that it showed as next, or else the room that it had. So has its side
  // of spill, except where level lips take turns.
  claim if result is not none {
    every i, met in @sea.pockets {
      shown = (old self).next_pocket(i) else (old @sea.pockets)[i]
      met.capacity() == shown.capacity()
        and (met.outlet() == shown.outlet() or met.arch.left.y == met.arch.right.y)
    }
  }

  // For someone who waits for the air, a press is a puff and no more.
  claim if old @sea.is_still() {
    if result is some(before) { identical(before, old self) } else { identical(self, old self) }
  }

  if not @heeds_press(since_last_puff) { return none }
  @settle()
  before = copy self
  if @blow(puff) { before } else { none }
}

// The pufferfish turn once each puff has settled, unless the boat is already lifting. So a puff
// meets the same reef all the way up.
pub fn Dive.tick(edit self) -> List<Event> {
  claim Sea.tick.calls.size == 1
  claim @puffs == old @puffs
  claim if @have_fish_turned and not old @have_fish_turned { not @has_lift() }

  events = @sea.tick()
  if @sea.is_still()
      and not @have_fish_turned
      and judge(air_in_holds(@sea), @wreck.load) != :lifts {
    @sea.turn_fish()
    @have_fish_turned = true
  }

  events
}

// Runs all the ticks that waiting for the air would, and so ends just as waiting would.
pub fn Dive.settle(edit self) {
  claim @sea.is_still() and @puffs == old @puffs
  claim if old @sea.is_still() { identical(self, old self) }

  while not @sea.is_still() { _ = @tick() }
}
