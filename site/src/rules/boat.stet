// When a boat lifts. One unit of air buoys up one unit of load.

// How much more spare air one end may have than the other.
pub const greatest_tilt = 2

// An amount of air or of load, at each end of a boat.
pub data Ends { bow: Int, stern: Int }

pub fn Ends.total(self) -> Int { @bow + @stern }

// This is above zero if the bow rides higher than the stern.
pub fn tilt(air: Ends, load: Ends) -> Int { (air.bow - load.bow) - (air.stern - load.stern) }

pub type Verdict =
  | too_heavy(needed: Ends, at_either_end: Int)
  | bow_down(units_short: Int)
  | stern_down(units_short: Int)
  | lifts

// The rule itself, for this much air at each end. It shares no helper with the code that it checks.
pub spec fn would_lift(bow: Int, stern: Int, load: Ends) -> Bool {
  bow + stern > load.bow + load.stern and -2 <= (bow - load.bow) - (stern - load.stern) <= 2
}

// The least air that must still go into each end for her to lift, whatever goes into the other.
pub fn needs(air: Ends, load: Ends) -> Ends {
  claim result.bow >= 0 and result.stern >= 0

  // She never lifts with less at either end.
  claim every bow: Int {
    every stern: Int {
      if bow >= air.bow and stern >= air.stern and would_lift(bow, stern, load) {
        bow >= air.bow + result.bow and stern >= air.stern + result.stern
      }
    }
  }

  // And each end can do with just its need, if the other gets its own and at most one more.
  spec least_at_bow = air.bow + result.bow
  spec least_at_stern = air.stern + result.stern
  claim any more in 0..=1 { would_lift(least_at_bow, least_at_stern + more, load) }
  claim any more in 0..=1 { would_lift(least_at_bow + more, least_at_stern, load) }

  // An end has to carry its own load, and to keep up with the other end.
  Ends {
    bow: max(0, max(load.bow - air.bow, -tilt(air, load) - greatest_tilt)),
    stern: max(0, max(load.stern - air.stern, tilt(air, load) - greatest_tilt)),
  }
}

pub fn judge(air: Ends, load: Ends) -> Verdict {
  claim (result == :lifts) == would_lift(air.bow, air.stern, load)

  // A boat never goes up dragging an end that its air can't carry.
  claim if result == :lifts { air.bow >= load.bow and air.stern >= load.stern }

  // A boat that's too heavy is told each end's need. Meeting both would lift her, or else would
  // leave her air equal to her load, and then one more would lift her at whichever end it went.
  claim (result is :too_heavy(_, _)) == (air.bow + air.stern <= load.bow + load.stern)
  claim if result is :too_heavy(needed, extra) {
    (bow, stern) = (air.bow + needed.bow, air.stern + needed.stern)
    needed == needs(air, load)
      and extra == (if bow + stern == load.bow + load.stern { 1 } else { 0 })
      and would_lift(bow + extra, stern, load)
      and would_lift(bow, stern + extra, load)
  }

  // No less than that in all would lift her, however it was shared out.
  claim if result is :too_heavy(needed, extra) {
    every bow: Int {
      every stern: Int {
        if bow >= air.bow and stern >= air.stern and would_lift(bow, stern, load) {
          bow + stern >= air.bow + air.stern + needed.bow + needed.stern + extra
        }
      }
    }
  }

  // An end that drags is short of just the air that would lift her, and no less would do.
  claim if result is :bow_down(short) {
    short > 0
      and would_lift(air.bow + short, air.stern, load)
      and (every less in 0..short { not would_lift(air.bow + less, air.stern, load) })
  }

  claim if result is :stern_down(short) {
    short > 0
      and would_lift(air.bow, air.stern + short, load)
      and (every less in 0..short { not would_lift(air.bow, air.stern + less, load) })
  }

  need = needs(air, load)
  if air.total() <= load.total() {
    return :too_heavy(need, if air.total() + need.total() == load.total() { 1 } else { 0 })
  }

  if need.stern > 0 { return :stern_down(need.stern) }
  if need.bow > 0 { return :bow_down(need.bow) }
  :lifts
}

// Whether one end has so much air that the other couldn't match it even when full. Air can't be
// taken out of a hold, so the dive is as good as lost.
pub fn is_past_balancing(air: Ends, load: Ends, room: Ends) -> Bool {
  claim if result {
    every bow in air.bow..=room.bow {
      every stern in air.stern..=room.stern { not would_lift(bow, stern, load) }
    }
  }

  // Nor is the warning ever missed, so long as each hold has room for more than its load.
  spec is_sound = air.bow <= room.bow
    and air.stern <= room.stern
    and load.bow < room.bow
    and load.stern < room.stern
  claim if is_sound and not result {
    any bow in air.bow..=room.bow {
      any stern in air.stern..=room.stern { would_lift(bow, stern, load) }
    }
  }

  // These are the fullest that the holds can be while she's even.
  spec most_at_bow = min(room.bow, load.bow + (room.stern - load.stern) + 2)
  spec most_at_stern = min(room.stern, load.stern + (room.bow - load.bow) + 2)
  prove if is_sound { would_lift(most_at_bow, most_at_stern, load) }

  tilt(Ends { ..air, stern: room.stern }, load) > greatest_tilt
    or tilt(Ends { ..air, bow: room.bow }, load) < -greatest_tilt
}
