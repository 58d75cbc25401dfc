// When a boat lifts. One unit of air buoys up one unit of load.

// How much more spare air one end may have than the other.
pub const greatest_tilt = 2

// An amount of air or of load, at each end of a boat.
pub data Ends { bow: Int, stern: Int }

pub fn Ends.total(self) -> Int { @bow + @stern }

// This is above zero if the bow rides higher than the stern.
pub fn tilt(air: Ends, load: Ends) -> Int { (air.bow - load.bow) - (air.stern - load.stern) }

pub type Verdict =
  | too_heavy(units_short: Int)
  | bow_down(units_short: Int)
  | stern_down(units_short: Int)
  | lifts

pub fn judge(air: Ends, load: Ends) -> Verdict {
  claim (result == :lifts)
    == (air.bow + air.stern > load.bow + load.stern
      and -2 <= (air.bow - load.bow) - (air.stern - load.stern) <= 2)

  // A boat never goes up dragging an end that its air can't carry.
  claim if result == :lifts { air.bow >= load.bow and air.stern >= load.stern }

  if air.total() <= load.total() { return :too_heavy(load.total() - air.total() + 1) }
  if tilt(air, load) > greatest_tilt { return :stern_down(tilt(air, load) - greatest_tilt) }
  if tilt(air, load) < -greatest_tilt { return :bow_down(-tilt(air, load) - greatest_tilt) }
  :lifts
}

// Whether one end has so much air that the other couldn't match it even when full. Air can't be
// taken out of a hold, so the dive is as good as lost.
pub fn is_past_balancing(air: Ends, load: Ends, room: Ends) -> Bool {
  claim if result {
    every bow in air.bow..=room.bow {
      every stern in air.stern..=room.stern { judge(Ends { bow, stern }, load) != :lifts }
    }
  }

  tilt(Ends { ..air, stern: room.stern }, load) > greatest_tilt
    or tilt(Ends { ..air, bow: room.bow }, load) < -greatest_tilt
}
