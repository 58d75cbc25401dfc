// When a boat lifts. One unit of air buoys up one unit of load.

// How much more spare air one end may have than the other.
pub const greatest_tilt = 2

// An amount of air or of load, at each end of a boat.
pub data Ends { bow: Int, stern: Int }

pub fn Ends.total(self) -> Int { @bow + @stern }

// This is above zero if the bow rides higher than the stern.
pub fn tilt(air: Ends, load: Ends) -> Int { (air.bow - load.bow) - (air.stern - load.stern) }

pub type Verdict = too_heavy(units_short: Int) | bow_down | stern_down | lifts

pub fn judge(air: Ends, load: Ends) -> Verdict {
  claim (result == :lifts)
    == (air.bow + air.stern > load.bow + load.stern
      and -2 <= (air.bow - load.bow) - (air.stern - load.stern) <= 2)

  // A boat never goes up dragging an end that its air can't carry.
  claim if result == :lifts { air.bow >= load.bow and air.stern >= load.stern }

  if air.total() <= load.total() { return :too_heavy(load.total() - air.total() + 1) }
  if tilt(air, load) > greatest_tilt { return :stern_down }
  if tilt(air, load) < -greatest_tilt { return :bow_down }
  :lifts
}
