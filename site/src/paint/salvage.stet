// The timing of a boat's rise. It floats up, rolls over and sets its sail.

// Each part goes from 0, before it begins, to 1 once it's over.
pub data Salvage { risen: F64, rolled: F64, rigged: F64 }

pub const salvage_seconds = 3.6

pub fn Salvage.after(seconds: F64) -> Salvage {
  Salvage {
    risen: eased(seconds, 0.3, 2.1),
    rolled: eased(seconds, 2.0, 2.9),
    rigged: eased(seconds, 2.8, salvage_seconds),
  }
}

fn eased(seconds: F64, start: F64, end: F64) -> F64 {
  share = ((seconds - start) / (end - start)).clamp(0.0, 1.0)
  share * share * (3.0 - 2.0 * share)
}
