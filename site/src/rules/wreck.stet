// A wreck is one puzzle: an upturned boat, the reef around it and a place for the dolphin.
import json { Json }
import ./arch { Arch }
import ./boat { Ends }
import ./current { Current }
import ./pocket { Pocket }
import ./sea { Sea }
import ./space { Point, Side }

// A sea's pockets are the boat's two holds and then the reef, and an index picks one of them.
pub const bow_hold = 0
pub const stern_hold = 1
const hold_count = 2

const hold_width = 150
const hold_depth = 62

// The y of every boat's rail.
pub const rail_y = 270

// The stump of the mast hangs below the rail, so a full hold spills outward.
const mast_stump = 10

// What a dive cost: its breaths, and the units of air in them.
pub data Effort { breaths: Int, air: Int }
Effort is Json

pub data Wreck {
  name: Text,
  tip: Text,
  // The x of the mast. The bow is to its left, and the stern to its right.
  mast_x: Int,
  load: Ends,
  // Matching either of these earns a pearl.
  par: Effort,
  dolphin: Point,
  reef: List<Pocket>,
  currents: List<Current> = [],
}

pub fn Wreck.pockets(self) -> List<Pocket> {
  claim result.size == 2 + @reef.size and result[2..] == @reef
  claim every pocket in result[..2] { pocket.kind == :fixed and pocket.held == 0 }
  claim result[0].arch.right.x == @mast_x and result[1].arch.left.x == @mast_x

  [Pocket(hold(@mast_x, :left)), Pocket(hold(@mast_x, :right))] + @reef
}

pub fn Wreck.reef_indexes(self) -> List<Int> { List.filled_by(@reef.size, i => hold_count + i) }

pub fn Wreck.starting_sea(self) -> Sea { Sea(@pockets(), currents: @currents) }

fn hold(mast_x: Int, side: Side) -> Arch {
  inner = Point { x: mast_x, y: rail_y + mast_stump }
  outer = Point { x: mast_x + side.direction * hold_width, y: rail_y }
  crown = Point { x: mast_x + side.direction * hold_width * 2 / 5, y: rail_y - hold_depth }
  (left, right) = if side == :left { (outer, inner) } else { (inner, outer) }
  Arch { left, crown, right, is_boxy: true }
}
