// The sea keeps count of all its air.
import ./bubble { Bubble, leaving, pouring }
import ./current { Current }
import ./pocket { Pocket }
import ./space { Point }

pub type Sea {
  pub readonly pockets: List<Pocket>,
  pub readonly currents: List<Current>,
  // Each bubble is one rising unit.
  pub readonly bubbles: List<Bubble> = [],
  pub readonly lost: Int = 0,
  // All the air that the sea began with or has been given.
  pub readonly total: Int,
}
  // Each unit is rising, trapped or lost to the surface.
  claim @total == @bubbles.size + @pockets.sum(pocket => pocket.held) + @lost
  claim @lost >= 0

// What a tick did that's worth a sound or a splash.
pub type Event =
  | pooled(at: Point, held: Int)
  | spilled(at: Point)
  | tipped(pocket: Int)
  | surfaced(at: Point)

pub fn Sea.new(take pockets: List<Pocket>, take currents: List<Current> = []) -> Sea {
  claim result.pockets == pockets and result.is_still() and result.lost == 0

  total = pockets.sum(pocket => pocket.held)
  Sea { pockets, currents, total }
}

pub fn Sea.rising(self) -> Int { @bubbles.size }

pub fn Sea.trapped(self) -> Int { @pockets.sum(pocket => pocket.held) }

pub fn Sea.is_still(self) -> Bool { @bubbles.is_empty() }

// The way that air would rise from here, up to the first thing that it meets.
pub fn Sea.way_up(self, from: Point) -> List<Point> {
  var way: List<Point> = [from], bubble = Bubble { at: from, motion: :rising }
  while bubble.motion == :rising {
    :goes_on(moved) = bubble.next_move(@pockets, @currents) else break
    way.push(moved.at)
    bubble = moved
  }

  way
}

pub fn Sea.release(edit self, bubbles: [Bubble]) {
  claim @total == old @total + bubbles.size
  claim @pockets == old @pockets and @lost == old @lost

  @bubbles.extend(bubbles)
  @total += bubbles.size
}

// Moves every bubble on by a sixtieth of a second.
pub fn Sea.tick(edit self) -> List<Event> {
  // No air is made or destroyed, and what's lost stays lost.
  claim @total == old @total and @lost >= old @lost
  claim @pockets.size == old @pockets.size

  var events = List<Event>(), loose = List<Bubble>()
  for done, bubble in @bubbles {
    invariant @total
      == @bubbles.size - done + loose.size + @pockets.sum(pocket => pocket.held) + @lost

    match bubble.next_move(@pockets, @currents) {
      :goes_on(moved) => loose.push(moved)
      :enters(index) => events.push(enter(edit @pockets[index], index, bubble.at, edit loose))
      :surfaces => {
        @lost += 1
        events.push(:surfaced(bubble.at))
      }
    }
  }

  @bubbles = loose
  events
}

// Every pufferfish puffs up or lets go, and any air that it was holding back pours out.
pub fn Sea.turn_fish(edit self) {
  claim @total == old @total and @lost == old @lost and @pockets.size == old @pockets.size

  for index in 0..@pockets.size {
    units = @pockets[index].turn_fish()
    @bubbles.append(pouring(@pockets[index], @pockets[index].outlet(), units))
  }
}

// Gives one unit to a pocket, and adds whatever comes out of it to `loose`.
fn enter(edit pocket: Pocket, index: Int, at: Point, edit loose: List<Bubble>) -> Event {
  claim pocket.held + loose.size == old pocket.held + old loose.size + 1

  match pocket.receive() {
    :trapped => :pooled(at, pocket.held)
    :overflowed(side) => {
      loose.push(leaving(pocket, side, at))
      :spilled(pocket.arch.lip(side))
    }
    :tipped(side, units) => {
      loose.append(pouring(pocket, side, units))
      :tipped(index)
    }
  }
}
