// The sea keeps count of all its air.
import ./bubble { Bubble, leaving, pouring }
import ./current { Current }
import ./pocket { Pocket }
import ./space { Point, Side }

pub type Sea {
  pub readonly pockets: List<Pocket>,
  pub readonly currents: List<Current>,
  // Each bubble is one rising unit.
  pub readonly bubbles: List<Bubble> = [],
  pub readonly lost: Int = 0,
  // All the air that the sea began with or has been given.
  pub readonly total: Int,
}
  // Each unit is rising, trapped or lost to the surface.
  claim @total == @bubbles.size + @pockets.sum(pocket => pocket.held) + @lost
  claim @lost >= 0

  // What's lost stays lost, and the rock and the currents never change.
  claim every method { @lost >= old @lost and @currents == old @currents }
  claim every method {
    @pockets.size == old @pockets.size
      and (every i in 0..@pockets.size { is_later_state(@pockets[i], (old @pockets)[i]) })
  }

// Only a shell or a pufferfish ever lets go of air that has been trapped.
pub spec fn is_later_state(now: Pocket, before: Pocket) -> Bool {
  now.arch == before.arch
    and (if before.kind == :fixed { now.kind == :fixed and now.held >= before.held })
}

// Whether the bubble is on its way out by the pocket's highest open lip. Unless the pocket is a
// shell, it has no room for the bubble above that lip.
spec fn is_overflow(bubble: Bubble, pocket: Pocket) -> Bool {
  any side: Side {
    pocket.is_highest_open(side)
      and bubble.is_leaving_by(pocket.arch, side)
      and (pocket.kind == :shell or not pocket.has_room_for(pocket.held + 1, side))
  }
}

spec fn comes_from(bubble: Bubble, earlier: Bubble, pockets: [Pocket]) -> Bool {
  (earlier.may_become(bubble) and bubble != earlier)
    or (earlier.motion is :sliding(i) and 0 <= i < pockets.size and is_overflow(bubble, pockets[i]))
}

// What a tick did that's worth a sound or a splash.
pub type Event =
  | pooled(at: Point, held: Int)
  | spilled(at: Point)
  | tipped(pocket: Int)
  | surfaced(at: Point)

pub fn Sea.new(take pockets: List<Pocket>, take currents: List<Current> = []) -> Sea {
  claim result.pockets == pockets and result.is_still() and result.lost == 0
  claim result.currents == currents

  total = pockets.sum(pocket => pocket.held)
  Sea { pockets, currents, total }
}

pub fn Sea.rising(self) -> Int { @bubbles.size }

pub fn Sea.trapped(self) -> Int {
  claim @rising() + result + @lost == @total

  @pockets.sum(pocket => pocket.held)
}

pub fn Sea.is_still(self) -> Bool { @bubbles.is_empty() }

// The way that air would rise from here, up to the first thing that it meets.
pub fn Sea.way_up(self, from: Point) -> List<Point> {
  var way: List<Point> = [from], bubble = Bubble { at: from, motion: :rising }
  while bubble.motion == :rising {
    :goes_on(moved) = bubble.next_move(@pockets, @currents) else break
    way.push(moved.at)
    bubble = moved
  }

  way
}

// The pocket that air would reach first from here, or none if it would reach the surface.
pub fn Sea.pocket_above(self, from: Point) -> Int? {
  var bubble = Bubble { at: from, motion: :rising }
  loop {
    :goes_on(moved) = bubble.next_move(@pockets, @currents) else return none
    if moved.motion is :sliding(index) { return index }
    bubble = moved
  }
}

pub fn Sea.release(edit self, bubbles: [Bubble]) {
  claim @total == old @total + bubbles.size and @bubbles == old @bubbles + bubbles
  claim @pockets == old @pockets and @lost == old @lost

  @bubbles.extend(bubbles)
  @total += bubbles.size
}

// Moves every bubble on by a sixtieth of a second.
pub fn Sea.tick(edit self) -> List<Event> {
  // No air is made or destroyed, and no pufferfish moves.
  claim @total == old @total
  claim every i in 0..@pockets.size { @pockets[i].kind == (old @pockets)[i].kind }
  claim if old @is_still() { identical(self, old self) }

  // Each bubble has moved on its course, or is overflowing from a pocket that air has just reached.
  claim every bubble in @bubbles {
    any earlier in old @bubbles { comes_from(bubble, earlier, @pockets) }
  }

  // Air is lost only at the surface, and a pocket gains only air that was sliding under it.
  claim @lost <= old @lost + (old @bubbles).count(bubble => bubble.is_at_surface())
  claim every i in 0..@pockets.size {
    @pockets[i].held
      <= (old @pockets)[i].held + (old @bubbles).count(bubble => bubble.motion == :sliding(i))
  }

  var events = List<Event>(), loose = List<Bubble>()
  for done, bubble in @bubbles {
    invariant @total
      == @bubbles.size - done + loose.size + @pockets.sum(pocket => pocket.held) + @lost

    match bubble.next_move(@pockets, @currents) {
      :goes_on(moved) => loose.push(moved)
      :enters(index) => events.push(enter(edit @pockets[index], index, bubble.at, edit loose))
      :surfaces => {
        @lost += 1
        events.push(:surfaced(bubble.at))
      }
    }
  }

  @bubbles = loose
  events
}

// Every pufferfish puffs up or lets go, and any air that it was holding back pours out.
pub fn Sea.turn_fish(edit self) {
  proved require @is_still()
  claim @total == old @total and @lost == old @lost
  claim every i in 0..@pockets.size { @pockets[i].kind == (old @pockets)[i].kind.turned() }
  claim every i in 0..@pockets.size { @pockets[i].held <= (old @pockets)[i].held }

  // The bubbles overflow from the pockets that have let air go.
  claim every bubble in @bubbles {
    any i in 0..@pockets.size {
      @pockets[i].held < (old @pockets)[i].held and is_overflow(bubble, @pockets[i])
    }
  }

  for index in 0..@pockets.size {
    units = @pockets[index].turn_fish()
    @bubbles.append(pouring(@pockets[index], @pockets[index].outlet(), units))
  }
}

// Gives one unit to a pocket, and adds whatever comes out of it to `loose`.
fn enter(edit pocket: Pocket, index: Int, at: Point, edit loose: List<Bubble>) -> Event {
  claim pocket.held + loose.size == old pocket.held + old loose.size + 1
  claim loose[..old loose.size] == old loose
  claim every bubble in loose[old loose.size..] {
    bubble.is_leaving_by(pocket.arch, old pocket.outlet()) and is_overflow(bubble, pocket)
  }

  match pocket.receive() {
    :trapped => :pooled(at, pocket.held)
    :overflowed(side) => {
      loose.push(leaving(pocket, side, at))
      :spilled(pocket.arch.lip(side))
    }
    :tipped(side, units) => {
      loose.append(pouring(pocket, side, units))
      :tipped(index)
    }
  }
}
