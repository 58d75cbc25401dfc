// A pocket is an arch with the air that's trapped under it. A slope is a pocket too. Its highest
// lip is its crown, so it holds nothing and passes every bubble on.
import ./arch { Arch, room_grows_with_depth }
import ./space { Side }

// The room that one unit of air takes up.
pub const unit_area = 400

// A shell is hinged at its lower lip, and tips its whole load over the other as soon as it's full.
// A guarded pocket has a pufferfish at one lip, which is closed while the fish is puffed up.
pub type Kind = fixed | shell | guarded(Side, is_puffed: Bool)

fn Kind.leaves_open(self, side: Side) -> Bool { self != :guarded(side, true) }

// A pufferfish swells or shrinks where it is.
pub spec fn Kind.turned(self) -> Kind {
  if self is :guarded(side, is_puffed) { :guarded(side, not is_puffed) } else { self }
}

pub type Pocket {
  pub readonly arch: Arch,
  pub readonly kind: Kind,
  pub readonly held: Int,
  // The y of the air's underside. It follows from `held`, and is kept because every bubble asks.
  pub readonly waterline: Int,
  // Two open lips at the same height take turns, and this one's is next.
  turn: Side = :left,
}
  claim @held >= 0

  // No trapped air ever lies below an open lip.
  claim every side: Side {
    if @kind.leaves_open(side) { @held * unit_area <= @arch.room_above(@arch.lip(side).y) }
  }

  // Nor does the waterline, which is what bubbles meet and what's drawn.
  claim @waterline >= @arch.crown.y
  claim every side: Side {
    if @kind.leaves_open(side) { @waterline <= @arch.lip(side).y }
  }

  // No shell ever sits full.
  claim if @kind == :shell and @held > 0 {
    every side: Side {
      (@held + 1) * unit_area <= @arch.room_above(@arch.lip(side).y)
    }
  }

  // The rock never moves, and only a pufferfish changes which lips are open.
  claim every method { @arch == old @arch }
  claim every method except [turn_fish] { @kind == old @kind }

// What became of a unit of air that reached a pocket.
pub type Arrival = trapped | overflowed(Side) | tipped(Side, units: Int)

// The pocket starts with `held` units, or with as many of them as it can keep.
pub fn Pocket.new(arch: Arch, held: Size = 0, kind: Kind = :fixed) -> Pocket {
  claim result.arch == arch and result.kind == kind
  claim result.held == min(held, result.most_kept())

  var pocket = Pocket { arch, kind, held: 0, waterline: arch.crown.y }
  pocket.fill_to(min(held, pocket.most_kept()))
  pocket
}

pub spec fn Pocket.is_highest_open(self, side: Side) -> Bool {
  @kind.leaves_open(side)
    and (every other: Side {
      if @kind.leaves_open(other) { @arch.lip(side).y <= @arch.lip(other).y }
    })
}

pub spec fn Pocket.has_room_for(self, units: Int, above: Side) -> Bool {
  units * unit_area <= @arch.room_above(@arch.lip(above).y)
}

pub spec fn Pocket.is_full_with(self, units: Int) -> Bool {
  every side: Side {
    if @is_highest_open(side) {
      @has_room_for(units, side) and not @has_room_for(units + 1, side)
    }
  }
}

// The lip that the next overflow will leave by.
pub fn Pocket.outlet(self) -> Side {
  claim @is_highest_open(result)

  if @kind is :guarded(side, true) { return side.opposite() }
  if @arch.has_level_lips() { return @turn }
  if @arch.left.y < @arch.right.y { :left } else { :right }
}

// The y down to which the pocket can fill.
pub fn Pocket.brim(self) -> Int { @arch.lip(@outlet()).y }

pub fn Pocket.capacity(self) -> Int {
  claim @has_room_for(result, @outlet()) and not @has_room_for(result + 1, @outlet())

  @arch.area_above(@brim()) / unit_area
}

// A shell tips on its last unit, so it keeps one less than it has room for.
fn Pocket.most_kept(self) -> Int {
  if @kind == :shell { max(0, @capacity() - 1) } else { @capacity() }
}

// The y at which a rising bubble is stopped, by the pocket's ceiling or by its air.
pub fn Pocket.underside_at(self, x: Int) -> Int { max(@arch.ceiling_at(x), @waterline) }

// Whether the place is in the pocket's rock or in its air, edges included.
pub spec fn Pocket.is_met_at(self, x: Int, y: Int) -> Bool {
  @arch.left.x <= x <= @arch.right.x
    and y >= @arch.top_at(x)
    and (y <= @arch.ceiling_at(x) or y <= @waterline)
}

pub fn Pocket.receive(edit self) -> Arrival {
  claim (result is :tipped(_, _)) == (@kind == :shell and old @held + 1 >= old @capacity())
  claim match result {
    :trapped => @held == old @held + 1
    :overflowed(side) =>
      @held == old @held and @is_highest_open(side) and not @has_room_for(@held + 1, side)
    :tipped(side, units) => units == old @held + 1 and @held == 0 and @is_highest_open(side)
  }

  // Air leaves by the lip that was shown. Level lips then take turns, but a shell has one hinge.
  spec are_level = old (@is_highest_open(:left) and @is_highest_open(:right))
  claim match result {
    :trapped => @outlet() == old @outlet()
    :overflowed(side) => side == old @outlet() and (@outlet() != side) == are_level
    :tipped(side, _) => side == old @outlet() and @outlet() == side
  }

  if @kind == :shell and @held + 1 >= @capacity() {
    units = @held + 1
    @fill_to(0)
    return :tipped(@outlet(), units)
  }

  if @held < @capacity() {
    @fill_to(@held + 1)
    return :trapped
  }

  outlet = @outlet()
  @turn = outlet.opposite()
  :overflowed(outlet)
}

// Has a pufferfish puff up or let go. Returns how many units no longer fit, and so must leave by
// the outlet.
pub fn Pocket.turn_fish(edit self) -> Int {
  claim result >= 0 and @held + result == old @held
  claim if result > 0 { @held == @capacity() }
  claim @kind == (old @kind).turned() and @turn == old @turn
  claim if old @kind is not :guarded(_, _) { identical(self, old self) }

  :guarded(side, is_puffed) = @kind else return 0
  (before, turn) = (@held, @turn)
  self = Pocket(@arch, held: before, kind: :guarded(side, not is_puffed))
  @turn = turn
  before - @held
}

fn Pocket.fill_to(edit self, held: Int) {
  proved require 0 <= held <= @most_kept()

  // What fits above the higher lip fits above the lower one too.
  proof room_grows_with_depth(
    @arch,
    min(@arch.left.y, @arch.right.y),
    max(@arch.left.y, @arch.right.y),
  )
  @waterline = waterline_for(@arch, @brim(), held, @capacity())
  @held = held
}

// The air fills the same share of the hollow as of the capacity, so a full pocket looks brimful.
fn waterline_for(arch: Arch, brim: Int, held: Int, capacity: Int) -> Int {
  if held == 0 { return arch.crown.y }
  wanted = held * arch.area_above(brim)
  var y = arch.crown.y
  while y < brim and arch.area_above(y) * capacity < wanted { y += 1 }
  y
}
