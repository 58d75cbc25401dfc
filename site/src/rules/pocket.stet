// A pocket is an arch with the air that's trapped under it. A slope is a pocket too. Its highest
// lip is its crown, so it holds nothing and passes every bubble on.
import ./arch { Arch }
import ./space { Side }

// The room that one unit of air takes up.
pub const unit_area = 400

// A shell is hinged at its lower lip, and tips its whole load over the other as soon as it's full.
pub type Kind = fixed | shell

pub type Pocket {
  pub readonly arch: Arch,
  pub readonly kind: Kind,
  pub readonly held: Int,
  // The y of the air's underside. It follows from `held`, and is kept because every bubble asks.
  pub readonly waterline: Int,
  // Two lips at the same height take turns, and this one's is next.
  turn: Side = :left,
}
  // The air that is trapped all fits above the highest lip.
  claim @held >= 0
  claim @held * unit_area <= @arch.area_above(min(@arch.left.y, @arch.right.y))

// What became of a unit of air that reached a pocket.
pub type Arrival = trapped | overflowed(Side) | tipped(Side, units: Int)

// The pocket starts with `held` units, or with as many of them as fit.
pub fn Pocket.new(arch: Arch, held: Size = 0, kind: Kind = :fixed) -> Pocket {
  var pocket = Pocket { arch, kind, held: 0, waterline: arch.crown.y }
  pocket.fill_to(min(held, pocket.capacity()))
  pocket
}

// The lip that the next overflow will leave by.
pub fn Pocket.outlet(self) -> Side {
  claim every side: Side { @arch.lip(result).y <= @arch.lip(side).y }

  if @arch.left.y == @arch.right.y { return @turn }
  if @arch.left.y < @arch.right.y { :left } else { :right }
}

// The y down to which the pocket can fill.
pub fn Pocket.brim(self) -> Int { @arch.lip(@outlet()).y }

pub fn Pocket.capacity(self) -> Int { @arch.area_above(@brim()) / unit_area }

// The y at which a rising bubble is stopped, by the pocket's ceiling or by its air.
pub fn Pocket.underside_at(self, x: Int) -> Int { max(@arch.ceiling_at(x), @waterline) }

pub fn Pocket.receive(edit self) -> Arrival {
  claim @arch == old @arch and @kind == old @kind
  claim (result is :tipped(_, _)) == (@kind == :shell and old @held + 1 >= old @capacity())
  claim match result {
    :trapped => @held == old @held + 1

    // Air leaves only by the highest lip, and only if there's no room for it above that lip.
    :overflowed(outlet) => {
      @held == old @held
        and (every side: Side { @arch.lip(outlet).y <= @arch.lip(side).y })
        and (@held + 1) * unit_area > @arch.area_above(@arch.lip(outlet).y)
    }
    :tipped(outlet, units) => units == old @held + 1 and @held == 0 and outlet == old @outlet()
  }

  if @kind == :shell and @held + 1 >= @capacity() {
    units = @held + 1
    @fill_to(0)
    return :tipped(@outlet(), units)
  }

  if @held < @capacity() {
    @fill_to(@held + 1)
    return :trapped
  }

  outlet = @outlet()
  @turn = outlet.opposite()
  :overflowed(outlet)
}

fn Pocket.fill_to(edit self, held: Int) {
  proved require 0 <= held <= @capacity()

  @waterline = waterline_for(@arch, @brim(), held, @capacity())
  @held = held
}

// The air fills the same share of the hollow as of the capacity, so a full pocket looks brimful.
fn waterline_for(arch: Arch, brim: Int, held: Int, capacity: Int) -> Int {
  if held == 0 { return arch.crown.y }
  wanted = held * arch.area_above(brim)
  var y = arch.crown.y
  while y < brim and arch.area_above(y) * capacity < wanted { y += 1 }
  y
}
