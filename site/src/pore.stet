// One part of a sponge: how much it can hold, how hard it sucks, and which way its water runs.
import ./liquid { Liquid }

// The pore space of a part that isn't squashed at all.
pub const open_space = 1000

// Heights are in the scene's pixels, and suction is in thousandths of one.
pub const head_per_pixel = 1000

// `pull` is how many pixels high a dry, open part could lift water.
pub table Grain | label: Str | pull: Int {
  coarse        | "Coarse"   | 120
  medium        | "Medium"   | 260
  fine          | "Fine"     | 600
}

// Heights stay within this of the scene's top edge, so one part is never more than twice as far
// above another.
pub const greatest_height = 9999
pub type Rise = Int where -2 * greatest_height <= it <= 2 * greatest_height

pub type Space = Int where 0 <= it <= open_space

pub type Pore {
  pub readonly grain: Grain,
  pub readonly space: Space = open_space,
  pub readonly liquid: Liquid = Liquid {},
}
  // No part of a sponge holds more than its current pore space.
  claim @liquid.water <= @space

pub fn Pore.new(grain: Grain) -> Pore { Pore { grain } }

// A part of a sack. With no space, it makes no difference what its grain is.
pub const shut = Pore { grain: :coarse, space: 0 }

pub fn Pore.room(self) -> Int { @space - @liquid.water }

// Takes up to `units` of water from `source`, as far as there's room.
pub fn Pore.drink(edit self, edit source: Liquid, units: Int) {
  @liquid = @liquid.plus(source.draw(min(units, @room())))
}

pub fn Pore.dissolve(edit self, edit sack: Int, units: Int) -> Int {
  @liquid.dissolve(edit sack, units)
}

pub fn Pore.without_salt(self) -> Pore { Pore { ..self, liquid: @liquid.without_salt() } }

pub fn Pore.give(edit self, units: Int) -> Liquid { @liquid.draw(units) }

// Opens or closes the pores, and returns what that drives out. If anything has to go, it's at
// least `least` units, or all there is, so that water leaves in drops and not as a mist.
pub fn Pore.resize(edit self, space: Space, least: Int) -> Liquid {
  claim @space == space
  claim (result.water > 0) == (old @liquid.water > space)

  excess = @liquid.water - space
  driven_out = @liquid.draw(if excess > 0 { max(excess, least) } else { 0 })
  @space = space
  driven_out
}

// Empty pores suck, and fine ones suck harder. A part that's full or shut doesn't suck at all.
pub fn Pore.suction(self) -> Int { @grain.pull * @room() }

// Water runs from a high head to a low one.
pub fn Pore.head(self, height: Rise) -> Int { height * head_per_pixel - @suction() }

// How many units pass in one tick from a part to one that it touches, and is `rise` pixels below.
// It's one `slowness`th of what would bring their heads level.
pub fn flow(from: Pore, to: Pore, rise: Rise, slowness: Int) -> Int {
  require slowness >= 1
  claim never panics
  spec gap = from.head(0) - to.head(rise)
  spec gap_per_unit = from.grain.pull + to.grain.pull
  claim 0 <= result <= min(from.liquid.water, to.room())
  claim (result > 0) == (from.liquid.water > 0 and to.room() > 0 and gap >= gap_per_unit * slowness)

  // It never overshoots, which would make the water slosh back and forth for ever.
  claim if result > 0 { result * gap_per_unit <= gap }

  leveling = (from.head(0) - to.head(rise)) / (from.grain.pull + to.grain.pull)
  (leveling / slowness).clamp(0, min(from.liquid.water, to.room()))
}

// The claims about flow measure with `head`, as its code does. These say what a head must be like.
pub proof fn head_follows_height_and_suction(pore: Pore, other: Pore, height: Rise) {
  claim pore.head(height) == pore.head(0) + height * 1000
  claim pore.head(0) == -pore.grain.pull * (pore.space - pore.liquid.water)
  claim (pore.head(0) == 0) == (pore.liquid.water == pore.space)
  claim if pore.grain == other.grain {
    (pore.head(0) < other.head(0))
      == (pore.space - pore.liquid.water > other.space - other.liquid.water)
  }
}

// Side by side, a finer part never loses water to a coarser one that has no more room. And it takes
// water from one that's full, if it's at least half empty itself.
pub proof fn fine_robs_coarse(fine: Pore, coarse: Pore, slowness: Int) {
  require slowness >= 1
  require (fine.grain, coarse.grain) is (:fine, :medium) | (:fine, :coarse) | (:medium, :coarse)
  claim if fine.room() >= coarse.room() { flow(fine, coarse, 0, slowness) == 0 }
  claim if coarse.liquid.water == open_space and fine.room() >= open_space / 2 and slowness <= 100 {
    flow(coarse, fine, 0, slowness) > 0
  }
}

// Between two parts that are alike, water never climbs.
pub proof fn nothing_climbs_without_suction(pore: Pore, rise: Rise, slowness: Int) {
  require slowness >= 1 and rise >= 0
  claim flow(pore, pore, rise, slowness) == 0
}
