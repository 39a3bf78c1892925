// What a sponge has and a sack hasn't: it gives way to a grip, slumps when it's wet, and drips.
import math { pi }
import ./body { columns, node_count, part_size, rows, tick_seconds }
import ./pore { Grain }
import ./vector { Vector, approach, blend, xy }

// In tenths of a gram.
pub const dry_weight = 3000

pub type Grip = loose | squeeze | wring

pub data Sponge {
  grain: Grain,

  // The grip on it, and how far it's been squeezed and wrung, each from 0 to 1.
  grip: Grip = :loose,
  squash: F64 = 0.0,
  twist: F64 = 0.0,

  // How far it has slumped toward its last column and toward its last row, each from -1 to 1.
  slump: Vector = Vector {},

  // How far the next drip has swollen at each corner, from 0 to 1.
  beads: [F64; 4] = [0.0; 4],
}

// How far either grip has closed it, from 0 to 1.
pub fn Sponge.pinch(self) -> F64 { max(@squash, @twist) }

// It's been let go, and is still filling out again.
pub fn Sponge.is_opening(self) -> Bool { @grip == :loose and @pinch() > 0.0 }

// A squeeze flattens a sponge, and a wring twists it into a rope. Both pinch the middle most.
pub fn Sponge.shape(self) -> List<Vector> {
  width = F64(columns) * (1.0 - 0.07 * @pinch())
  List.filled_by(node_count, node => {
    (across, down) = body.place_of(node)
    waist = (across * pi).sin()
    squeezed = 1.0 - @squash * (0.38 + 0.17 * waist)
    wrung = 1.0 - @twist * (0.56 + 0.14 * waist)
    (x, y) = (2.0 * across - 1.0, 2.0 * down - 1.0)
    xy(
      sunk(x, @slump.x) * spread(y, @slump.y) * width,
      sunk(y, @slump.y) * spread(x, @slump.x) * F64(rows) * min(squeezed, wrung),
    ) * part_size / 2.0
  })
}

// A slump makes each layer thinner and wider, and most of all at the foot, so a part keeps nearly
// all of its area. `layer` runs from -1 to 1 through the sponge, and is 1 where `slump` points.
fn sunk(layer: F64, slump: F64) -> F64 {
  layer * (1.0 - 0.09 * slump.abs()) + 0.0225 * slump * (1.0 - layer * layer)
}

fn spread(layer: F64, slump: F64) -> F64 { 1.0 + 0.055 * (slump.abs() + slump * layer) }

// Slumps for one tick toward whichever side is lowest, or stands up again. It's down all the way at
// nine tenths full, since it drips. Returns false if its shape is sure to be as it was.
pub fn Sponge.settle(edit self, axis: Vector, burden: F64, wetness: F64) -> Bool {
  down = xy(axis.y, axis.x)
  depth = burden * min(1.0, wetness / 0.9) * (1.0 - @pinch())
  goal = xy(down.x * down.x.abs(), down.y * down.y.abs()) * depth
  if goal.distance(@slump) < 0.001 { return false }
  @slump += (goal - @slump).limited_to(tick_seconds)
  true
}

// Gives way to a grip for one tick, or recovers from the last. The wetter it is, the longer that
// takes. Returns false if its shape is sure to be as it was.
pub fn Sponge.yield_to(edit self, grip: Grip, wetness: F64) -> Bool {
  @grip = grip
  if grip == :loose and @squash == 0.0 and @twist == 0.0 { return false }
  recovery = tick_seconds / blend(0.08, 0.9, wetness)
  @squash = pressed(@squash, grip == :squeeze, 0.7, recovery)
  @twist = pressed(@twist, grip == :wring, 1.0, recovery)
  true
}

fn pressed(amount: F64, is_pressing: Bool, seconds: F64, recovery: F64) -> F64 {
  if is_pressing { return approach(amount, 1.0, tick_seconds / seconds) }
  approach(amount, 0.0, (amount + 0.1) * recovery)
}

// Swells the bead at a corner, or shrinks it. Returns true if it falls.
pub fn Sponge.swell_bead(edit self, corner: Int, growth: F64) -> Bool {
  @beads[corner] = max(0.0, @beads[corner] + growth)
  if @beads[corner] < 1.0 { return false }
  @beads[corner] = 0.0
  true
}
