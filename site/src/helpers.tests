import ./hand
import ./land { Pool }
import ./pore { Grain }
import ./sponge { Grip, Node, Sponge, part_count, ticks_per_second }
import ./vector { Vector, heading, xy }
import ./world { World, pore_of }

// A sponge on the meadow, with `level` others under it.
pub fn stacked(grain: Grain, level: Int, x: F64 = 830.0) -> Sponge {
  Sponge(grain, xy(x, land.ground - 33.0 - 66.0 * F64(level)))
}

// A sponge at rest in the air, turned clockwise by `angle`.
pub fn turned(grain: Grain, center: Vector, angle: F64) -> Sponge {
  var sponge = Sponge(grain, Vector {})
  for edit node in sponge.nodes {
    at = node.at.turned(heading(angle)) + center
    node = Node { at, was: at }
  }

  sponge
}

pub fn run(edit world: World, seconds: F64) {
  for _ in 0..(seconds * F64(ticks_per_second)).to_int_clamped(0, 99_999) { world.tick() }
}

// Puts `units` from a pool into each part of a sponge.
pub fn wet(edit world: World, sponge: Int, pool: Pool, units: Int = 1000) {
  for part in 0..part_count { world.ledger.soak(pore_of(sponge, part), Int(pool), units) }
  world.sponges[sponge].water = world.in_sponge(sponge).water
}

// Picks a sponge up by its middle, and holds it at `point` for a second and a half.
pub fn carry(edit world: World, sponge: Int, point: Vector) {
  hand.choose(edit world, sponge)
  if world.hold is none { hand.pick_up(edit world, world.sponges[sponge].center()) }
  hand.carry_to(edit world, point)
  run(edit world, 1.5)
}

pub fn grip_for(edit world: World, grip: Grip, seconds: F64) {
  world.grip = grip
  run(edit world, seconds)
  world.grip = :loose
}
