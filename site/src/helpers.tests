import ./land
import ./pore { Grain }
import ./sponge { Sponge, ticks_per_second }
import ./vector { xy }
import ./world { World }

// A sponge on the meadow, with `level` others under it.
pub fn stacked(grain: Grain, level: Int, x: F64 = 830.0) -> Sponge {
  Sponge(grain, xy(x, land.ground - 33.0 - 66.0 * F64(level)))
}

pub fn run(edit world: World, seconds: F64) {
  for _ in 0..(seconds * F64(ticks_per_second)).to_int_clamped(0, 99_999) { world.tick() }
}
