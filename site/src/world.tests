import ./helpers { expect_pores_to_fit, stacked, wet }
import ./opening
import ./pore { Grain }

// Returns how often a part was at its limit, since only then could it have gone over.
fn run_checking_pores(edit world: World, ticks: Int) -> Int {
  var pressed_full = 0
  for _ in 0..ticks {
    world.tick()
    pressed_full += expect_pores_to_fit(world)
  }

  pressed_full
}

test "no part holds more than its shape allows, in any tick of a grip or of the recovery" {
  (grain, grip) = (each(Grain.all), each(Grip.squeeze, Grip.wring))
  on_grass_or_in_pool = each(stacked(grain, 0), Sponge(grain, xy(Pool.red.middle(), 650.0)))
  var world = World([on_grass_or_in_pool])
  wet(edit world, 0, :river)
  world.grip = grip
  expect run_checking_pores(edit world, 120) > 100
  world.grip = :loose
  _ = run_checking_pores(edit world, 180)
}

test "no part holds more than its shape allows, in any tick under a pile of full sponges" {
  var world = World(List.filled_by(8, level => stacked(Grain.all[level % 3], level)))
  for sponge in 0..8 { wet(edit world, sponge, :river) }
  expect run_checking_pores(edit world, 300) > 100
}

test "before the first tick, each part has its sponge's grain and the space of its shape" {
  world = opening.world()
  expect world.ledger.pores.size == 8 * 15
  for i, pore in world.ledger.pores { expect pore.grain == world.sponges[i / 15].grain }
  expect_pores_to_fit(world)
}
