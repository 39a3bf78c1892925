import ./helpers { run, sack_on_grass, stacked }

// Lets a drop of red fall from high above `x`. The first sponge only supplies it.
fn drop_over(edit world: World, x: F64) {
  world.ledger.soak(0, Int(Pool.red), 500)
  world.ledger.drip(0, 500, Flight { at: xy(x, 300.0), source: 0 })
}

test "a drop lands in whatever is under it" {
  var world = World([stacked(:fine, 0, x: 1100.0), stacked(:coarse, 0)])
  for x in [660.0, 830.0, 950.0] { drop_over(edit world, x) }
  run(edit world, 0.9)
  expect world.ledger.drops.is_empty()
  expect world.in_pool(:bowl).red == 500_000 and world.in_body(1).red == 500_000
  expect world.ledger.hollows[land.hollow_at(950.0)].red == 500_000
}

test "a drop soaks into the part that it hits" {
  (x, part) = each((786.0, 0), (830.0, 2), (874.0, 4))
  var world = World([stacked(:fine, 0, x: 1100.0), stacked(:coarse, 0)])
  drop_over(edit world, x)
  for _ in 0..60 { tick(edit world) }
  expect world.ledger.pores[pore_of(1, part)].liquid.water == 500
}

test "a drop passes in front of the sponge that it fell from" {
  var world = World([stacked(:coarse, 0)])
  drop_over(edit world, 830.0)
  run(edit world, 0.9)
  expect world.splashes.map(splash => splash.at) == [xy(830.0, land.ground)]
}

test "a puddle sinks away to the river" {
  var world = World([stacked(:fine, 0, x: 1100.0)])
  drop_over(edit world, 800.0)
  run(edit world, 15.0)
  expect world.in_pool(:river).red == 500_000
}

test "a pool that's overfilled runs off to the river" {
  var world = World([])
  world.ledger.drain(Int(Pool.blue), Int(Pool.bowl), 100_000)
  world.tick()
  expect world.in_pool(:bowl).water == 58_300 and world.in_pool(:river).blue == 41_700_000
}

test "after three bowlfuls have been emptied into it, the river is still below the grass" {
  var world = World([])
  for pool in [Pool.red, Pool.yellow, Pool.blue] {
    world.ledger.drain(Int(pool), Int(Pool.river), 58_000)
  }

  world.tick()
  expect world.surface(:river) > land.ground
}

test "a drop splashes where it lands, and the splash soon fades" {
  var world = World([stacked(:fine, 0, x: 1100.0)])
  drop_over(edit world, 660.0)
  run(edit world, 1.0)
  expect world.splashes.map(splash => splash.at) == [xy(660.0, Pool.bowl.floor)]
  run(edit world, 1.0)
  expect world.splashes.is_empty()
}

test "a sponge that's opening sucks in a drop that would have missed it" {
  is_opening = each(false, true)
  var world = World([stacked(:fine, 0, x: 1100.0), stacked(:coarse, 4)])
  if is_opening and edit world.bodies[1].kind is :sponge(sponge) { sponge.squash = 0.1 }
  drop_over(edit world, 900.0)
  tick(edit world)
  expect world.in_body(1).red == (if is_opening { 500_000 } else { 0 })
}

test "a large puddle spreads along the meadow, and not into the bowl" {
  var world = World([])
  world.ledger.drain(Int(Pool.red), first_puddle, 9000)
  run(edit world, 3.0)
  expect world.ledger.hollows[first_puddle + 1].red > 2_000_000 and world.in_pool(:bowl).water == 0
}

test "a puddle spreads both ways" {
  var world = World([])
  world.ledger.drain(Int(Pool.red), first_puddle + 4, 9000)
  run(edit world, 3.0)
  expect [3, 5].all(strip => world.ledger.hollows[first_puddle + strip].water > 1500)
}

test "a drop passes a sack by, and takes no salt from it" {
  var world = World([stacked(:fine, 0, x: 1100.0), sack_on_grass(level: 2)])
  drop_over(edit world, 830.0)
  for _ in 0..60 { tick(edit world) }
  expect world.ledger.hollows[land.hollow_at(830.0)].red > 0
  expect world.in_body(1).water == 0 and world.ledger.sacks[0] == ledger.full_sack
}
