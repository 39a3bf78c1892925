import math { pi }
import ./body { Body }
import ./donkey { home }
import ./hand
import ./helpers { carry, grams, run, sack_on_grass, stacked, turned_sack, wet }
import ./land { Pool }
import ./ledger { full_sack }
import ./liquid { Liquid }
import ./loads { off_center }
import ./opening
import ./vector { xy }

test "nothing melts in two minutes of waiting, or when he then takes the sponges to the river" {
  set_time_limit(2m)
  var world = opening.world()
  run(edit world, 120.0)
  world.donkey.set_out()
  while world.donkey.errand != :resting { world.tick() }
  expect world.donkey.load_going_in == 9000 and (world.donkey.load - 38_000).abs() < 1000
  run(edit world, 20.0)
  expect world.ledger.sacks == [full_sack, full_sack] and world.specks.is_empty()
}

test "a sack melts right away in a pool or the river, which keeps its level and its color" {
  pool = each(Pool.red, Pool.yellow, Pool.blue, Pool.river)
  var world = World([Body.sack(1, xy(pool.middle(), 530.0))])
  before = copy world.in_pool(pool)
  run(edit world, 2.0)
  expect 0 < world.ledger.sacks[1] < full_sack and not world.specks.is_empty()
  run(edit world, 5.0)
  expect world.ledger.sacks == [full_sack, 0] and world.specks.is_empty()
  expect world.in_pool(pool) == Liquid { ..before, salt: full_sack }
}

test "a sack that's held just above the water doesn't melt" {
  (gap, does_melt) = each((8.0, false), (-2.0, true))
  var world = World([Body.sack(0, xy(1500.0, 500.0))])
  carry(edit world, 0, xy(1500.0, world.surface(:river) - 33.0 - gap))
  expect (world.ledger.sacks[0] < full_sack) == does_melt
}

test "the bowl takes a quarter of its water's weight, and more once more water is added" {
  var world = World([sack_on_grass()])
  world.ledger.drain(Int(Pool.red), Int(Pool.bowl), 20_000)
  carry(edit world, 0, xy(Pool.bowl.middle(), 640.0))
  hand.let_go(edit world)
  for seconds in [28.5, 60.0] {
    run(edit world, seconds)
    expect grams(world.in_pool(:bowl).salt) == 500.0 and world.bodies[0].weight() == 16_000
    expect world.specks.is_empty()
  }

  world.ledger.drain(Int(Pool.red), Int(Pool.bowl), 4000)
  run(edit world, 1.0)
  expect grams(world.in_pool(:bowl).salt) == 600.0

  carry(edit world, 0, xy(830.0, 400.0))
  world.ledger.drain(Int(Pool.bowl), Int(Pool.river), 24_000)
  expect grams(world.in_pool(:river).salt) == 600.0 and grams(world.ledger.sacks[0]) == 1400.0
}

test "a puddle melts a sack that lies in it and not one further off, and takes the salt to the river" {
  var world = World([sack_on_grass(), sack_on_grass(number: 1, x: 1000.0)])
  world.ledger.drain(Int(Pool.red), land.hollow_at(830.0), 400)
  run(edit world, 12.0)
  expect 9.0 < grams(world.in_pool(:river).salt) <= 10.0
  expect world.ledger.sacks == [full_sack - world.in_pool(:river).salt, full_sack]
}

test "a dry sponge that lies on a sack for a minute takes nothing" {
  var world = World([sack_on_grass(), stacked(:fine, 1)])
  run(edit world, 60.0)
  expect not world.touches.is_empty()
  expect world.in_body(1) == Liquid {} and world.ledger.sacks[0] == full_sack
}

test "a sack melts into the wet parts that it touches, whichever is on top" {
  (sack_level, touched_row) = each((0, 2), (1, 0))
  var world = World([sack_on_grass(level: sack_level), stacked(:fine, 1 - sack_level)])
  wet(edit world, 1, :river, units: 500)
  run(edit world, 0.5)
  expect not world.specks.is_empty()
  for column in 0..5 {
    expect world.ledger.pores[15 + 5 * touched_row + column].liquid.salt > 0
  }

  expect world.bodies[1].salt == full_sack - world.ledger.sacks[0]
}

test "what a sack loses to a full sponge is in that sponge, or in the water that has left it" {
  var world = World([sack_on_grass(), stacked(:fine, 1)])
  wet(edit world, 1, :red)
  run(edit world, 15.0)
  outside = world.ledger.in_drops().plus(world.ledger.in_hollows(land.first_puddle, 13))
  in_water = world.in_body(1).salt + outside.salt + world.in_pool(:river).salt
  expect grams(world.in_body(1).salt) > 100.0 and in_water == full_sack - world.ledger.sacks[0]
}

test "one trip melts three quarters of a sack on the basket's floor, however it lies there" {
  set_time_limit(2m)
  (x, angle) = (home + each(-off_center, 0.0, off_center), each(0.0, pi / 2.0, pi))
  sack = turned_sack(0, xy(x, 330.0), angle)

  // The river is lower if some of it has been taken elsewhere.
  var world = World([sack])
  world.ledger.drain(Int(Pool.river), Int(Pool.bowl), each(0, 58_000))
  run(edit world, 1.0)
  world.donkey.set_out()
  while world.donkey.errand != :resting { world.tick() }
  expect world.donkey.load_going_in == 21_000 and world.ledger.sacks[0] <= full_sack / 4
  expect world.donkey.load == world.bodies[0].weight()
}

test "a sack that's filled in the water melts again" {
  pool = each(Pool.red, Pool.river)
  var world = World([Body.sack(0, xy(pool.middle(), 530.0))])
  run(edit world, 7.0)
  expect world.ledger.sacks[0] == 0 and world.specks.is_empty()
  world.fill_sacks()
  run(edit world, 1.0)
  expect grams(world.ledger.sacks[0]) == 1580.0 and not world.specks.is_empty()
  run(edit world, 9.0)
  expect world.ledger.sacks == [0, full_sack] and grams(world.in_pool(pool).salt) == 2000.0
}
