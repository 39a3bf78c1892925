import math { pi }
import ./helpers { carry, grams, grip_for, run, salt, stacked, turned, wet }
import ./land { Pool }
import ./liquid { Liquid, full_strength }
import ./loads { in_row }
import ./tint
import ./words

test "a dry sponge floats, drinks the pool's color and then sinks" {
  var world = World([Body.sponge(:medium, xy(Pool.yellow.middle(), 540.0))])
  run(edit world, 0.6)
  expect world.bodies[0].center().y < world.surface(:yellow)
  run(edit world, 20.0)
  held = world.in_body(0)
  expect held.water > 14_800 and held.yellow == held.water * 1000 and held.red + held.blue == 0
  expect world.in_pool(:yellow).water == 200_000 - held.water
  expect world.bodies[0].center().y > 650.0
}

// How much each of two stacked sponges ends up with, when only one begins wet.
fn shared(lower: Grain, upper: Grain, wet_one: Int) -> (Int, Int) {
  var world = World([stacked(lower, 0), stacked(upper, 1)])
  wet(edit world, wet_one, :red, units: 600)
  run(edit world, 12.0)
  (world.bodies[0].water, world.bodies[1].water)
}

test "a fine sponge steals from a coarse one, even uphill" {
  (coarse, fine) = shared(:coarse, :fine, 0)

  // It stops once the coarse one's top row is dry. Each row below that keeps another 22 / 120 of
  // its space, which comes to 550 units in each of five columns.
  expect (coarse - 2750).abs() < 150 and coarse + fine == 9000
}

test "a coarse sponge gets nothing from a fine one that's only damp, even downhill" {
  expect shared(:coarse, :fine, 1) == (0, 9000)
}

test "of two sponges that are alike, the lower ends up wetter" {
  (lower, upper) = shared(:coarse, :coarse, each(0, 1))
  expect lower > 2 * upper
}

test "sponges that don't touch trade nothing" {
  var world = World([stacked(:coarse, 0, x: 820.0), stacked(:fine, 0, x: 940.0)])
  wet(edit world, 0, :red, units: 400)
  run(edit world, 3.0)
  expect world.bodies.map(sponge => sponge.water) == [6000, 0]
}

// The corners from which a full sponge drips when it's held still at an angle.
fn dripping_corners(angle: F64) -> Set<Int> {
  var world = World([turned(:coarse, xy(900.0, 200.0), angle)]), found = Set<Int>()
  wet(edit world, 0, :blue)
  for _ in 0..120 { tick(edit world) }
  for drop in world.ledger.drops {
    found.add(world.bodies[0].nodes.find_where(node => node.at == drop.flight.at) else -1)
  }

  found
}

test "a sponge drips from its lowest corners, whichever way up it is" {
  expect dripping_corners(0.0) == Set.of([18, 23])
  expect dripping_corners(0.4) == Set.of([23])
  expect dripping_corners(-0.4) == Set.of([18])
  expect dripping_corners(3.5) == Set.of([0])
}

test "a damp sponge doesn't drip" {
  var world = World([stacked(:medium, 0)])
  wet(edit world, 0, :blue, units: 600)
  run(edit world, 3.0)
  expect world.bodies[0].water == 9000
}

test "in a sponge that stands on end, water settles toward the lower end" {
  var world = World([turned(:medium, xy(900.0, 200.0), pi / 2.0)])
  wet(edit world, 0, :blue, units: 500)
  for _ in 0..600 { tick(edit world) }

  // At rest, each part has about 22 / 260 of its space more than the one above it.
  (top, bottom) = (world.ledger.pores[5].liquid.water, world.ledger.pores[9].liquid.water)
  expect 4 * 70 < bottom - top <= 4 * 85
}

fn percent_red(liquid: Liquid) -> F64 {
  100.0 * F64(liquid.red) / F64(liquid.water * full_strength)
}

test "a color survives the thousands of small trades that carry it to another sponge" {
  red = each(50, 3, 590)
  var world = World([stacked(:coarse, 0), stacked(:fine, 1)])
  wet(edit world, 0, :river, units: 600 - red)
  wet(edit world, 0, :red, units: red)
  run(edit world, 30.0)
  expect world.bodies[1].water > 6000
  for pore in world.ledger.pores {
    if pore.liquid.water > 0 { expect percent_red(pore.liquid).is_near(F64(red) / 6.0, 0.1) }
  }
}

test "a full sponge keeps its color in another pool until it's squeezed" {
  var world = World([Body.sponge(:medium, xy(Pool.blue.middle(), 656.0))])
  wet(edit world, 0, :red)
  run(edit world, 10.0)
  expect world.in_body(0) == Liquid { water: 15_000, red: 15_000_000 }
  grip_for(edit world, :squeeze, 2.0)
  run(edit world, 5.0)
  expect world.in_body(0).blue > world.in_body(0).red
}

test "between two sponges that are alike, water comes to rest as it would within one" {
  var world = World([stacked(:coarse, 0), stacked(:coarse, 1)])
  for sponge in 0..2 { wet(edit world, sponge, :blue, units: 500) }
  for _ in 0..1800 {
    world.touches = contact.find_touches(world.bodies)
    tick(edit world)
    world.ticks += 1
  }

  // The lower has 22 / 120 of a part's space more, less some that's too little to cross.
  (upper, lower) = (world.ledger.pores[15 + 12].liquid.water, world.ledger.pores[2].liquid.water)
  expect 183 - 40 < lower - upper <= 184
}

test "in one tick, water in a corner doesn't reach the sponge's other end" {
  var world = World([stacked(:coarse, 4)])
  world.ledger.soak(4, Int(Pool.blue), 1000)
  world.bodies[0].water = 1000
  tick(edit world)
  expect [3, 9].all(part => world.ledger.pores[part].liquid.water > 0)
  expect [0, 5, 10].all(part => world.ledger.pores[part].liquid.water == 0)
}

fn percent_salt(liquid: Liquid) -> F64 { 100.0 * grams(liquid.salt) / (F64(liquid.water) / 10.0) }

test "a fine sponge that steals from a salty one gets water that's just as salty" {
  var world = World([stacked(:coarse, 0), stacked(:fine, 1)])
  wet(edit world, 0, :river, units: each(300, 600, 1000))
  salt(edit world, 0, 2)
  run(edit world, 30.0)
  for sponge in 0..2 { expect 1.9 < percent_salt(world.in_body(sponge)) < 2.1 }
}

test "salt changes neither where water goes nor its color" {
  var fresh = World([stacked(:coarse, 0), stacked(:fine, 1)])
  wet(edit fresh, 0, :red, units: 600)
  fresh.touches = contact.find_touches(fresh.bodies)
  var salty = copy fresh
  salt(edit salty, 0, 25)
  for _ in 0..300 {
    tick(edit fresh)
    tick(edit salty)
  }

  for i, pore in salty.ledger.pores {
    expect Liquid { ..pore.liquid, salt: 0 } == fresh.ledger.pores[i].liquid
    expect tint.of_pore(pore) == tint.of_pore(fresh.ledger.pores[i])
  }
}

test "a salty sponge weighs its salt too, and what's squeezed out of it takes its share" {
  var world = World([Body.sponge(:fine, in_row(0))])
  wet(edit world, 0, :river, units: 666)
  world.ledger.soak(0, Int(Pool.river), 10)
  salt(edit world, 0, 20)
  run(edit world, 2.0)
  expect world.bodies[0].weight() == 15_000 and world.donkey.load == 15_000
  expect words.wetness(world.in_body(0)) == "67% full of salty clear water"

  carry(edit world, 0, xy(Pool.bowl.middle(), 450.0))
  world.grip = :squeeze
  while world.bodies[0].water > 5000 { world.tick() }
  world.grip = :loose
  run(edit world, 2.0)
  bowl = world.in_pool(:bowl)
  expect bowl.water >= 5000 and grams(bowl.salt).is_near(F64(bowl.water) / 50.0, 0.01)
}
