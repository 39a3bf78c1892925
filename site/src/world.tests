import math { pi }
import ./cast
import ./helpers {
  carry, empty_sack, expect_pores_to_fit, grip_for, run, sack_on_grass, stacked, turned, wet,
}
import ./loads { in_row, sponges_in_rows }
import ./opening
import ./pore { Grain }

// Returns how often a part was at its limit, since only then could it have gone over.
fn run_checking_pores(edit world: World, ticks: Int) -> Int {
  var pressed_full = 0
  for _ in 0..ticks {
    world.tick()
    pressed_full += expect_pores_to_fit(world)
  }

  pressed_full
}

test "no part holds more than its shape allows, in any tick of a grip or of the recovery" {
  (grain, grip) = (each(Grain.all), each(Grip.squeeze, Grip.wring))
  on_grass_or_in_pool = each(stacked(grain, 0), Body.sponge(grain, xy(Pool.red.middle(), 650.0)))
  var world = World([on_grass_or_in_pool])
  wet(edit world, 0, :river)
  world.grip = grip
  expect run_checking_pores(edit world, 120) > 100
  world.grip = :loose
  _ = run_checking_pores(edit world, 180)
}

test "no part holds more than its shape allows, in any tick under a pile of full sponges" {
  var world = World(List.filled_by(8, level => stacked(Grain.all[level % 3], level)))
  for sponge in 0..8 { wet(edit world, sponge, :river) }
  expect run_checking_pores(edit world, 300) > 100
}

test "before the first tick, each part has its sponge's grain and the space of its shape" {
  world = opening.world()
  expect world.ledger.pores.size == 10 * 15
  for i, pore in world.ledger.pores {
    if world.bodies[i / 15].kind is :sponge(sponge) { expect pore.grain == sponge.grain }
  }

  expect_pores_to_fit(world)
}

fn height(body: Body) -> F64 {
  land.ground - contact.bounds_of(body).low.y - contact.touching_gap
}

// How wide it is across its two lowest corners, and across the other two.
fn foot_and_top(sponge: Body) -> (F64, F64) {
  at = [0, 5, 18, 23].map(node => sponge.nodes[node].at).sorted_by(at => at.y.ordered_bits())
  (at[2].distance(at[3]), at[0].distance(at[1]))
}

test "a full sponge lies a tenth lower than a dry one, and stands up again once it's wrung out" {
  var world = World([stacked(:medium, 0), stacked(:medium, 0, x: 1120.0)])
  wet(edit world, 0, :blue)
  run(edit world, 3.0)
  expect (height(world.bodies[0]) / height(world.bodies[1])).is_near(0.9, 0.015)
  expect foot_and_top(world.bodies[0]).0 > 1.07 * foot_and_top(world.bodies[1]).0

  carry(edit world, 0, xy(Pool.bowl.middle(), 450.0))
  grip_for(edit world, :wring, 3.0)
  carry(edit world, 0, xy(975.0, 540.0))
  hand.let_go(edit world)
  run(edit world, 3.0)
  expect (height(world.bodies[0]) / height(world.bodies[1])).is_near(1.0, 0.03)
}

// A sponge that has lain alone on the grass for three seconds.
fn lying(grain: Grain, quarter_turns: Int, units: Int) -> World {
  half_height = if quarter_turns % 2 == 0 { 33.0 } else { 55.0 }
  var world =
    World([turned(grain, xy(830.0, land.ground - half_height), F64(quarter_turns) * pi / 2.0)])
  wet(edit world, 0, :blue, units: units)
  run(edit world, 3.0)
  world
}

test "whichever way up a sponge lies, the wetter it is the more it slumps, and it keeps its room" {
  set_time_limit(2m)
  (grain, quarter_turns) = (each(Grain.all), each(0..4))
  worlds = [0, 250, 500, 1000].map(units => lying(grain, quarter_turns, units))
  sponges = worlds.map(world => world.bodies[0])
  for i in 1..4 {
    (foot, top) = foot_and_top(sponges[i])
    expect height(sponges[i]) < height(sponges[i - 1]) - 1.0
    expect foot > foot_and_top(sponges[i - 1]).0 + 1.0 and foot > top + 1.0
    expect sponges[i].center().x.is_near(830.0, 2.0)
    expect worlds[i].ledger.pores.sum(pore => pore.space) >= 13_500
    expect_pores_to_fit(worlds[i])
  }

  expect (height(sponges[3]) / height(sponges[0])).is_near(0.9, 0.025)
}

test "two full sponges slump side by side in the basket, and keep their room under a third" {
  var world = World(sponges_in_rows(2) + [Body.sponge(:fine, in_row(1))])
  for i in 0..3 { wet(edit world, i, :river) }
  run(edit world, 5.0)
  for i in 0..3 {
    expect world.bodies[i].water >= 13_500 and world.rides[i].is_counted()
    expect world.bodies[i].nodes[20].at.y - world.bodies[i].nodes[2].at.y < 62.0
  }
}

test "a sponge on a slumped one rests on its outline" {
  var world = World([stacked(:fine, 0), stacked(:coarse, 1)])
  wet(edit world, 0, :blue)
  run(edit world, 3.0)
  underside = land.ground - contact.bounds_of(world.bodies[1]).high.y + contact.touching_gap
  expect underside < 61.0 and underside.is_near(height(world.bodies[0]), 1.5)
}

test "a sack flattens as it empties, to less than half its height, and what's on it comes down too" {
  var world = World([sack_on_grass(), stacked(:fine, 1)]), heights = List<F64>()
  for grams_left in [2000, 1500, 1000, 500, 0] {
    empty_sack(edit world, 0, grams_left: grams_left)
    run(edit world, 2.0)
    expect world.bodies[0].weight() == (100 + grams_left) * 10
    expect height(world.bodies[1]).is_near(height(world.bodies[0]) + 66.0, 2.0)
    heights.push(height(world.bodies[0]))
  }

  expect heights[0].is_near(66.0, 1.5) and heights[4] < 30.0
  for i in 1..5 { expect heights[i] < heights[i - 1] - 8.0 }
}

test "a sack sinks, full or empty, and takes no water or dye" {
  pool = each(Pool.red, Pool.river)
  var world = World([Body.sack(0, xy(pool.middle(), 500.0))])
  if each(false, true) { empty_sack(edit world, 0) }
  run(edit world, 3.0)
  expect contact.bounds_of(world.bodies[0]).high.y > pool.floor
  expect world.in_body(0) == Liquid {}
}

test "a squeeze or a wring does nothing to a sack" {
  var gripped = World([sack_on_grass()]), left_alone = copy gripped
  grip_for(edit gripped, each(Grip.squeeze, Grip.wring), 2.0)
  run(edit left_alone, 2.0)
  expect gripped.bodies == left_alone.bodies and gripped.ledger == left_alone.ledger
}

test "a full sack rests on an empty one or on a dry sponge, and an empty one on either" {
  lower = each(sack_on_grass(number: 1), stacked(:coarse, 0))
  var world = World([lower, sack_on_grass(level: each(1, 4))])
  if lower.is_sack() { empty_sack(edit world, 0) }
  if each(false, true) { empty_sack(edit world, 1) }
  run(edit world, 5.0)
  expect not helpers.are_tangled(world.bodies[0], world.bodies[1])
  expect world.bodies[1].center().x.is_near(830.0, 5.0)
  expect height(world.bodies[0]) > (if lower.is_sack() { 22.0 } else { 60.0 })
}

test "the sacks can be filled once either has lost any salt, but not while he's on a trip" {
  var world = opening.world()
  expect not world.can_fill_sacks()
  world.ledger.melt_into_hollow(each(0, 1), Int(Pool.river), 1)
  world.donkey.errand = each(donkey.Errand.all)
  is_home = world.donkey.errand == :resting
  expect world.can_fill_sacks() == is_home
  world.fill_sacks()
  expect world.in_pool(:river).salt == (if is_home { 0 } else { 1 })
  expect not world.can_fill_sacks()
}

test "a salty sponge gives its salt back to the sacks, and gets lighter by that much" {
  var world = World([Body.sponge(:fine, in_row(0)), sack_on_grass(number: 1)])
  wet(edit world, 0, :red, units: 400)
  helpers.salt(edit world, 0, 20)
  run(edit world, 1.0)
  expect world.donkey.load == 10_200 and world.bodies[1].weight() == 19_800
  world.fill_sacks()
  world.tick()
  expect world.donkey.load == 9000 and world.bodies[1].weight() == 21_000
}

// A pile of `count` sponges that has come to rest on two sacks, one on the other.
fn pile_on_sacks(count: Int, units: Int, grams_left: Int) -> World {
  pile = List.filled_by(count, level => stacked(:fine, level + 2))
  var world = World([sack_on_grass(), sack_on_grass(number: 1, level: 1)] + pile)
  for sack in 0..2 { empty_sack(edit world, sack, grams_left: grams_left) }
  run(edit world, 3.0)
  for i in 2..2 + count { wet(edit world, i, :river, units: units) }
  run(edit world, 3.0)
  world
}

test "two sacks that are filled under a pile lift it smoothly, and press no water out of it" {
  (count, units) = (each(1, 3), each(0, 600))
  var world = pile_on_sacks(count, units, 0)
  expect height(world.bodies[1]) < 60.0

  world.fill_sacks()
  for _ in 0..120 {
    before = height(world.bodies[2])
    world.tick()
    expect -0.5 < height(world.bodies[2]) - before < 2.0 and world.ledger.drops.is_empty()
  }

  for i, never_lowered in pile_on_sacks(count, units, 2000).bodies {
    expect world.bodies[i].center().distance(never_lowered.center()) < 3.0
  }
}

// How far it is across its middle, whichever way it lies.
fn thickness(sack: Body) -> F64 { sack.nodes[2].at.distance(sack.nodes[20].at) }

test "a sack swells where it is, on its peg or in the hand, and the chosen one stays chosen" {
  var world = opening.world()
  empty_sack(edit world, cast.left_sack, grams_left: each(0, 1000))
  empty_sack(edit world, cast.right_sack)
  if each(false, true) { carry(edit world, cast.right_sack, xy(1300.0, 200.0)) }
  run(edit world, 3.0)
  before = copy world
  world.fill_sacks()
  run(edit world, 2.0)
  for i in cast.sacks {
    expect thickness(before.bodies[i]) < 48.0 and thickness(world.bodies[i]).is_near(66.0, 1.5)
    expect world.bodies[i].weight() == 21_000 and world.is_held_up(i)
    expect world.bodies[i].center().distance(before.bodies[i].center()) < 15.0
  }

  expect world.chosen == before.chosen and world.hangings == before.hangings
}

test "a sack that's filled in the river is seen to swell before it's flat again" {
  var world = World([Body.sack(0, xy(1500.0, 530.0))])
  run(edit world, 7.0)
  flat = thickness(world.bodies[0])
  world.fill_sacks()
  run(edit world, 1.2)
  expect thickness(world.bodies[0]) > 2.0 * flat
  run(edit world, 8.8)
  expect thickness(world.bodies[0]).is_near(flat, 1.0)
}
