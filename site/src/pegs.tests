import random
import ./cast
import ./gestures { drag, for_three_seconds }
import ./hand { carry_to, let_go, pick_up }
import ./helpers { hangs_under, run, stacked }
import ./loads { add_any, fill_anyhow, first_few }
import ./opening

test "a sponge that's let go at a peg hangs there until it's picked up" {
  var world = World([stacked(:fine, 0)])
  helpers.carry(edit world, 0, places[1])
  let_go(edit world)
  run(edit world, 6.0)
  expect world.bodies[0].center().distance(places[1] + xy(0.0, 66.0)) < 10.0
  helpers.carry(edit world, 0, xy(900.0, 300.0))
  let_go(edit world)
  run(edit world, 2.0)
  expect world.hangings.is_empty() and world.bodies[0].center().y > 540.0
}

test "a peg holds only one sponge" {
  var world = World([stacked(:fine, 0), stacked(:fine, 0, x: 1000.0)])
  for sponge in 0..2 {
    helpers.carry(edit world, sponge, places[3])
    let_go(edit world)
  }

  expect world.hangings.map(hanging => hanging.body) == [0]
}

test "a sack that's hung back on the tree's right-hand peg hangs there, full, empty or filled" {
  (y, is_empty) = (each(168.0, 158.0), each(false, true))
  var world = opening.world()
  if is_empty { helpers.empty_sack(edit world, cast.right_sack) }
  for point in [xy(1622.0, 400.0), xy(1622.0, y)] {
    helpers.carry(edit world, cast.right_sack, point)
  }

  let_go(edit world)
  for _ in 0..2 {
    run(edit world, 5.0)
    expect hangs_under(world.bodies[cast.left_sack], 4)
      and hangs_under(world.bodies[cast.right_sack], 5)
    world.fill_sacks()
  }
}

test "a sponge that's let go above and to the left of a pool's peg hangs under it" {
  peg = each(1, 0)
  var world = opening.world()
  drag(edit world, cast.on_stack, places[peg] - xy(30.0, 20.0), for_three_seconds())
  let_go(edit world)
  run(edit world, 5.0)
  expect hangs_under(world.bodies[cast.top_of_stack], peg)
}

// The first has just been caught by `peg`, from anywhere in its reach. The others hang on the pegs
// nearby, some of which are free. Each is a sponge of any wetness or a sack of any fullness.
fn just_caught(peg: Int, edit dice: random.Rng) -> World {
  var bodies = List<Body>()
  taken = first_few(places.size).filter(i => (i - peg).abs() == 1 and dice.below(4) > 0)
  for center in [xy(900.0, 100.0)] + taken.map(other => places[other] + xy(0.0, 60.0)) {
    angle = 6.3 * dice.float()
    add_any(edit bodies, :medium, center, angle, 2, edit dice)
  }

  var world = World(bodies)
  fill_anyhow(edit world, bodies.size, edit dice)
  for i, other in taken { hang(edit world, i + 1, other) }
  pick_up(edit world, world.bodies[0].part_center(dice.below(15)))
  helpers.carry(edit world, 0, xy(places[peg].x, 20.0))
  while world.hold is not none {
    carry_to(edit world, places[peg] + xy(dice.float() - 0.5, dice.float() - 0.5) * 160.0)
    run(edit world, dice.float())
    if in_reach(world) == peg { let_go(edit world) }
  }

  world
}

fn expect_all_to_hang(world: World) {
  for hanging in world.hangings { expect hangs_under(world.bodies[hanging.body], hanging.peg) }
}

test "whatever any peg catches hangs under it within five seconds, and so do its neighbors" {
  set_time_limit(4m)
  seed = each(0..180)
  var dice = random.new(u64(seed))
  var world = just_caught([0, 1, 2, 3, 4, 4, 5, 5, 5][seed % 9], edit dice)
  run(edit world, 5.0)
  expect_all_to_hang(world)
}

test "what's been knocked about on a peg comes back to hang under it" {
  set_time_limit(4m)
  seed = each(0..60)
  peg = [0, 4, 5][seed % 3]
  var dice = random.new(u64(seed)), world = just_caught(peg, edit dice)
  run(edit world, 2.0)

  // A blow from any side, which can throw it right over the peg.
  blow = vector.heading(6.3 * dice.float()) * 0.4
  for _ in 0..30 {
    for edit node in world.bodies[0].nodes { node.was -= blow }
    world.tick()
  }

  run(edit world, 5.0)
  expect_all_to_hang(world)
}
