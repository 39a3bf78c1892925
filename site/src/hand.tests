import random
import ./cast
import ./gestures { drag, for_three_seconds }
import ./helpers { expect_apart, grip_for, run, stacked, wet }
import ./land { Pool, ground }
import ./loads { any_load_in_scene, first_few, in_row }
import ./opening
import ./sponge { Grip }

const over_bowl = xy(Pool.bowl.middle(), 450.0)

fn holding_wet_sponge_over_bowl() -> World {
  var world = World([Body.sponge(:fine, over_bowl)])
  wet(edit world, 0, :blue, units: 800)
  helpers.carry(edit world, 0, over_bowl)
  world
}

test "a squeeze drives out over half of the water, and a wring nearly all the rest" {
  var world = holding_wet_sponge_over_bowl()
  expect world.bodies[0].water == 12_000
  grip_for(edit world, :squeeze, 2.0)
  expect 3000 < world.bodies[0].water < 6000
  grip_for(edit world, :wring, 2.5)
  expect world.bodies[0].water < 1500
  run(edit world, 1.5)
  expect world.in_pool(:bowl).blue == (12_000 - world.bodies[0].water) * 1000
}

fn drunk_in_a_second(grip: Grip) -> Int {
  var world = World([Body.sponge(:fine, xy(Pool.red.middle(), 450.0))])
  helpers.carry(edit world, 0, xy(Pool.red.middle(), 450.0))
  grip_for(edit world, grip, 1.0)
  carry_to(edit world, xy(Pool.red.middle(), 640.0))
  grip_for(edit world, grip, 0.3)
  run(edit world, 1.0)
  world.bodies[0].water
}

test "letting go under water sucks in much more than a plain dunk" {
  expect drunk_in_a_second(:squeeze) > drunk_in_a_second(:loose) * 3 / 2
}

test "letting go just above a pool sucks from it, and merely hovering there doesn't" {
  grip = each(Grip.loose, Grip.squeeze)
  var world = World([Body.sponge(:fine, xy(Pool.red.middle(), 500.0))])
  helpers.carry(edit world, 0, xy(Pool.red.middle(), 553.0))
  grip_for(edit world, grip, 1.0)
  run(edit world, 1.0)
  expect (world.bodies[0].water > 0) == (grip == :squeeze)
}

test "a sponge that's dragged straight from one pool to another climbs over the rims" {
  var world = World([stacked(:fine, 0)])
  for pool in [Pool.red, Pool.bowl, Pool.river, Pool.blue] {
    target = xy(pool.middle(), 650.0)
    helpers.carry(edit world, 0, target)
    run(edit world, 0.5)
    expect world.bodies[0].center().distance(target) < 12.0
  }
}

test "a fine sponge can be carried briskly without losing much" {
  var world = holding_wet_sponge_over_bowl()
  helpers.carry(edit world, 0, xy(1500.0, 200.0))
  helpers.carry(edit world, 0, xy(100.0, 450.0))
  expect world.bodies[0].water > 11_000
}

test "a wet sponge that's dragged along the grass isn't tied in a knot" {
  var world = World([stacked(:medium, 0)])
  wet(edit world, 0, :river)
  pick_up(edit world, world.bodies[0].part_center(3))
  carry_to(edit world, xy(1041.0, 637.0))
  run(edit world, 1.0)
  let_go(edit world)
  run(edit world, 20.0)
  expect not helpers.is_knotted(world.bodies[0])
}

test "either sack can be dragged straight from the tree to his basket, and hung up again" {
  (sack, y) = (each(cast.sacks), each(170.0, 230.0))
  var world = opening.world()
  helpers.carry(edit world, sack, xy(1085.0, y))
  run(edit world, 0.5)
  let_go(edit world)
  run(edit world, 2.0)
  expect world.donkey.load == 9000 + 21_000

  for point in [xy(1085.0, 100.0), pegs.places[1]] { helpers.carry(edit world, sack, point) }
  let_go(edit world)
  run(edit world, 3.0)
  expect world.hangings.size == 3 and world.donkey.load == 9000
}

fn is_in_pool(body: Body, pool: Pool) -> Bool {
  pool.left < body.center().x < pool.right and body.center().y > ground + 20.0
}

test "a lower sponge can be dragged straight across its neighbor, and he carries what's left" {
  (from, pool) = each(
    (cast.on_lower_right, Pool.blue),
    (cast.on_lower_right, Pool.red),
    (cast.on_lower_right, Pool.yellow),
    (cast.on_lower_right, Pool.bowl),
    (cast.on_lower_left, Pool.river),
  )
  var world = opening.world()
  run(edit world, 1.0)
  drag(edit world, from, xy(pool.middle(), 640.0), for_three_seconds(slide: each(1, 20, 60)))
  expect is_in_pool(world.bodies[world.chosen], pool)
  let_go(edit world)
  run(edit world, 3.0)
  left = world.bodies
    .filter(body => body.center().distance(world.donkey.basket()) < 140.0)
    .filter(body => body.center().y < world.donkey.basket().y)
  expect not left.is_empty() and world.donkey.load == left.sum(body => body.weight())
}

fn any_aboard(world: World, edit dice: random.Rng) -> Vector {
  aboard = first_few(world.bodies.size).filter(i => world.rides[i].is_counted())
  world.bodies[aboard[dice.below(aboard.size)]].part_center(dice.below(15))
}

// The only clear grass is under him, and in the river he leaves room only at the far end.
test "whatever he carries, any of it can be dragged straight to any pool or to the grass" {
  set_time_limit(4m)
  var dice = random.new(each(0..120)), world = any_load_in_scene(edit dice)
  from = any_aboard(world, edit dice)
  goal = Pool.all.get(dice.below(6))
  x = if goal == :river and world.donkey.errand != :resting {
    1620.0
  } else {
    goal?.middle() else 1110.0
  }

  to = xy(x + 60.0 * dice.float() - 30.0, if goal is none { 550.0 } else { 640.0 })
  drag(edit world, from, to, for_three_seconds(slide: [1, 20, 60][dice.below(3)]))
  expect contact.distance_to(world.bodies[world.chosen], to) < 10.0
  expect goal is none or world.bodies[world.chosen].center().y > ground
  let_go(edit world)
  run(edit world, 3.0)
  expect_apart(world)
}

test "one that's let go in front of another, even in the basket, doesn't stay there" {
  set_time_limit(4m)
  var dice = random.new(each(0..40)), world = any_load_in_scene(edit dice)
  from = any_aboard(world, edit dice)
  to = world.bodies[dice.below(world.bodies.size)].center()
    + xy(dice.float() - 0.5, dice.float() - 0.5) * 80.0
  drag(edit world, from, to, for_three_seconds(slide: 20))
  let_go(edit world)
  run(edit world, 3.0)
  expect_apart(world)
}

test "one that's let go in front of another on the grass climbs off it, and doesn't shove it" {
  var world = World([stacked(:fine, 0, x: 870.0), stacked(:fine, 0, x: each(855.0, 875.0))])
  world.bodies[1].is_in_front = true
  run(edit world, 3.0)
  expect_apart(world)
  expect world.bodies[0].center().x.is_near(870.0, 5.0)
}

test "a sweep from the basket leaves its neighbor aboard and the stack standing, and wets neither" {
  var world = opening.world()
  run(edit world, 1.0)
  wet(edit world, cast.lower_right, :river, units: 300)
  before = world.bodies.map(body => body.center())
  drag(
    edit world,
    cast.on_lower_right,
    xy(Pool.bowl.middle(), 640.0),
    for_three_seconds(slide: each(1, 60, 150)),
  )
  expect world.rides[cast.lower_left].is_counted()
  for i in cast.stack {
    expect world.bodies[i].center().distance(before[i]) < 1.0 and world.bodies[i].water == 0
  }
}

test "a sponge comes out of the basket after a pause too, and from under a heavy pile on the grass" {
  var world = opening.world()
  run(edit world, 1.0)
  units = each(0, 1000)
  for sponge in cast.stack + cast.load { wet(edit world, sponge, :river, units: units) }
  from = each(cast.on_lower_right, xy(924.0, 560.0))
  helpers.carry(edit world, body_at(world, from) else panic("no sponge"), from)
  to = xy(Pool.yellow.middle(), each(640.0, 430.0))
  carry_to(edit world, to)
  run(edit world, 3.0)
  expect contact.encloses(world.bodies[world.chosen], to)
}

test "a sack that's dragged straight from the river's bed climbs the bank" {
  var world = World([Body.sack(0, xy(1400.0, 700.0))])
  run(edit world, 1.0)
  drag(
    edit world,
    world.bodies[0].part_center(each(0..15)),
    xy(Pool.blue.middle(), 640.0),
    for_three_seconds(),
  )
  expect is_in_pool(world.bodies[0], :blue)
}

test "a sponge that's held by its end goes into the pool that the pointer is in" {
  (from, x) = each((786.0, Pool.red.right - 20.0), (874.0, Pool.yellow.left + 20.0))
  var world = World([stacked(:fine, 0)])
  drag(edit world, xy(from, 547.0), xy(x, 640.0), for_three_seconds())
  expect is_in_pool(world.bodies[0], land.pool_at(x) else panic("no pool"))
}

// Somewhere in the air, on the grass or in a pool, right up to its walls.
fn any_place(edit dice: random.Rng) -> Vector {
  match dice.below(4) {
    0 => xy(60.0 + 1560.0 * dice.float(), 150.0 + 300.0 * dice.float())
    1 => xy(800.0 + 330.0 * dice.float(), 550.0)
    else => {
      pool = Pool.all[dice.below(5)]
      x = vector.blend(pool.left + 10.0, pool.right - 10.0, dice.float())
      xy(x, min(650.0, land.ground_at(x) - 10.0))
    }
  }
}

fn has_room_at(world: World, point: Vector) -> Bool {
  for i, other in world.bodies {
    if i != world.chosen and contact.distance_to(other, point) < 110.0 { return false }
  }

  point.distance(world.donkey.basket()) > 140.0
}

test "wherever things have been left, whatever is dragged comes to the pointer if there's room" {
  set_time_limit(4m)
  var dice = random.new(each(0..16)), world = opening.world()
  for sponge in cast.sponges {
    if dice.below(2) == 0 { wet(edit world, sponge, :river) }
  }

  for _ in 0..20 {
    (from, to) = (
      world.bodies[dice.below(world.bodies.size)].part_center(dice.below(15)),
      any_place(edit dice),
    )
    drag(edit world, from, to, for_three_seconds(slide: [1, 20, 60][dice.below(3)]))
    carried = world.bodies[world.chosen]
    if has_room_at(world, to) {
      expect contact.distance_to(carried, to) < 25.0
      if to.y > ground and to.x < Pool.bowl.right {
        expect land.pool_at(carried.center().x) == land.pool_at(to.x)
      }
    }

    let_go(edit world)
    run(edit world, 1.0)
  }
}

test "one that's pressed down on another, on his load or on his blanket stays on top" {
  (x, y) = each((830.0, 560.0), (1085.0, 370.0), (1085.0, 440.0))
  under = if y == 440.0 { stacked(:fine, 0) } else { Body.sponge(:fine, xy(x, in_row(0).y)) }
  var world = World([Body.sponge(:fine, xy(x, 150.0)), under])
  for point in [xy(x, 150.0), xy(x, y - 80.0), xy(x, y)] { helpers.carry(edit world, 0, point) }

  expect not world.bodies[0].is_in_front and world.bodies[0].center().y < y - 40.0
}
