// What's moved about in his basket, by a pointer or by the keys, and let go there.
import random
import ./body { Body }
import ./cast
import ./controls { Arrow, Controls }
import ./donkey { home }
import ./gestures { Timing, drag_and_drop, for_three_seconds, run_controls }
import ./hand
import ./helpers { expect_apart, run }
import ./land
import ./loads {
  any_steady_load, first_few, in_row, in_slot, is_aboard, is_in_basket, lay_in_rows, off_center,
  sacks_in_basket, sponges_in_rows,
}
import ./opening
import ./vector { Vector, xy }
import ./words
import ./world { World }

fn expect_aboard(world: World, load: [Int]) {
  expect load.filter(i => not is_aboard(world, i)) == []
}

// None falls out meanwhile and is fetched back, though one may lean out over the side.
fn expect_to_stay(edit world: World, load: [Int]) {
  for _ in 0..240 {
    world.tick()
    for i in load {
      center = world.bodies[i].center() - world.donkey.basket()
      expect center.x.abs() < 150.0 and center.y < 0.0
    }
  }

  expect_aboard(world, load)
  expect_apart(world)
}

test "a lower sponge that's slid toward its neighbor and let go stays aboard, as do the others" {
  set_time_limit(2m)
  (from, direction) = each((cast.on_lower_left, 1.0), (cast.on_lower_right, -1.0))
  var world = opening.world()
  run(edit world, 1.0)
  way = xy(direction * each(30.0, 20.0, 45.0, 60.0, 80.0), 0.0)
  drag_and_drop(edit world, from, way, timing: Timing { pause: each(0, 20, 90) })
  expect_to_stay(edit world, cast.load)
  expect words.kilograms(world.donkey.load) == "0.9 kg"
}

test "after a trip, a wet one that's slid toward its neighbor stays aboard, even if it's squeezed" {
  var world = opening.world()
  world.donkey.set_out()
  run(edit world, 20.0)
  expect words.kilograms(world.donkey.load) == "3.8 kg"
  drag_and_drop(edit world, xy(1028.0, 395.0), xy(30.0, 0.0), timing: Timing {
    wait: each(0, 30, 90),
  })

  expect world.chosen == cast.lower_left
  expect_to_stay(edit world, cast.load)
}

test "a sack that's slid toward the other stays aboard, with the sponge that lay across them" {
  (sack, direction) = each((0, 1.0), (1, -1.0))
  var world = World(sacks_in_basket() + [Body.sponge(:fine, in_row(1))])
  run(edit world, 2.0)
  drag_and_drop(edit world, world.bodies[sack].center(), xy(direction * 30.0, 0.0))
  expect_to_stay(edit world, [0, 1, 2])
  expect words.kilograms(world.donkey.load) == "4.5 kg"
}

fn any_count(edit dice: random.Rng) -> Int { [1, 2, 3, 3, 3, 3][dice.below(6)] }

fn any_timing(edit dice: random.Rng) -> Timing {
  Timing {
    wait: [0, 0, 70][dice.below(3)],
    slide: [1, 6, 20, 60][dice.below(4)],
    pause: [0, 0, 5, 20, 90, 240][dice.below(6)],
  }
}

// Slides one up to 80 pixels toward the basket's other end.
fn nudge(edit world: World, index: Int, edit dice: random.Rng) {
  arrow = if world.bodies[index].center().x < world.donkey.x { Arrow.right } else { Arrow.left }
  timing = any_timing(edit dice)
  if dice.below(4) > 0 {
    way = xy(arrow.x * (10.0 + 70.0 * dice.float()), 12.0 * dice.float() - 6.0)
    drag_and_drop(edit world, world.bodies[index].part_center(dice.below(15)), way, timing: timing)
    return
  }

  var controls = Controls()
  hand.choose(edit world, index)
  if timing.wait > 0 { controls.begin_grip(:squeeze) }
  run_controls(edit controls, edit world, timing.wait)
  controls.arrow_down(arrow)
  run_controls(edit controls, edit world, 1 + dice.below(13))
  controls.arrow_up(arrow)
  run_controls(edit controls, edit world, timing.pause)
  controls.release_all(edit world)
  run_controls(edit controls, edit world, 1)
}

test "however often and however a load of up to three is nudged, all of it stays aboard" {
  set_time_limit(4m)
  var dice = random.new(each(0..100))
  count = any_count(edit dice)
  var world = any_steady_load(count, edit dice)
  for _ in 0..3 {
    nudge(edit world, dice.below(count), edit dice)
    expect_to_stay(edit world, first_few(count))
  }

  run(edit world, 10.0)
  expect_aboard(world, first_few(count))
}

// Takes any of the first `count` to `place`, which is measured from the middle of the floor.
// Returns where its middle is let go, which may be short of there.
fn move_any(edit world: World, count: Int, place: Vector, edit dice: random.Rng) -> Vector {
  moved = world.bodies[dice.below(count)]
  (from, way) = (moved.part_center(dice.below(15)), world.donkey.basket() + place - moved.center())
  drag_and_drop(edit world, from, way, timing: any_timing(edit dice))
  world.bodies[world.chosen].center() - world.donkey.basket()
}

test "what's let go anywhere on a load of up to three, well inside the sides, stays aboard" {
  set_time_limit(4m)
  var dice = random.new(each(0..200))
  count = any_count(edit dice)
  var world = any_steady_load(count, edit dice)
  place = xy(120.0 * dice.float() - 60.0, -20.0 - 200.0 * dice.float())
  if move_any(edit world, count, place, edit dice).x.abs() <= 60.0 {
    expect_to_stay(edit world, [world.chosen])
  }
}

test "what's let go down in the basket stays aboard, even against a side or under a tall pile" {
  set_time_limit(4m)
  var dice = random.new(each(0..150))
  count = 1 + dice.below(6)
  var world = any_steady_load(count, edit dice)
  _ = move_any(edit world, count, xy(200.0 * dice.float() - 100.0, -33.0), edit dice)
  expect_to_stay(edit world, [world.chosen])
}

// A stack that pokes up through the floor may hold one clear of it, and then that doesn't count.
test "with a stack under him, a nudge leaves his load in the basket, and nothing inside another" {
  set_time_limit(4m)
  var dice = random.new(each(0..150))
  x = home + 200.0 * dice.float() - 100.0
  var world = any_steady_load(
    3,
    edit dice,
    others: first_few(3).map(level => helpers.stacked(:coarse, level, x: x)),
  )
  nudge(edit world, dice.below(3), edit dice)
  run(edit world, 4.0)
  expect first_few(3).all(i => is_in_basket(world, i))
  expect_apart(world)
}

test "a load that's nudged as he walks stays aboard" {
  set_time_limit(4m)
  var dice = random.new(each(0..20)), world = opening.world()
  world.donkey.set_out()
  while world.donkey.errand != :coming_home { world.tick() }
  run(edit world, 3.0 * dice.float())
  (index, direction) = [(cast.lower_left, 1.0), (cast.lower_right, -1.0)][dice.below(2)]
  way = xy(direction * (10.0 + 50.0 * dice.float()), 0.0)
  drag_and_drop(edit world, world.bodies[index].center(), way, timing: Timing { slide: 10 })
  expect_to_stay(edit world, cast.load)
}

test "a nudged load goes back as it was within a second, and the rest of it counts throughout" {
  var world = opening.world()
  run(edit world, 3.0)
  before = world.bodies.map(body => body.center())
  drag_and_drop(edit world, cast.on_lower_left, xy(30.0, 0.0), timing: Timing {
    pause: each(0, 90),
  })

  for _ in 0..60 {
    world.tick()
    expect world.donkey.load == 9000
  }

  for i in cast.stack + cast.load { expect world.bodies[i].center().distance(before[i]) < 4.0 }
}

test "one that's let go where it can lie is left there, and so are the others" {
  var world = opening.world()
  run(edit world, 1.0)
  drag_and_drop(edit world, world.bodies[cast.top_of_load].center(), xy(each(-50.0, 50.0), 0.0))
  let_go_at = world.bodies[cast.top_of_load].center().x
  expect_to_stay(edit world, cast.load)
  expect (let_go_at - home).abs() > 40.0
    and world.bodies[cast.top_of_load].center().x.is_near(let_go_at, 10.0)
}

test "one that's let go wedged above the floor, between the side and its neighbor, counts again" {
  var world = World(sponges_in_rows(2) + [Body.sack(0, in_row(1, x: -40.0))])
  run(edit world, 3.0)
  way = xy(each(12.0, 16.0, 20.0), each(-8.0, -11.0, -14.0))
  drag_and_drop(edit world, world.bodies[1].center(), way, timing: Timing { slide: 6, pause: 5 })
  expect_to_stay(edit world, [0, 1, 2])
}

test "a squeezed one that's wedged under its neighbor doesn't tip off what lies on that" {
  var world = opening.world()
  run(edit world, 1.0)
  drag_and_drop(
    edit world,
    world.bodies[cast.top_of_load].center(),
    xy(-each(60.0, 70.0, 80.0), 0.0),
  )
  run(edit world, 1.0)
  way = xy(-each(20.0, 25.0, 30.0, 35.0), 2.0)
  drag_and_drop(edit world, world.bodies[cast.lower_right].center(), way, timing: Timing {
    wait: 70,
    pause: 240,
  })

  expect_to_stay(edit world, cast.load)
}

test "a load that's packed round the one in the hand doesn't close on it" {
  var world = opening.world()
  run(edit world, 1.0)
  helpers.carry(edit world, cast.lower_right, world.bodies[cast.lower_right].center())

  // A breeze blows the top one off to the left.
  for tick in 0..120 {
    if tick < 20 {
      for edit node in world.bodies[cast.top_of_load].nodes { node.was.x += 0.3 }
    }

    world.tick()
  }

  (held, neighbor) = (world.bodies[cast.lower_right], world.bodies[cast.lower_left])
  expect neighbor.center().distance(world.donkey.basket() + xy(off_center, -33.0)) < 4.0
  expect held.is_in_front and held.center().distance(xy(1142.0, 364.0)) < 10.0
}

test "one that leans on the rim doesn't snag there as the load is packed" {
  leaning = helpers.turned(:fine, xy(home + each(75.0, 80.0, 85.0), 330.0), -0.55)
  var world =
    World([Body.sponge(:fine, in_row(0, x: -40.0)), leaning, Body.sack(0, in_row(1, x: -40.0))])
  helpers.empty_sack(edit world, 2)
  run(edit world, 3.0)
  expect world.bodies[1].axis().y < -0.3
  drag_and_drop(edit world, world.bodies[2].center(), xy(80.0, 0.0), timing: Timing { pause: 20 })
  expect_to_stay(edit world, [0, 1, 2])
  expect world.bodies[1].axis().y.abs() < 0.05
}

test "one can be taken again while the load is being packed, and nudged or dragged out" {
  (index, way) = (each(cast.load), each(xy(-20.0, 0.0), xy(-600.0, 250.0)))
  var world = opening.world()
  run(edit world, 1.0)
  drag_and_drop(edit world, cast.on_lower_left, xy(45.0, 0.0))
  run(edit world, each(0.1, 0.3))
  from = world.bodies[index].center()
  drag_and_drop(edit world, from, way, timing: Timing { slide: 6, pause: 60 })
  is_nudge = way.y == 0.0
  expect_to_stay(edit world, cast.load.filter(i => is_nudge or i != world.chosen))
  expect is_nudge or land.pool_at(world.bodies[world.chosen].center().x) is not none
}

test "one that's taken while the load is being packed follows the hand at once" {
  var world = opening.world()
  run(edit world, 1.0)
  drag_and_drop(edit world, cast.on_lower_left, xy(45.0, 0.0))
  from = world.bodies[cast.top_of_load].center()
  drag_and_drop(edit world, from, xy(0.0, -150.0), timing: Timing { slide: 1, pause: 18 })
  expect world.bodies[cast.top_of_load].center().distance(from + xy(0.0, -150.0)) < 25.0
}

test "one can still be thrown out of the basket, or carried out on top of another" {
  (index, way, timing, load_left) = each(
    (0, xy(-300.0, 0.0), Timing { slide: 4 }, 6000),
    (1, xy(-200.0, -260.0), Timing { slide: 60, pause: 120 }, 3000),
  )
  var world = World([
    Body.sponge(:fine, in_slot(2)),
    Body.sponge(:fine, in_slot(0)),
    Body.sponge(:fine, in_slot(1)),
  ])
  run(edit world, 1.0)
  drag_and_drop(edit world, world.bodies[index].center(), way, timing: timing)
  run(edit world, 4.0)
  expect world.donkey.load == load_left
}

test "one that's brought from elsewhere and dropped on the edge of his load still falls off" {
  var world = opening.world()
  for point in [xy(860.0, 150.0), xy(home - 80.0, 200.0)] {
    helpers.carry(edit world, cast.top_of_stack, point)
  }

  hand.let_go(edit world)
  run(edit world, 4.0)
  expect not is_in_basket(world, cast.top_of_stack)
}

test "one that's dragged straight out to the blue pool gets there, and leaves the stack standing" {
  var world = opening.world()
  run(edit world, 1.0)
  before = world.bodies.map(body => body.center())
  timing = for_three_seconds(slide: each(1, 20, 60))
  drag_and_drop(
    edit world,
    cast.on_lower_right,
    xy(478.0, 640.0) - cast.on_lower_right,
    timing: timing,
  )
  center = world.bodies[cast.lower_right].center()
  expect land.pool_at(center.x) == :blue and center.y > land.ground
  for i in cast.stack { expect world.bodies[i].center().distance(before[i]) < 1.0 }

  expect words.kilograms(world.donkey.load) == "0.6 kg"
}

test "with every sponge and sack in his basket, a nudge leaves nothing inside another" {
  set_time_limit(2m)
  var dice = random.new(each(0..10)), world = opening.world()
  lay_in_rows(edit world, first_few(world.bodies.size))
  run(edit world, 1.0)
  nudge(edit world, dice.below(world.bodies.size), edit dice)
  run(edit world, 14.0)
  expect_apart(world)
}

test "one that's perched with its middle out past the side stays aboard when another is nudged" {
  var world = World([
    Body.sponge(:fine, in_slot(0)),
    Body.sack(0, in_row(1, x: -90.0)),
    Body.sponge(:fine, in_row(2, x: -116.0)),
  ])
  run(edit world, 4.0)
  expect world.rides[2].is_counted() and not is_in_basket(world, 2)
  drag_and_drop(edit world, world.bodies[1].center(), xy(60.0, 0.0))
  expect_to_stay(edit world, [0, 1, 2])
}
