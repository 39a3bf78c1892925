// What's moved about in his basket, by a pointer or by the keys, and let go there.
import ./controls { Controls }
import ./donkey { home }
import ./helpers
import ./opening
import ./sponge { Sponge }
import ./vector { Vector, xy }
import ./words
import ./world { World }

fn run(edit controls: Controls, edit world: World, ticks: Int) {
  for _ in 0..ticks {
    controls.tick(edit world, 0.0)
    world.tick()
  }
}

// In ticks, how long the pointer is still after the press, how long it moves, and how long it's
// still again. A `wait` of half a second squeezes.
data Timing { wait: Int = 0, slide: Int = 20, pause: Int = 0 }

fn slide(edit world: World, from: Vector, way: Vector, timing: Timing = Timing {}) {
  var controls = Controls()
  expect controls.pointer_down(edit world, 1, from)
  run(edit controls, edit world, timing.wait)
  for tick in 1..=timing.slide {
    controls.pointer_move(edit world, 1, from + way * (F64(tick) / F64(timing.slide)))
    run(edit controls, edit world, 1)
  }

  run(edit controls, edit world, timing.pause)
  controls.pointer_up(edit world, 1)
  run(edit controls, edit world, 1)
}

fn expect_apart(world: World) {
  for i, sponge in world.sponges {
    expect not sponge.is_in_front and not helpers.is_knotted(sponge)
    for other in world.sponges[..i] { expect not helpers.are_tangled(sponge, other) }
  }
}

// Each counts, and is seen to be in the basket too.
fn expect_aboard(world: World, load: [Int]) {
  for i in load {
    center = world.sponges[i].center() - world.donkey.basket()
    expect center.x.abs() < 120.0 and center.y < 0.0 and world.rides[i].is_counted()
  }
}

fn expect_to_stay(edit world: World, load: [Int]) {
  helpers.run(edit world, 4.0)
  expect_aboard(world, load)
  expect_apart(world)
}

test "a lower sponge that's slid toward its neighbor and let go stays aboard, as do the others" {
  set_time_limit(2m)
  (x, direction) = each((1028.0, 1.0), (1142.0, -1.0))
  var world = opening.world()
  helpers.run(edit world, 1.0)
  way = xy(direction * each(30.0, 20.0, 45.0, 60.0, 80.0), 0.0)
  slide(edit world, xy(x, 362.0), way, timing: Timing { pause: each(0, 20, 90) })
  expect_to_stay(edit world, [5, 6, 7])
  expect words.kilograms(world.donkey.load) == "0.9 kg"
}

test "after a trip, a wet one that's slid toward its neighbor stays aboard, even if it's squeezed" {
  var world = opening.world()
  world.donkey.set_out()
  helpers.run(edit world, 20.0)
  expect words.kilograms(world.donkey.load) == "3.8 kg"
  slide(edit world, xy(1028.0, 395.0), xy(30.0, 0.0), timing: Timing { wait: each(0, 30, 90) })
  expect world.chosen == 5
  expect_to_stay(edit world, [5, 6, 7])
}

test "a sack that's slid toward the other stays aboard, with the sponge that lay across them" {
  (sack, direction) = each((0, 1.0), (1, -1.0))
  var world = World(helpers.sacks_in_basket() + [Sponge(:fine, xy(home, 291.0))])
  helpers.run(edit world, 2.0)
  slide(edit world, world.sponges[sack].center(), xy(direction * 30.0, 0.0))
  expect_to_stay(edit world, [0, 1, 2])
  expect words.kilograms(world.donkey.load) == "4.5 kg"
}
