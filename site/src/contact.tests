import math { pi }
import random
import ./helpers { are_tangled, run, stacked, turned, wet }
import ./vector { heading }
import ./world { World }

test "a stack of four stands still, and each touches only its neighbors" {
  var world = World(List.filled_by(4, level => stacked(:medium, level)))
  run(edit world, 10.0)
  for level, sponge in world.bodies {
    expect sponge.center().distance(stacked(:medium, level).center()) < 4.0
  }

  pairs =
    Set.of(world.touches.map(touch => (min(touch.body, touch.other), max(touch.body, touch.other))))
  expect pairs == Set.of([(0, 1), (1, 2), (2, 3)])
}

test "a sponge that's dropped from a height lands on top of another" {
  var world = World([stacked(:fine, 0), Body.sponge(:coarse, xy(845.0, 60.0))])
  run(edit world, 3.0)
  expect (world.bodies[1].center().y - 481.0).abs() < 3.0
}

test "a sponge that falls on the wall between two pools isn't spiked on it" {
  (offset, units, height) = (each(-22..=22), each(0, 800), each(100.0, 480.0))
  wall = (land.Pool.blue.right + land.Pool.bowl.left) / 2.0
  var world = World([Body.sponge(:medium, xy(wall + F64(offset), height))])
  wet(edit world, 0, :red, units: units)
  run(edit world, 2.0)
  expect not encloses(world.bodies[0], xy(wall, land.ground + 8.0))
}

test "each rim of each pool pushes out an edge that it has poked into" {
  (pool, side) = (each(land.Pool.red, :yellow, :blue, :bowl), each(-1.0, 1.0))
  corner = xy(if side < 0.0 { pool.left } else { pool.right }, land.ground)

  // It leans into the pool, with the rim four pixels into the middle of a long side.
  for quarter_turns in [0.0, 2.0] {
    angle = (quarter_turns - side / 2.0) * pi / 2.0
    var sponge = turned(:fine, corner + xy(-side, -1.0).unit() * 29.0, angle)
    before = sponge.center()
    meet_ground(edit sponge)
    expect sponge.center().distance(corner) > before.distance(corner)
  }
}

test "two sponges in the same place come apart" {
  var world = World([stacked(:fine, 0), stacked(:coarse, 0)])
  run(edit world, 4.0)
  expect world.bodies[0].center().distance(world.bodies[1].center()) > 60.0
}

// Two sponges that have been forced into each other, and then left for five seconds.
fn left_overlapping(offset: Vector, angle: F64, units: (Int, Int)) -> World {
  lower = stacked(:fine, 0)
  var world = World([lower, turned(:fine, lower.center() + offset, angle)])
  wet(edit world, 0, :river, units: units.0)
  wet(edit world, 1, :river, units: units.1)
  run(edit world, 5.0)
  world
}

test "two wet sponges whose corners have been forced through each other come apart" {
  world = left_overlapping(xy(70.0, -40.0), 0.0, (700, 700))
  expect not are_tangled(world.bodies[0], world.bodies[1])
}

test "however two sponges overlap, and however wet they are, they come apart" {
  var dice = random.new(u64(each(0..300)))
  offset = xy(160.0 * dice.float() - 50.0, -30.0 - 75.0 * dice.float())
  world = left_overlapping(offset, 3.2 * dice.float(), (dice.below(1001), dice.below(1001)))
  expect not are_tangled(world.bodies[0], world.bodies[1])
}

test "sponges with a gap between them don't touch" {
  expect find_touches([stacked(:fine, 0, x: 800.0), stacked(:fine, 0, x: 914.0)]).is_empty()
  touches = find_touches([stacked(:fine, 0, x: 800.0), stacked(:fine, 0, x: 912.0)])
  expect touches.has(Touch { body: 0, part: 9, other: 1, other_part: 5 })
}

// The least distance between points that are a pixel apart along the two outlines.
fn gap_between(first: Body, second: Body) -> F64 {
  [ours, theirs] = [first, second].map(sponge => {
    List.filled_by(4 * 110, i => {
      (from, to) = ([0, 5, 23, 18][i / 110], [5, 23, 18, 0][i / 110])
      sponge.nodes[from].at.toward(sponge.nodes[to].at, F64(i % 110) / 110.0)
    })
  }) else panic("two outlines")

  var least = F64.infinity()
  for point in ours {
    for other in theirs { least = min(least, point.distance(other)) }
  }

  least
}

test "at any angle, sponges touch when they meet and not before, by parts that are neighbors" (
  bearing: u8,
  first_turn: u8,
  second_turn: u8,
) {
  first = turned(:fine, Vector {}, F64(first_turn))
  var distance = 140.0, second = copy first
  loop {
    second = turned(:coarse, heading(F64(bearing)) * distance, F64(second_turn))
    gap = gap_between(first, second)
    if gap < 2.5 { break }
    if gap > 3.6 { expect find_touches([first, second]).is_empty() }
    distance -= max(gap - 4.0, 1.5)
  }

  sponges = [first, second]
  expect not find_touches(sponges).is_empty()
  for touch in find_touches(sponges) {
    here = sponges[touch.body].part_center(touch.part)
    expect touch.body != touch.other
    expect here.distance(sponges[touch.other].part_center(touch.other_part)) < 36.0
  }
}
