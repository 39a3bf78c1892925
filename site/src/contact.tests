import ./helpers { run, stacked }
import ./world { World }

test "a stack of four stands still, and each touches only its neighbors" {
  var world = World(List.filled_by(4, level => stacked(:medium, level)))
  run(edit world, 10.0)
  for level, sponge in world.sponges {
    expect sponge.center().distance(stacked(:medium, level).center()) < 4.0
  }

  pairs = Set.of(
    world.touches.map(touch => (min(touch.sponge, touch.other), max(touch.sponge, touch.other)))
  )
  expect pairs == Set.of([(0, 1), (1, 2), (2, 3)])
}

test "a sponge that's dropped from a height lands on top of another" {
  var world = World([stacked(:fine, 0), Sponge(:coarse, xy(845.0, 60.0))])
  run(edit world, 3.0)
  expect (world.sponges[1].center().y - 481.0).abs() < 3.0
}

test "two sponges in the same place come apart" {
  var world = World([stacked(:fine, 0), stacked(:coarse, 0)])
  run(edit world, 4.0)
  expect world.sponges[0].center().distance(world.sponges[1].center()) > 60.0
}

test "sponges with a gap between them don't touch" {
  expect find_touches([stacked(:fine, 0, x: 800.0), stacked(:fine, 0, x: 914.0)]).is_empty()
  touches = find_touches([stacked(:fine, 0, x: 800.0), stacked(:fine, 0, x: 912.0)])
  expect touches.has(Touch { sponge: 0, part: 9, other: 1, other_part: 5 })
}
