import ./donkey { crouch_under, home, knees_under }
import ./helpers { carry, run, stacked, wet }
import ./opening

test "he carries the sponges in his basket and those on top, and no others" {
  var world = opening.world()
  run(edit world, 3.0)
  expect world.donkey.load == 3 * 3000
  wet(edit world, 7, :red, units: 400)
  run(edit world, 3.0)
  expect world.donkey.load == 3 * 3000 + 15 * 400
  expect world.donkey.crouch.is_near(crouch_under(15_000), 0.5)
}

test "a sponge counts once it's been let go, and not while it's in the hand" {
  var world = World([stacked(:fine, 0)])
  carry(edit world, 0, xy(home, 360.0))
  expect world.donkey.load == 0
  hand.let_go(edit world)
  run(edit world, 1.0)
  expect world.donkey.load == 3000
}

test "a sponge under his belly isn't a load" {
  var world = World([stacked(:fine, 0, x: home)])
  run(edit world, 1.0)
  expect world.donkey.load == 0 and world.donkey.crouch == 0.0
}

test "a heavier load always bends his knees further" (load: u16, more: u8) {
  expect crouch_under(Int(load) * 2 + more + 1) > crouch_under(Int(load) * 2)
}

test "as in the fable, he comes back from the river with every sponge, and far heavier" {
  var world = opening.world()
  run(edit world, 1.0)
  world.donkey.set_out()
  run(edit world, 22.0)
  expect world.donkey.errand == :resting and world.donkey.x.is_near(home, 1.0)
  expect world.donkey.load_setting_out == 9000
  expect world.donkey.load == [5, 6, 7].sum(i => 3000 + world.in_sponge(i).water)
  expect knees_under(world.donkey.load) == :bent
}
