import ./body { Body }
import ./cast
import ./donkey { home }
import ./hand
import ./helpers { carry, empty_sack, run, sack_on_grass, salt, stacked, wet }
import ./land { Pool }
import ./ledger { Flight }
import ./loads { in_slot, sacks_in_basket }
import ./opening
import ./sponge { Grip }
import ./vector { xy }
import ./words

// What's discovered at any time in the next few seconds.
fn watch(edit world: World, seconds: Int, grip: Grip = :loose) -> Set<Discovery> {
  var seen = Set<Discovery>()
  world.grip = grip
  for _ in 0..seconds * 60 {
    world.tick()
    for discovery in Discovery.all {
      if is_shown(discovery, world) { seen.add(discovery) }
    }
  }

  seen
}

// Sends all of a sponge's water to the river.
fn empty(edit world: World, sponge: Int) {
  for part in 0..15 {
    world.ledger.drip(sponge * 15 + part, 1000, Flight { at: xy(1500.0, 700.0), source: sponge })
  }
}

test "nothing is discovered by waiting" {
  var world = opening.world()
  expect watch(edit world, 60).is_empty()
}

test "a squeeze or a wring counts only if water comes out" {
  (grip, discovery) = each((Grip.squeeze, Discovery.squeeze), (Grip.wring, Discovery.wring))
  var world = opening.world()
  expect watch(edit world, 2, grip: grip) == Set.of([discovery])
  hand.choose(edit world, cast.top_of_stack)
  expect watch(edit world, 2, grip: grip).is_empty()
}

test "a plain dunk isn't a gulp, but letting go in a pool is" {
  var world = opening.world()
  carry(edit world, cast.top_of_stack, xy(Pool.red.middle(), 650.0))
  expect watch(edit world, 2).is_empty()
  _ = watch(edit world, 1, grip: :squeeze)
  expect watch(edit world, 2) == Set.of([Discovery.gulp])
}

test "a fine sponge on a wet coarse one is a thief" {
  var world = opening.world()
  carry(edit world, cast.top_of_load, xy(860.0, 200.0))
  wet(edit world, cast.top_of_stack, :red)
  hand.let_go(edit world)
  expect watch(edit world, 4) == Set.of([Discovery.steal])
}

test "a thief is caught even if it gave water to coarse sponges before" {
  var world = World([stacked(:coarse, 0), stacked(:fine, 1)])
  for _ in 0..3 {
    empty(edit world, 0)
    wet(edit world, 1, :river)
    expect watch(edit world, 8).is_empty()
  }

  empty(edit world, 1)
  wet(edit world, 0, :river)
  expect watch(edit world, 15) == Set.of([Discovery.steal])
}

test "a dry sponge mops up a spill" {
  var world = opening.world()
  carry(edit world, cast.top_of_stack, xy(860.0, 300.0))
  world.ledger.drain(Int(Pool.red), land.hollow_at(home), 3000)
  carry(edit world, cast.top_of_stack, xy(1000.0, 480.0))
  expect watch(edit world, 1).is_empty()
  hand.carry_to(edit world, xy(home, 560.0))
  expect watch(edit world, 2) == Set.of([Discovery.mop])
}

test "the bowl's colors are told apart" {
  (pool, discovery) = each((Pool.yellow, Discovery.green), (Pool.red, Discovery.purple))
  var world = opening.world()
  world.ledger.drain(Int(Pool.blue), Int(Pool.bowl), 5000)
  world.ledger.drain(Int(pool), Int(Pool.bowl), 5000)
  expect watch(edit world, 1) == Set.of([discovery])
}

test "the river plays the fable, and two more wet sponges make his knees wobble" {
  var world = opening.world()
  run(edit world, 1.0)
  world.donkey.set_out()
  expect watch(edit world, 18) == Set.of([Discovery.fable])
  for (sponge, y) in [(cast.blue_sponge, 265.0), (cast.top_of_stack, 205.0)] {
    carry(edit world, sponge, xy(860.0, 120.0))
    wet(edit world, sponge, :blue)
    carry(edit world, sponge, xy(home, 120.0))
    carry(edit world, sponge, xy(home, y))
    hand.let_go(edit world)
  }

  expect watch(edit world, 2).has(:wobble)
}

test "a dry sponge that's dropped on him on his way home doesn't play the fable" {
  var world = World([stacked(:fine, 0)])
  world.donkey.set_out()
  run(edit world, 11.5)
  carry(edit world, 0, xy(1100.0, 340.0))
  hand.let_go(edit world)
  expect watch(edit world, 3).is_empty()
  expect world.donkey.load == 3000
}

// It takes him about four seconds to get there, and he gets up five seconds later.
test "whenever he's loaded, the star and his complaint go by what he took into the water" {
  loaded_at = each(0, 60, 150, 630, 720)
  var world = World([stacked(:fine, 0)]), has_star = false, remarks = Set<Text>()
  world.donkey.set_out()
  for tick in 0..1000 {
    if tick == loaded_at {
      world.bodies[0] = Body.sponge(:fine, world.donkey.basket() - xy(0.0, 40.0))
    }

    world.tick()
    has_star = has_star or is_shown(:fable, world)
    remarks.add(words.remark(world.donkey).join(" "))
  }

  was_dunked = world.bodies[0].water > 0
  expect was_dunked == (loaded_at < 240) and has_star == was_dunked
  expect remarks.has("It was only 0.3 kg when I went in!") == was_dunked
  expect not remarks.has("It was only 0.0 kg when I went in!")
}

expect Int(Discovery.melt) + 1 == Int(Discovery.fable)

test "a trip with both sacks melts the salt and doesn't play the fable, and a second trip is neither" {
  var world = World(sacks_in_basket())
  run(edit world, 1.0)
  world.donkey.set_out()
  expect watch(edit world, 8).is_empty()
  expect watch(edit world, 12) == Set.of([Discovery.melt])

  world.donkey.set_out()
  expect watch(edit world, 20).is_empty()
}

test "a trip has to melt a kilogram, and what melted on the last doesn't count" {
  (grams_left, has_star) = each((999, false), (1000, true))
  var world = World([sacks_in_basket()[0]])
  world.donkey.salt_melted = ledger.full_sack
  empty_sack(edit world, 0, grams_left: grams_left)
  run(edit world, 1.0)
  world.donkey.set_out()
  expect watch(edit world, 20).has(:melt) == has_star
}

test "lifting the sacks off him doesn't melt the salt, even if one is then held in the river" {
  var world = World(sacks_in_basket())
  run(edit world, 1.0)
  hand.pick_up(edit world, world.bodies[0].center())
  world.tick()
  expect world.donkey.load == 21_000
  for point in [xy(1028.0, 250.0), xy(830.0, 250.0), xy(830.0, 540.0)] {
    carry(edit world, 0, point)
  }

  hand.let_go(edit world)
  world.donkey.set_out()
  while world.donkey.errand != :kneeling { world.tick() }
  carry(edit world, 1, xy(1600.0, 400.0))
  expect world.ledger.sacks[1] == ledger.full_sack
  hand.carry_to(edit world, xy(1610.0, each(400.0, 680.0)))
  expect watch(edit world, 7).is_empty() and world.donkey.is_coming_home_lighter()
}

test "a kilogram that melts earns no star if his sponges gain more than that" {
  sponges = [1, 3, 2].map(slot => Body.sponge(:coarse, in_slot(slot)))
  var world = World([sacks_in_basket()[0]] + sponges)
  empty_sack(edit world, 0, grams_left: 1000)
  run(edit world, 1.0)
  world.donkey.set_out()
  expect not watch(edit world, 20).has(:melt) and world.ledger.sacks[0] == 0
}

test "a full fine sponge that's laid on a sack is salted, and a dry one isn't" {
  (units, has_star) = each((0, false), (1000, true))
  var world = World([sack_on_grass(), stacked(:fine, 2)])
  wet(edit world, 1, :river, units: units)
  carry(edit world, 1, xy(830.0 + each(-15.0, 0.0, 25.0), 470.0))
  hand.let_go(edit world)
  expect watch(edit world, 15).has(:salt) == has_star
}

test "a sponge is salted only by what it took from a sack itself, and only while it's chosen" {
  var world = World([sack_on_grass(), stacked(:fine, 1), stacked(:fine, 0, x: 1000.0)])
  for sponge in 1..3 { wet(edit world, sponge, :river, units: 800) }
  salt(edit world, 2, 20)
  for sponge in [0, 2] {
    hand.choose(edit world, sponge)
    expect watch(edit world, 5).is_empty()
  }

  hand.choose(edit world, 1)
  expect watch(edit world, 1) == Set.of([Discovery.salt])
}

test "49 g of salt isn't enough for a sponge, and 50 g is" {
  (grams_left, has_star) = each((49, false), (50, true))
  var world = World([stacked(:fine, 1), sack_on_grass()])
  empty_sack(edit world, 1, grams_left: grams_left)
  wet(edit world, 0, :river, units: 800)
  expect watch(edit world, 15).has(:salt) == has_star
}

test "the salt that a sponge took before a filling still counts toward its star" {
  var world = World([stacked(:fine, 1), sack_on_grass()])
  empty_sack(edit world, 1, grams_left: 30)
  wet(edit world, 0, :river, units: 800)
  expect not watch(edit world, 15).has(:salt) and world.ledger.sacks[0] == 0

  world.fill_sacks()
  for _ in 0..60 {
    world.tick()
    expect is_shown(:salt, world) == (helpers.grams(world.ledger.sacks[0]) <= 1980.0)
  }

  expect is_shown(:salt, world)
}

test "the bowl is too salty with 200 g of water that's had its fill, and salt left in the sack" {
  (water, grams_left, has_star) = each(
    (20_000, 2000, true),
    (2000, 2000, true),
    (1999, 2000, false),
    (20_000, 501, true),
    (20_000, 500, false),
    (20_000, 400, false),
  )
  var world = World([sack_on_grass()])
  empty_sack(edit world, 0, grams_left: grams_left)
  world.ledger.drain(Int(Pool.red), Int(Pool.bowl), water)
  carry(edit world, 0, xy(Pool.bowl.middle() + each(-30.0, 0.0, 30.0), 640.0))
  hand.let_go(edit world)
  expect watch(edit world, 28).has(:saturate) == has_star

  carry(edit world, 0, xy(Pool.blue.middle(), 640.0))
  expect not is_shown(:saturate, world)
}

test "filling sacks that he brought home empty earns nothing, and the next trip melts the salt again" {
  var world = World(sacks_in_basket())
  for _ in 0..2 {
    expect watch(edit world, 2).is_empty()
    world.donkey.set_out()
    expect watch(edit world, 20) == Set.of([Discovery.melt])
    world.fill_sacks()
  }
}

test "filling a sack in a bowl that's had its fill earns nothing, until the salt has melted again" {
  var world = World([Body.sack(0, xy(Pool.bowl.middle(), 650.0))])
  empty_sack(edit world, 0, grams_left: 500)
  world.ledger.drain(Int(Pool.red), Int(Pool.bowl), 20_000)
  expect watch(edit world, 3).is_empty() and world.in_pool(:bowl).room_for_salt() == 0
  world.fill_sacks()
  expect watch(edit world, 1).is_empty()
  expect watch(edit world, 1) == Set.of([Discovery.saturate])
}

test "after a trip and a filling, a sponge can still be salted" {
  var world = World(sacks_in_basket() + [stacked(:fine, 0, x: 800.0)])
  world.donkey.set_out()
  run(edit world, 20.0)
  expect world.ledger.sacks == [0, 0]
  world.fill_sacks()
  for point in [xy(1028.0, 250.0), xy(930.0, 250.0), xy(930.0, 540.0)] {
    carry(edit world, 0, point)
  }

  carry(edit world, 2, xy(800.0, 450.0))
  wet(edit world, 2, :red)
  carry(edit world, 2, xy(930.0, 470.0))
  expect not is_shown(:salt, world)
  hand.let_go(edit world)
  expect watch(edit world, 15).has(:salt)
}
