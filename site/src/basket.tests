import math { pi }
import random
import ./body { Body }
import ./cast
import ./donkey { crouch_under, home, knees_under }
import ./hand
import ./helpers { carry, run, stacked, turned, wet }
import ./ledger
import ./loads {
  any_heap, first_few, in_row, in_slot, lay_in_rows, off_center, sacks_in_basket, short_drop,
  sponges_in_rows,
}
import ./opening
import ./sponge
import ./words

test "he carries the sponges in his basket and those on top, and no others" {
  var world = opening.world()
  run(edit world, 3.0)
  expect world.donkey.load == 3 * 3000
  wet(edit world, cast.top_of_load, :red, units: 400)
  run(edit world, 3.0)
  expect world.donkey.load == 3 * 3000 + 15 * 400
  expect world.donkey.crouch.is_near(crouch_under(15_000), 0.5)
}

test "a sponge counts once it's been let go, and not while it's in the hand" {
  var world = World([stacked(:fine, 0)])
  carry(edit world, 0, xy(home, 360.0))
  expect world.donkey.load == 0
  hand.let_go(edit world)
  run(edit world, 1.0)
  expect world.donkey.load == 3000
}

test "a sponge under his belly isn't a load" {
  var world = World([stacked(:fine, 0, x: home)])
  run(edit world, 1.0)
  expect world.donkey.load == 0 and world.donkey.crouch == 0.0
}

// Two sponges at the left of the basket, with the upper one out over the rim.
fn cargo(upper_x: F64 = -65.0) -> List<Body> {
  [Body.sponge(:medium, in_row(0, x: -60.0)), Body.sponge(:medium, in_row(1, x: upper_x))]
}

fn touches_cargo(world: World) -> Bool {
  world.touches.any(touch => (touch.body < 2) != (touch.other < 2))
}

test "a tower that stands on the grass and touches his load from the side isn't part of it" {
  (x, spacing) = each((908.0, 66.0), (907.0, 67.0), (907.0, 68.0))
  tower = List.filled_by(5, level => Body.sponge(:fine, xy(x, 547.0 - spacing * F64(level))))
  var world = World(cargo() + tower), has_touched = false
  for _ in 0..180 {
    world.tick()
    has_touched = has_touched or touches_cargo(world)
    expect world.donkey.load == 6000
  }

  expect has_touched
}

test "a sponge that brushes his load as it falls isn't part of it" {
  var world = World(cargo(upper_x: -69.0) + [Body.sponge(:fine, xy(904.0, 150.0))])
  var has_touched = false
  for _ in 0..90 {
    world.tick()
    has_touched = has_touched or touches_cargo(world)
    expect world.donkey.load == 6000
  }

  expect has_touched and world.bodies[2].center().y > 500.0
}

test "a sponge on top of the one in the hand isn't a load, even if it touches one" {
  (held, on_top) = (Body.sponge(:fine, xy(1137.0, 340.0)), Body.sponge(:fine, xy(1137.0, 274.0)))
  var world = World(cargo(upper_x: -59.0) + [held, on_top])
  carry(edit world, 2, xy(1137.0, 340.0))
  expect world.touches.any(touch => touch.body == 3 and touch.other == 1)
  expect aboard(world) == [0, 1]
}

test "a sponge that stands on the bank isn't a load when the rim comes up against it" {
  var world = World([turned(:fine, xy(1144.0, 525.0), pi / 2.0)])
  world.donkey.x = 1300.0
  world.donkey.crouch += 558.0 - world.donkey.basket().y
  expect supports_of(world, 0).any(support => support.footing == :basket)
  weigh_load(edit world)
  expect world.donkey.load == 0
}

// The most that his load changes in any tick of the next two seconds.
fn greatest_jump(edit world: World) -> Int {
  var greatest = 0
  for _ in 0..120 {
    before = world.donkey.load
    world.tick()
    greatest = max(greatest, (world.donkey.load - before).abs())
  }

  greatest
}

test "his load is steady when a stack under him pokes up between two sponges in the basket" {
  stack = List.filled_by(3, level => stacked(:coarse, level, x: home))
  var world = World(sponges_in_rows(2, drop: short_drop) + stack)
  run(edit world, 8.0)
  expect greatest_jump(edit world) == 0 and world.donkey.load == 6000
}

test "a sponge that a stack holds clear of the basket's floor isn't a load" {
  var world = World(List.filled_by(4, level => stacked(:coarse, level, x: home)))
  run(edit world, 3.0)
  expect world.donkey.load == 0
}

// His knees give under the load, so a load that's judged by where they are can feed back on itself.
// A drip changes it by far less than a sponge does.
test "once all is at rest his load is steady, whatever stands under his basket" {
  set_time_limit(4m)
  x = home + each(-90.0, -off_center, -20.0, 0.0, 30.0, off_center)
  (count, units) = (each(1, 2, 4), each(0, 300, 700))
  above = each(
    List<Body>(),
    [stacked(:coarse, 1, x: x)],
    [stacked(:coarse, 1, x: x), stacked(:coarse, 2, x: x)],
    [turned(:coarse, xy(x, 459.0), pi / 2.0)],
  )
  in_basket = sponges_in_rows(count, drop: short_drop)
  var world = World(in_basket + [stacked(:coarse, 0, x: x)] + above)
  for i in 0..count { wet(edit world, i, :river, units: units) }
  run(edit world, 8.0)
  expect greatest_jump(edit world) < 1000
}

// This asks the bodies, and knows nothing of footings. A free fall is about 40 pixels. A sponge
// that only tips was resting on him and on something else, and may count or not.
test "he carries the sponges that would fall without him, and none that would stay put" {
  set_time_limit(4m)
  world = any_heap(u64(each(0..100)))
  var with_him = copy world, without_him = copy world
  without_him.donkey.x = -5000.0
  run(edit with_him, 0.25)
  run(edit without_him, 0.25)
  for i in 0..8 {
    fall = without_him.bodies[i].center().y - with_him.bodies[i].center().y
    if fall > 30.0 { expect aboard(world).has(i) }

    // One that's just sliding off falls as far with him as without, so it's judged once it's clear.
    is_sliding_off = with_him.bodies[i].center().y - world.bodies[i].center().y > 30.0
    if fall < 4.0 {
      expect not aboard(if is_sliding_off { with_him } else { world }).has(i)
    }
  }
}

test "his knees give way at 1.5, 3.5 and 6 kg" {
  expect [0, 14_499, 14_500, 34_499, 34_500, 59_499, 59_500].map(load => knees_under(load).name)
    == ["straight", "straight", "springy", "springy", "bent", "bent", "wobbling"]
}

test "a heavier load always bends his knees further" (load: u16, more: u8) {
  expect crouch_under(Int(load) * 2 + more + 1) > crouch_under(Int(load) * 2)
}

test "as in the fable, he comes back from the river with every sponge, and far heavier" {
  var world = opening.world()
  run(edit world, 1.0)
  world.donkey.set_out()
  run(edit world, 22.0)
  expect world.donkey.errand == :resting and world.donkey.x.is_near(home, 1.0)
  expect world.donkey.load_going_in == 9000
  expect world.donkey.load == cast.load.sum(i => 3000 + world.in_body(i).water)
  expect knees_under(world.donkey.load) == :bent
}

test "in the river, the floor of his basket dips to 42 pixels under the water" {
  var world = World([stacked(:fine, 0)])
  world.donkey.set_out()
  while world.donkey.errand != :coming_home { world.tick() }
  expect (world.donkey.basket().y - world.surface(:river)).is_near(42.0, 1.0)
}

test "on three trips to the river, his load never jumps, and all three sponges come home" {
  var world = opening.world()
  for trip in 0..3 {
    world.donkey.set_out()
    while world.donkey.errand != :resting {
      before = world.donkey.load
      world.tick()
      expect (world.donkey.load - before).abs() <= 2000
      if trip == 0 and world.donkey.errand == :coming_home {
        expect words.remark(world.donkey).join(" ") == "It was only 0.9 kg when I went in!"
      }
    }

    expect greatest_jump(edit world) <= 2000 and aboard(world) == cast.load
  }
}

test "one coarse sponge counts from when he starts to get up until he's home" {
  var world = World([Body.sponge(:coarse, in_row(0, x: each(-off_center, 0.0, off_center)))])
  world.donkey.set_out()
  while world.donkey.errand != :coming_home { world.tick() }
  while world.donkey.errand == :coming_home {
    expect words.kilograms(world.donkey.load) != "0.0 kg"
    expect words.remark(world.donkey).join(" ") != "Well, that didn’t help."
    world.tick()
  }
}

// The top of a tower leans on the outside of the basket, which has two sponges in it.
fn wedged_outside(x: F64) -> World {
  tower = List.filled_by(3, level => stacked(:coarse, level, x: x))
  World(sponges_in_rows(2) + tower + [Body.sponge(:coarse, xy(x + 20.0, 318.0))])
}

test "his load is steady when a sponge is wedged against the outside of the basket" {
  var world = wedged_outside(each(904.0, 907.0, 910.0, 913.0))

  // From a wet one, a little water seeps across to his load.
  (units, seepage) = each((0, 0), (600, 200))
  wet(edit world, 5, :river, units: units)
  run(edit world, 5.0)
  for _ in 0..3 { expect greatest_jump(edit world) <= seepage }
}

test "the sponge that the hand lifts stops counting at once" {
  var world = opening.world()
  run(edit world, 1.0)
  hand.choose(edit world, cast.top_of_load)
  hand.pick_up(edit world, world.bodies[cast.top_of_load].center())
  hand.carry_to(edit world, xy(home, 160.0))
  for _ in 0..120 {
    world.tick()
    expect world.donkey.load == 6000
  }
}

test "a sponge that slides off his load stops counting within half a second of its last touch" {
  var world = World(cargo() + [Body.sponge(:fine, in_row(2, x: -65.0))]), last_touch = 0
  run(edit world, 1.0)
  expect world.donkey.load == 9000
  for tick in 0..180 {
    // A breeze blows it off to the left.
    if tick < 20 {
      for edit node in world.bodies[2].nodes { node.was.x += 0.15 }
    }

    world.tick()
    if with_him(world).has(2) { last_touch = tick }
    if tick >= last_touch + 30 { expect world.donkey.load == 6000 }
  }

  expect last_touch < 100 and world.bodies[2].center().y > 500.0
}

// The bodies whose weight is on his blanket.
fn counted(world: World) -> List<Int> {
  first_few(world.bodies.size).filter(i => world.rides[i].is_counted())
}

// The bodies that are at the basket or being packed over it, or are linked to those by touches. It
// knows nothing of footings.
fn with_him(world: World) -> Set<Int> {
  floor = world.donkey.basket()
  wicker = contact.Bounds { low: floor - xy(124.0, 44.0), high: floor + xy(124.0, 0.0) }
  var found = Set<Int>()
  for i, body in world.bodies {
    if contact.bounds_of(body).overlaps(wicker) { found.add(i) }
    if world.stowage.is_packing(i) and (body.center().x - floor.x).abs() < 120.0 { found.add(i) }
  }

  for _ in world.bodies {
    for touch in world.touches {
      if found.has(touch.body) { found.add(touch.other) }
      if found.has(touch.other) { found.add(touch.body) }
    }
  }

  found
}

// He's sent to the river with a heap that may spill, and now and then the hand meddles with it.
test "whatever happens, his load never flickers, and has nothing that left half a second ago" {
  set_time_limit(4m)
  seed = u64(each(0..56))
  var world = any_heap(seed, has_sacks: seed >= 40), dice = random.new(seed)
  var last_counted = List.filled(8, -99), last_with_him = List.filled(8, 0)
  world.donkey.set_out()
  for tick in 0..1000 {
    if seed % 2 == 1 and dice.below(40) == 0 { meddle(edit world, edit dice) }
    world.tick()
    expect world.donkey.load == counted(world).sum(i => world.bodies[i].weight())
    expect world.donkey.has_sponge == counted(world).any(i => seed < 40 or i < 6)
    for i in with_him(world) { last_with_him[i] = tick }
    for i in counted(world) {
      ticks_out = tick - last_counted[i] - 1
      expect ticks_out == 0 or ticks_out > 30
      expect tick - last_with_him[i] < 30
      last_counted[i] = tick
    }

    if world.hold is not none {
      expect not counted(world).has(world.chosen)
      last_counted[world.chosen] = -99
    }
  }
}

fn meddle(edit world: World, edit dice: random.Rng) {
  if world.hold is not none {
    hand.let_go(edit world)
    return
  }

  hand.choose(edit world, dice.below(8))
  world.grip = sponge.Grip.all[dice.below(3)]
  hand.pick_up(edit world, world.bodies[world.chosen].center())
  hand.carry_to(edit world, world.donkey.basket() + xy(dice.float() - 0.5, -dice.float()) * 300.0)
}

test "the sacks hang clear of him, even when he takes all eight sponges to the river" {
  var world = opening.world()
  lay_in_rows(edit world, cast.sponges)
  world.donkey.set_out()
  while world.donkey.errand != :resting {
    world.tick()
    expect not world.touches.any(touch => cast.sacks.has(touch.body) != cast.sacks.has(touch.other))
  }
}

fn said(world: World) -> Text { words.remark(world.donkey).join(" ") }

// All that he says on a trip, in order, with what he's doing as he says it.
fn said_on_trip(edit world: World) -> List<(donkey.Errand, Text)> {
  var remarks = List<(donkey.Errand, Text)>()
  world.donkey.set_out()
  while world.donkey.errand != :resting {
    remark = (world.donkey.errand, said(world))
    if remarks.last() != remark { remarks.push(remark) }
    world.tick()
  }

  remarks
}

test "with his basket empty he's glad of a swim, and then says that it didn't help" {
  var world = opening.world()
  for i in cast.load.reversed() {
    carry(edit world, i, xy(world.bodies[i].center().x - 900.0, 100.0))
    hand.let_go(edit world)
  }

  expect said(world) == "Nothing to carry. What a day!"
  expect said_on_trip(edit world) == [
    (:setting_out, "A swim? Gladly."),
    (:kneeling, "Ahh. Lovely."),
    (:coming_home, "Well, that didn’t help."),
  ]
}

test "with the opening load, he sets out hoping that it will get lighter" {
  var world = opening.world()
  expect said_on_trip(edit world)[0] == (:setting_out, "A dip will make this lighter…")
}

test "one full sponge makes him wonder at its weight, and four make him fear for his knees" {
  (count, weight, remark) =
    each((1, "1.7 kg", "Hm. Were they always this heavy?"), (4, "7.0 kg", "My poor knees!"))
  var world = World(sponges_in_rows(count))
  for i in 0..count { wet(edit world, i, :river) }
  run(edit world, 3.0)
  expect words.kilograms(world.donkey.load) == weight and said(world) == remark
}

test "as in the fable, he takes two sacks to the river, and comes home with both and far lighter" {
  var world = World(sacks_in_basket() + [stacked(:fine, 0)])
  run(edit world, 2.0)
  expect world.donkey.load == 42_000 and knees_under(world.donkey.load) == :bent
  expect said(world) == "Oof. Salt is heavy stuff."

  world.donkey.set_out()
  while world.donkey.errand != :resting {
    world.tick()
    expect counted(world) == [0, 1]
    if world.donkey.errand == :coming_home {
      expect said(world) == "It worked! It was 4.2 kg when I went in!"
    }
  }

  expect world.donkey.load <= 12_000 and said(world) == "Light as a feather."
  expect world.in_pool(:river).salt + world.ledger.sacks.sum() == ledger.supply.salt
}

test "with a sponge on two full sacks, he asks for it to be wrung only if it's wet" {
  (units, weight, words_home) = each(
    (480, "5.2 kg", "Oof. Could you wring one out?"),
    (0, "4.5 kg", "Oof. Salt is heavy stuff."),
  )
  var world = World(sacks_in_basket() + [Body.sponge(:fine, in_row(1))])
  wet(edit world, 2, :river, units: units)
  run(edit world, 3.0)
  expect words.kilograms(world.donkey.load) == weight and said(world) == words_home
}

test "a mixed load goes by its whole change" {
  (grams_left, words_home) = each(
    (2000, "It worked! It was 2.4 kg when I went in!"),
    (200, "It was only 0.6 kg when I went in!"),
  )
  var world = World([sacks_in_basket()[0], Body.sponge(:coarse, in_slot(1))])
  helpers.empty_sack(edit world, 0, grams_left: grams_left)
  run(edit world, 1.0)
  world.donkey.set_out()
  while world.donkey.errand != :coming_home { world.tick() }
  run(edit world, 2.0)
  expect said(world) == words_home and world.donkey.has_sponge
}

test "sacks that are filled in his basket lift the sponges on them, and his load changes just once" {
  (count, x) = (each(1, 3), each(0.0, 30.0, off_center))
  pile = List.filled_by(count, level => Body.sponge(:fine, in_row(1 + level, x: x)))
  var world = World(sacks_in_basket() + pile)
  for sack in 0..2 { helpers.empty_sack(edit world, sack) }
  run(edit world, 4.0)
  expect world.donkey.load == 2000 + count * 3000
  expect (world.donkey.basket().y - world.bodies[2].center().y).is_near(26.0 + 33.0, 2.0)

  world.fill_sacks()
  for tick in 0..600 {
    world.tick()
    expect world.donkey.load == 42_000 + count * 3000
    expect world.touches.any(touch => touch.body == 2 and touch.other < 2)
    if tick < 120 { continue }
    on_top = world.donkey.basket() + xy(x, -66.0 - 33.0)
    expect world.bodies[2].center().distance(on_top) < 3.0
  }
}

test "the fable can be played over and over, even if he's sent off while the sacks still swell" {
  var world = World(sacks_in_basket())
  for seconds in [1.0, 2.0, 0.0, 0.5] {
    world.fill_sacks()
    run(edit world, seconds)
    world.donkey.set_out()
    while world.donkey.errand != :resting {
      world.tick()
      expect counted(world) == [0, 1]
      if world.donkey.errand == :coming_home {
        expect said(world) == "It worked! It was 4.2 kg when I went in!"
      }
    }

    expect world.donkey.load == 2000
  }
}
