import random
import ./cast { on_peg, on_stack }
import ./contact
import ./gestures { point, press, run_controls }
import ./helpers
import ./land
import ./ledger
import ./opening

test "a long press squeezes a sponge without taking it off its peg" {
  var world = opening.world(), controls = Controls()
  expect press(edit controls, edit world, on_peg)
  point(edit controls, edit world, on_peg + xy(3.0, 3.0))
  run_controls(edit controls, edit world, 20)
  expect world.grip == :loose
  run_controls(edit controls, edit world, 20)
  expect world.grip == :squeeze
  controls.pointer_up(edit world, 1)
  run_controls(edit controls, edit world, 1)
  expect world.grip == :loose and world.hangings == opening.world().hangings
}

test "a drag never turns into a squeeze, but a squeeze lasts through a drag" {
  ticks_first = each(5, 40)
  var world = opening.world(), controls = Controls()
  expect press(edit controls, edit world, on_stack)
  run_controls(edit controls, edit world, ticks_first)
  point(edit controls, edit world, xy(860.0, 200.0))
  run_controls(edit controls, edit world, 60)
  expect (world.grip == :squeeze) == (ticks_first == 40)
  expect world.bodies[cast.top_of_stack].center().distance(xy(860.0, 200.0)) < 8.0
}

// Anywhere on a sponge, or a near miss.
fn somewhere_on(world: World, body: Int, edit dice: random.Rng) -> Vector {
  loop {
    at = world.bodies[body].center() + xy(dice.float() - 0.5, dice.float() - 0.5) * 160.0
    if hand.body_at(world, at) == body { return at }
  }
}

// The presses come at any time on his way there and back, or on a sponge that's falling.
test "however far a sponge has moved since the press, a drag brings it under the pointer" {
  set_time_limit(4m)
  var world = opening.world(), controls = Controls(), dice = random.new(each(0..40))
  sponge = if dice.below(4) < 3 { cast.top_of_load } else { cast.blue_sponge }
  world.donkey.set_out()
  helpers.run(edit world, 14.0 * dice.float())
  world.hangings.retain(hanging => hanging.body != cast.blue_sponge)
  expect press(edit controls, edit world, somewhere_on(world, sponge, edit dice))
  ticks_still = dice.below(200)
  run_controls(edit controls, edit world, ticks_still)

  pointer = xy(700.0 + 600.0 * dice.float(), 120.0)
  point(edit controls, edit world, pointer)
  run_controls(edit controls, edit world, 120)
  expect contact.encloses(world.bodies[sponge], pointer)
  expect world.bodies[sponge].kind is :sponge(held)
    and (held.grip == :squeeze) == (ticks_still >= 27)
}

test "a second finger can't take over the first one's sponge, or drop it" {
  var world = opening.world(), controls = Controls()
  expect press(edit controls, edit world, on_stack)
  point(edit controls, edit world, xy(860.0, 200.0))
  expect not press(edit controls, edit world, on_peg, finger: 2)
  point(edit controls, edit world, xy(100.0, 100.0), finger: 2)
  controls.pointer_up(edit world, 2)
  controls.choose_next(edit world)
  controls.put_down(edit world)
  expect world.chosen == cast.top_of_stack and world.hold is some(hold) and hold.target.x > 800.0
}

// In this view, the blue sponge begins at the picture's left side.
test "the view slides only for a drag that has come within 24 pixels of a side, and still is" {
  (path, direction): (List<F64>, F64) = each(
    ([12.0], 0.0),
    ([25.0], 0.0),
    ([25.0, 24.0], -1.0),
    ([25.0, -40.0], -1.0),
    ([25.0, 24.0, 25.0], 0.0),
    ([295.0], 0.0),
    ([296.0], 1.0),
  )
  var world = opening.world(), controls = Controls(), camera = Camera { width: 320.0 }
  start = (on_peg - camera.origin()) * camera.scale()
  expect start.x < 24.0
  expect controls.pointer_down(edit world, camera, Pointer { id: 1, pixel: start })
  for x in path {
    controls.pointer_move(edit world, camera, Pointer { id: 1, pixel: xy(x, 400.0) })
  }

  before = camera.focus
  controls.follow_press(edit world, edit camera)
  expect camera.focus.is_near(before + 10.0 * direction, 0.001)

  // The next press starts afresh, wherever this one ended.
  controls.pointer_up(edit world, 1)
  (again, stopped_at) = ((on_stack - camera.origin()) * camera.scale(), camera.focus)
  expect controls.pointer_down(edit world, camera, Pointer { id: 1, pixel: again })
  controls.pointer_move(edit world, camera, Pointer { id: 1, pixel: again - xy(0.0, 50.0) })
  controls.follow_press(edit world, edit camera)
  expect camera.focus == stopped_at
}

test "with two grips held, letting go of the later goes back to the earlier" {
  var world = opening.world(), controls = Controls()
  controls.begin_grip(:squeeze)
  controls.begin_grip(:wring)
  run_controls(edit controls, edit world, 1)
  expect world.grip == :wring
  controls.end_grip(:wring)
  run_controls(edit controls, edit world, 1)
  expect world.grip == :squeeze
}

test "a tap's squeeze doesn't pass to the next sponge" {
  var world = opening.world(), controls = Controls()
  controls.tap(:squeeze)
  controls.choose_next(edit world)
  run_controls(edit controls, edit world, 1)
  expect world.grip == :loose
}

type Move = fling(body: u8, x: u8, y: u8, grip: Grip) | send_donkey | arrow(Arrow)

fn make(edit controls: Controls, edit world: World, move: Move) {
  match move {
    :fling(body, x, y, grip) => {
      _ = press(edit controls, edit world, world.bodies[Int(body) % world.bodies.size].center())
      point(edit controls, edit world, xy(F64(x % 21) * 90.0 - 60.0, F64(y % 11) * 90.0))
      controls.tap(grip)
    }
    :send_donkey => world.donkey.set_out()
    :arrow(arrow) => controls.arrow_down(arrow)
  }

  run_controls(edit controls, edit world, 30, view_top: 130.0)
  controls.release_all(edit world)
}

fn expect_to_survive(moves: [Move]) {
  var world = opening.world(), controls = Controls()
  for move in moves { make(edit controls, edit world, move) }
  expect world.ledger.total() == ledger.supply
  for i, body in world.bodies {
    // At rest, its opposite corners are 128 pixels apart.
    expect body.nodes.all(a => body.nodes.all(b => a.at.distance(b.at) < 190.0))
    expect 0.0 < body.center().x < land.scene_width
    expect body.center().y < land.ground_at(body.center().x)
    for part in 0..15 {
      expect world.ledger.pores[i * 15 + part].liquid.water <= body.space(part)
    }
  }
}

test "rough play leaves every sponge in the scene, in one piece, and within its pores" (
  moves: [Move; 4],
) {
  set_time_limit(4m)
  expect_to_survive(moves)
}

test "a wet sponge on a peg stays in one piece when another is flung at it" {
  expect_to_survive([
    :fling(cast.top_of_stack, 0, 0, :squeeze),
    :arrow(:right),
    :fling(cast.middle_of_stack, 5, 0, :loose),
    :arrow(:down),
  ])
}

fn any_of(bodies: [Int], edit dice: random.Rng) -> u8 { u8(bodies[dice.below(bodies.size)]) }

test "after minutes of rough play with wet sponges, they settle apart and right side out" {
  set_time_limit(4m)
  var world = opening.world(), controls = Controls(), dice = random.new(each(0..6))
  for sponge in cast.sponges { helpers.wet(edit world, sponge, :river) }
  for _ in 0..8 {
    for _ in 0..20 {
      (sponge, x, y) = (any_of(cast.sponges, edit dice), u8(dice.below(21)), u8(dice.below(11)))
      make(edit controls, edit world, :fling(sponge, x, y, Grip.all[dice.below(3)]))
    }

    run_controls(edit controls, edit world, 300)
    for i, body in world.bodies {
      for part in 0..15 { expect body.bulk(part) > 0.3 }
      expect not helpers.is_knotted(body)
      for other in world.bodies[..i] {
        expect other.center().distance(body.center()) > 45.0
        expect not helpers.are_tangled(body, other)
      }
    }

    world.donkey.set_out()
  }
}

test "a wet sponge that's flung at the wall between two pools stays out of it" {
  expect_to_survive([
    :arrow(:left),
    :fling(cast.blue_sponge, 7, 3, :loose),
    :send_donkey,
    :send_donkey,
  ])
}

test "a wet sponge that snags on a pool's wall isn't drawn out" {
  expect_to_survive([
    :fling(cast.foot_right, 6, 6, :squeeze),
    :fling(cast.foot_left, 4, 6, :wring),
    :arrow(:right),
    :arrow(:right),
  ])
}

test "a sack that snags as it's flung about isn't drawn out" {
  expect_to_survive([:fling(cast.left_sack, 1, 4, :loose), :fling(cast.left_sack, 3, 7, :squeeze)])
}

test "a wrung sponge that's pressed on the bowl's right rim isn't cut into by it" {
  expect_to_survive(List.filled(4, Move.fling(cast.foot_right, 9, 6, :wring)))
}

// With fewer sponges to choose from, the sacks get more of the play.
const flung_with_salt: List<Int> = [cast.top_of_stack] + cast.load + cast.sacks

test "in rough play with the sacks, salt never comes back to one, or overfills any water" {
  set_time_limit(4m)
  var world = opening.world(), controls = Controls(), dice = random.new(each(0..4))
  for sponge in cast.sponges { helpers.wet(edit world, sponge, :river, units: 700) }
  for _ in 0..60 {
    before = copy world.ledger.sacks
    (body, x, y) = (any_of(flung_with_salt, edit dice), u8(6 + dice.below(10)), u8(dice.below(11)))
    make(edit controls, edit world, :fling(body, x, y, Grip.all[dice.below(3)]))
    expect world.ledger.total() == ledger.supply
    for sack in 0..2 { expect world.ledger.sacks[sack] <= before[sack] }

    waters = world.ledger.pores.map(pore => pore.liquid)
      + world.ledger.drops.map(drop => drop.liquid)
      + world.ledger.hollows
    for liquid in waters {
      expect helpers.grams(liquid.salt) <= F64(liquid.water) / 40.0
    }
  }

  expect world.ledger.sacks.all(salt => salt < ledger.full_sack)
}

test "wherever rough play has left the sacks and the salt, a filling loses none and tangles nothing" {
  set_time_limit(4m)
  var world = opening.world(), controls = Controls(), dice = random.new(each(0..4))
  for sponge in cast.sponges { helpers.wet(edit world, sponge, :river, units: 700) }
  for _ in 0..4 {
    for sack in cast.sacks {
      helpers.empty_sack(edit world, sack, grams_left: dice.below(1000))
    }

    for _ in 0..12 {
      (body, x, y) =
        (any_of(flung_with_salt, edit dice), u8(6 + dice.below(10)), u8(dice.below(11)))
      make(edit controls, edit world, :fling(body, x, y, Grip.all[dice.below(3)]))
    }

    world.fill_sacks()
    expect world.ledger.sacks.map(helpers.grams) == [2000.0, 2000.0]
    expect world.ledger.total() == ledger.supply
    run_controls(edit controls, edit world, 120)
    for i in cast.sacks {
      expect not helpers.is_knotted(world.bodies[i])
      for other in world.bodies[..i] { expect not helpers.are_tangled(world.bodies[i], other) }
    }
  }
}
