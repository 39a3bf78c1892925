// Loads for the donkey's basket, laid out by hand or drawn at random. The measures here are the
// tests' own, and share nothing with basket.stet or stowing.stet.
import random
import ./body { Body }
import ./cast
import ./donkey { home }
import ./helpers { empty_sack, run, stacked, turned, turned_sack, wet }
import ./opening
import ./pegs
import ./pore { Grain }
import ./sack { SackNumber }
import ./vector { Vector, xy }
import ./world { World }

// Two fit side by side, each this far from the basket's middle.
pub const off_center = 57.0

// The middle of a body that lies `x` from the basket's middle, on `row` others, while he's home and
// standing straight.
pub fn in_row(row: Int, x: F64 = 0.0) -> Vector { xy(home + x, 357.0 - 66.0 * F64(row)) }

// The slots go two by two from the floor up, with the left one first.
pub fn in_slot(slot: Int) -> Vector {
  in_row(slot / 2, x: if slot % 2 == 0 { -off_center } else { off_center })
}

// One that's dropped in begins this far above its slot.
pub const short_drop = 17.0

pub fn sponges_in_rows(count: Int, drop: F64 = 0.0) -> List<Body> {
  List.filled_by(count, slot => Body.sponge(:fine, in_slot(slot) - xy(0.0, drop)))
}

// Both sacks, side by side on the floor.
pub fn sacks_in_basket() -> List<Body> { [Body.sack(0, in_slot(0)), Body.sack(1, in_slot(1))] }

// Takes each of `load` from wherever it is, and lays it in the next slot.
pub fn lay_in_rows(edit world: World, load: [Int]) {
  for slot, i in load {
    pegs.take_down(edit world, i)
    world.bodies[i].nodes = Body.sponge(:fine, in_slot(slot)).nodes
  }
}

pub fn first_few(count: Int) -> List<Int> { List.filled_by(count, i => i) }

pub fn is_in_basket(world: World, index: Int) -> Bool {
  center = world.bodies[index].center() - world.donkey.basket()
  center.x.abs() < 120.0 and center.y < 0.0
}

pub fn is_aboard(world: World, index: Int) -> Bool {
  is_in_basket(world, index) and world.rides[index].is_counted()
}

// Adds a sponge, or one time in `odds` a sack, unless both sacks are there already.
pub fn add_any(
  edit bodies: List<Body>,
  grain: Grain,
  center: Vector,
  angle: F64,
  odds: Int,
  edit dice: random.Rng,
) {
  sacks = bodies.count(body => body.is_sack())
  bodies.push(
    if SackNumber.of(sacks) is some(number) and dice.below(odds) == 0 {
      turned_sack(number, center, angle)
    } else {
      turned(grain, center, angle)
    }
  )
}

// Leaves each of the first `count` empty, full or anywhere between, of water or of salt.
pub fn fill_anyhow(edit world: World, count: Int, edit dice: random.Rng) {
  for i in 0..count {
    amount = [0, 1000, dice.below(1000)][dice.below(3)]
    if world.bodies[i].is_sack() {
      empty_sack(edit world, i, grams_left: 2 * amount)
    } else {
      wet(edit world, i, :river, units: amount)
    }
  }
}

// Each of the three kinds of drawn load below reaches what the others don't.

// A load that may spill: eight sponges, some wet, that have been dropped anyhow over the basket or
// stacked beside it. The last two may be sacks.
pub fn any_heap(seed: u64, has_sacks: Bool = false) -> World {
  var dice = random.new(seed)
  tower_height = if dice.below(2) == 0 { 0 } else { 3 + dice.below(3) }
  tower_x = 895.0 + 14.0 * dice.float()
  var bodies = List.filled_by(tower_height, level => stacked(:fine, level, x: tower_x))
  for level in 0..8 - tower_height {
    angle = if dice.below(2) == 0 { 0.0 } else { dice.float() * 3.2 }
    center = xy(home - 90.0 + 170.0 * dice.float(), 300.0 - 130.0 * F64(level))
    bodies.push(
      if has_sacks and SackNumber.of(bodies.size - 6) is some(number) {
        turned_sack(number, center, angle)
      } else {
        turned(:medium, center, angle)
      }
    )
  }

  var world = World(bodies)
  for i in 0..8 {
    if dice.below(3) == 0 { wet(edit world, i, :river, units: 700) }
  }

  run(edit world, 8.0)
  world
}

// A load with the rest of the opening scene round it: three to six sponges and sacks in rows, some
// of them wet or empty. He may be anywhere on a trip.
pub fn any_load_in_scene(edit dice: random.Rng) -> World {
  var world = opening.world(), load = copy cast.load
  for extra in [cast.blue_sponge] + cast.sacks {
    if dice.below(2) == 0 { load.push(extra) }
  }

  dice.shuffle(edit load)
  lay_in_rows(edit world, load)
  for i in load {
    if dice.below(3) > 0 { continue }
    if world.bodies[i].is_sack() { empty_sack(edit world, i) } else { wet(edit world, i, :river) }
  }

  run(edit world, 2.0)
  if dice.below(4) == 0 {
    world.donkey.set_out()
    run(edit world, 14.0 * dice.float())
  }

  world
}

// A load that's all aboard: `count` sponges of any wetness and sacks of any fullness, laid in rows
// or dropped in anyhow. They come first in the world. One that spills by itself is drawn again.
pub fn any_steady_load(count: Int, edit dice: random.Rng, others: List<Body> = []) -> World {
  loop {
    is_heap = count <= 3 and dice.below(3) == 0
    var load = List<Body>()
    for i in 0..count {
      is_across = i == count - 1 and i % 2 == 0
      x = if is_heap or is_across {
        in_slot(0).x + 2.0 * off_center * dice.float()
      } else {
        in_slot(i).x
      }

      y = if is_heap { 330.0 - 100.0 * F64(i) } else { in_slot(i).y - short_drop }
      angle = if is_heap and dice.below(4) == 0 { 3.2 * dice.float() } else { 0.0 }
      grain = Grain.all[dice.below(3)]
      add_any(edit load, grain, xy(x, y), angle, 3, edit dice)
    }

    var world = World(load + others)
    fill_anyhow(edit world, count, edit dice)
    run(edit world, 5.0)
    if first_few(count).all(i => is_aboard(world, i)) { return world }
  }
}
