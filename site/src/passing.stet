// What's carried or hung can come to the front of the picture, and pass whatever is in its way.
// Pulling harder would only crush things, or shove them into the place that it's going to.
// Only this file changes a body's `is_in_front`.
import ./basket
import ./body { half_height }
import ./contact
import ./hand { Hold }
import ./steering
import ./vector { Vector, xy }
import ./world { World }

// What stops it this far to the side of its place isn't what it's being put against.
const far_aside = 150.0

// One that's been let go in front of another climbs off it this far in a step, unless they're in
// the basket and get packed.
const climb = 0.5

// A peg has just caught it, and it may be among that peg's neighbors.
pub fn note_caught(edit world: World, index: Int) { world.bodies[index].is_in_front = true }

// It has been brought to its berth in the basket, where it's to rest on the others at once.
pub fn note_packed(edit world: World, index: Int) { world.bodies[index].is_in_front = false }

pub fn tick(edit world: World) {
  for i in 0..world.bodies.size {
    if must_pass(world, i) {
      world.bodies[i].is_in_front = true
    } else if world.bodies[i].is_in_front {
      rejoin(edit world, i)
    }
  }
}

// It goes back among the others only where it's clear of them. In the basket or a pool, they'd have
// no room to come apart.
fn rejoin(edit world: World, index: Int) {
  for i in 0..world.bodies.size {
    if i == index or not contact.are_hooked(world.bodies[index], world.bodies[i]) { continue }
    if world.is_held_up(index) { return }
    away = (world.bodies[index].center() - world.bodies[i].center()).unit()
    for edit node in world.bodies[index].nodes { node.was = node.at - xy(away.x, -1.0) * climb }
    return
  }

  world.bodies[index].is_in_front = false
}

fn must_pass(world: World, index: Int) -> Bool {
  if world.stowage.is_packing(index) { return true }
  if world.is_in_hand(index) and world.hold is some(hold) { return must_pass_in_hand(world, hold) }
  hanging = world.hangings.first_where(other => other.body == index) else return false
  hanging.is_stuck() or (world.bodies[index].is_in_front and hanging.was_astray())
}

fn must_pass_in_hand(world: World, hold: Hold) -> Bool {
  // A load that's being packed may come to rest where this is.
  if not world.stowage.berths.is_empty() { return true }
  if hold.is_sweeping() { return true }
  body = world.bodies[world.chosen]
  if not body.is_in_front and not hold.is_stuck() { return false }
  place = steering.destination(body, hold)
  hand.is_short_of(place, body) and is_beyond(world, place)
}

// Its place is beyond what's in its way. Otherwise it's being pressed on something, such as a stack
// or the basket's floor.
fn is_beyond(world: World, place: Vector) -> Bool {
  (body, floor) = (world.bodies[world.chosen], world.donkey.basket())
  if (place.x - body.center().x).abs() > far_aside { return true }
  if basket.is_above_floor(world, world.chosen) {
    if basket.is_hand_aimed_under(world) { return true }
    if (place.x - floor.x).abs() < basket.half_width and place.y > floor.y - half_height {
      return false
    }
  }

  for i, other in world.bodies {
    if i != world.chosen and body.rest.any(spot => contact.encloses(other, place + spot * 0.8)) {
      return false
    }
  }

  true
}
