// What's carried or hung can come to the front of the picture, and pass whatever is in its way.
// Pulling harder would only crush things, or shove them into the place that it's going to.
import ./basket
import ./body { half_height }
import ./contact
import ./steering
import ./vector { Vector, xy }
import ./world { World }

// The hand is stuck once it has been this far from its place, and has gone less than `crawl` in
// each of this many ticks.
const near_enough = 25.0
const crawl = 4.0
const hand_patience = 10

// What stops it this far to the side of its place isn't what it's being put against.
const far_aside = 150.0

// A pause of this many ticks ends the sweep that takes something off him.
const longest_pause = 30

// One that's been knocked on its peg has this many ticks to swing back by itself.
const peg_patience = 60

// One that's been let go in front of another climbs off it this far in a step, unless they're in
// the basket and get packed.
const climb = 0.5

pub fn tick(edit world: World) {
  for i in 0..world.bodies.size {
    must_pass = if world.is_in_hand(i) {
      hand_must_pass(edit world)
    } else {
      peg_must_pass(edit world, i)
    }

    if must_pass or world.stowage.is_packing(i) {
      world.bodies[i].is_in_front = true
    } else if world.bodies[i].is_in_front {
      rejoin(edit world, i)
    }
  }
}

// It goes back among the others only where it's clear of them. In the basket or a pool, they'd have
// no room to come apart.
fn rejoin(edit world: World, index: Int) {
  for i in 0..world.bodies.size {
    if i == index or not contact.are_hooked(world.bodies[index], world.bodies[i]) { continue }
    if world.is_held_up(index) { return }
    away = (world.bodies[index].center() - world.bodies[i].center()).unit()
    for edit node in world.bodies[index].nodes { node.was = node.at - xy(away.x, -1.0) * climb }
    return
  }

  world.bodies[index].is_in_front = false
}

fn peg_must_pass(edit world: World, index: Int) -> Bool {
  found = world.hangings.find_where(hanging => hanging.body == index) else return false
  edit hanging = world.hangings[found]
  is_astray = hanging.is_astray(world.bodies[index])
  hanging.ticks_astray = if is_astray { hanging.ticks_astray + 1 } else { 0 }
  is_astray and (world.bodies[index].is_in_front or hanging.ticks_astray >= peg_patience)
}

fn hand_must_pass(edit world: World) -> Bool {
  body = world.bodies[world.chosen]
  var hold = world.hold else panic("it's in the hand")
  place = steering.destination(body, hold)
  way = place - body.center()
  is_short = way.length() > near_enough
  is_sideways = way.x.abs() > max(2.0, -way.y)
  hold.ticks_stuck = if is_short and body.speed() < crawl { hold.ticks_stuck + 1 } else { 0 }
  hold.ticks_paused = if is_sideways { 0 } else { hold.ticks_paused + 1 }
  if hold.ticks_paused > longest_pause { hold.is_unloading = false }
  world.hold = hold

  // A load that's being packed may come to rest where this is.
  if not world.stowage.berths.is_empty() { return true }
  if hold.is_unloading and is_sideways { return true }
  is_short and (body.is_in_front or hold.ticks_stuck >= hand_patience) and is_beyond(world, place)
}

// Its place is beyond what's in its way. Otherwise it's being pressed on something, such as a stack
// or the basket's floor.
fn is_beyond(world: World, place: Vector) -> Bool {
  (body, floor) = (world.bodies[world.chosen], world.donkey.basket())
  if (place.x - body.center().x).abs() > far_aside { return true }
  if basket.is_above_floor(world, world.chosen) {
    if basket.is_hand_aimed_under(world) { return true }
    if (place.x - floor.x).abs() < basket.half_width and place.y > floor.y - half_height {
      return false
    }
  }

  for i, other in world.bodies {
    if i != world.chosen and body.rest.any(spot => contact.encloses(other, place + spot * 0.8)) {
      return false
    }
  }

  true
}
