// How water gets into sponges, through them and out again.
import ./body { Body, Kind, columns, corners, part_count, part_size, rows }
import ./contact { Touch }
import ./land
import ./ledger { Flight, drop_size, has_same_spaces }
import ./pore { Grain, Rise, flow, greatest_height, head_per_pixel }
import ./vector { Vector, xy }
import ./world { World, pore_of }

// A corner drips while it sucks less than this.
const drip_suction = 24 * head_per_pixel

// How far beyond its skin a sponge draws in water while it opens.
pub const gulp_reach = 22.0

// Corners that are this close to the lowest one count as lowest too.
const level_enough = 5.0

// Water crosses from one sponge to another only now and then, so that it can be watched.
const ticks_between_crossings = 6
const crossing_slowness = 14

// Fine pores suck hardest, but water creeps through them slowest.
table slowness(grain: Grain) -> Int {
  :coarse => 4
  :medium => 6
  :fine   => 9
}

spec fn is_same_kind(kind: Kind, before: Kind) -> Bool {
  match (kind, before) {
    (:sponge(now), :sponge(was)) => now.grain == was.grain
    (:sack(now), :sack(was)) => now.number == was.number
    else => false
  }
}

spec fn has_same_shapes(bodies: [Body], before: [Body]) -> Bool {
  bodies.size == before.size and every i in 0..bodies.size {
    identical(bodies[i].nodes, before[i].nodes) and is_same_kind(bodies[i].kind, before[i].kind)
  }
}

// No body has changed its shape, and no part its pore space.
spec fn is_only_water_moved(world: World, before: World) -> Bool {
  has_same_shapes(world.bodies, before.bodies)
    and has_same_spaces(world.ledger.pores, before.ledger.pores)
}

spec fn is_outside_untouched(world: World, before: World) -> Bool {
  identical(world.ledger.hollows, before.ledger.hollows)
    and identical(world.ledger.drops, before.ledger.drops)
}

spec fn are_others_untouched(world: World, before: World, body: Int) -> Bool {
  every i, pore in world.ledger.pores {
    i / part_count == body or identical(pore, before.ledger.pores[i])
  }
}

spec fn is_touching(touches: [Touch], pore: Int) -> Bool {
  any touch in touches {
    pore == touch.body * part_count + touch.part
      or pore == touch.other * part_count + touch.other_part
  }
}

pub fn tick(edit world: World) {
  require world.ledger.pores.size == world.bodies.size * part_count
  claim world.is_fitted(world.ledger.pores.size)
  claim identical(world.ledger.sacks, old world.ledger.sacks)

  for body in 0..world.bodies.size {
    for part in 0..part_count {
      invariant world.is_fitted(body * part_count + part)

      fit_pores(edit world, body, part)
      soak(edit world, body, part)
    }

    wick(edit world, body)
    drip(edit world, body)
  }

  if world.ticks % ticks_between_crossings == 0 { cross(edit world) }
}

// Brings a part's pore space into line with its shape. What's driven out squirts away from the
// body's middle.
fn fit_pores(edit world: World, body: Int, part: Int) {
  spec pore = pore_of(body, part)
  claim world.ledger.pores[pore].space == world.bodies[body].space(part)
  claim ledger.is_same_except(world.ledger.pores, old world.ledger.pores, pore, pore)
  claim identical(world.bodies, old world.bodies)

  space = world.bodies[body].space(part)
  if space == world.ledger.pores[pore_of(body, part)].space { return }
  jitter = F64(world.ticks * 7 + part * 3)
  at = world.bodies[body].part_center(part) + xy(jitter.sin() * 9.0, jitter.cos() * 4.0)
  velocity = xy((at.x - world.bodies[body].center().x) * 0.35, 50.0 + 40.0 * (jitter * 1.7).sin())
  world.ledger.resize(pore_of(body, part), space, Flight { at, velocity, source: body })
}

// A part that lies in water takes it in slowly, and one that's opening gulps it.
fn soak(edit world: World, body: Int, part: Int) {
  spec drinker = pore_of(body, part)
  claim is_only_water_moved(world, old world)
  claim ledger.is_same_except(world.ledger.pores, old world.ledger.pores, drinker, drinker)

  at = world.bodies[body].part_center(part)
  surface = world.surface_at(at.x) else return
  is_opening = world.bodies[body].is_opening()
  reach = part_size * 0.6 + (if is_opening { gulp_reach } else { 0.0 })
  if at.y + reach < surface { return }

  // A sponge doesn't take back the puddle that it's dripping into.
  pore = copy world.ledger.pores[pore_of(body, part)]
  if at.y < surface and pore.suction() < 2 * drip_suction and not is_opening { return }
  units = pore.room().ceil_div(if is_opening { 2 } else { 60 + 8 * slowness(pore.grain) })
  world.ledger.soak(pore_of(body, part), land.hollow_at(at.x), units)
  drunk = world.ledger.pores[pore_of(body, part)].liquid.water - pore.liquid.water
  if land.pool_at(at.x) is none {
    if body == world.chosen { world.tally.mopped += drunk }
  } else if is_opening {
    world.tally.gulped += drunk
  }
}

fn height_of(point: Vector) -> Int {
  (-point.y).round().to_int_clamped(-greatest_height, greatest_height)
}

// Trades between two parts in whichever direction the water wants to go, and returns what `b`
// gained.
fn exchange(edit world: World, a: Int, b: Int, rise: Rise, slowness: Int) -> ignorable Int {
  spec first = old world.ledger.pores[a]
  spec second = old world.ledger.pores[b]
  claim result == flow(first, second, rise, slowness) - flow(second, first, -rise, slowness)
  claim world.ledger.pores[b].liquid.water == second.liquid.water + result
  claim ledger.is_same_except(world.ledger.pores, old world.ledger.pores, a, b)

  given = world.ledger.trade(a, b, rise, slowness)
  if given > 0 { given } else { -world.ledger.trade(b, a, -rise, slowness) }
}

fn wick(edit world: World, body: Int) {
  claim is_only_water_moved(world, old world)

  // Water never wicks out of its own sponge.
  claim is_outside_untouched(world, old world)
  claim are_others_untouched(world, old world, body)

  grain = world.bodies[body].grain() else return
  if world.bodies[body].water == 0 { return }
  heights = List.filled_by(part_count, part => height_of(world.bodies[body].part_center(part)))
  pace = slowness(grain)
  for part in 0..part_count {
    pore = pore_of(body, part)
    if part % columns < columns - 1 {
      exchange(edit world, pore, pore + 1, heights[part + 1] - heights[part], pace)
    }

    if part / columns < rows - 1 {
      exchange(edit world, pore, pore + columns, heights[part + columns] - heights[part], pace)
    }
  }
}

fn cross(edit world: World) {
  claim is_only_water_moved(world, old world)

  // Water crosses only between parts that were found to touch.
  claim is_outside_untouched(world, old world)
  claim every i, pore in world.ledger.pores {
    is_touching(old world.touches, i) or identical(pore, old world.ledger.pores[i])
  }

  for touch in copy world.touches {
    here = world.bodies[touch.body].part_center(touch.part)
    there = world.bodies[touch.other].part_center(touch.other_part)
    (a, b) = (pore_of(touch.body, touch.part), pore_of(touch.other, touch.other_part))
    gained = exchange(edit world, a, b, height_of(there) - height_of(here), crossing_slowness)
    if world.chosen != touch.body and world.chosen != touch.other { continue }
    stolen = match (world.bodies[touch.body].grain(), world.bodies[touch.other].grain()) {
      (some(:coarse), some(:fine)) => gained
      (some(:fine), some(:coarse)) => -gained
      else => continue
    }

    // Giving water back undoes a theft, but doesn't count against the next.
    world.tally.stolen = max(0, world.tally.stolen + stolen)
  }
}

fn is_lowest(sponge: Body, node: Int) -> Bool {
  corners.all(corner => sponge.nodes[corner.node].at.y <= sponge.nodes[node].at.y + level_enough)
}

// A bead swells at each of a sponge's lowest corners, faster the less that corner sucks, until it
// falls.
fn drip(edit world: World, body: Int) {
  claim is_only_water_moved(world, old world) and are_others_untouched(world, old world, body)

  if world.bodies[body].is_sack() { return }
  for i, corner in corners {
    at = world.bodies[body].nodes[corner.node].at
    pore = world.ledger.pores[pore_of(body, corner.part)]
    slack = 1.0 - F64(pore.suction()) / F64(drip_suction)
    is_in_air = land.pool_at(at.x) is none or at.y < (world.surface_at(at.x) else land.scene_height)
    is_dripping = slack > 0.0
      and pore.liquid.water > 0
      and is_in_air
      and is_lowest(world.bodies[body], corner.node)
    growth = if is_dripping { 0.015 + 0.06 * slack } else { -0.02 }
    if edit world.bodies[body].kind is :sponge(sponge) and sponge.swell_bead(i, growth) {
      world.ledger.drip(pore_of(body, corner.part), drop_size, Flight { at, source: body })
    }
  }
}
