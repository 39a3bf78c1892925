// Water that's outside the sponges: drops in the air, puddles on the meadow and the pools.
import ./body { gravity, tick_seconds }
import ./contact { Bounds }
import ./land { Pool, first_puddle, puddle_count }
import ./ledger { Flight }
import ./seepage
import ./tint { Color }
import ./vector { Vector, xy }
import ./world { World, pore_of }

// A puddle with more than this spreads to its neighbors.
const spreading_puddle = 1500

// Twice a second, this much sinks from each puddle through the soil to the river.
const seep = 20

pub const splash_ticks = 36

// The mark that a drop leaves for a moment where it lands. It holds no water.
pub data Splash { at: Vector, color: Color, tick: Int, is_under_water: Bool }

pub fn tick(edit world: World) {
  claim identical(world.bodies, old world.bodies)
  claim ledger.has_same_spaces(world.ledger.pores, old world.ledger.pores)
  claim identical(world.ledger.sacks, old world.ledger.sacks)
  claim every pool: Pool {
    pool == :river or world.in_pool(pool).water <= pool.brimful()
  }

  now = world.ticks
  world.splashes.retain(splash => now - splash.tick < splash_ticks)
  bounds = world.bodies.map(body => contact.bounds_of(body))

  // A drop that ends is replaced by the last one, which has then already had its turn.
  for drop in reverse 0..world.ledger.drops.size { fly(edit world, drop, bounds) }
  settle_puddles(edit world)
  for pool in Pool.all {
    excess = world.in_pool(pool).water - pool.brimful()
    if excess > 0 and pool != :river { world.ledger.drain(Int(pool), Int(Pool.river), excess) }
  }
}

fn fly(edit world: World, drop: Int, bounds: [Bounds]) {
  Flight { at: from, velocity, source } = copy world.ledger.drops[drop].flight
  at = from + velocity * tick_seconds
  faster = velocity * 0.99 + xy(0.0, gravity * tick_seconds)
  world.ledger.move_drop(drop, Flight { at, velocity: faster, source })
  landing = min(land.ground_at(at.x), world.surface_at(at.x) else land.scene_height)
  if at.y >= landing {
    is_under_water = from.y > landing + 8.0
    world.splashes.push(Splash {
      at: if is_under_water { at } else { xy(at.x, landing) },
      color: tint.of_liquid(world.ledger.drops[drop].liquid),
      tick: world.ticks,
      is_under_water,
    })

    world.ledger.land_drop(drop, land.hollow_at(at.x))
  } else if catcher(world, drop, bounds) is some(sponge) {
    world.ledger.catch_drop(drop, pore_of(sponge, world.bodies[sponge].nearest_part(at)))
  }
}

// The sponge that a drop has hit, or that's opening close enough to suck it in. It passes a sack
// by.
fn catcher(world: World, drop: Int, bounds: [Bounds]) -> Int? {
  flight = world.ledger.drops[drop].flight
  for i, body in world.bodies {
    if i == flight.source or body.is_sack() { continue }
    if body.is_opening() and contact.distance_to(body, flight.at) < seepage.gulp_reach { return i }

    if bounds[i].has(flight.at) and contact.encloses(body, flight.at) { return i }
  }

  none
}

fn settle_puddles(edit world: World) {
  for puddle in first_puddle..first_puddle + puddle_count {
    if world.ticks % 30 == 0 { world.ledger.drain(puddle, Int(Pool.river), seep) }
    for neighbor in [puddle - 1, puddle + 1] {
      if not (first_puddle <= neighbor < first_puddle + puddle_count) { continue }
      lead = world.ledger.hollows[puddle].water - world.ledger.hollows[neighbor].water
      if lead > spreading_puddle { world.ledger.drain(puddle, neighbor, lead / 40) }
    }
  }
}
