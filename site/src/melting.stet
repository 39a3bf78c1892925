// How salt gets out of the sacks, and into the water that they touch.
import ./body { rim }
import ./contact { touching_gap }
import ./land
import ./ledger { has_same_spaces }
import ./liquid { salt_per_gram }
import ./sack { Sack }
import ./vector { Vector }
import ./world { World, pore_of }

// In a tick, this much melts into a pool or a puddle. A sack lasts about as long as he kneels, and
// it's the same however the sack lies, so that one on end in the basket melts too.
const hollow_pace = 7 * salt_per_gram

// And this much melts at each place where a sack touches a wet sponge.
const pore_pace = salt_per_gram / 20

pub const speck_ticks = 50

// The mark that melting leaves for a moment, which drifts along `way`. It holds no salt.
pub data Speck { at: Vector, way: Vector, tick: Int }

// No water has come or gone anywhere, falling drops are just as they were, and no sack has gained.
spec fn is_only_salt_moved(world: World, before: World) -> Bool {
  (now, was) = (world.ledger, before.ledger)
  identical(world.bodies, before.bodies)
    and has_same_spaces(now.pores, was.pores)
    and identical(now.drops, was.drops)
    and now.hollows.size == was.hollows.size
    and (every i, hollow in now.hollows { hollow.water == was.hollows[i].water })
    and (every i, pore in now.pores { pore.liquid.water == was.pores[i].liquid.water })
    and every i, salt in now.sacks { salt <= was.sacks[i] }
}

pub fn tick(edit world: World) {
  claim is_only_salt_moved(world, old world)

  now = world.ticks
  world.specks.retain(speck => now - speck.tick < speck_ticks)
  for index in 0..world.bodies.size {
    :sack(Sack { number: sack, .. }) = world.bodies[index].kind else continue
    before = copy world.ledger.sacks[sack]
    melt_into_hollows(edit world, index, sack)
    melt_into_sponges(edit world, index, sack)
    if world.rides[index].is_counted() {
      world.donkey.salt_melted += before - world.ledger.sacks[sack]
    }
  }
}

// The points on a sack's rim that lie in a pool or a puddle.
pub fn wet_points(world: World, index: Int) -> List<Vector> {
  rim
    .map(node => world.bodies[index].nodes[node].at)
    .filter(at => world.surface_at(at.x) is some(surface) and at.y + touching_gap >= surface)
}

fn melt_into_hollows(edit world: World, index: Int, sack: Int) {
  claim is_only_salt_moved(world, old world)

  points = wet_points(world, index)
  for hollow in Set.of(points.map(at => land.hollow_at(at.x))) {
    melted = world.ledger.melt_into_hollow(sack, hollow, hollow_pace)
    if melted == 0 { continue }
    in_hollow = points.filter(at => land.hollow_at(at.x) == hollow)
    shed_speck(edit world, index, in_hollow[world.ticks % in_hollow.size])
  }
}

fn melt_into_sponges(edit world: World, index: Int, sack: Int) {
  claim is_only_salt_moved(world, old world)

  for i, touch in copy world.touches {
    (other, part) = touch.met_by(index) else continue
    melted = world.ledger.melt_into_pore(sack, pore_of(other, part), pore_pace)
    if melted == 0 { continue }
    world.tally.salted.get_or_insert(other, 0) += melted
    if (world.ticks + i) % 16 == 0 {
      shed_speck(edit world, index, world.bodies[other].part_center(part))
    }
  }
}

fn shed_speck(edit world: World, index: Int, at: Vector) {
  way = (at - world.bodies[index].center()).unit()
  world.specks.push(Speck { at, way, tick: world.ticks })
}
