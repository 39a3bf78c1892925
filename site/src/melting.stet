// How salt gets out of the sacks, and into the water that they touch.
import ./contact { touching_gap }
import ./land { Pool }
import ./ledger { has_same_spaces }
import ./liquid { salt_per_gram }
import ./sponge { rim }
import ./vector { Vector }
import ./world { World, pore_of }

// In a tick, this much melts into a pool or a puddle. A sack lasts about as long as he kneels, and
// it's the same however the sack lies, so that one on end in the basket melts too.
const hollow_pace = 7 * salt_per_gram

// And this much melts at each place where a sack touches a wet sponge.
const pore_pace = salt_per_gram / 20

pub const speck_ticks = 50

// The mark that melting leaves for a moment, which drifts along `way`. It holds no salt.
pub data Speck { at: Vector, way: Vector, tick: Int }

pub fn tick(edit world: World) {
  claim identical(world.sponges, old world.sponges)
  claim has_same_spaces(world.ledger.pores, old world.ledger.pores)
  claim identical(world.ledger.drops, old world.ledger.drops)
  claim every pool: Pool { world.in_pool(pool).water == old world.in_pool(pool).water }

  now = world.ticks
  world.specks.retain(speck => now - speck.tick < speck_ticks)
  for index in 0..world.sponges.size {
    :sack(sack) = world.sponges[index].kind else continue
    before = copy world.ledger.sacks[sack]
    melt_into_hollows(edit world, index, sack)
    melt_into_sponges(edit world, index, sack)
    if world.rides[index].is_counted() {
      world.donkey.salt_melted += before - world.ledger.sacks[sack]
    }
  }
}

// The points on a sack's rim that lie in a pool or a puddle.
pub fn wet_points(world: World, index: Int) -> List<Vector> {
  rim
    .map(node => world.sponges[index].nodes[node].at)
    .filter(at => world.surface_at(at.x) is some(surface) and at.y + touching_gap >= surface)
}

fn melt_into_hollows(edit world: World, index: Int, sack: Int) {
  points = wet_points(world, index)
  for hollow in Set.of(points.map(at => land.hollow_at(at.x))) {
    melted = world.ledger.melt_into_hollow(sack, hollow, hollow_pace)
    if melted == 0 { continue }
    in_hollow = points.filter(at => land.hollow_at(at.x) == hollow)
    shed_speck(edit world, index, in_hollow[world.ticks % in_hollow.size])
  }
}

fn melt_into_sponges(edit world: World, index: Int, sack: Int) {
  for i, touch in copy world.touches {
    if touch.sponge != index and touch.other != index { continue }
    other = touch.sponge + touch.other - index
    part = if touch.sponge == index { touch.other_part } else { touch.part }
    melted = world.ledger.melt_into_pore(sack, pore_of(other, part), pore_pace)
    if melted == 0 { continue }
    world.tally.salted.get_or_insert(other, 0) += melted
    if (world.ticks + i) % 16 == 0 {
      shed_speck(edit world, index, world.sponges[other].part_center(part))
    }
  }
}

fn shed_speck(edit world: World, index: Int, at: Vector) {
  way = (at - world.sponges[index].center()).unit()
  world.specks.push(Speck { at, way, tick: world.ticks })
}
