// Things for a child to try, and how to tell that each has happened.
import ./donkey { knees_under }
import ./land
import ./liquid { salt_per_gram, water_per_gram }
import ./melting
import ./tint { Hue }
import ./world { World }

pub table Discovery | title: Str          | hint: Str {
  squeeze           | "Squeeze it out"    | "Press Squeeze, or hold still on a wet sponge."
  gulp              | "Take a big gulp"   | "Drag a sponge into a pool, and squeeze it there. It drinks as it opens."
  wring             | "Wring it dry"      | "Hang a wet sponge on a peg, and press Wring."
  green             | "Make green"        | "Squeeze blue water and yellow water into the mixing bowl."
  steal             | "Catch a thief"     | "Put a fine, pale sponge on a wet one that has big holes."
  melt              | "Melt the salt"     | "Swap the donkey’s sponges for sacks from the tree. Send him to the river."
  fable             | "Play the fable"    | "Send the donkey to the river with dry sponges in his basket."
  mop               | "Mop up"            | "Squeeze some water onto the grass, and wipe it up with a dry sponge."
  purple            | "Make purple"       | "Empty the bowl, and then mix red with blue."
  wobble            | "Wobbly knees"      | "Pile 6 kg of wet sponges on the donkey. Then be kind, and wring them."
  salt              | "Salt a sponge"     | "Lay a sack of salt on the grass, and put a very wet sponge on top of it."
  saturate          | "Too salty to melt" | "Wring a wet sponge over the bowl, and lay a sack in the water."
}

// How much water has moved in the ways that a discovery waits for. Mopping and stealing count
// only for the chosen sponge, so that they aren't discovered while nobody's looking.
pub data Tally {
  gulped: Progress = 0,
  mopped: Progress = 0,
  stolen: Progress = 0,

  // The salt that each sponge has taken straight from sacks.
  salted: Map<Int, Progress> = Map(),
}

// Whatever has happened, no discovery is further off than it was at the start.
pub type Progress = Int where it >= 0

pub fn is_shown(discovery: Discovery, world: World) -> Bool {
  chosen = world.bodies[world.chosen].kind
  is_streaming = world.ledger.drops.count(drop => drop.flight.source == world.chosen) >= 8
  match discovery {
    :squeeze => chosen is :sponge(sponge) and sponge.grip == :squeeze and is_streaming
    :gulp => world.tally.gulped >= 300 * water_per_gram
    :wring =>
      chosen is :sponge(sponge) and sponge.grip == :wring and sponge.twist > 0.9 and is_streaming
    :green => is_in_bowl(:green, world)
    :steal => world.tally.stolen >= 200 * water_per_gram
    :melt =>
      world.donkey.is_coming_home_lighter() and world.donkey.salt_melted >= 1000 * salt_per_gram
    :fable =>
      world.donkey.errand == :coming_home and 0 < 2 * world.donkey.load_going_in < world.donkey.load
    :mop => world.tally.mopped >= 50 * water_per_gram
    :purple => is_in_bowl(:purple, world)
    :wobble => knees_under(world.donkey.load) == :wobbling
    :salt => (world.tally.salted.get(world.chosen) else 0) >= 50 * salt_per_gram
    :saturate => is_bowl_too_salty(world)
  }
}

fn is_in_bowl(hue: Hue, world: World) -> Bool {
  bowl = world.in_pool(:bowl)
  bowl.water >= 200 * water_per_gram and tint.hue_of(bowl) == hue
}

fn is_bowl_too_salty(world: World) -> Bool {
  bowl = world.in_pool(:bowl)
  if bowl.water < 200 * water_per_gram or bowl.room_for_salt() > 0 { return false }
  for i, body in world.bodies {
    if not body.is_sack() or body.salt == 0 { continue }
    if melting.wet_points(world, i).any(at => land.pool_at(at.x) == :bowl) { return true }
  }

  false
}
