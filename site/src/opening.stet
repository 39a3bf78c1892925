// The scene as the page first shows it.
import ./basket
import ./body { Body, half_height, half_length, part_count }
import ./contact
import ./donkey
import ./land { Pool, ground }
import ./pegs
import ./vector { Vector, heading, xy }
import ./world { World, pore_of }

// Their places in the list below.
const blue_sponge = 0
const first_sack = 8

const peg_over_bowl = 3
const first_tree_peg = 4
const basket_floor = ground - donkey.basket_height

// A blue sponge drips over the bowl, ready to squeeze, and the donkey has three dry ones. The
// sacks hang on the tree.
pub fn world() -> World {
  var world = World([
    hanging(Body.sponge(:medium, Vector {}), peg_over_bowl),
    Body.sponge(:fine, xy(808.0, ground - 33.0)),
    Body.sponge(:coarse, xy(924.0, ground - 33.0)),
    Body.sponge(:medium, xy(868.0, ground - 99.0)),
    Body.sponge(:coarse, xy(860.0, ground - 165.0)),
    Body.sponge(:medium, xy(donkey.home - 57.0, basket_floor - 33.0)),
    Body.sponge(:coarse, xy(donkey.home + 57.0, basket_floor - 33.0)),
    Body.sponge(:fine, xy(donkey.home, basket_floor - 99.0)),
    hanging(Body.sack(0, Vector {}), first_tree_peg),
    hanging(Body.sack(1, Vector {}), first_tree_peg + 1),
  ])

  pegs.hang(edit world, blue_sponge, peg_over_bowl)
  for sack in 0..2 {
    pegs.hang(edit world, first_sack + sack, first_tree_peg + sack)
  }

  for part in 0..part_count {
    world.ledger.soak(pore_of(blue_sponge, part), Int(Pool.blue), 800)
  }

  world.take_stock(blue_sponge)
  world.touches = contact.find_touches(world.bodies)
  basket.weigh_load(edit world)
  world
}

// Moves one that lies at the origin so that its first corner is at a peg.
fn hanging(take body: Body, peg: Int) -> Body {
  for edit node in body.nodes {
    node.at = (node.at + xy(half_length, half_height)).turned(heading(0.9)) + pegs.places[peg]
    node.was = node.at
  }

  body
}
