// The scene as the page first shows it.
import ./basket
import ./contact
import ./donkey
import ./hand
import ./land { Pool, ground }
import ./sponge { Sponge, part_count }
import ./vector { heading, xy }
import ./world { World, pore_of }

const peg_over_bowl = 3
const basket_floor = ground - donkey.basket_height

// A blue sponge drips over the bowl, ready to squeeze, and the donkey has three dry ones.
pub fn world() -> World {
  var world = World([
    hanging_sponge(),
    Sponge(:fine, xy(808.0, ground - 33.0)),
    Sponge(:coarse, xy(924.0, ground - 33.0)),
    Sponge(:medium, xy(868.0, ground - 99.0)),
    Sponge(:coarse, xy(860.0, ground - 165.0)),
    Sponge(:medium, xy(donkey.home - 57.0, basket_floor - 33.0)),
    Sponge(:coarse, xy(donkey.home + 57.0, basket_floor - 33.0)),
    Sponge(:fine, xy(donkey.home, basket_floor - 99.0)),
  ])

  hand.hang(edit world, 0, peg_over_bowl)
  for part in 0..part_count { world.ledger.soak(pore_of(0, part), Int(Pool.blue), 800) }
  world.take_stock(0)
  world.touches = contact.find_touches(world.sponges)
  basket.weigh_load(edit world)
  world
}

fn hanging_sponge() -> Sponge {
  var sponge = Sponge(:medium, xy(55.0, 33.0))
  for edit node in sponge.nodes {
    node.at = node.at.turned(heading(0.9)) + hand.pegs[peg_over_bowl]
    node.was = node.at
  }

  sponge
}
