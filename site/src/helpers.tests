import ./body { Body, Node, part_count, rim, ticks_per_second }
import ./contact
import ./hand
import ./land { Pool }
import ./liquid
import ./pegs
import ./pore { Grain }
import ./sack { SackNumber }
import ./sponge { Grip }
import ./vector { Vector, heading, xy }
import ./world { World, pore_of }

// A sponge on the meadow, with `level` others under it.
pub fn stacked(grain: Grain, level: Int, x: F64 = 830.0) -> Body {
  Body.sponge(grain, xy(x, land.ground - 33.0 - 66.0 * F64(level)))
}

pub fn sack_on_grass(number: SackNumber = 0, level: Int = 0, x: F64 = 830.0) -> Body {
  Body.sack(number, stacked(:fine, level, x: x).center())
}

// Melts a sack's salt into the river, all but `grams_left`.
pub fn empty_sack(edit world: World, index: Int, grams_left: Int = 0) {
  :sack(sack) = world.bodies[index].kind else panic("not a sack")
  units = world.ledger.sacks[sack.number] - grams_left * liquid.salt_per_gram
  world.ledger.melt_into_hollow(sack.number, Int(Pool.river), units)
  world.take_stock(index)
}

// A sponge at rest in the air, turned clockwise by `angle`.
pub fn turned(grain: Grain, center: Vector, angle: F64) -> Body {
  placed(Body.sponge(grain, Vector {}), center, angle)
}

pub fn turned_sack(number: SackNumber, center: Vector, angle: F64) -> Body {
  placed(Body.sack(number, Vector {}), center, angle)
}

fn placed(take body: Body, center: Vector, angle: F64) -> Body {
  for edit node in body.nodes {
    at = node.at.turned(heading(angle)) + center
    node = Node { at, was: at }
  }

  body
}

// The pore space that a part's shape gives it, worked out apart from `Sponge.space`. A part of 484
// square pixels has all 1,000 units down to 92% of that, and none at 30%. A sack has none.
fn space_by_outline(body: Body, part: Int) -> F64 {
  if body.kind is :sack(_) { return 0.0 }
  top_left = part / 5 * 6 + part % 5
  outline = [top_left, top_left + 1, top_left + 7, top_left + 6].map(node => body.nodes[node].at)
  var area = 0.0
  for i, from in outline {
    to = outline[(i + 1) % 4]
    area += (from.x - to.x) * (from.y + to.y) / 2.0
  }

  (1000.0 * (area / 484.0 - 0.3) / (0.92 - 0.3)).clamp(0.0, 1000.0)
}

// Returns how many parts are squashed and still brimful.
pub fn expect_pores_to_fit(world: World) -> ignorable Int {
  var count = 0
  for i, body in world.bodies {
    for part in 0..15 {
      (pore, space) = (world.ledger.pores[i * 15 + part], space_by_outline(body, part))
      expect F64(pore.liquid.water) <= space + 0.001 and F64(pore.space).is_near(space, 1.001)
      if pore.space < 950 and pore.liquid.water > 0 and pore.room() < 60 { count += 1 }
    }
  }

  count
}

// Its outline crosses itself.
pub fn is_knotted(body: Body) -> Bool {
  outline = rim.map(node => body.nodes[node].at)
  for i in 0..16 {
    for j in 0..i - 1 {
      (a, b, c, d) = (outline[i], outline[(i + 1) % 16], outline[j], outline[j + 1])
      if straddle(a, b, c, d) and straddle(c, d, a, b) { return true }
    }
  }

  false
}

// The middle of some part of one is inside the other.
pub fn are_tangled(first: Body, second: Body) -> Bool {
  for part in 0..part_count {
    if contact.encloses(first, second.part_center(part)) { return true }
    if contact.encloses(second, first.part_center(part)) { return true }
  }

  false
}

// None is in front, in a knot or inside another.
pub fn expect_apart(world: World) {
  for i, body in world.bodies {
    expect not body.is_in_front and not is_knotted(body)
    for other in world.bodies[..i] { expect not are_tangled(body, other) }
  }
}

// The two points are on opposite sides of the line through `from` and `to`.
fn straddle(first: Vector, second: Vector, from: Vector, to: Vector) -> Bool {
  (to - from).cross(first - from) * (to - from).cross(second - from) < 0.0
}

pub fn run(edit world: World, seconds: F64) {
  for _ in 0..(seconds * F64(ticks_per_second)).to_int_clamped(0, 99_999) { world.tick() }
}

// Puts `units` from a pool into each part of a sponge.
pub fn wet(edit world: World, sponge: Int, pool: Pool, units: Int = 1000) {
  for part in 0..part_count { world.ledger.soak(pore_of(sponge, part), Int(pool), units) }
  world.take_stock(sponge)
}

// Melts salt from the last sack into each part of a sponge, up to `percent` of its water's weight.
pub fn salt(edit world: World, sponge: Int, percent: Int) {
  for pore in pore_of(sponge, 0)..pore_of(sponge, part_count) {
    units = world.ledger.pores[pore].liquid.water * liquid.salt_per_weight * percent / 100
    world.ledger.melt_into_pore(1, pore, units)
  }

  world.take_stock(sponge)
}

pub fn grams(units_of_salt: Int) -> F64 { F64(units_of_salt) / F64(liquid.salt_per_gram) }

// Picks a body up by its middle, and holds it at `point` for a second and a half.
pub fn carry(edit world: World, body: Int, point: Vector) {
  hand.choose(edit world, body)
  if world.hold is none { hand.pick_up(edit world, world.bodies[body].center()) }
  hand.carry_to(edit world, point)
  run(edit world, 1.5)
}

pub fn grip_for(edit world: World, grip: Grip, seconds: F64) {
  world.grip = grip
  run(edit world, seconds)
  world.grip = :loose
}

// It has a corner at the peg, its middle below that, and the shape that it would have in the air. A
// wet one sags, so it's allowed more.
pub fn hangs_under(body: Body, peg: Int) -> Bool {
  (at, center, axis) = (pegs.places[peg], body.center(), body.axis())
  leeway = 6.0 + 24.0 * body.wetness().sqrt()
  for i, node in body.nodes {
    if node.at.distance(center + body.rest[i].turned(axis)) > leeway { return false }
  }

  [0, 5, 18, 23].any(corner => body.nodes[corner].at.distance(at) < 3.0)
    and (center.x - at.x).abs() < 12.0
    and center.y > at.y + 50.0
    and not is_knotted(body)
}
