// Everything in the scene, and what happens to it in one tick.
import ./basket
import ./body { Body, gravity, part_count, part_size, step_seconds, steps_per_tick }
import ./contact { Touch }
import ./discoveries { Tally }
import ./donkey { Donkey }
import ./hand { Hold }
import ./land { Pool }
import ./ledger { Ledger, full_sack }
import ./liquid { Liquid, Stuff }
import ./melting { Speck }
import ./passing
import ./pegs { Hanging }
import ./rain { Splash }
import ./ride { Ride, Sighting }
import ./seepage
import ./sponge { Grip }
import ./stowing { Stowage }
import ./vector { xy }
import ./words

pub data World {
  // The sponges and the sacks.
  bodies: List<Body>,

  // A body's parts are together in the ledger's pores, in the same order as `bodies`.
  ledger: Ledger,

  // Whether each of `bodies` counts toward the donkey's load.
  rides: List<Ride>,
  donkey: Donkey = Donkey {},
  touches: List<Touch> = [],
  splashes: List<Splash> = [],
  specks: List<Speck> = [],
  tally: Tally = Tally {},
  ticks: Int = 0,

  // The body that was touched last. It's the one that `grip` and `hold` act on.
  chosen: Int = 0,
  grip: Grip = :loose,
  hold: Hold? = none,
  hangings: List<Hanging> = [],
  stowage: Stowage = Stowage {},
}

pub fn World.new(bodies: List<Body>) -> World {
  grains = bodies.flat_map(body => List.filled(part_count, body.grain()))
  rides = List.filled(bodies.size, ride.not_begun)
  World { bodies, ledger: Ledger(grains, land.puddle_count), rides }
}

pub fn pore_of(body: Int, part: Int) -> Int { body * part_count + part }

pub fn World.in_body(self, body: Int) -> Liquid {
  spec parts = @ledger.pores[body * part_count..(body + 1) * part_count]
  claim every stuff: Stuff {
    result.amount(stuff) == parts.sum(pore => pore.liquid.amount(stuff))
  }

  @ledger.in_pores(pore_of(body, 0), pore_of(body, part_count))
}

// A sponge or a sack knows just what the ledger says is in it.
spec fn World.is_stocked(self, index: Int) -> Bool {
  (held, body) = (@in_body(index), @bodies[index])
  body.water == held.water
    and body.salt == (if body.kind is :sack(sack) { @ledger.sacks[sack.number] } else { held.salt })
}

// Tells a sponge or a sack what the ledger says is in it.
pub fn World.take_stock(edit self, index: Int) {
  held = @in_body(index)
  edit body = @bodies[index]
  body.water = held.water
  body.salt = if body.kind is :sack(sack) { @ledger.sacks[sack.number] } else { held.salt }
}

pub fn World.is_in_hand(self, body: Int) -> Bool { @hold is not none and body == @chosen }

// It's in the hand or on a peg.
pub fn World.is_held_up(self, body: Int) -> Bool {
  @is_in_hand(body) or @hangings.any(hanging => hanging.body == body)
}

pub fn World.in_pool(self, pool: Pool) -> Liquid { @ledger.hollows[Int(pool)] }
pub fn World.surface(self, pool: Pool) -> F64 { pool.surface(@in_pool(pool).water) }

// The top of the water at `x`, if there's a pool or a puddle there with anything in it.
pub fn World.surface_at(self, x: F64) -> F64? {
  water = @ledger.hollows[land.hollow_at(x)].water
  if water == 0 { return none }
  pool = land.pool_at(x) else return land.ground
  pool.surface(water)
}

pub fn World.can_fill_sacks(self) -> Bool {
  claim result == (@donkey.errand == :resting and @ledger.sacks.sum() < ledger.supply.salt)

  @donkey.errand == :resting and @ledger.sacks.any(salt => salt < full_sack)
}

// The bodies and the donkey feel their new weights in the next tick, as after any other change.
pub fn World.fill_sacks(edit self) {
  claim if @donkey.errand == :resting {
    @ledger.is_filled_from(old @ledger)
  } else {
    identical(@ledger, old @ledger)
  }

  // Nothing is moved, chosen, let go or counted toward a star.
  claim identical(self, World { ..old self, ledger: @ledger })

  if @can_fill_sacks() { @ledger.fill_sacks() }
}

// The ledger's first `count` parts have just the pore space that their shapes give them.
pub spec fn World.is_fitted(self, count: Int) -> Bool {
  count <= @ledger.pores.size and count <= @bodies.size * part_count and every pore in 0..count {
    @ledger.pores[pore].space == @bodies[pore / part_count].space(pore % part_count)
  }
}

// The whole weight of each that counts, among the first `count` bodies.
pub spec fn World.weight_counted(self, count: Int) -> Int {
  range_list(0, count)
    .sum(i => if @rides.get(i) is some(:counted(_)) { @bodies[i].weight() } else { 0 })
}

// Some sponge that counts holds at least 100 g of water.
pub spec fn World.is_load_worth_wringing(self) -> Bool {
  any i in 0..@bodies.size {
    @rides.get(i) is some(:counted(_)) and not @bodies[i].is_sack() and @bodies[i].water >= 1000
  }
}

// Each ride has gone on by just one tick, so what's proved of rides holds for every body.
pub spec fn World.has_ridden_on_from(self, before: [Ride]) -> Bool {
  @rides.size == @bodies.size <= before.size and every i in 0..@bodies.size {
    any sighting: Sighting {
      @rides[i] == before[i].next(sighting) and (sighting == :held_up) == @is_held_up(i)
    }
  }
}

pub fn World.tick(edit self) {
  require @ledger.pores.size == @bodies.size * part_count

  // However it's been squeezed, wrung or piled on, no part holds more than its shape has room for.
  claim every body in 0..@bodies.size {
    every part in 0..part_count {
      @ledger.pores[pore_of(body, part)].liquid.water <= @bodies[body].space(part)
    }
  }

  // Nor is any kept from holding that much.
  claim @is_fitted(@bodies.size * part_count)

  // A sack holds no water, and so no dye.
  claim every body in 0..@bodies.size {
    every part in 0..part_count {
      not @bodies[body].is_sack() or @ledger.pores[pore_of(body, part)].liquid.water == 0
    }
  }

  // A sponge is weighed with the water and salt that are in its own parts, and a sack with the salt
  // that's left in it.
  claim every body in 0..@bodies.size { @is_stocked(body) }

  // The donkey's load is the weight of the bodies whose rides say that they count.
  claim @donkey.load == @weight_counted(@bodies.size)
  claim @has_ridden_on_from(old @rides)

  // At home with bent knees, he asks for a wringing if that would help, and else blames the salt.
  claim if @donkey.errand == :resting and donkey.knees_under(@donkey.load) == :bent {
    words.remark(@donkey)
      == if @is_load_worth_wringing() {
        ["Oof. Could you", "wring one out?"]
      } else {
        ["Oof. Salt is", "heavy stuff."]
      }
  }

  // Salt never returns to a sack by itself.
  claim every sack, salt in @ledger.sacks { salt <= old @ledger.sacks[sack] }

  // Wherever the water has been taken, no pool stands above the grass, and nor does the river.
  claim every pool: Pool { @surface(pool) > land.ground }

  for i in 0..@bodies.size {
    burden = @burden(i)
    @bodies[i].reshape(if i == @chosen { @grip } else { :loose }, burden)
  }

  stowing.tick(edit self)
  hand.tick(edit self)
  pegs.tick(edit self)
  passing.tick(edit self)
  for _ in 0..steps_per_tick { @move_bodies() }
  @touches = contact.find_touches(@bodies)
  seepage.tick(edit self)
  rain.tick(edit self)
  melting.tick(edit self)
  proof ledger.hollow_is_within_supply(@ledger, Int(Pool.river))
  for i in 0..@bodies.size {
    invariant every done in 0..i { @is_stocked(done) }

    @take_stock(i)
  }

  basket.weigh_load(edit self)
  @ticks += 1
}

// The share of a body's weight that presses on its own foot. The hand, a peg or a pool takes it
// off.
fn World.burden(self, index: Int) -> F64 {
  if @is_held_up(index) { return 0.0 }
  center = @bodies[index].center()
  pool = land.pool_at(center.x) else return 1.0
  ((@surface(pool) - center.y) / part_size).clamp(0.0, 1.0)
}

// The water holds up each node that's in it, and slows it. A sponge floats until it's nearly full,
// and a sack always sinks.
fn World.float(edit self, index: Int) {
  pool = land.pool_at(@bodies[index].nodes[8].at.x) else return
  surface = @surface(pool)
  edit body = @bodies[index]
  displaced = match body.kind {
    :sponge(sponge) => 16_500.0 * (1.0 - 0.55 * sponge.pinch())
    :sack(_) => 0.4 * F64(body.weight())
  }

  lift = xy(0.0, -gravity * step_seconds * step_seconds * displaced / F64(body.weight()))
  for edit node in body.nodes {
    if surface >= pool.floor or not (pool.left < node.at.x < pool.right) { continue }
    depth = ((node.at.y - surface) / part_size).clamp(0.0, 1.0)
    node.at += (lift - (node.at - node.was) * 0.03) * depth
  }
}

fn World.move_bodies(edit self) {
  basket_was = @donkey.basket()
  @donkey.step()
  for edit body in @bodies {
    body.calm()
    body.fall()
    body.spring_back()
    body.hold_together()
  }

  for i in 0..@bodies.size { @float(i) }
  pegs.pull(edit self)
  hand.pull(edit self)
  stowing.pull(edit self, @donkey.basket() - basket_was)
  contact.meet_each_other(edit @bodies)
  basket.hold_bodies(edit self, @donkey.basket() - basket_was)
  for edit body in @bodies { contact.meet_ground(edit body) }
}
