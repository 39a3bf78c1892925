// All the water and salt in the scene. Other files can read it, but can move it only through the
// methods here, each of which has to prove that nothing appears or vanishes.
import ./liquid { Liquid, Stuff, is_poured, salt_per_gram }
import ./pore { Grain, Pore, Rise, Space, flow }
import ./vector { Vector }

pub const full_sack = 2000 * salt_per_gram

pub const supply = Liquid {
  water: 2_100_000,
  salt: 2 * full_sack,
  red: 200_000_000,
  yellow: 200_000_000,
  blue: 200_000_000,
}

// The size of a drop that's squeezed out, unless more has to go or there's less left.
pub const drop_size = 60

// `source` is the sponge that a drop fell from, which it passes in front of.
pub data Flight { at: Vector, velocity: Vector = Vector {}, source: Int }
pub data Drop { liquid: Liquid, flight: Flight }

pub type Ledger {
  pub readonly pores: List<Pore>,

  // The pools in the order of `land.Pool`, and then the puddles.
  pub readonly hollows: List<Liquid>,
  pub readonly drops: List<Drop>,

  // The salt that's still in each sack.
  pub readonly sacks: List<Int>,
}
  claim @hollows.size >= 5 and @sacks.size == 2
  claim every salt in @sacks { 0 <= salt <= full_sack }
  claim every stuff: Stuff {
    @pores.sum(pore => pore.liquid.amount(stuff))
        + @hollows.sum(liquid => liquid.amount(stuff))
        + @drops.sum(drop => drop.liquid.amount(stuff))
        + (if stuff == :salt { @sacks.sum() } else { 0 })
      == supply.amount(stuff)
  }

// The sponges, the bowl and the meadow all start dry, and all the salt is in the sacks. A part
// that has no grain is a sack's.
pub fn Ledger.new(grains: [Grain?], puddle_count: Size) -> Ledger {
  var hollows: List<Liquid> = [
    Liquid { water: 200_000, red: 200_000_000 },
    Liquid { water: 200_000, yellow: 200_000_000 },
    Liquid { water: 200_000, blue: 200_000_000 },
    Liquid {},
    Liquid { water: 1_500_000 },
  ]

  hollows.grow_by(puddle_count, Liquid {})
  pores = grains.map(grain => if grain is some(porous) { Pore(porous) } else { pore.shut })
  Ledger { pores, hollows, drops: [], sacks: [full_sack, full_sack] }
}

pub proof fn hollow_is_within_supply(ledger: Ledger, hollow: Int) {
  require 0 <= hollow < ledger.hollows.size
  claim 0 <= ledger.hollows[hollow].water <= supply.water
}

// No water anywhere holds more than a quarter of its weight in salt. A gram is 10 units of water,
// and 40,000 of salt.
pub proof fn no_water_is_too_salty(ledger: Ledger) {
  claim every pore in ledger.pores { is_within_a_quarter(pore.liquid) }
  claim every hollow in ledger.hollows { is_within_a_quarter(hollow) }
  claim every drop in ledger.drops { is_within_a_quarter(drop.liquid) }
}

spec fn is_within_a_quarter(liquid: Liquid) -> Bool {
  0 <= 4 * liquid.salt * 10 <= liquid.water * 40_000
}

pub proof fn no_sack_holds_over_2000_grams(ledger: Ledger) {
  claim every salt in ledger.sacks { salt <= 2000 * 40_000 }
}

// Nothing is different, except perhaps at `first` and `second`.
pub spec fn is_same_except<T>(items: [T], before: [T], first: Int, second: Int) -> Bool {
  items.size == before.size
    and every i in 0..items.size { i == first or i == second or identical(items[i], before[i]) }
}

// Every part has the grain and the pore space that it had.
pub spec fn has_same_spaces(pores: [Pore], before: [Pore]) -> Bool {
  pores.size == before.size and every i in 0..pores.size {
    pores[i].grain == before[i].grain and pores[i].space == before[i].space
  }
}

// `units` of water have left a part, and are a new drop on `flight`, unless that's none.
spec fn is_shed(units: Int, after: Ledger, before: Ledger, pore: Int, flight: Flight) -> Bool {
  if units == 0 {
    identical(after.drops, before.drops) and after.pores[pore].liquid == before.pores[pore].liquid
  } else {
    after.drops.size == before.drops.size + 1
      and identical(after.drops[..before.drops.size], before.drops)
      and identical(after.drops[before.drops.size].flight, flight)
      and is_poured(
        units,
        before.pores[pore].liquid,
        after.pores[pore].liquid,
        Liquid {},
        after.drops[before.drops.size].liquid,
      )
  }
}

// A drop is gone, and the last has taken its place.
spec fn is_without(drops: [Drop], before: [Drop], drop: Int) -> Bool {
  drops.size == before.size - 1 and every i in 0..drops.size {
    identical(drops[i], before[if i == drop { drops.size } else { i }])
  }
}

// Lets water pass for a tick from one part to another that it touches, `rise` pixels higher up.
// Returns how much did.
pub fn Ledger.trade(edit self, from: Int, to: Int, rise: Rise, slowness: Int) -> Int {
  require from != to and slowness >= 1
  claim result == flow(old @pores[from], old @pores[to], rise, slowness)
  claim @pores[from].liquid.water == old @pores[from].liquid.water - result
  claim @pores[to].liquid.water == old @pores[to].liquid.water + result
  claim is_poured(
    result,
    old @pores[from].liquid,
    @pores[from].liquid,
    old @pores[to].liquid,
    @pores[to].liquid,
  )
  claim is_same_except(@pores, old @pores, from, to) and has_same_spaces(@pores, old @pores)
  claim identical(@hollows, old @hollows) and identical(@drops, old @drops)
  claim identical(@sacks, old @sacks)

  // Water goes only from a higher head to a lower one, and never so much as to reverse them.
  claim if result > 0 { old @pores[from].head(0) > old @pores[to].head(rise) }
  claim if result > 0 { @pores[from].head(0) >= @pores[to].head(rise) }

  units = flow(@pores[from], @pores[to], rise, slowness)
  if units == 0 { return 0 }
  var passing = @pores[from].give(units)
  @pores[to].drink(edit passing, units)
  units
}

// Opens or closes a part's pores. Whatever no longer fits flies off as a drop.
pub fn Ledger.resize(edit self, pore: Int, space: Space, flight: Flight) {
  spec held = old @pores[pore].liquid.water
  spec shed = if held > space { min(max(held - space, drop_size), held) } else { 0 }
  claim @pores[pore].space == space and @pores[pore].grain == old @pores[pore].grain
  claim (@drops.size > old @drops.size) == (held > space)
  claim is_shed(shed, self, old self, pore, flight)
  claim is_same_except(@pores, old @pores, pore, pore) and identical(@hollows, old @hollows)
  claim identical(@sacks, old @sacks)

  liquid = @pores[pore].resize(space, drop_size)
  if liquid.water > 0 { @drops.push(Drop { liquid, flight }) }
}

// A part lets go of `units`, or all that it has, as a drop.
pub fn Ledger.drip(edit self, pore: Int, units: Int, flight: Flight) {
  claim is_shed(units.clamp(0, old @pores[pore].liquid.water), self, old self, pore, flight)
  claim is_same_except(@pores, old @pores, pore, pore) and has_same_spaces(@pores, old @pores)
  claim identical(@hollows, old @hollows)
  claim identical(@sacks, old @sacks)

  liquid = @pores[pore].give(units)
  if liquid.water > 0 { @drops.push(Drop { liquid, flight }) }
}

// A part drinks `units` from a pool or a puddle, or as much as there is and it has room for.
pub fn Ledger.soak(edit self, pore: Int, hollow: Int, units: Int) {
  spec part = old @pores[pore]
  spec drunk = units.clamp(0, min(old @hollows[hollow].water, part.space - part.liquid.water))
  claim is_poured(drunk, old @hollows[hollow], @hollows[hollow], part.liquid, @pores[pore].liquid)
  claim is_same_except(@pores, old @pores, pore, pore) and has_same_spaces(@pores, old @pores)
  claim is_same_except(@hollows, old @hollows, hollow, hollow) and identical(@drops, old @drops)
  claim identical(@sacks, old @sacks)

  @pores[pore].drink(edit @hollows[hollow], units)
}

// Moves `units`, or all there is, from one pool or puddle to another.
pub fn Ledger.drain(edit self, from: Int, to: Int, units: Int) {
  spec drained = units.clamp(0, old @hollows[from].water)
  claim if from == to {
    @hollows[to] == old @hollows[to]
  } else {
    is_poured(drained, old @hollows[from], @hollows[from], old @hollows[to], @hollows[to])
  }

  claim is_same_except(@hollows, old @hollows, from, to)
  claim identical(@pores, old @pores) and identical(@drops, old @drops)
  claim identical(@sacks, old @sacks)

  liquid = @hollows[from].draw(units)
  @hollows[to] = @hollows[to].plus(liquid)
}

pub fn Ledger.move_drop(edit self, drop: Int, flight: Flight) {
  claim identical(@drops[drop], Drop { ..old @drops[drop], flight })
  claim is_same_except(@drops, old @drops, drop, drop)
  claim identical(@pores, old @pores) and identical(@hollows, old @hollows)
  claim identical(@sacks, old @sacks)

  @drops[drop].flight = flight
}

// A part takes what it has room for. If that's all, the last drop takes this one's place.
pub fn Ledger.catch_drop(edit self, drop: Int, pore: Int) {
  spec part = old @pores[pore]
  spec falling = old @drops[drop]
  spec room = part.space - part.liquid.water
  claim if falling.liquid.water <= room {
    is_poured(falling.liquid.water, falling.liquid, Liquid {}, part.liquid, @pores[pore].liquid)
      and is_without(@drops, old @drops, drop)
  } else {
    is_same_except(@drops, old @drops, drop, drop)
      and identical(@drops[drop].flight, falling.flight)
      and is_poured(room, falling.liquid, @drops[drop].liquid, part.liquid, @pores[pore].liquid)
  }

  claim is_same_except(@pores, old @pores, pore, pore) and has_same_spaces(@pores, old @pores)
  claim identical(@hollows, old @hollows)
  claim identical(@sacks, old @sacks)

  units = @drops[drop].liquid.water
  @pores[pore].drink(edit @drops[drop].liquid, units)
  if @drops[drop].liquid.water == 0 { _ = @drops.swap_remove(drop) }
}

// A whole drop joins a pool or a puddle, and the last drop takes its place.
pub fn Ledger.land_drop(edit self, drop: Int, hollow: Int) {
  spec falling = old @drops[drop].liquid
  claim is_poured(falling.water, falling, Liquid {}, old @hollows[hollow], @hollows[hollow])
  claim is_without(@drops, old @drops, drop)
  claim is_same_except(@hollows, old @hollows, hollow, hollow) and identical(@pores, old @pores)
  claim identical(@sacks, old @sacks)

  landed = @drops.swap_remove(drop)
  @hollows[hollow] = @hollows[hollow].plus(landed.liquid)
}

// `units` have melted from a sack into water that was `fresh` and is now `salted`. That's as much
// as was `asked` for, unless the sack ran out or the salt came to a quarter of the water's weight.
spec fn is_melted(units: Int, asked: Int, sack: Int, fresh: Liquid, salted: Liquid) -> Bool {
  units == asked.clamp(0, min(sack, fresh.water * liquid.salt_per_weight / 4 - fresh.salt))
    and every stuff: Stuff {
      salted.amount(stuff) == fresh.amount(stuff) + (if stuff == :salt { units } else { 0 })
    }
}

// Melts up to `units` from a sack into a pool or a puddle, and returns how much did.
pub fn Ledger.melt_into_hollow(edit self, sack: Int, hollow: Int, units: Int) -> ignorable Int {
  claim is_melted(result, units, old @sacks[sack], old @hollows[hollow], @hollows[hollow])
  claim @sacks[sack] == old @sacks[sack] - result and is_same_except(@sacks, old @sacks, sack, sack)
  claim is_same_except(@hollows, old @hollows, hollow, hollow)
  claim identical(@pores, old @pores) and identical(@drops, old @drops)

  @hollows[hollow].dissolve(edit @sacks[sack], units)
}

// Melts up to `units` from a sack into the water in a part, and returns how much did.
pub fn Ledger.melt_into_pore(edit self, sack: Int, pore: Int, units: Int) -> ignorable Int {
  claim is_melted(result, units, old @sacks[sack], old @pores[pore].liquid, @pores[pore].liquid)
  claim @sacks[sack] == old @sacks[sack] - result and is_same_except(@sacks, old @sacks, sack, sack)
  claim is_same_except(@pores, old @pores, pore, pore) and has_same_spaces(@pores, old @pores)
  claim identical(@hollows, old @hollows) and identical(@drops, old @drops)

  @pores[pore].dissolve(edit @sacks[sack], units)
}

// It has the water and the dye that it had, and no salt.
spec fn is_freshened(liquid: Liquid, before: Liquid) -> Bool {
  liquid.salt == 0
    and (liquid.water, liquid.red, liquid.yellow, liquid.blue)
      == (before.water, before.red, before.yellow, before.blue)
}

// Each sack has 2,000 g, and no water or dye has moved.
pub spec fn Ledger.is_filled_from(self, before: Ledger) -> Bool {
  (every salt in @sacks { salt == 2000 * 40_000 })
    and has_same_spaces(@pores, before.pores)
    and @hollows.size == before.hollows.size
    and @drops.size == before.drops.size
    and (every i, pore in @pores { is_freshened(pore.liquid, before.pores[i].liquid) })
    and (every i, hollow in @hollows { is_freshened(hollow, before.hollows[i]) })
    and every i, drop in @drops {
      is_freshened(drop.liquid, before.drops[i].liquid)
        and identical(drop.flight, before.drops[i].flight)
    }
}

// Puts all the melted salt back in the sacks. The river's alone might not fill them.
pub fn Ledger.fill_sacks(edit self) {
  claim @is_filled_from(old self)

  @pores = @pores.map(pore => pore.without_salt())
  @hollows = @hollows.map(hollow => hollow.without_salt())
  @drops = @drops.map(drop => Drop { ..drop, liquid: drop.liquid.without_salt() })
  @sacks = [full_sack, full_sack]
}

// All that's in `items`, where `liquid_of` says what each one holds.
fn gather<T>(items: [T], liquid_of: fn(T) -> Liquid) -> Liquid {
  Liquid {
    water: items.sum(item => liquid_of(item).water),
    salt: items.sum(item => liquid_of(item).salt),
    red: items.sum(item => liquid_of(item).red),
    yellow: items.sum(item => liquid_of(item).yellow),
    blue: items.sum(item => liquid_of(item).blue),
  }
}

pub fn Ledger.in_pores(self, from: Int, to: Int) -> Liquid {
  gather(@pores[from..to], pore => pore.liquid)
}

pub fn Ledger.in_hollows(self, from: Int, to: Int) -> Liquid {
  gather(@hollows[from..to], liquid => liquid)
}

pub fn Ledger.in_drops(self) -> Liquid { gather(@drops, drop => drop.liquid) }

// Counts everything afresh, for the page to show.
pub fn Ledger.total(self) -> Liquid {
  claim every stuff: Stuff { result.amount(stuff) == supply.amount(stuff) }

  // The other claims all read a liquid through `amount`, so this one doesn't.
  claim result == supply

  wet = @in_pores(0, @pores.size).plus(@in_hollows(0, @hollows.size)).plus(@in_drops())
  Liquid { ..wet, salt: wet.salt + @sacks.sum() }
}
