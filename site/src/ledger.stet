// All the water in the scene. Other files can read it, but can move it only through the methods
// here, each of which has to prove that nothing appears or vanishes.
import ./liquid { Liquid, Stuff }
import ./pore { Grain, Pore, Rise, Space, flow }
import ./vector { Vector }

pub const supply = Liquid {
  water: 2_100_000,
  red: 200_000_000,
  yellow: 200_000_000,
  blue: 200_000_000,
}

// The size of a drop that's squeezed out, unless more has to go or there's less left.
pub const drop_size = 60

// `source` is the sponge that a drop fell from, which it passes in front of.
pub data Flight { at: Vector, velocity: Vector = Vector {}, source: Int }
pub data Drop { liquid: Liquid, flight: Flight }

pub type Ledger {
  pub readonly pores: List<Pore>,

  // The pools in the order of `land.Pool`, and then the puddles.
  pub readonly hollows: List<Liquid>,
  pub readonly drops: List<Drop>,
}
  claim every stuff: Stuff {
    @pores.sum(pore => pore.liquid.amount(stuff))
        + @hollows.sum(liquid => liquid.amount(stuff))
        + @drops.sum(drop => drop.liquid.amount(stuff))
      == supply.amount(stuff)
  }

// The sponges, the bowl and the meadow all start dry.
pub fn Ledger.new(grains: [Grain], puddle_count: Size) -> Ledger {
  var hollows: List<Liquid> = [
    Liquid { water: 200_000, red: 200_000_000 },
    Liquid { water: 200_000, yellow: 200_000_000 },
    Liquid { water: 200_000, blue: 200_000_000 },
    Liquid {},
    Liquid { water: 1_500_000 },
  ]

  hollows.grow_by(puddle_count, Liquid {})
  Ledger { pores: grains.map(grain => Pore(grain)), hollows, drops: [] }
}

// Lets water pass for a tick from one part to another that it touches, `rise` pixels higher up.
// Returns how much did.
pub fn Ledger.trade(edit self, from: Int, to: Int, rise: Rise, slowness: Int) -> Int {
  require from != to and slowness >= 1
  claim result == flow(old @pores[from], old @pores[to], rise, slowness)
  claim @pores[from].liquid.water == old @pores[from].liquid.water - result
  claim @pores[to].liquid.water == old @pores[to].liquid.water + result

  // Water goes only from a higher head to a lower one, and never so much as to reverse them.
  claim if result > 0 { old @pores[from].head(0) > old @pores[to].head(rise) }
  claim if result > 0 { @pores[from].head(0) >= @pores[to].head(rise) }

  units = flow(@pores[from], @pores[to], rise, slowness)
  if units == 0 { return 0 }
  var passing = @pores[from].give(units)
  @pores[to].drink(edit passing, units)
  units
}

// Opens or closes a part's pores. Whatever no longer fits flies off as a drop.
pub fn Ledger.resize(edit self, pore: Int, space: Space, flight: Flight) {
  claim @pores[pore].space == space
  claim (@drops.size > old @drops.size) == (old @pores[pore].liquid.water > space)

  liquid = @pores[pore].resize(space, drop_size)
  if liquid.water > 0 { @drops.push(Drop { liquid, flight }) }
}

pub fn Ledger.drip(edit self, pore: Int, units: Int, flight: Flight) {
  liquid = @pores[pore].give(units)
  if liquid.water > 0 { @drops.push(Drop { liquid, flight }) }
}

pub fn Ledger.soak(edit self, pore: Int, hollow: Int, units: Int) {
  @pores[pore].drink(edit @hollows[hollow], units)
}

pub fn Ledger.drain(edit self, from: Int, to: Int, units: Int) {
  liquid = @hollows[from].draw(units)
  @hollows[to] = @hollows[to].plus(liquid)
}

pub fn Ledger.move_drop(edit self, drop: Int, flight: Flight) { @drops[drop].flight = flight }

// A part takes what it has room for. If that's all, the last drop takes this one's place.
pub fn Ledger.catch_drop(edit self, drop: Int, pore: Int) {
  units = @drops[drop].liquid.water
  @pores[pore].drink(edit @drops[drop].liquid, units)
  if @drops[drop].liquid.water == 0 { _ = @drops.swap_remove(drop) }
}

// The last drop takes this one's place.
pub fn Ledger.land_drop(edit self, drop: Int, hollow: Int) {
  landed = @drops.swap_remove(drop)
  @hollows[hollow] = @hollows[hollow].plus(landed.liquid)
}

// All that's in `items`, where `liquid_of` says what each one holds.
fn gather<T>(items: [T], liquid_of: fn(T) -> Liquid) -> Liquid {
  Liquid {
    water: items.sum(item => liquid_of(item).water),
    red: items.sum(item => liquid_of(item).red),
    yellow: items.sum(item => liquid_of(item).yellow),
    blue: items.sum(item => liquid_of(item).blue),
  }
}

pub fn Ledger.in_pores(self, from: Int, to: Int) -> Liquid {
  gather(@pores[from..to], pore => pore.liquid)
}

pub fn Ledger.in_hollows(self, from: Int, to: Int) -> Liquid {
  gather(@hollows[from..to], liquid => liquid)
}

pub fn Ledger.in_drops(self) -> Liquid { gather(@drops, drop => drop.liquid) }

// Counts everything afresh, for the page to show.
pub fn Ledger.total(self) -> Liquid {
  claim every stuff: Stuff { result.amount(stuff) == supply.amount(stuff) }

  @in_pores(0, @pores.size).plus(@in_hollows(0, @hollows.size)).plus(@in_drops())
}
