// Water, and the salt and dyes in it, counted in whole units.

pub type Stuff = water | salt | red | yellow | blue

// The most of one dye that a unit of water carries. Water often moves a single unit at a time, and
// dye has to be counted this much more finely for that unit to keep its color.
pub const full_strength = 1000

// This many units of salt weigh as much as one of water. So salt is counted as finely as dye, and
// at full strength it's a quarter of its water's weight.
pub const salt_per_weight = 4 * full_strength

// A unit of water weighs a tenth of a gram.
pub const water_per_gram = 10
pub const salt_per_gram = salt_per_weight * water_per_gram

// Salt and dye take up no room. Where there's no water, there's none of either.
pub data Liquid { water: Int = 0, salt: Int = 0, red: Int = 0, yellow: Int = 0, blue: Int = 0 }
  where 0 <= salt <= water * full_strength
    and 0 <= red <= water * full_strength
    and 0 <= yellow <= water * full_strength
    and 0 <= blue <= water * full_strength

pub fn Liquid.amount(self, stuff: Stuff) -> Int {
  match stuff {
    :water => @water
    :salt => @salt
    :red => @red
    :yellow => @yellow
    :blue => @blue
  }
}

pub fn Liquid.plus(self, other: Liquid) -> Liquid {
  claim every stuff: Stuff { result.amount(stuff) == @amount(stuff) + other.amount(stuff) }

  Liquid {
    water: @water + other.water,
    salt: @salt + other.salt,
    red: @red + other.red,
    yellow: @yellow + other.yellow,
    blue: @blue + other.blue,
  }
}

pub fn Liquid.without_salt(self) -> Liquid { Liquid { ..self, salt: 0 } }

pub fn Liquid.room_for_salt(self) -> Int { @water * full_strength - @salt }

// Takes up to `units` of salt from `sack`, as far as there's room, and returns how much.
pub fn Liquid.dissolve(edit self, edit sack: Int, units: Int) -> Int {
  melted = max(0, min(units, min(sack, @room_for_salt())))
  sack -= melted
  @salt += melted
  melted
}

// Takes out `units` of water, or all there is, along with its share of the salt and of each dye.
pub fn Liquid.draw(edit self, units: Int) -> Liquid {
  claim result.water == units.clamp(0, old @water)
  claim every stuff: Stuff { result.amount(stuff) + @amount(stuff) == old @amount(stuff) }

  // What's drawn has the color of what it came from, to the nearest unit.
  claim every stuff: Stuff {
    2 * (result.amount(stuff) * old @water - old @amount(stuff) * result.water).abs() <= old @water
  }

  water = units.clamp(0, @water)
  if water == 0 { return Liquid {} }
  salt = share(@salt, water, @water)
  red = share(@red, water, @water)
  yellow = share(@yellow, water, @water)
  blue = share(@blue, water, @water)
  self = Liquid {
    water: @water - water,
    salt: @salt - salt,
    red: @red - red,
    yellow: @yellow - yellow,
    blue: @blue - blue,
  }

  Liquid { water, salt, red, yellow, blue }
}

// Says that `units` of water have left a place that held `source` and now holds `rest`, and joined
// one that held `target` and now holds `mixed`. They took their share of the salt and of each dye,
// to the nearest unit, and nothing else came or went.
pub spec fn is_poured(
  units: Int,
  source: Liquid,
  rest: Liquid,
  target: Liquid,
  mixed: Liquid,
) -> Bool {
  0 <= units and rest.water == source.water - units and every stuff: Stuff {
    moved = source.amount(stuff) - rest.amount(stuff)
    mixed.amount(stuff) == target.amount(stuff) + moved
      and 2 * (moved * source.water - source.amount(stuff) * units).abs() <= source.water
  }
}

// There are from `low` to `high` units of a dye for each unit of water.
pub spec fn has_strength(liquid: Liquid, dye: Stuff, low: Int, high: Int) -> Bool {
  low * liquid.water <= liquid.amount(dye) <= high * liquid.water
}

// Rounding never filters out a dye or the salt, or makes it stronger. What's true of the strengths
// before a pour is true after it, and so after any number of pours, however small.
pub proof fn pouring_keeps_color(
  units: Int,
  source: Liquid,
  rest: Liquid,
  target: Liquid,
  mixed: Liquid,
  dye: Stuff,
  low: Int,
  high: Int,
) {
  require is_poured(units, source, rest, target, mixed)
  require has_strength(source, dye, low, high) and has_strength(target, dye, low, high)
  claim has_strength(rest, dye, low, high) and has_strength(mixed, dye, low, high)

  if source.water > 0 {
    moved = source.amount(dye) - rest.amount(dye)
    rounding_keeps_bounds(source.amount(dye), source.water, moved, units, low, high)
    rounding_keeps_bounds(source.amount(dye), source.water, rest.amount(dye), rest.water, low, high)
  }
}

// A share that lies between two whole numbers still does once it's rounded.
proof fn rounding_keeps_bounds(dye: Int, whole: Int, rounded: Int, part: Int, low: Int, high: Int) {
  require whole > 0 and part >= 0 and low * whole <= dye <= high * whole
  require 2 * (rounded * whole - dye * part).abs() <= whole
  claim low * part <= rounded <= high * part
}

// This rounds to the nearest unit, since rounding down would filter the dye out of a slow trickle.
fn share(dye: Int, part: Int, whole: Int) -> Int {
  require 0 <= dye <= whole * full_strength and 0 < part <= whole
  claim 0 <= result <= part * full_strength and 0 <= dye - result <= (whole - part) * full_strength
  claim 2 * (result * whole - dye * part).abs() <= whole

  (2 * dye * part + whole) / (2 * whole)
}

test "a quarter of the water takes a quarter of each dye" {
  var liquid = Liquid { water: 1000, red: 400, blue: 39 }
  expect liquid.draw(250) == Liquid { water: 250, red: 100, blue: 10 }
  expect liquid == Liquid { water: 750, red: 300, blue: 29 }
}

test "a single unit of faintly dyed water takes its dye along" {
  var liquid = Liquid { water: 600, red: 50 * full_strength }
  expect liquid.draw(1) == Liquid { water: 1, red: 83 }
}

test "a single unit of faintly salty water takes its salt along" {
  var liquid = Liquid { water: 1000, salt: 100 * salt_per_gram / 1000 }
  expect liquid.draw(1) == Liquid { water: 1, salt: 4 }
}

test "the last of the water takes the last of the dye" {
  var liquid = Liquid { water: 7, yellow: 3 }
  expect liquid.draw(-1) == Liquid {}
  expect liquid.draw(100) == Liquid { water: 7, yellow: 3 }
  expect liquid == Liquid {}
}
