// Water and the dyes in it, counted in whole units.

pub type Stuff = water | red | yellow | blue

// The most of one dye that a unit of water carries. Water often moves a single unit at a time, and
// dye has to be counted this much more finely for that unit to keep its color.
pub const full_strength = 1000

// Dye takes up no room. Where there's no water, there's no dye.
pub data Liquid { water: Int = 0, red: Int = 0, yellow: Int = 0, blue: Int = 0 }
  where 0 <= red <= water * full_strength
    and 0 <= yellow <= water * full_strength
    and 0 <= blue <= water * full_strength

pub fn Liquid.amount(self, stuff: Stuff) -> Int {
  match stuff {
    :water => @water
    :red => @red
    :yellow => @yellow
    :blue => @blue
  }
}

pub fn Liquid.plus(self, other: Liquid) -> Liquid {
  claim every stuff: Stuff { result.amount(stuff) == @amount(stuff) + other.amount(stuff) }

  Liquid {
    water: @water + other.water,
    red: @red + other.red,
    yellow: @yellow + other.yellow,
    blue: @blue + other.blue,
  }
}

// Takes out `units` of water, or all there is, along with that water's share of each dye.
pub fn Liquid.draw(edit self, units: Int) -> Liquid {
  claim result.water == units.clamp(0, old @water)
  claim every stuff: Stuff { result.amount(stuff) + @amount(stuff) == old @amount(stuff) }

  // What's drawn has the color of what it came from, to the nearest unit.
  claim every stuff: Stuff {
    2 * (result.amount(stuff) * old @water - old @amount(stuff) * result.water).abs() <= old @water
  }

  water = units.clamp(0, @water)
  if water == 0 { return Liquid {} }
  red = share(@red, water, @water)
  yellow = share(@yellow, water, @water)
  blue = share(@blue, water, @water)
  self = Liquid {
    water: @water - water,
    red: @red - red,
    yellow: @yellow - yellow,
    blue: @blue - blue,
  }

  Liquid { water, red, yellow, blue }
}

// This rounds to the nearest unit, since rounding down would filter the dye out of a slow trickle.
fn share(dye: Int, part: Int, whole: Int) -> Int {
  require 0 <= dye <= whole * full_strength and 0 < part <= whole
  claim 0 <= result <= part * full_strength and 0 <= dye - result <= (whole - part) * full_strength
  claim 2 * (result * whole - dye * part).abs() <= whole

  (2 * dye * part + whole) / (2 * whole)
}

test "a quarter of the water takes a quarter of each dye" {
  var liquid = Liquid { water: 1000, red: 400, blue: 39 }
  expect liquid.draw(250) == Liquid { water: 250, red: 100, blue: 10 }
  expect liquid == Liquid { water: 750, red: 300, blue: 29 }
}

test "a single unit of faintly dyed water takes its dye along" {
  var liquid = Liquid { water: 600, red: 50 * full_strength }
  expect liquid.draw(1) == Liquid { water: 1, red: 83 }
}

test "the last of the water takes the last of the dye" {
  var liquid = Liquid { water: 7, yellow: 3 }
  expect liquid.draw(-1) == Liquid {}
  expect liquid.draw(100) == Liquid { water: 7, yellow: 3 }
  expect liquid == Liquid {}
}
