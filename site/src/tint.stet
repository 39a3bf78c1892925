// The colors of water and of wet sponge. Dyes mix as paints do, so yellow and blue make green.
import ./liquid { Liquid, full_strength }
import ./pore { Grain, Pore, open_space }
import ./vector { blend }

pub data Color { red: F64, green: F64, blue: F64 }

pub fn rgb(r: F64, g: F64, b: F64) -> Color { Color { red: r, green: g, blue: b } }

pub fn Color.toward(self, other: Color, part: F64) -> Color {
  rgb(
    blend(@red, other.red, part),
    blend(@green, other.green, part),
    blend(@blue, other.blue, part),
  )
}

pub fn Color.darker(self, part: F64) -> Color { @toward(rgb(50.0, 30.0, 30.0), part) }
pub fn Color.lighter(self, part: F64) -> Color { @toward(rgb(255.0, 255.0, 255.0), part) }

pub fn Color.css(self, opacity: F64 = 1.0) -> Text {
  "rgb({@red.round()} {@green.round()} {@blue.round()} / {opacity})"
}

const clear = rgb(140.0, 205.0, 220.0)
const red = rgb(226.0, 52.0, 62.0)
const yellow = rgb(252.0, 204.0, 24.0)
const blue = rgb(40.0, 92.0, 214.0)
const orange = rgb(248.0, 128.0, 24.0)
const green = rgb(44.0, 168.0, 78.0)
const purple = rgb(136.0, 58.0, 176.0)
const brown = rgb(112.0, 78.0, 52.0)

// The hue is read from a cube that has a color at each corner, and then thinned with clear water.
pub fn of_liquid(liquid: Liquid) -> Color {
  most = F64(max(liquid.red, max(liquid.yellow, liquid.blue)))
  if most == 0.0 { return clear }
  (r, y, b) = (F64(liquid.red) / most, F64(liquid.yellow) / most, F64(liquid.blue) / most)
  without_blue = clear.toward(red, r).toward(yellow.toward(orange, r), y)
  with_blue = blue.toward(purple, r).toward(green.toward(brown, r), y)
  strength = F64(liquid.red + liquid.yellow + liquid.blue) / F64(liquid.water * full_strength)
  clear.toward(without_blue.toward(with_blue, b), min(1.0, strength).sqrt())
}

pub table of_dry(grain: Grain) -> Color {
  :coarse => rgb(233.0, 200.0, 148.0)
  :medium => rgb(245.0, 224.0, 180.0)
  :fine   => rgb(253.0, 245.0, 224.0)
}

pub fn of_pore(pore: Pore) -> Color {
  wetness = F64(pore.liquid.water) / F64(open_space)
  of_dry(pore.grain).toward(of_liquid(pore.liquid), 0.96 * wetness.pow(0.55))
}

pub type Hue = clear | red | orange | yellow | green | blue | purple | brown

// What a child would call it. A dye counts if there's at least half as much of it as of the
// strongest.
pub fn hue_of(liquid: Liquid) -> Hue {
  most = max(liquid.red, max(liquid.yellow, liquid.blue))
  if most * 25 <= liquid.water * full_strength { return :clear }
  mix(liquid.red * 2 >= most, liquid.yellow * 2 >= most, liquid.blue * 2 >= most)
}

table mix(has_red: Bool, has_yellow: Bool, has_blue: Bool) -> Hue {
  true  | true  | true  => :brown
  true  | true  | false => :orange
  true  | false | true  => :purple
  false | true  | true  => :green
  true  | false | false => :red
  false | true  | false => :yellow
  false | false | _     => :blue
}

test "dyes mix as paints do" {
  expect of_liquid(Liquid { water: 10, yellow: 5000, blue: 5000 }) == green
  expect of_liquid(Liquid { water: 10, red: 5000, blue: 5000 }) == purple
  expect of_liquid(Liquid { water: 10, red: 5000, yellow: 5000 }) == orange
  expect of_liquid(Liquid { water: 10 }) == clear and of_liquid(Liquid {}) == clear
}

test "a trace of dye doesn't change a color's name" {
  expect hue_of(Liquid {}) == :clear and hue_of(Liquid { water: 100, red: 4000 }) == :clear
  expect hue_of(Liquid { water: 100, yellow: 61_000, blue: 30_000 }) == :yellow
  expect hue_of(Liquid { water: 100, yellow: 60_000, blue: 30_000 }) == :green
  expect hue_of(Liquid { water: 100, red: 30_000, yellow: 30_000, blue: 30_000 }) == :brown
}
