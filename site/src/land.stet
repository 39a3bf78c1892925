// The lie of the land: the pools, the meadow and the river.
import ./ledger { supply }
import ./vector { Vector, xy }

pub const scene_width = 1680.0
pub const scene_height = 780.0
pub const ground = 580.0
pub const river_bed = 740.0

// A pool's water rises by a pixel for each `per_pixel` units. The bowl is narrow from front to
// back, so it fills quickly.
pub table Pool | label: Str    | left: F64 | right: F64 | floor: F64 | per_pixel: Int {
  red          | "Red pool"    | 30.0      | 190.0      | 690.0      | 2100
  yellow       | "Yellow pool" | 214.0     | 374.0      | 690.0      | 2100
  blue         | "Blue pool"   | 398.0     | 558.0      | 690.0      | 2100
  bowl         | "Mixing bowl" | 582.0     | 742.0      | 690.0      | 550
  river        | "River"       | 1190.0    | 1680.0     | 740.0      | 10_400
}

// Above its usual level the river spreads out, and rises more slowly.
const usual_river = 1_500_000
const flood_per_pixel = 52_000

pub fn Pool.middle(self) -> F64 { (@left + @right) / 2.0 }

pub fn Pool.surface(self, water: Int) -> F64 {
  // The river has nowhere to run off to, so it needs room for all the water that there is.
  claim if 0 <= water <= (if self == :river { supply.water } else { @brimful() }) {
    result > ground
  }

  in_flood = if self == :river { max(0, water - usual_river) } else { 0 }
  @floor - F64(water - in_flood) / F64(@per_pixel) - F64(in_flood) / F64(flood_per_pixel)
}

// The most that a pool keeps. Any more runs off to the river.
pub fn Pool.brimful(self) -> Int { (@floor - ground - 4.0).to_int_clamped(0, 200) * @per_pixel }

// The pool's banks and floor, from left to right.
pub fn Pool.outline(self) -> List<Vector> {
  if self == :river {
    return [
      xy(@left, ground),
      xy(@left + 16.0, ground + 7.0),
      xy(@left + 130.0, river_bed - 5.0),
      xy(@left + 142.0, river_bed),
      xy(@right + 100.0, river_bed),
    ]
  }

  [
    xy(@left, ground),
    xy(@left + 8.0, @floor - 16.0),
    xy(@left + 24.0, @floor),
    xy(@right - 24.0, @floor),
    xy(@right - 8.0, @floor - 16.0),
    xy(@right, ground),
  ]
}

// The top of the ground from left to right. It never overhangs.
pub const skyline: List<Vector> = [xy(-100.0, ground)] + Pool.all.flat_map(pool => pool.outline())

pub fn ground_at(x: F64) -> F64 {
  next = skyline.partition_point(point => point.x <= x).clamp(1, skyline.size - 1)
  (a, b) = (skyline[next - 1], skyline[next])
  a.toward(b, ((x - a.x) / (b.x - a.x)).clamp(0.0, 1.0)).y
}

// If a point is under the ground or past the sides, this is the shortest way back.
pub fn way_out(point: Vector) -> Vector? {
  inside = xy(point.x.clamp(0.0, scene_width), point.y)
  if inside.y <= ground or inside.y <= ground_at(inside.x) {
    return if inside.x == point.x { none } else { inside - point }
  }

  var best = xy(0.0, ground - inside.y)
  for i in 1..skyline.size {
    (a, b) = (skyline[i - 1], skyline[i])
    if b.x < inside.x - 30.0 or a.x > inside.x + 30.0 { continue }
    way = a.toward(b, inside.along(a, b)) - inside
    if way.dot(way) < best.dot(best) { best = way }
  }

  best + inside - point
}

// The meadow is divided into strips, in each of which spilled water makes a puddle.
pub const puddle_count = 8
pub const puddle_width = (Pool.river.left - Pool.bowl.right) / F64(puddle_count)
pub const first_puddle = Pool.all.size

pub fn puddle_middle(strip: Int) -> F64 { Pool.bowl.right + (F64(strip) + 0.5) * puddle_width }

// The pool into which water runs from `x`, unless that's on the meadow.
pub fn pool_at(x: F64) -> Pool? {
  if x >= Pool.river.left { return Pool.river }
  if x > Pool.bowl.right { return none }
  Pool.all.first_where(pool => x <= pool.right + 12.0)
}

// The place in the ledger's hollows of the pool or the puddle at `x`.
pub fn hollow_at(x: F64) -> Int {
  if pool_at(x) is some(pool) { return Int(pool) }
  first_puddle + ((x - Pool.bowl.right) / puddle_width).to_int_clamped(0, puddle_count - 1)
}

test "water runs to the nearest pool, or lies on the meadow" {
  expect [-5.0, 201.0, 203.0, 742.0].map(x => hollow_at(x)) == [0, 0, 1, 3]
  expect [743.0, 1189.0, 1190.0, 9999.0].map(x => hollow_at(x)) == [5, 12, 4, 4]
}

test "a point in the ground leaves by the nearest way" {
  expect way_out(xy(110.0, 689.0)) is none
  expect way_out(xy(110.0, 693.0)) == xy(0.0, -3.0)
  expect way_out(xy(-4.0, 100.0)) == xy(4.0, 0.0)
  expect way_out(xy(190.0, 640.0)) is some(way) and -6.0 < way.x < -4.0 and way.y.abs() < 1.0
}
