// The pools, the puddles and the drops.
import browser
import ./brush { Pen, add_oval, fill, oval, scatter, stroke, trace }
import ./scenery { far_right }
import ../land { Pool, first_puddle, ground, puddle_count }
import ../rain { Splash, splash_ticks }
import ../tint
import ../vector { Vector, xy }
import ../world { World }

fn waves(world: World, pool: Pool, seconds: F64) -> List<Vector> {
  right = if pool == :river { far_right } else { pool.right }
  steps = ((right - pool.left) / 8.0).to_int_clamped(1, 400)
  level = world.surface(pool)
  swell = min(if pool == :river { 2.2 } else { 1.1 }, (pool.floor - level) / 4.0)
  List.filled_by(steps + 1, step => {
    x = pool.left + (right - pool.left) * F64(step) / F64(steps)
    xy(
      x,
      level + swell * ((x / 19.0 - seconds * 1.9).sin() + 0.5 * (x / 11.0 + seconds * 1.3).sin()),
    )
  })
}

// Each pool is painted twice: solid behind whatever is in it, and then faintly in front.
pub fn paint_pools(pen: Pen, world: World, seconds: F64, opacity: F64) {
  for pool in Pool.all {
    if world.in_pool(pool).water == 0 { continue }
    color = tint.of_liquid(world.in_pool(pool))
    surface = waves(world, pool, seconds)
    depths = pen.create_linear_gradient(0, ground, 0, pool.floor)
    depths.add_color_stop(0, color.lighter(0.14).css(opacity: opacity))
    depths.add_color_stop(1, color.darker(0.14).css(opacity: opacity))
    trace(pen, surface + [xy(surface[surface.size - 1].x, pool.floor), xy(pool.left, pool.floor)])
    pen.fill_style = depths
    pen.fill()
    trace(pen, surface)
    stroke(pen, color.lighter(0.6).css(opacity: opacity), 2.5)
  }
}

pub fn paint_puddles(pen: Pen, world: World) {
  for strip in 0..puddle_count {
    liquid = world.ledger.hollows[first_puddle + strip]
    if liquid.water == 0 { continue }
    width = min(46.0, 4.0 + F64(liquid.water).sqrt() * 0.9)
    at = xy(land.puddle_middle(strip), ground + 3.0)
    oval(pen, tint.of_liquid(liquid).css(opacity: 0.92), at, width, 2.0 + width / 9.0)
    oval(pen, "rgb(255 255 255 / 0.45)", at - xy(width * 0.25, 1.5), width * 0.3, 1.1)
  }
}

// A drop's size shows how much is in it, and it stretches as it speeds up.
pub fn paint_drops(pen: Pen, world: World) {
  for drop in world.ledger.drops {
    size = F64(drop.liquid.water).cbrt() * 0.95
    stretch = 1.15 + drop.flight.velocity.length() / 600.0
    color = tint.of_liquid(drop.liquid)
    oval(
      pen,
      color.css(),
      drop.flight.at,
      size * stretch,
      size,
      angle: drop.flight.velocity.angle(),
    )
    stroke(pen, color.darker(0.3).css(opacity: 0.5), 0.8)
  }
}

pub fn paint_splashes(pen: Pen, world: World) {
  for splash in world.splashes {
    age = F64(world.ticks - splash.tick) / F64(splash_ticks)
    paint_cloud(pen, world, splash, age)
    if not splash.is_under_water and age < 0.5 { paint_spray(pen, splash, 2.0 * age) }
  }
}

// The drop's color spreads and fades into the pool.
fn paint_cloud(pen: Pen, world: World, splash: Splash, age: F64) {
  surface = world.surface_at(splash.at.x) else return
  size = 4.0 + 15.0 * age
  drift = if splash.is_under_water { 90.0 * (scatter(splash.tick) - 0.5) } else { 0.0 }
  at = xy(splash.at.x + drift * age, max(splash.at.y + 22.0 * age, surface + size))
  if land.pool_at(splash.at.x) is some(pool) and pool.left + size < at.x < pool.right - size {
    oval(pen, splash.color.css(opacity: 0.3 * (1.0 - age)), at, size, size)
  }
}

fn paint_spray(pen: Pen, splash: Splash, age: F64) {
  height = (30.0 + 45.0 * scatter(splash.tick)) * age * (1.0 - age)
  pen.begin_path()
  for side in [-1.0, 1.0] {
    add_oval(pen, splash.at + xy(side * 17.0 * age, -height), 2.2, 2.2)
  }

  fill(pen, splash.color.css(opacity: 1.0 - age * age))
}

// Air bubbles up from a sponge that's drinking, and stops as it fills.
pub fn paint_bubbles(pen: Pen, world: World, seconds: F64) {
  pen.begin_path()
  for i, body in world.bodies {
    center = body.center()
    surface = world.surface_at(center.x) else continue
    if body.is_sack() or center.y < surface + 12.0 { continue }
    for bubble in 0..((0.97 - body.wetness()) * 16.0).to_int_clamped(0, 12) {
      seed = i * 40 + bubble * 3
      rise = (seconds * (1.0 + scatter(seed)) + scatter(seed + 1)).floor_mod(1.0)
      x = center.x + 90.0 * (scatter(seed + 2) - 0.5) + 3.0 * (rise * 9.0).sin()
      add_oval(
        pen,
        xy(x, center.y + (surface - center.y) * rise),
        2.0 + 2.5 * rise,
        2.0 + 2.5 * rise,
      )
    }
  }

  stroke(pen, "rgb(255 255 255 / 0.8)", 1.4)
}
