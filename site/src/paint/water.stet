// The pools, the puddles and the drops.
import browser
import ./brush { Pen, fill, oval, stroke, trace }
import ./scenery { far_right }
import ../land { Pool, first_puddle, ground, puddle_count }
import ../tint
import ../vector { Vector, xy }
import ../world { World }

fn waves(world: World, pool: Pool, seconds: F64) -> List<Vector> {
  right = if pool == :river { far_right } else { pool.right }
  steps = ((right - pool.left) / 8.0).to_int_clamped(1, 400)
  level = world.surface(pool)
  swell = min(if pool == :river { 2.2 } else { 1.1 }, (pool.floor - level) / 4.0)
  List.filled_by(steps + 1, step => {
    x = pool.left + (right - pool.left) * F64(step) / F64(steps)
    xy(
      x,
      level + swell * ((x / 19.0 - seconds * 1.9).sin() + 0.5 * (x / 11.0 + seconds * 1.3).sin()),
    )
  })
}

// Each pool is painted twice: solid behind whatever is in it, and then faintly in front.
pub fn paint_pools(pen: Pen, world: World, seconds: F64, opacity: F64) {
  for pool in Pool.all {
    if world.in_pool(pool).water == 0 { continue }
    color = tint.of_liquid(world.in_pool(pool))
    surface = waves(world, pool, seconds)
    depths = pen.create_linear_gradient(0, ground, 0, pool.floor)
    depths.add_color_stop(0, color.lighter(0.14).css(opacity: opacity))
    depths.add_color_stop(1, color.darker(0.14).css(opacity: opacity))
    trace(pen, surface + [xy(surface[surface.size - 1].x, pool.floor), xy(pool.left, pool.floor)])
    pen.fill_style = depths
    pen.fill()
    trace(pen, surface)
    stroke(pen, color.lighter(0.6).css(opacity: opacity), 2.5)
  }
}

pub fn paint_puddles(pen: Pen, world: World) {
  for strip in 0..puddle_count {
    liquid = world.ledger.hollows[first_puddle + strip]
    if liquid.water == 0 { continue }
    width = min(46.0, 4.0 + F64(liquid.water).sqrt() * 0.9)
    at = xy(land.puddle_middle(strip), ground + 3.0)
    oval(pen, tint.of_liquid(liquid).css(opacity: 0.92), at, width, 2.0 + width / 9.0)
    oval(pen, "rgb(255 255 255 / 0.45)", at - xy(width * 0.25, 1.5), width * 0.3, 1.1)
  }
}

// A drop's size shows how much is in it, and it stretches as it speeds up.
pub fn paint_drops(pen: Pen, world: World) {
  for drop in world.ledger.drops {
    size = F64(drop.liquid.water).cbrt() * 0.95
    stretch = 1.15 + drop.flight.velocity.length() / 600.0
    color = tint.of_liquid(drop.liquid)
    oval(
      pen,
      color.css(),
      drop.flight.at,
      size * stretch,
      size,
      angle: drop.flight.velocity.angle(),
    )
    stroke(pen, color.darker(0.3).css(opacity: 0.5), 0.8)
  }
}
