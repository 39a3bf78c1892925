// Paints one whole frame, from back to front.
import browser
import ./brush { Pen }
import ./scenery
import ./sponges
import ./water
import ../camera { Camera }
import ../sponge { tick_seconds }
import ../world { World }

// `density` is how many of the canvas's pixels make one of the screen's.
pub fn paint(pen: Pen, world: World, camera: Camera, density: F64) {
  (scale, origin) = (camera.scale() * density, camera.origin())
  seconds = F64(world.ticks) * tick_seconds
  pen.set_transform(scale, 0, 0, scale, -origin.x * scale, -origin.y * scale)
  pen.line_cap = :round
  pen.line_join = :round
  scenery.paint_distance(pen, origin.y, seconds)
  scenery.paint_pool_walls(pen)
  water.paint_pools(pen, world, seconds, 1.0)
  for index in 0..world.sponges.size { sponges.paint(pen, world, index) }
  water.paint_drops(pen, world)
  water.paint_pools(pen, world, seconds, 0.35)
  scenery.paint_ground(pen)
  water.paint_puddles(pen, world)
}
