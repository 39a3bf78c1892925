// Paints one whole frame, from back to front.
import browser
import ./animal
import ./brush { Pen }
import ./props
import ./sacks
import ./scenery
import ./sponges
import ./water
import ../body { tick_seconds }
import ../camera { Camera }
import ../world { World }

// `density` is how many of the canvas's pixels make one of the screen's.
pub fn paint(pen: Pen, world: World, camera: Camera, density: F64) {
  (scale, origin) = (camera.scale() * density, camera.origin())
  seconds = F64(world.ticks) * tick_seconds
  pen.set_transform(scale, 0, 0, scale, -origin.x * scale, -origin.y * scale)
  pen.line_cap = :round
  pen.line_join = :round
  scenery.paint_distance(pen, origin.y, seconds)
  props.paint_tree(pen)
  scenery.paint_pool_walls(pen)
  water.paint_pools(pen, world, seconds, 1.0)
  props.paint_washing_line(pen)
  animal.paint(pen, world.donkey, seconds)
  props.paint_basket_back(pen, world.donkey.basket())
  water.paint_drops(pen, world)
  props.paint_choice(pen, world)
  for is_in_front in [false, true] {
    for index, body in world.bodies {
      if body.is_in_front != is_in_front { continue }
      match body.kind {
        :sponge(sponge) => sponges.paint(pen, world, index, sponge)
        :sack(_) => sacks.paint(pen, body)
      }
    }
  }

  props.paint_basket_frame(pen, world.donkey.basket())
  props.paint_pegs(pen, world)
  props.paint_hands(pen, world)
  water.paint_pools(pen, world, seconds, 0.35)
  water.paint_splashes(pen, world)
  water.paint_bubbles(pen, world, seconds)
  scenery.paint_ground(pen)
  water.paint_puddles(pen, world)
  sacks.paint_specks(pen, world)
  animal.paint_remark(pen, world.donkey, origin.x, origin.x + camera.span())
}
