// Which part of the scene the canvas shows. A wide screen shows all of it, and a narrow one pans.
import ./land { scene_height, scene_width }
import ./vector { Vector, xy }

// Everything worth seeing is within this distance of the bottom, and the rest is sky.
const needed_height = 650.0

// A canvas that's narrower than this would make the sponges too small to pick up.
const narrowest_whole = 820.0
const close_up_scale = 0.66

// `width` and `height` are the canvas's, in the screen's pixels. `focus` is the x to center on.
pub data Camera { width: F64 = scene_width, height: F64 = scene_height, focus: F64 = 660.0 }

pub fn Camera.scale(self) -> F64 {
  across = if @width < narrowest_whole { close_up_scale } else { @width / scene_width }
  max(0.05, min(across, @height / needed_height))
}

pub fn Camera.span(self) -> F64 { @width / @scale() }
pub fn Camera.can_pan(self) -> Bool { @span() < scene_width - 1.0 }

// The point in the scene that's at the canvas's top left corner.
pub fn Camera.origin(self) -> Vector {
  spare = scene_width - @span()
  left = if spare > 0.0 { (@focus - @span() / 2.0).clamp(0.0, spare) } else { spare / 2.0 }
  xy(left, scene_height - @height / @scale())
}

pub fn Camera.to_scene(self, pixel: Vector) -> Vector { @origin() + pixel / @scale() }

test "a wide canvas shows the whole scene, standing on its bottom edge" {
  camera = Camera { width: 840.0, height: 500.0 }
  expect not camera.can_pan()
  expect camera.to_scene(xy(0.0, 500.0)) == xy(0.0, scene_height)
  expect camera.to_scene(xy(840.0, 110.0)) == xy(scene_width, 0.0)
}

test "a narrow canvas stops at the scene's ends" {
  expect Camera { width: 390.0, height: 600.0, focus: -500.0 }.origin().x == 0.0
  far = Camera { width: 390.0, height: 600.0, focus: 5000.0 }
  expect far.can_pan() and far.to_scene(xy(390.0, 0.0)).x.is_near(scene_width, 0.001)
}
