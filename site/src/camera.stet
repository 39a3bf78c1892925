// Which part of the scene the canvas shows. A wide screen shows all of it, and a narrow one pans.
import ./land { scene_height, scene_width }
import ./vector { Vector, xy }

// Everything worth seeing is within this distance of the bottom, and the rest is sky.
const needed_height = 650.0

// A canvas that's narrower than this would make the bodies too small to pick up.
const narrowest_whole = 820.0
const close_up_scale = 0.52

// A phone begins with both the dripping sponge and the donkey in view.
const opening_focus = 950.0

// A pointer that's within this many of the screen's pixels of a side, or past it, is at that side.
const side_strip = 24.0

// How far the view slides in a tick, in the scene's measure.
const slide_step = 10.0

pub table Side | direction: F64 {
  left         | -1.0
  right        | 1.0
}

// `width` and `height` are the canvas's, in the screen's pixels. `focus` is the x in the scene
// that's at its middle, and glides toward `goal`.
pub data Camera {
  width: F64 = scene_width,
  height: F64 = scene_height,
  focus: F64 = opening_focus,
  goal: F64 = opening_focus,
}

pub fn Camera.scale(self) -> F64 {
  across = if @width < narrowest_whole { close_up_scale } else { @width / scene_width }
  max(0.05, min(across, @height / needed_height))
}

pub fn Camera.span(self) -> F64 { @width / @scale() }
pub fn Camera.has_more_left(self) -> Bool { @origin().x > 2.0 }
pub fn Camera.has_more_right(self) -> Bool { @origin().x + @span() < scene_width - 2.0 }

// The point in the scene that's at the canvas's top left corner.
pub fn Camera.origin(self) -> Vector {
  spare = scene_width - @span()
  left = if spare > 0.0 { (@focus - @span() / 2.0).clamp(0.0, spare) } else { spare / 2.0 }
  xy(left, scene_height - @height / @scale())
}

pub fn Camera.to_scene(self, pixel: Vector) -> Vector { @origin() + pixel / @scale() }

pub fn Camera.look_at(edit self, x: F64) {
  half = min(@span(), scene_width) / 2.0
  @goal = x.clamp(half, scene_width - half)
}

// Moves the scene along with a finger that has gone `pixels` to the right.
pub fn Camera.drag(edit self, pixels: F64) {
  @look_at(@origin().x + @span() / 2.0 - pixels / @scale())
  @focus = @goal
}

// Looks just far enough toward `x` that it isn't near either edge.
pub fn Camera.keep_in_view(edit self, x: F64) {
  leeway = @span() * 0.3
  @look_at(@focus.clamp(x - leeway, x + leeway))
}

pub fn Camera.glide(edit self) { @focus += (@goal - @focus) * 0.12 }
pub fn Camera.stop(edit self) { @goal = @focus }

pub fn Camera.side_at(self, pixel: Vector) -> Side? {
  if pixel.x <= side_strip { :left } else if pixel.x >= @width - side_strip { :right } else { none }
}

pub fn Camera.slide(edit self, side: Side) { @drag(-side.direction * slide_step * @scale()) }

test "a wide canvas shows the whole scene, standing on its bottom edge" {
  camera = Camera { width: 840.0, height: 500.0 }
  expect not camera.has_more_left() and not camera.has_more_right()
  expect camera.to_scene(xy(0.0, 500.0)) == xy(0.0, scene_height)
  expect camera.to_scene(xy(840.0, 110.0)) == xy(scene_width, 0.0)
}

test "a narrow canvas stops at the scene's ends" {
  expect Camera { width: 390.0, height: 600.0, focus: -500.0 }.origin().x == 0.0
  far = Camera { width: 390.0, height: 600.0, focus: 5000.0 }
  expect far.has_more_left()
    and not far.has_more_right()
    and far.to_scene(xy(390.0, 0.0)).x.is_near(scene_width, 0.001)
}

test "a drag keeps the same point under the finger" {
  var camera = Camera { width: 390.0, height: 600.0 }
  under_finger = camera.to_scene(xy(100.0, 0.0))
  camera.drag(80.0)
  expect camera.to_scene(xy(180.0, 0.0)).distance(under_finger) < 0.001
}
