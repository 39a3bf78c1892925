// Steps that go through the controls, as a player's do, but with no page.
import ./camera { Camera }
import ./controls { Controls, Pointer }
import ./helpers { expect_pores_to_fit }
import ./vector { Vector }
import ./world { World }

// In this view, a pixel on the canvas is the same point in the scene.
const whole_scene = Camera {}

// Returns false if the press gets nothing.
pub fn press(edit controls: Controls, edit world: World, at: Vector, finger: Int = 1) -> Bool {
  controls.pointer_down(edit world, whole_scene, Pointer { id: finger, pixel: at })
}

pub fn point(edit controls: Controls, edit world: World, at: Vector, finger: Int = 1) {
  controls.pointer_move(edit world, whole_scene, Pointer { id: finger, pixel: at })
}

// `view_top` matters only to the arrow keys.
pub fn run_controls(edit controls: Controls, edit world: World, ticks: Int, view_top: F64 = 0.0) {
  for _ in 0..ticks {
    controls.tick(edit world, view_top)
    world.tick()
    expect_pores_to_fit(world)
  }
}

// In ticks, how long the pointer is still after the press, how long it moves, and how long it's
// still again. A `wait` of half a second squeezes.
pub data Timing { wait: Int = 0, slide: Int = 20, pause: Int = 0 }

// It moves for `slide` ticks, and is then still until three seconds after the press.
pub fn for_three_seconds(slide: Int = 1) -> Timing { Timing { slide, pause: 180 - slide } }

// Presses on a body at `from`, goes straight to `to`, and is still holding it there.
pub fn drag(edit world: World, from: Vector, to: Vector, timing: Timing) -> ignorable Controls {
  var controls = Controls()
  expect press(edit controls, edit world, from)
  run_controls(edit controls, edit world, timing.wait)
  for tick in 1..=timing.slide {
    point(edit controls, edit world, from.toward(to, F64(tick) / F64(timing.slide)))
    run_controls(edit controls, edit world, 1)
  }

  run_controls(edit controls, edit world, timing.pause)
  controls
}

// Drags a body along `way`, and lets it go.
pub fn drag_and_drop(edit world: World, from: Vector, way: Vector, timing: Timing = Timing {}) {
  var controls = drag(edit world, from, from + way, timing)
  controls.pointer_up(edit world, 1)
  run_controls(edit controls, edit world, 1)
}
