// Steps that go through the controls, as a player's do, but with no page.
import ./controls { Controls }
import ./helpers { expect_pores_to_fit }
import ./vector { Vector }
import ./world { World }

// `view_top` matters only to the arrow keys.
pub fn run_controls(edit controls: Controls, edit world: World, ticks: Int, view_top: F64 = 0.0) {
  for _ in 0..ticks {
    controls.tick(edit world, view_top)
    world.tick()
    expect_pores_to_fit(world)
  }
}

// In ticks, how long the pointer is still after the press, how long it moves, and how long it's
// still again. A `wait` of half a second squeezes.
pub data Timing { wait: Int = 0, slide: Int = 20, pause: Int = 0 }

// It moves for `slide` ticks, and is then still until three seconds after the press.
pub fn for_three_seconds(slide: Int = 1) -> Timing { Timing { slide, pause: 180 - slide } }

// Presses on a body at `from`, goes straight to `to`, and is still holding it there.
pub fn drag(edit world: World, from: Vector, to: Vector, timing: Timing) -> ignorable Controls {
  var controls = Controls()
  expect controls.pointer_down(edit world, 1, from)
  run_controls(edit controls, edit world, timing.wait)
  for tick in 1..=timing.slide {
    controls.pointer_move(edit world, 1, from.toward(to, F64(tick) / F64(timing.slide)))
    run_controls(edit controls, edit world, 1)
  }

  run_controls(edit controls, edit world, timing.pause)
  controls
}

// Drags a body along `way`, and lets it go.
pub fn drag_and_drop(edit world: World, from: Vector, way: Vector, timing: Timing = Timing {}) {
  var controls = drag(edit world, from, from + way, timing)
  controls.pointer_up(edit world, 1)
  run_controls(edit controls, edit world, 1)
}
