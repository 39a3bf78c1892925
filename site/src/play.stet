// The page's state, and the loop that keeps it moving.
import browser
import widgets/toasts
import ./camera { Camera }
import ./controls { Arrow, Controls }
import ./hand
import ./land { Pool }
import ./opening
import ./paint/scene
import ./progress
import ./sound
import ./sponge { Grip, tick_seconds }
import ./vector { Vector, xy }

// A hidden tab gets no frames, so a long gap between two counts as a short one.
const longest_frame = 0.1

pub var world = opening.world()
pub var camera = Camera {}
var controls = Controls()

// Where the mouse last was on the canvas, in the screen's pixels.
var mouse: Vector? = none

pub live is_pressing = @controls.is_pressing()

pub live is_over_sponge =
  @mouse is some(pixel) and hand.sponge_at(@world, @camera.to_scene(pixel)) is not none

pub fn pointer_down(event: PointerEvent) {
  if event.button != 0 { return }
  _ = @controls.pointer_down(edit @world, event.id, @camera.to_scene(xy(event.x, event.y)))
}

pub fn pointer_move(event: PointerEvent) {
  @mouse = xy(event.x, event.y)
  @controls.pointer_move(edit @world, event.id, @camera.to_scene(xy(event.x, event.y)))
}

pub fn pointer_up(event: PointerEvent) { @controls.pointer_up(edit @world, event.id) }

pub fn tap(grip: Grip) { @controls.tap(grip) }
pub fn begin_grip(grip: Grip) { @controls.begin_grip(grip) }
pub fn end_grip(grip: Grip) { @controls.end_grip(grip) }
pub fn arrow_down(arrow: Arrow) { @controls.arrow_down(arrow) }
pub fn arrow_up(arrow: Arrow) { @controls.arrow_up(arrow) }
pub fn choose_next() { @controls.choose_next(edit @world) }
pub fn put_down() { @controls.put_down(edit @world) }
pub fn send_donkey() { @world.donkey.set_out() }

pub fn empty_bowl() {
  units = @world.in_pool(:bowl).water
  @world.ledger.drain(Int(Pool.bowl), Int(Pool.river), units)
}

// Starting again throws away a child's colors, so it can be undone.
pub action start_again() {
  overlap if running

  @controls.release_all(edit @world)
  before = replace(edit @world, opening.world())
  if await toasts.show_with_button("Fresh sponges and clean pools.", "Undo") {
    @controls.release_all(edit @world)
    @world = before
  }
}

// A key or a button that's let go in another window is never reported.
task release_on_blur {
  loop {
    await Window.wait_for(["blur"])
    @controls.release_all(edit @world)
  }
}

pub fn animate(canvas: HTMLCanvasElement) {
  pen = canvas.get_context("2d") else return
  var last_frame = await Window.next_frame(), owed = 0.0
  loop {
    now = await Window.next_frame()
    owed += min((now - last_frame) / 1000.0, longest_frame)
    last_frame = now

    // Rounding to the nearest tick keeps a 60 Hz screen from getting two in one frame and none in
    // the next.
    while owed > tick_seconds / 2.0 {
      @controls.tick(edit @world)
      @world.tick()
      progress.watch(@world)
      owed -= tick_seconds
    }

    sound.listen_to(@world)
    scene.paint(pen, @world, @camera, fit(canvas))
  }
}

// Gives the canvas enough pixels to be sharp at its size, and returns how many to one of the
// screen's.
fn fit(canvas: HTMLCanvasElement) -> F64 {
  (width, height) = (F64(canvas.client_width), F64(canvas.client_height))
  if width != @camera.width or height != @camera.height {
    @camera = Camera { ..@camera, width, height }
  }

  density = min(window.device_pixel_ratio, 2.0)
  (across, down) =
    ((width * density).to_int_clamped(1, 9999), (height * density).to_int_clamped(1, 9999))
  if canvas.width != across { canvas.width = across }
  if canvas.height != down { canvas.height = down }
  density
}
