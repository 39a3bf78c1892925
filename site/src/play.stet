// The page's state, and the loop that keeps it moving.
import browser
import ./camera { Camera }
import ./opening
import ./paint/scene
import ./sponge { tick_seconds }

// A hidden tab gets no frames, so a long gap between two counts as a short one.
const longest_frame = 0.1

pub var world = opening.world()
pub var camera = Camera {}

pub fn animate(canvas: HTMLCanvasElement) {
  pen = canvas.get_context("2d") else return
  var last_frame = await Window.next_frame(), owed = 0.0
  loop {
    now = await Window.next_frame()
    owed += min((now - last_frame) / 1000.0, longest_frame)
    last_frame = now

    // Rounding to the nearest tick keeps a 60 Hz screen from getting two in one frame and none in
    // the next.
    while owed > tick_seconds / 2.0 {
      @world.tick()
      owed -= tick_seconds
    }

    scene.paint(pen, @world, @camera, fit(canvas))
  }
}

// Gives the canvas enough pixels to be sharp at its size, and returns how many to one of the
// screen's.
fn fit(canvas: HTMLCanvasElement) -> F64 {
  (width, height) = (F64(canvas.client_width), F64(canvas.client_height))
  if width != @camera.width or height != @camera.height {
    @camera = Camera { ..@camera, width, height }
  }

  density = min(window.device_pixel_ratio, 2.0)
  (across, down) =
    ((width * density).to_int_clamped(1, 9999), (height * density).to_int_clamped(1, 9999))
  if canvas.width != across { canvas.width = across }
  if canvas.height != down { canvas.height = down }
  density
}
