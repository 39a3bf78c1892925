// The page's state, and the loop that keeps it moving.
import browser
import widgets/toasts
import ./body { tick_seconds }
import ./camera { Camera }
import ./controls { Arrow, Controls, Pointer }
import ./hand
import ./land { Pool }
import ./opening
import ./paint/scene
import ./progress
import ./sound
import ./sponge { Grip }
import ./vector { xy }
import ./world { World }

// A hidden tab gets no frames, so a long gap between two counts as a short one.
const longest_frame = 0.1

pub var world = opening.world()
pub var camera = Camera {}
var controls = Controls()

// The scene that Undo would bring back, while that's on offer.
var put_away: World? = none

// The pointer that the cursor goes by.
var last_moved: Pointer? = none

// The pointer that went down beside the bodies, and so drags the view.
var panning: Pointer? = none

// The view goes along with the donkey, until it's wanted for something else.
var is_following_donkey = false

pub live is_pressing = @controls.is_pressing()

pub live is_over_body =
  @last_moved is some(pointer) and hand.body_at(@world, @camera.to_scene(pointer.pixel)) is not none

pub fn pointer_down(event: PointerEvent) {
  if event.button != 0 { return }
  pointer = Pointer { id: event.id, pixel: xy(event.x, event.y) }
  @last_moved = pointer
  @is_following_donkey = false
  is_on_body = @controls.pointer_down(edit @world, @camera, pointer)
  @panning = if is_on_body or @controls.is_pressing() { none } else { pointer }
}

pub fn pointer_move(event: PointerEvent) {
  pointer = Pointer { id: event.id, pixel: xy(event.x, event.y) }
  @last_moved = pointer
  @controls.pointer_move(edit @world, @camera, pointer)
  if @panning is some(before) and before.id == pointer.id {
    @camera.drag(pointer.pixel.x - before.pixel.x)
    @panning = pointer
  }
}

pub fn pointer_up(event: PointerEvent) {
  @controls.pointer_up(edit @world, event.id)
  if @panning?.id == event.id { @panning = none }
}

// `direction` is -1 for the left and 1 for the right.
pub fn look(direction: F64) {
  @is_following_donkey = false
  @camera.look_at(@camera.goal + direction * @camera.span() * 0.7)
}

pub fn tap(grip: Grip) { @controls.tap(grip) }
pub fn begin_grip(grip: Grip) { @controls.begin_grip(grip) }
pub fn end_grip(grip: Grip) { @controls.end_grip(grip) }
pub fn arrow_down(arrow: Arrow) { @controls.arrow_down(arrow) }
pub fn arrow_up(arrow: Arrow) { @controls.arrow_up(arrow) }
pub fn put_down() { @controls.put_down(edit @world) }

pub fn choose_next() {
  @controls.choose_next(edit @world)
  @is_following_donkey = false
  @camera.keep_in_view(@world.bodies[@world.chosen].center().x)
}

pub fn send_donkey() {
  @world.donkey.set_out()
  @is_following_donkey = not @controls.is_pressing()
}

pub fn empty_bowl() {
  units = @world.in_pool(:bowl).water
  @world.ledger.drain(Int(Pool.bowl), Int(Pool.river), units)
}

pub fn fill_sacks() { @world.fill_sacks() }

// Starting again throws away a child's colors, so it can be undone. If it's pressed again while
// Undo is showing, that still leads back to the scene from before the first press.
pub action start_again() {
  restart if running

  @controls.release_all(edit @world)
  before = replace(edit @world, opening.world())
  if @put_away is none { @put_away = before }
  is_undone = await toasts.show_with_button("Fresh sponges and clean pools.", "Undo")
  if @put_away.take() is some(saved) and is_undone {
    @controls.release_all(edit @world)
    @world = saved
  }
}

// A key or a button that's let go in another window is never reported.
task release_on_blur {
  loop {
    await Window.wait_for(["blur"])
    @panning = none
    @controls.release_all(edit @world)
  }
}

fn tick() {
  @controls.tick(edit @world, @camera.origin().y)
  @world.tick()
  progress.watch(@world)
  if @controls.is_pressing() {
    @controls.follow_press(edit @world, edit @camera)
  } else if @world.hold is some(hold) {
    @is_following_donkey = false
    @camera.keep_in_view(hold.target.x)
  } else if @is_following_donkey {
    @camera.look_at(@world.donkey.x + 60.0 * @world.donkey.facing)
    @is_following_donkey = @world.donkey.errand != :resting or @world.donkey.facing < 1.0
  }

  @camera.glide()
}

pub fn animate(canvas: HTMLCanvasElement) {
  pen = canvas.get_context("2d") else return
  var last_frame = await Window.next_frame(), owed = 0.0
  loop {
    now = await Window.next_frame()
    owed += min((now - last_frame) / 1000.0, longest_frame)
    last_frame = now

    // Rounding to the nearest tick keeps a 60 Hz screen from getting two in one frame and none in
    // the next.
    while owed > tick_seconds / 2.0 {
      tick()
      owed -= tick_seconds
    }

    sound.listen_to(@world)

    // This can change the camera, so it has to come before that's read.
    density = fit(canvas)
    scene.paint(pen, @world, @camera, density)
  }
}

// Gives the canvas enough pixels to be sharp at its size, and returns how many to one of the
// screen's.
fn fit(canvas: HTMLCanvasElement) -> F64 {
  (width, height) = (F64(canvas.client_width), F64(canvas.client_height))
  if width != @camera.width or height != @camera.height {
    @camera = Camera { ..@camera, width, height }
  }

  density = min(window.device_pixel_ratio, 2.0)
  (across, down) =
    ((width * density).to_int_clamped(1, 9999), (height * density).to_int_clamped(1, 9999))
  if canvas.width != across { canvas.width = across }
  if canvas.height != down { canvas.height = down }
  density
}
