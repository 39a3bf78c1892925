// Turns what fingers, the mouse and the keys are doing into what happens in the scene.
import ./camera { Camera, Side }
import ./hand
import ./sponge { Grip }
import ./vector { Vector, xy }
import ./world { World }

// A press that stays within this distance isn't a drag yet.
const slop = 9.0

// A press that stays still for this many ticks squeezes.
const long_press = 27

// The shortest tap on Squeeze or Wring still lasts for this many ticks, which is enough to finish.
const shortest_grip = 75

// How far an arrow key carries a body in a tick.
const key_step = 6.0

// The keys keep a body's middle this far below the top of the picture, so that it stays in view.
const headroom = 35.0

pub table Arrow | key: Str     | x: F64 | y: F64 {
  left          | "ArrowLeft"  | -1.0   | 0.0
  right         | "ArrowRight" | 1.0    | 0.0
  up            | "ArrowUp"    | 0.0    | -1.0
  down          | "ArrowDown"  | 0.0    | 1.0
}

// Where a pointer is on the canvas, in the screen's pixels.
pub data Pointer { id: Int, pixel: Vector }

// A pointer that went down on a body, at `start` in the scene. A drag brings `part` to it, wherever
// that has gone since.
data Press {
  pointer: Pointer,
  start: Vector,
  part: Int,
  is_drag: Bool = false,
  ticks_still: Int = 0,

  // The side of the picture that it has come to since it went down, if it's still there.
  taken_to: Side? = none,
}

pub type Controls {
  press: Press? = none,
  arrows: List<Arrow> = [],

  // The grips whose buttons or keys are down, with the latest last.
  grips: List<Grip> = [],
  tapped: Grip = :loose,
  tap_ticks_left: Int = 0,
}

pub fn Controls.new() -> Controls { Controls {} }

pub fn Controls.is_pressing(self) -> Bool { @press is not none }

// Returns false if there's no body there. There's one hand, so a second finger gets nothing.
pub fn Controls.pointer_down(
  edit self,
  edit world: World,
  camera: Camera,
  pointer: Pointer,
) -> Bool {
  if @press is some(press) and press.pointer.id != pointer.id { return false }
  at = camera.to_scene(pointer.pixel)
  body = hand.body_at(world, at) else return false
  @choose(edit world, body)
  @press = Press { pointer, start: at, part: world.bodies[body].nearest_part(at) }
  true
}

pub fn Controls.pointer_move(edit self, edit world: World, camera: Camera, pointer: Pointer) {
  if edit @press is some(press) and press.pointer.id == pointer.id {
    side = camera.side_at(pointer.pixel)
    if side != camera.side_at(press.pointer.pixel) { press.taken_to = side }
    press.pointer = pointer
    at = camera.to_scene(pointer.pixel)
    if not press.is_drag and at.distance(press.start) > slop {
      hand.pick_up(edit world, world.bodies[world.chosen].part_center(press.part))
      press.is_drag = true
    }

    if press.is_drag { hand.carry_to(edit world, at) }
  }
}

// Moves the view for one tick of a press. A child aims at what she can see, so it holds still
// unless she takes a body to its side.
pub fn Controls.follow_press(self, edit world: World, edit camera: Camera) {
  press = @press else return
  camera.stop()
  if not press.is_drag { return }
  if press.taken_to is some(side) { camera.slide(side) }

  // A finger that rests at the side is over a new part of the scene once the view has moved.
  hand.carry_to(edit world, camera.to_scene(press.pointer.pixel))
}

pub fn Controls.pointer_up(edit self, edit world: World, id: Int) {
  if @press?.pointer.id != id { return }
  @press = none
  hand.let_go(edit world)
}

pub fn Controls.choose_next(edit self, edit world: World) {
  if @press is none { @choose(edit world, (world.chosen + 1) % world.bodies.size) }
}

// A tap's grip belongs to the body that was chosen then, and doesn't pass to the next.
fn Controls.choose(edit self, edit world: World, body: Int) {
  if body != world.chosen { @tap_ticks_left = 0 }
  hand.choose(edit world, body)
}

pub fn Controls.tap(edit self, grip: Grip) {
  @tapped = grip
  @tap_ticks_left = shortest_grip
}

pub fn Controls.begin_grip(edit self, grip: Grip) {
  @end_grip(grip)
  @grips.push(grip)
  @tap(grip)
}

pub fn Controls.end_grip(edit self, grip: Grip) { @grips.retain(other => other != grip) }

pub fn Controls.arrow_down(edit self, arrow: Arrow) {
  if not @arrows.has(arrow) { @arrows.push(arrow) }
}

pub fn Controls.arrow_up(edit self, arrow: Arrow) { @arrows.retain(other => other != arrow) }

// Lets go of a body that the arrow keys are carrying.
pub fn Controls.put_down(self, edit world: World) {
  if @press is none { hand.let_go(edit world) }
}

// For when the page stops hearing the keys and the pointer, and so would never hear them let go.
pub fn Controls.release_all(edit self, edit world: World) {
  self = Controls {}
  hand.let_go(edit world)
}

// `view_top` is the y in the scene where the picture ends.
pub fn Controls.tick(edit self, edit world: World, view_top: F64) {
  if edit @press is some(press) and not press.is_drag { press.ticks_still += 1 }
  if @press is none and not @arrows.is_empty() { @carry_by_keys(edit world, view_top) }
  world.grip = @grip()
  @tap_ticks_left = max(0, @tap_ticks_left - 1)
}

// A long press goes on squeezing if it turns into a drag, so a sponge can be dunked while it's
// shut.
fn Controls.grip(self) -> Grip {
  if @grips.last() is some(grip) { return grip }
  if @tap_ticks_left > 0 { return @tapped }
  if @press is some(press) and press.ticks_still >= long_press { :squeeze } else { :loose }
}

fn Controls.carry_by_keys(self, edit world: World, view_top: F64) {
  if world.hold is none {
    hand.pick_up(edit world, world.bodies[world.chosen].center())
  }

  var target = world.hold?.target else panic("the hand has just taken hold")
  for arrow in @arrows { target += xy(arrow.x, arrow.y) * key_step }
  hand.carry_to(edit world, xy(target.x, max(target.y, view_top + headroom)))
}
