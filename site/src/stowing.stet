// Keeps what the hand moves about on the donkey's load in his basket. There's no room there for
// things to climb off each other, so a load that can't settle by itself is packed afresh.
import ./basket { half_width }
import ./body { half_length, ticks_per_second }
import ./contact
import ./hand { Hold }
import ./passing
import ./steering
import ./vector { Vector, xy }
import ./world { World }

pub data Stowage {
  // Those that mustn't be lost, and how long it's been since the hand left them. That's none once
  // the watch has ended, and until a nudge or a letting go begins the next.
  watched: List<Int> = [],
  ticks_watched: Int? = 0,

  // There are none unless his load is being packed.
  berths: List<Berth> = [],
  ticks_to_pack: Int = 0,
}

// Where one's middle is to go, measured from the `bed`.
pub data Berth { body: Int, at: Vector }

// By then whatever was tossed has landed.
const landing_ticks = 2 * ticks_per_second

// A pile of wet sponges can creep for this long before it topples.
const settling_ticks = 10 * ticks_per_second

// This is long enough to bring one across the basket and turn it level. If it isn't, and something
// is still wrong, the load is packed again.
const packing_ticks = 27

// While the hand has moved one by less than this, it doesn't spill a load of up to this many.
const longest_nudge = 100.0
const steady_load = 3

// One whose middle is this far inside the basket's sides is on his load, wherever the pointer is.
const well_inside = 60.0

// One whose middle is further out than this is going over the side.
const brink = half_width - 10.0

// Two fit side by side, each this far from the basket's middle.
const column_offset = half_length + 2.0

pub fn Stowage.is_packing(self, body: Int) -> Bool { @berths.any(berth => berth.body == body) }

// The hand has just taken the chosen one.
pub fn note_pick_up(edit world: World) {
  chosen = world.chosen
  world.stowage.berths.retain(berth => berth.body != chosen)
  world.stowage.watched.retain(i => i != chosen)
  if not basket.is_above_floor(world, chosen) { return }
  rest = cargo(world)
  world.stowage.watched = if rest.size < steady_load { rest } else { [] }
}

// The hand is letting go of the chosen one, and no peg has caught it.
pub fn note_letting_go(edit world: World, hold: Hold) {
  if is_put_on_load(world, hold) {
    world.stowage = Stowage { watched: cargo(world) + [world.chosen] }
  }
}

// What's brought from elsewhere is just dropped, unless it's in front. What's let go on its way out
// is thrown.
fn is_put_on_load(world: World, hold: Hold) -> Bool {
  (body, x) = (world.bodies[world.chosen], world.donkey.x)
  if not basket.is_above_floor(world, world.chosen) { return false }
  if hold.start_in_basket is none and not body.is_in_front { return false }
  is_leaving =
    (steering.destination(body, hold).x - x).abs() > half_width or basket.is_hand_aimed_under(world)
  not is_leaving or (body.center().x - x).abs() <= half_width - well_inside
}

// What's in the basket or falling into it, and what's perched on that with its middle outside.
// It isn't enough for that to count, since one that has fallen off goes on counting for a moment.
fn cargo(world: World) -> List<Int> {
  all = List.filled_by(world.bodies.size, i => i)
  all.filter(i => {
    is_with_him = basket.is_above_floor(world, i) or world.rides[i].is_counted_and_aboard()
    is_with_him and not world.is_held_up(i)
  })
}

pub fn tick(edit world: World) {
  keep_watch(edit world)
  world.stowage.ticks_to_pack = max(0, world.stowage.ticks_to_pack - 1)
  if world.stowage.ticks_to_pack > 0 { return }

  for berth in replace(edit world.stowage.berths, []) {
    passing.note_packed(edit world, berth.body)
  }

  if world.stowage.watched.any(i => is_in_trouble(world, i)) {
    world.stowage.berths = plan(world)
    world.stowage.ticks_to_pack = packing_ticks
  }
}

// The watch goes on through a nudge, and until the load has had time to settle. Once the hand does
// more than nudge one, what lay on that is free to fall off.
fn keep_watch(edit world: World) {
  if world.hold is some(hold) and hold.start_in_basket is some(start) {
    is_nudge = (hold.target - world.donkey.basket()).distance(start) < longest_nudge
    if is_nudge { world.stowage.ticks_watched = 0 } else { world.stowage.end_watch() }
  } else if world.stowage.ticks_watched is some(ticks) and ticks + 1 < settling_ticks {
    world.stowage.ticks_watched = ticks + 1
  } else {
    world.stowage.end_watch()
  }
}

fn Stowage.end_watch(edit self) {
  @watched = []
  @ticks_watched = none
}

// It's falling out, or has been left wedged where he doesn't feel it, or is inside another.
fn is_in_trouble(world: World, index: Int) -> Bool {
  body = world.bodies[index]
  if (body.center().x - world.donkey.x).abs() > brink { return true }
  if world.stowage.ticks_watched == landing_ticks and not world.rides[index].is_counted() {
    return true
  }

  cargo(world).any(i => i != index and contact.are_hooked(body, world.bodies[i]))
}

// They go two by two from the floor up, in the order that they're in, and an odd one lies across
// the top.
fn plan(world: World) -> List<Berth> {
  watched = world.stowage.watched
  var load = watched + cargo(world).filter(i => not watched.has(i))
  load.sort_by(i => (-world.bodies[i].center().y).ordered_bits())
  var berths = List<Berth>(), heights = [0.0, 0.0]
  for row in load.chunks(2) {
    for column, i in row.sorted_by(i => world.bodies[i].center().x.ordered_bits()) {
      thickness = world.bodies[i].thickness()
      (x, under) = if row.size == 1 {
        (0.0, max(heights[0], heights[1]))
      } else {
        ([-column_offset, column_offset][column], heights[column])
      }

      berths.push(Berth { body: i, at: xy(x, -under - thickness / 2.0) })
      heights[column] = under + thickness
    }
  }

  berths
}

// The middle of the basket's floor, or the top of a stack that pokes up through it from the grass.
fn bed(world: World) -> Vector {
  floor = world.donkey.basket()
  var top = floor.y
  for i, body in world.bodies {
    if body.center().y < floor.y or world.stowage.is_packing(i) { continue }
    for node in body.nodes {
      if (node.at.x - floor.x).abs() < half_width { top = min(top, node.at.y) }
    }
  }

  xy(floor.x, top)
}

// Brings each toward its berth and turns it level, in a step that moved the basket by `carried`.
pub fn pull(edit world: World, carried: Vector) {
  for berth in world.stowage.berths {
    place = bed(world) + berth.at
    edit body = world.bodies[berth.body]
    axis = body.axis()
    body.glide(place - body.center(), -(axis.y / axis.x).atan(), carried: carried)
  }
}
