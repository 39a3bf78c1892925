// What holds bodies up: the hand that carries one, and the pegs on the washing line and the tree.
import ./basket
import ./body { Body, corners, nodes_of, step_seconds }
import ./contact
import ./land { Pool, ground, scene_width }
import ./stowing
import ./vector { Vector, xy }
import ./world { World }

// `target` is where the hand wants the part that it holds, and `turn` is the angle of its wrist.
pub data Hold {
  part: Int,
  target: Vector,
  turn: Vector,

  // Where it took hold, measured from the middle of the basket's floor, if this was in the basket.
  start_in_basket: Vector?,

  // It took this from the donkey's load, and hasn't paused since.
  is_unloading: Bool,

  // How long it's been since it last pulled sideways, and how long it's been getting nowhere.
  ticks_paused: Int = 0,
  ticks_stuck: Int = 0,
}

// A body that hangs by one of its corner nodes.
pub data Hanging { peg: Int, body: Int, node: Int, ticks_astray: Int = 0 }

pub const line_ends = (xy(6.0, 252.0), xy(766.0, 252.0))

pub fn line_at(x: F64) -> Vector {
  along = (x - line_ends.0.x) / (line_ends.1.x - line_ends.0.x)
  xy(x, line_ends.0.y + 150.0 * along * (1.0 - along))
}

// These are high over the river, where no water falls and the donkey's load passes under them.
pub const tree_pegs = [xy(1514.0, 168.0), xy(1622.0, 168.0)]

// There's a peg over each of the small pools, and then those on the tree.
pub const pegs = [Pool.red, Pool.yellow, Pool.blue, Pool.bowl].map(pool => {
  line_at(pool.middle()) + xy(0.0, 12.0)
}) + tree_pegs

const peg_reach = 20.0

// A finger can miss a body by this much, and still get it.
const finger_reach = 16.0

// The hand closes this share of the distance to its target in a step.
const eagerness = 22.0 * step_seconds

// A body's middle is carried over the pools' rims at this height.
const clearance = ground - 62.0

pub fn body_at(world: World, point: Vector) -> Int? {
  distances = world.bodies.map(body => contact.distance_to(body, point))
  nearest = try distances.min()
  if nearest > finger_reach { none } else { distances.find(nearest) }
}

pub fn choose(edit world: World, body: Int) {
  if body == world.chosen { return }
  let_go(edit world)
  world.chosen = body
}

// Takes hold of the chosen body by its part that's nearest to `point`.
pub fn pick_up(edit world: World, point: Vector) {
  chosen = world.chosen
  world.hangings.retain(hanging => hanging.body != chosen)
  part = world.bodies[chosen].nearest_part(point)
  target = world.bodies[chosen].part_center(part)
  is_in_basket = basket.is_above_floor(world, chosen)
  world.hold = Hold {
    part,
    target,
    turn: world.bodies[chosen].axis(),
    start_in_basket: if is_in_basket { some(target - world.donkey.basket()) } else { none },
    is_unloading: world.rides[chosen].is_counted(),
  }

  stowing.note_pick_up(edit world)
}

pub fn carry_to(edit world: World, point: Vector) {
  if edit world.hold is some(hold) {
    x = point.x.clamp(30.0, scene_width - 30.0)
    hold.target = xy(x, point.y.clamp(-600.0, land.ground_at(x) - 10.0))
  }
}

// The free peg that would catch the body in the hand, if it were let go now.
pub fn peg_in_reach(world: World) -> Int? {
  if world.hold is none { return none }
  for peg, at in pegs {
    is_free = not world.hangings.any(hanging => hanging.peg == peg)
    if is_free and contact.distance_to(world.bodies[world.chosen], at) < peg_reach { return peg }
  }

  none
}

pub fn let_go(edit world: World) {
  if peg_in_reach(world) is some(peg) {
    hang(edit world, world.chosen, peg)
    world.bodies[world.chosen].is_in_front = true
  } else if world.hold is some(hold) {
    stowing.note_letting_go(edit world, hold)
  }

  world.hold = none
}

pub fn hang(edit world: World, body: Int, peg: Int) {
  nearest = corners.min_by(
    corner => world.bodies[body].nodes[corner.node].at.distance(pegs[peg]).ordered_bits()
  )
  world.hangings.push(Hanging {
    peg,
    body,
    node: (nearest else panic("a sponge has corners")).node,
  })
}

pub fn is_held_up(world: World, body: Int) -> Bool {
  (world.hold is not none and body == world.chosen)
    or world.hangings.any(hanging => hanging.body == body)
}

// Pulls on whatever is held or hung, for one step.
pub fn pull(edit world: World) {
  for hanging in world.hangings {
    edit body = world.bodies[hanging.body]
    if body.is_in_front and hanging.is_astray(body) {
      bring_under(edit body, hanging)
    } else {
      edit node = body.nodes[hanging.node]
      node.at = node.was + (pegs[hanging.peg] - node.was).limited_to(1.0)
    }
  }

  if edit world.hold is some(hold) { carry(edit world.bodies[world.chosen], edit hold) }
}

// Its corner isn't at the peg, or its middle isn't under that, or the corner has been folded in.
pub fn Hanging.is_astray(self, body: Body) -> Bool {
  (corner, center) = (body.nodes[@node].at - pegs[@peg], body.center() - pegs[@peg])
  corner.length() > 6.0 or center.x.abs() > 10.0 or center.y < body.rest[@node].length() - 5.0
}

// It's carried down and turned about its own middle, since there may be no room for it to swing.
fn bring_under(edit body: Body, hanging: Hanging) {
  center = body.center()
  arm = body.nodes[hanging.node].at - center
  way = pegs[hanging.peg] + xy(0.0, arm.length()) - center
  body.glide(way, (-arm.x).atan2(-arm.y))
}

// Most of the pull is on the part that's held, so the rest droops from there. It's limited, so a
// body can be pressed against things but not forced through them.
fn carry(edit body: Body, edit hold: Hold) {
  level = xy(if hold.turn.x < 0.0 { -1.0 } else { 1.0 }, 0.0)
  hold.turn = hold.turn.toward(level, 0.02).unit()
  held = body.part_center(hold.part)
  wanted = (steer(body.center(), aim(body, hold)) * eagerness).limited_to(4.0)
  for edit node in body.nodes {
    node.at += ((wanted - (node.at - node.was)) * 0.05).limited_to(0.07)
  }

  (a, b, c, d) = nodes_of(hold.part)
  rest_center = (body.rest[a] + body.rest[b] + body.rest[c] + body.rest[d]) / 4.0
  for index in [a, b, c, d] {
    place = held + (body.rest[index] - rest_center).turned(hold.turn)
    edit node = body.nodes[index]
    node.at += (wanted + (place - node.at) * 0.3 - (node.at - node.was)).limited_to(0.3)
  }
}

// Where the hand wants a body's middle. Low down, that's in the pool that the pointer is in, or
// else out of the small pools, whichever end of the body is held.
fn aim(body: Body, hold: Hold) -> Vector {
  goal = body.center() + hold.target - body.part_center(hold.part)
  if goal.y < clearance { return goal }
  if land.pool_at(hold.target.x) is some(pool) and pool != :river {
    return xy(goal.x.clamp(pool.left + 68.0, pool.right - 68.0), goal.y)
  }

  xy(max(goal.x, Pool.bowl.right + 12.0), goal.y)
}

// Where its middle would end up, if only the land were in its way.
pub fn destination(body: Body, hold: Hold) -> Vector {
  goal = aim(body, hold)
  x = goal.x.clamp(55.0, scene_width - 55.0)
  xy(x, min(goal.y, land.ground_at(x) - 33.0))
}

// Bends a body's way so that it goes over the pools' rims and down between their walls, since
// people drag in straight lines.
fn steer(center: Vector, goal: Vector) -> Vector {
  way = goal - center
  (here, there) = (land.pool_at(center.x), land.pool_at(goal.x))
  if here != there {
    is_walled_in = here is some(pool) and pool != :river and center.y > ground - 36.0
    return xy(if is_walled_in { 0.0 } else { way.x }, min(goal.y, clearance) - center.y)
  }

  pool = here else return way
  if pool == :river or goal.y < clearance { return way }
  is_over_rim = (center.x - pool.middle()).abs() > 22.0 and center.y < ground - 20.0
  xy(goal.x, if is_over_rim { clearance } else { goal.y }) - center
}
