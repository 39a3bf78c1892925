// The hand, which chooses a body, picks it up, carries it and lets it go.
import ./basket
import ./body { Body, nodes_of, step_seconds }
import ./contact
import ./land { scene_width }
import ./pegs
import ./steering
import ./stowing
import ./vector { Vector, xy }
import ./world { World }

// `target` is where the hand wants the part that it holds, and `turn` is the angle of its wrist.
pub data Hold {
  part: Int,
  target: Vector,
  turn: Vector,

  // Where it took hold, measured from the middle of the basket's floor, if this was in the basket.
  start_in_basket: Vector?,

  // It took this from the donkey's load, and hasn't paused since.
  is_unloading: Bool,

  // How long it's been since it last pulled sideways, and how long it's been getting nowhere.
  ticks_paused: Int = 0,
  ticks_stuck: Int = 0,
}

// A finger can miss a body by this much, and still get it.
const finger_reach = 16.0

// The hand closes this share of the distance to its target in a step.
const eagerness = 22.0 * step_seconds

pub fn body_at(world: World, point: Vector) -> Int? {
  distances = world.bodies.map(body => contact.distance_to(body, point))
  nearest = try distances.min()
  if nearest > finger_reach { none } else { distances.find(nearest) }
}

pub fn choose(edit world: World, body: Int) {
  if body == world.chosen { return }
  let_go(edit world)
  world.chosen = body
}

// Takes hold of the chosen body by its part that's nearest to `point`.
pub fn pick_up(edit world: World, point: Vector) {
  chosen = world.chosen
  pegs.take_down(edit world, chosen)
  part = world.bodies[chosen].nearest_part(point)
  target = world.bodies[chosen].part_center(part)
  is_in_basket = basket.is_above_floor(world, chosen)
  world.hold = Hold {
    part,
    target,
    turn: world.bodies[chosen].axis(),
    start_in_basket: if is_in_basket { some(target - world.donkey.basket()) } else { none },
    is_unloading: world.rides[chosen].is_counted(),
  }

  stowing.note_pick_up(edit world)
}

pub fn carry_to(edit world: World, point: Vector) {
  if edit world.hold is some(hold) {
    x = point.x.clamp(30.0, scene_width - 30.0)
    hold.target = xy(x, point.y.clamp(-600.0, land.ground_at(x) - 10.0))
  }
}

pub fn let_go(edit world: World) {
  if pegs.in_reach(world) is some(peg) {
    pegs.hang(edit world, world.chosen, peg)
    world.bodies[world.chosen].is_in_front = true
  } else if world.hold is some(hold) {
    stowing.note_letting_go(edit world, hold)
  }

  world.hold = none
}

// Pulls on whatever is held, for one step.
pub fn pull(edit world: World) {
  if edit world.hold is some(hold) { carry(edit world.bodies[world.chosen], edit hold) }
}

// Most of the pull is on the part that's held, so the rest droops from there. It's limited, so a
// body can be pressed against things but not forced through them.
fn carry(edit body: Body, edit hold: Hold) {
  level = xy(if hold.turn.x < 0.0 { -1.0 } else { 1.0 }, 0.0)
  hold.turn = hold.turn.toward(level, 0.02).unit()
  held = body.part_center(hold.part)
  wanted = (steering.way(body, hold) * eagerness).limited_to(4.0)
  for edit node in body.nodes {
    node.at += ((wanted - (node.at - node.was)) * 0.05).limited_to(0.07)
  }

  (a, b, c, d) = nodes_of(hold.part)
  rest_center = (body.rest[a] + body.rest[b] + body.rest[c] + body.rest[d]) / 4.0
  for index in [a, b, c, d] {
    place = held + (body.rest[index] - rest_center).turned(hold.turn)
    edit node = body.nodes[index]
    node.at += (wanted + (place - node.at) * 0.3 - (node.at - node.was)).limited_to(0.3)
  }
}
