// The hand, which chooses a body, picks it up, carries it and lets it go.
import ./basket
import ./body { Body, nodes_of, step_seconds }
import ./contact
import ./land { scene_width }
import ./passing
import ./pegs
import ./steering
import ./stowing
import ./vector { Vector, xy }
import ./world { World }

// `target` is where the hand wants the part that it holds, and `turn` is the angle of its wrist.
pub type Hold {
  pub readonly part: Int,
  pub readonly target: Vector,
  turn: Vector,

  // Where it took hold, measured from the middle of the basket's floor, if this was in the basket.
  pub readonly start_in_basket: Vector?,

  // It took this from the donkey's load, and hasn't paused since.
  is_unloading: Bool,

  // How long it's been since it last pulled sideways, and how long it's been getting nowhere.
  ticks_paused: Int = 0,
  ticks_stuck: Int = 0,
}

// A finger can miss a body by this much, and still get it.
const finger_reach = 16.0

// The hand closes this share of the distance to its target in a step.
const eagerness = 22.0 * step_seconds

// The hand is stuck once it has been this far from its place, and has gone less than `crawl` in
// each of this many ticks.
const near_enough = 25.0
const crawl = 4.0
const patience = 10

// A pause of this many ticks ends the sweep that takes something off him.
const longest_pause = 30

pub fn body_at(world: World, point: Vector) -> Int? {
  distances = world.bodies.map(body => contact.distance_to(body, point))
  nearest = try distances.min()
  if nearest > finger_reach { none } else { distances.find(nearest) }
}

pub fn choose(edit world: World, body: Int) {
  if body == world.chosen { return }
  let_go(edit world)
  world.chosen = body
}

// Takes hold of the chosen body by its part that's nearest to `point`.
pub fn pick_up(edit world: World, point: Vector) {
  chosen = world.chosen
  pegs.take_down(edit world, chosen)
  part = world.bodies[chosen].nearest_part(point)
  target = world.bodies[chosen].part_center(part)
  is_in_basket = basket.is_above_floor(world, chosen)
  world.hold = Hold {
    part,
    target,
    turn: world.bodies[chosen].axis(),
    start_in_basket: if is_in_basket { some(target - world.donkey.basket()) } else { none },
    is_unloading: world.rides[chosen].is_counted(),
  }

  stowing.note_pick_up(edit world)
}

pub fn carry_to(edit world: World, point: Vector) {
  if edit world.hold is some(hold) {
    x = point.x.clamp(30.0, scene_width - 30.0)
    hold.target = xy(x, point.y.clamp(-600.0, land.ground_at(x) - 10.0))
  }
}

pub fn let_go(edit world: World) {
  if pegs.in_reach(world) is some(peg) {
    pegs.hang(edit world, world.chosen, peg)
    passing.note_caught(edit world, world.chosen)
  } else if world.hold is some(hold) {
    stowing.note_letting_go(edit world, hold)
  }

  world.hold = none
}

// Times how long the hand has been paused, and how long it's been stuck.
pub fn tick(edit world: World) {
  some(hold) = edit world.hold else return
  body = world.bodies[world.chosen]
  place = steering.destination(body, hold)
  way = place - body.center()
  is_sideways = way.x.abs() > max(2.0, -way.y)
  is_getting_nowhere = is_short_of(place, body) and body.speed() < crawl
  hold.ticks_stuck = if is_getting_nowhere { hold.ticks_stuck + 1 } else { 0 }
  hold.ticks_paused = if is_sideways { 0 } else { hold.ticks_paused + 1 }
  if hold.ticks_paused > longest_pause { hold.is_unloading = false }
}

pub fn is_short_of(place: Vector, body: Body) -> Bool {
  place.distance(body.center()) > near_enough
}

pub fn Hold.is_stuck(self) -> Bool { @ticks_stuck >= patience }

// In this tick, it's pulling sideways on something that it took from the donkey's load.
pub fn Hold.is_sweeping(self) -> Bool { @is_unloading and @ticks_paused == 0 }

// Pulls on whatever is held, for one step.
pub fn pull(edit world: World) {
  if edit world.hold is some(hold) { carry(edit world.bodies[world.chosen], edit hold) }
}

// Most of the pull is on the part that's held, so the rest droops from there. It's limited, so a
// body that's pressed against another doesn't crush it. To get by, it has to come to the front.
fn carry(edit body: Body, edit hold: Hold) {
  level = xy(if hold.turn.x < 0.0 { -1.0 } else { 1.0 }, 0.0)
  hold.turn = hold.turn.toward(level, 0.02).unit()
  held = body.part_center(hold.part)
  wanted = (steering.way(body, hold) * eagerness).limited_to(4.0)
  for edit node in body.nodes {
    node.at += ((wanted - (node.at - node.was)) * 0.05).limited_to(0.07)
  }

  (a, b, c, d) = nodes_of(hold.part)
  rest_center = (body.rest[a] + body.rest[b] + body.rest[c] + body.rest[d]) / 4.0
  for index in [a, b, c, d] {
    place = held + (body.rest[index] - rest_center).turned(hold.turn)
    edit node = body.nodes[index]
    node.at += (wanted + (place - node.at) * 0.3 - (node.at - node.was)).limited_to(0.3)
  }
}
