// A body is a sponge or a sack. Either is a soft lattice of nodes, in which each square is one
// part.
import math { pi }
import ./ledger { full_sack }
import ./liquid { salt_per_weight }
import ./pore { Grain, Space, open_space }
import ./vector { Vector, approach, blend, heading, xy }

pub const columns = 5
pub const rows = 3
pub const part_count = columns * rows
pub const part_size = 22.0
pub const node_count = (columns + 1) * (rows + 1)

// Water moves once in a tick, and bodies move in several shorter steps.
pub const ticks_per_second = 60
pub const tick_seconds = 1.0 / F64(ticks_per_second)
pub const steps_per_tick = 6
pub const step_seconds = tick_seconds / F64(steps_per_tick)
pub const gravity = 1400.0

// A unit of water weighs a tenth of a gram, and all weights are in those units.
pub const units_per_kilogram = 10_000
pub const dry_weight = 3000
const empty_sack_weight = 1000

// An empty sack is this much of a full one's thickness.
const flattest = 0.4

// A flat sack that's been filled takes this long to swell, so that it doesn't toss what lies on it.
const swelling_seconds = 1.5

// The nodes round the outside, clockwise from the top left.
pub const rim = [0, 1, 2, 3, 4, 5, 11, 17, 23, 22, 21, 20, 19, 18, 12, 6]

// The part behind the edge that runs from each of those nodes to the next.
pub const rim_parts = [0, 1, 2, 3, 4, 4, 9, 14, 14, 13, 12, 11, 10, 10, 5, 0]

pub data Corner { node: Int, part: Int }

pub const corners = [
  Corner { node: 0, part: 0 },
  Corner { node: 5, part: 4 },
  Corner { node: 23, part: 14 },
  Corner { node: 18, part: 10 },
]

// Nothing moves further than this in a step, so that nothing passes through anything else.
const longest_step = 4.5

// One that glides closes this share of the distance to its goal in a step.
const glide_share = 11.0 * step_seconds

// However limp a body is, its fibers keep each corner within this of its middle. At rest, they
// are 64 pixels from there.
const longest_fiber = 88.0

// No part comes to rest turned further than this from the body's long side. It's about 70
// degrees.
const widest_bend = heading(1.2)

pub type Grip = loose | squeeze | wring

// A node's velocity is the difference between where it is and where it was a step ago.
pub data Node { at: Vector, was: Vector }

// A sack's place in the ledger's sacks.
pub type SackNumber = Int where 0 <= it < 2

pub type Kind = sponge(Grain) | sack(SackNumber)

pub data Body {
  kind: Kind,
  nodes: List<Node>,

  // The shape that it's trying to take, which follows `squash`, `twist` and `slump`, or in a sack
  // `plumpness`.
  rest: List<Vector>,
  squash: F64 = 0.0,
  twist: F64 = 0.0,
  grip: Grip = :loose,

  // How far it has slumped toward its last column and toward its last row, each from -1 to 1.
  slump: Vector = Vector {},

  // A sack's is 0 when it's flat, and 1 when it's as thick as a full one.
  plumpness: F64 = 1.0,

  // One that's in front passes the others without touching them.
  is_in_front: Bool = false,

  // How far the next drip has swollen at each corner, from 0 to 1.
  beads: [F64; 4] = [0.0; 4],

  // How much water and salt the ledger last said was in it.
  water: Int = 0,
  salt: Size = 0,
}

const full_shape: List<Vector> = rest_shape(0.0, 0.0, Vector {})

fn Body.new(kind: Kind, center: Vector, salt: Size) -> Body {
  nodes = full_shape.map(spot => Node { at: center + spot, was: center + spot })
  Body { kind, nodes, rest: full_shape, salt }
}

pub fn Body.sponge(grain: Grain, center: Vector) -> Body { Body(:sponge(grain), center, 0) }

pub fn Body.sack(number: SackNumber, center: Vector) -> Body {
  Body(:sack(number), center, full_sack)
}

pub fn Body.is_sack(self) -> Bool { @kind is :sack(_) }

// A squeeze flattens a sponge, and a wring twists it into a rope. Both pinch the middle most.
fn rest_shape(squash: F64, twist: F64, slump: Vector) -> List<Vector> {
  List.filled_by(node_count, node => {
    across = F64(node % (columns + 1)) / F64(columns)
    down = F64(node / (columns + 1)) / F64(rows)
    waist = (across * pi).sin()
    squeezed = 1.0 - squash * (0.38 + 0.17 * waist)
    wrung = 1.0 - twist * (0.56 + 0.14 * waist)
    width = F64(columns) * (1.0 - 0.07 * max(squash, twist))
    (x, y) = (2.0 * across - 1.0, 2.0 * down - 1.0)
    xy(
      sunk(x, slump.x) * spread(y, slump.y) * width,
      sunk(y, slump.y) * spread(x, slump.x) * F64(rows) * min(squeezed, wrung),
    ) * part_size / 2.0
  })
}

// A slump makes each layer thinner and wider, and most of all at the foot, so a part keeps nearly
// all of its area. `layer` runs from -1 to 1 through the sponge, and is 1 where `slump` points.
fn sunk(layer: F64, slump: F64) -> F64 {
  layer * (1.0 - 0.09 * slump.abs()) + 0.0225 * slump * (1.0 - layer * layer)
}

fn spread(layer: F64, slump: F64) -> F64 { 1.0 + 0.055 * (slump.abs() + slump * layer) }

// The nodes at a part's corners, clockwise from the top left.
pub fn nodes_of(part: Int) -> (Int, Int, Int, Int) {
  first = part + part / columns
  (first, first + 1, first + columns + 2, first + columns + 1)
}

pub fn Body.weight(self) -> Int {
  // It's 300 g, or 100 g for a sack, and all that's in it. The salt is weighed to the nearest tenth
  // of a gram, which is 4,000 of its units.
  spec when_empty = if @kind is :sack(_) { 1000 } else { 3000 }
  claim ((result - when_empty - @water) * 4000 - @salt).abs() <= 2000

  own = if @is_sack() { empty_sack_weight } else { dry_weight }
  own + @water + (@salt + salt_per_weight / 2) / salt_per_weight
}

pub fn Body.wetness(self) -> F64 { F64(@water) / F64(part_count * open_space) }

pub fn Body.center(self) -> Vector {
  var total = Vector {}
  for node in @nodes { total += node.at }

  total / F64(node_count)
}

// How far its middle is going in a tick.
pub fn Body.speed(self) -> F64 {
  var travel = Vector {}
  for node in @nodes { travel += node.at - node.was }

  travel.length() * F64(steps_per_tick) / F64(node_count)
}

// How thick it is with no grip on it and no slump.
pub fn Body.thickness(self) -> F64 { F64(rows) * part_size * blend(flattest, 1.0, @plumpness) }

// The direction of its long side.
pub fn Body.axis(self) -> Vector {
  (@nodes[11].at + @nodes[17].at - @nodes[6].at - @nodes[12].at).unit()
}

pub fn Body.part_center(self, part: Int) -> Vector {
  (a, b, c, d) = nodes_of(part)
  (@nodes[a].at + @nodes[b].at + @nodes[c].at + @nodes[d].at) / 4.0
}

// A part's area, as a share of what it has when nothing presses on it.
pub fn Body.bulk(self, part: Int) -> F64 {
  (a, b, c, d) = nodes_of(part)
  (@nodes[c].at - @nodes[a].at).cross(@nodes[d].at - @nodes[b].at) / (2.0 * part_size * part_size)
}

// The pores begin to close once a part has lost a twelfth of its area, so that a tremble doesn't
// pump water, and they're shut when only its fibers are left.
pub fn Body.space(self, part: Int) -> Space {
  if @is_sack() { return 0 }
  (F64(open_space) * (@bulk(part) - 0.3) / 0.62).to_int_clamped(0, open_space)
}

pub fn Body.nearest_part(self, point: Vector) -> Int {
  var nearest = 0
  for part in 1..part_count {
    if @part_center(part).distance(point) < @part_center(nearest).distance(point) { nearest = part }
  }

  nearest
}

// Gives way to a grip for one tick, or recovers from the last. The wetter it is, the longer that
// takes.
pub fn Body.yield_to(edit self, grip: Grip) {
  @grip = grip
  if grip == :loose and @squash == 0.0 and @twist == 0.0 { return }
  recovery = tick_seconds / blend(0.08, 0.9, @wetness())
  @squash = pressed(@squash, grip == :squeeze, 0.7, recovery)
  @twist = pressed(@twist, grip == :wring, 1.0, recovery)
  @rest = rest_shape(@squash, @twist, @slump)
}

// Slumps for one tick toward whichever side is lowest, or stands up again. `burden` is the share of
// its weight that it bears itself. It's down all the way at nine tenths full, since it drips.
pub fn Body.settle(edit self, burden: F64) {
  axis = @axis()
  down = xy(axis.y, axis.x)
  depth = burden * min(1.0, @wetness() / 0.9) * (1.0 - max(@squash, @twist))
  goal = xy(down.x * down.x.abs(), down.y * down.y.abs()) * depth
  if goal.distance(@slump) < 0.001 { return }
  @slump += (goal - @slump).limited_to(tick_seconds)
  before = replace(edit @rest, rest_shape(@squash, @twist, @slump))

  // The nodes creep along with the shape. Its springs alone are too limp to slide its foot.
  for i, edit node in @nodes {
    creep = (@rest[i] - before[i]).turned(axis)
    node = Node { at: node.at + creep, was: node.was + creep }
  }
}

// Makes a sack as thick as the salt that's in it, or lets it swell toward that for one tick.
pub fn Body.fit_salt(edit self) {
  @plumpness = min(F64(@salt) / F64(full_sack), @plumpness + tick_seconds / swelling_seconds)
  thickness = blend(flattest, 1.0, @plumpness)
  @rest = full_shape.map(spot => xy(spot.x, spot.y * thickness))
}

// It's been let go, and is still filling out again.
pub fn Body.is_opening(self) -> Bool { @grip == :loose and max(@squash, @twist) > 0.0 }

fn pressed(amount: F64, is_pressing: Bool, seconds: F64, recovery: F64) -> F64 {
  if is_pressing { return approach(amount, 1.0, tick_seconds / seconds) }
  approach(amount, 0.0, (amount + 0.1) * recovery)
}

// Carries each node on for a step, under gravity.
pub fn Body.fall(edit self) {
  for edit node in @nodes {
    travel = (node.at - node.was).limited_to(longest_step)
    node.was = node.at
    node.at += travel + xy(0.0, gravity * step_seconds * step_seconds)
  }
}

// Carries it along `way` and turns it by `turn` about its middle, a little in each step. Its goal
// itself moved by `carried` in this one.
pub fn Body.glide(edit self, way: Vector, turn: F64, carried: Vector = Vector {}) {
  center = @center()
  for edit node in @nodes {
    wanted = (way + (node.at - center).across() * turn) * glide_share
    node.at += (wanted.limited_to(1.5) + carried - (node.at - node.was)) * 0.2
  }
}

// Pulls each part toward its rest shape, turned to fit. A wet sponge is limp, so it sags.
pub fn Body.spring_back(edit self) {
  firmness = 0.26 * (0.085).pow(@wetness().pow(0.7))
  stiffness = blend(firmness, 0.5, max(@squash, @twist))
  axis = @axis()
  for part in 0..part_count {
    (a, b, c, d) = nodes_of(part)
    center = @part_center(part)
    rest_center = (@rest[a] + @rest[b] + @rest[c] + @rest[d]) / 4.0
    var fit = Vector {}
    for node in [a, b, c, d] {
      (rest, now) = (@rest[node] - rest_center, @nodes[node].at - center)
      fit += xy(rest.dot(now), rest.cross(now))
    }

    turn = limit_bend(fit.unit(), axis)
    for node in [a, b, c, d] {
      goal = center + (@rest[node] - rest_center).turned(turn)
      @nodes[node].at = @nodes[node].at.toward(goal, stiffness)
    }

    @keep_area(part)
  }
}

// If each part could face any way, they could wind right round a node, and hold one another there
// in a knot.
fn limit_bend(turn: Vector, axis: Vector) -> Vector {
  if turn.dot(axis) >= widest_bend.x { return turn }
  axis.turned(xy(widest_bend.x, widest_bend.y.copysign(axis.cross(turn))))
}

// Stops a body from being drawn out like gum when it snags on something. What pulls a corner in
// pulls the rest toward it.
pub fn Body.hold_together(edit self) {
  center = @part_center(part_count / 2)
  for corner in corners {
    arm = @nodes[corner.node].at - center
    if arm.dot(arm) <= longest_fiber * longest_fiber { continue }
    excess = arm - arm.limited_to(longest_fiber)
    @nodes[corner.node].at -= excess
    for edit node in @nodes { node.at += excess / F64(node_count) }
  }
}

// A part resists losing area more than it resists bending, so a limp sponge droops and bulges
// without wringing itself out.
fn Body.keep_area(edit self, part: Int) {
  (a, b, c, d) = nodes_of(part)
  (first, second) = (@nodes[c].at - @nodes[a].at, @nodes[d].at - @nodes[b].at)
  lost = (@rest[c] - @rest[a]).cross(@rest[d] - @rest[b]) - first.cross(second)
  push = 0.1 * lost / (first.dot(first) + second.dot(second) + 1.0)
  @nodes[a].at += second.across() * push
  @nodes[c].at -= second.across() * push
  @nodes[b].at -= first.across() * push
  @nodes[d].at += first.across() * push
}

// Takes out some of its wobble and bounce, and a little of its spin and speed.
pub fn Body.calm(edit self) {
  center = @center()
  var drift = Vector {}, spin = 0.0, inertia = 0.0
  for node in @nodes {
    (arm, travel) = (node.at - center, node.at - node.was)
    drift += travel / F64(node_count)
    spin += arm.cross(travel)
    inertia += arm.dot(arm)
  }

  // The air slows a light sponge more than a heavy one.
  drag = blend(0.008, 0.004, @wetness())
  damping = blend(0.65, 0.2, @wetness())
  for edit node in @nodes {
    rigid = drift + (node.at - center).across() * (0.97 * spin / inertia)
    node.was = node.at - (node.at - node.was).toward(rigid, damping) * (1.0 - drag)
  }
}
