// A body is a sponge or a sack. Either is a soft lattice of nodes, in which each square is one
// part. What only one kind has is in sponge.stet and sack.stet.
import ./ledger { full_sack }
import ./liquid { salt_per_weight }
import ./pore { Grain, Space, open_space }
import ./sack { Sack, SackNumber }
import ./sponge { Grip, Sponge }
import ./vector { Vector, blend, heading, xy }

pub const columns = 5
pub const rows = 3
pub const part_count = columns * rows
pub const part_size = 22.0
pub const node_count = (columns + 1) * (rows + 1)

// From the middle of a dry sponge or a full sack to its end, and to its top.
pub const half_length = F64(columns) * part_size / 2.0
pub const half_height = F64(rows) * part_size / 2.0

// Water moves once in a tick, and bodies move in several shorter steps.
pub const ticks_per_second = 60
pub const tick_seconds = 1.0 / F64(ticks_per_second)
pub const steps_per_tick = 6
pub const step_seconds = tick_seconds / F64(steps_per_tick)
pub const gravity = 1400.0

// A unit of water weighs a tenth of a gram, and all weights are in those units.
pub const units_per_kilogram = 10_000

// The nodes round the outside, clockwise from the top left.
pub const rim = [0, 1, 2, 3, 4, 5, 11, 17, 23, 22, 21, 20, 19, 18, 12, 6]

// The part behind the edge that runs from each of those nodes to the next.
pub const rim_parts = [0, 1, 2, 3, 4, 4, 9, 14, 14, 13, 12, 11, 10, 10, 5, 0]

pub data Corner { node: Int, part: Int }

pub const corners = [
  Corner { node: 0, part: 0 },
  Corner { node: 5, part: 4 },
  Corner { node: 23, part: 14 },
  Corner { node: 18, part: 10 },
]

// No node coasts further than this in a step, so that it can't jump right over something that it
// should have met.
const longest_step = 4.5

// One that glides closes this share of the distance to its goal in a step.
const glide_share = 11.0 * step_seconds

// However limp a body is, its fibers keep each corner within this of its middle. At rest, they
// are 64 pixels from there.
const longest_fiber = 88.0

// No part comes to rest turned further than this from the body's long side. It's about 70
// degrees.
const widest_bend = heading(1.2)

// A node's velocity is the difference between where it is and where it was a step ago.
pub data Node { at: Vector, was: Vector }

pub type Kind = sponge(Sponge) | sack(Sack)

pub data Body {
  kind: Kind,
  nodes: List<Node>,

  // The shape that it's trying to take.
  rest: List<Vector>,

  // passing.stet decides this. One that's in front is painted over the others, and passes them
  // without touching, so it trades no water or salt with them. It also meets the ground and the
  // basket without friction, and a peg brings the whole of it into place, and not just a corner.
  is_in_front: Bool = false,

  // How much water and salt the ledger last said was in it.
  water: Int = 0,
  salt: Size = 0,
}

// How far across the lattice a node is and how far down, each from 0 to 1.
pub fn place_of(node: Int) -> (F64, F64) {
  (F64(node % (columns + 1)) / F64(columns), F64(node / (columns + 1)) / F64(rows))
}

// The shape of a dry sponge or a full sack, measured from its middle.
pub const full_shape: List<Vector> = List.filled_by(node_count, node => {
  (across, down) = place_of(node)
  xy((2.0 * across - 1.0) * F64(columns), (2.0 * down - 1.0) * F64(rows)) * part_size / 2.0
})

fn Body.new(kind: Kind, center: Vector, salt: Size) -> Body {
  nodes = full_shape.map(spot => Node { at: center + spot, was: center + spot })
  Body { kind, nodes, rest: full_shape, salt }
}

pub fn Body.sponge(grain: Grain, center: Vector) -> Body {
  Body(:sponge(Sponge { grain }), center, 0)
}

pub fn Body.sack(number: SackNumber, center: Vector) -> Body {
  Body(:sack(Sack { number }), center, full_sack)
}

// A sack has none.
pub fn Body.grain(self) -> Grain? {
  if @kind is :sponge(sponge) { sponge.grain } else { none }
}

pub fn Body.is_sack(self) -> Bool { @kind is :sack(_) }
pub fn Body.is_gripped(self) -> Bool { @kind is :sponge(sponge) and sponge.grip != :loose }
pub fn Body.is_opening(self) -> Bool { @kind is :sponge(sponge) and sponge.is_opening() }

// The nodes at a part's corners, clockwise from the top left.
pub fn nodes_of(part: Int) -> (Int, Int, Int, Int) {
  first = part + part / columns
  (first, first + 1, first + columns + 2, first + columns + 1)
}

pub fn Body.weight(self) -> Int {
  // It's 300 g, or 100 g for a sack, and all that's in it. The salt is weighed to the nearest tenth
  // of a gram, which is 4,000 of its units.
  spec when_empty = if @kind is :sack(_) { 1000 } else { 3000 }
  claim ((result - when_empty - @water) * 4000 - @salt).abs() <= 2000

  own = if @is_sack() { sack.empty_weight } else { sponge.dry_weight }
  own + @water + (@salt + salt_per_weight / 2) / salt_per_weight
}

pub fn Body.wetness(self) -> F64 { F64(@water) / F64(part_count * open_space) }

pub fn Body.center(self) -> Vector {
  var total = Vector {}
  for node in @nodes { total += node.at }

  total / F64(node_count)
}

// How far its middle is going in a tick.
pub fn Body.speed(self) -> F64 {
  var travel = Vector {}
  for node in @nodes { travel += node.at - node.was }

  travel.length() * F64(steps_per_tick) / F64(node_count)
}

// How thick it is with no grip on it and no slump.
pub fn Body.thickness(self) -> F64 {
  F64(rows) * part_size * (if @kind is :sack(sack) { sack.share_of_thickness() } else { 1.0 })
}

// The direction of its long side.
pub fn Body.axis(self) -> Vector {
  (@nodes[11].at + @nodes[17].at - @nodes[6].at - @nodes[12].at).unit()
}

pub fn Body.part_center(self, part: Int) -> Vector {
  (a, b, c, d) = nodes_of(part)
  (@nodes[a].at + @nodes[b].at + @nodes[c].at + @nodes[d].at) / 4.0
}

// A part's area, as a share of what it has when nothing presses on it.
pub fn Body.bulk(self, part: Int) -> F64 {
  (a, b, c, d) = nodes_of(part)
  (@nodes[c].at - @nodes[a].at).cross(@nodes[d].at - @nodes[b].at) / (2.0 * part_size * part_size)
}

// The pores begin to close once a part has lost a twelfth of its area, so that a tremble doesn't
// pump water, and they're shut when only its fibers are left.
pub fn Body.space(self, part: Int) -> Space {
  if @is_sack() { return 0 }
  (F64(open_space) * (@bulk(part) - 0.3) / 0.62).to_int_clamped(0, open_space)
}

pub fn Body.nearest_part(self, point: Vector) -> Int {
  var nearest = 0
  for part in 1..part_count {
    if @part_center(part).distance(point) < @part_center(nearest).distance(point) { nearest = part }
  }

  nearest
}

// Takes the shape that it's trying for on by a tick. A sponge's follows the `grip` on it and its
// `burden`, which is the share of its weight that it bears itself. A sack's follows only its salt.
pub fn Body.reshape(edit self, grip: Grip, burden: F64) {
  (axis, wetness) = (@axis(), @wetness())
  match edit @kind {
    :sponge(sponge) => {
      if sponge.settle(axis, burden, wetness) {
        before = replace(edit @rest, sponge.shape())

        // The nodes creep along with the shape. Its springs alone are too limp to slide its foot.
        for i, edit node in @nodes {
          creep = (@rest[i] - before[i]).turned(axis)
          node = Node { at: node.at + creep, was: node.was + creep }
        }
      }

      if sponge.yield_to(grip, wetness) { @rest = sponge.shape() }
    }
    :sack(sack) => {
      sack.fit_salt(@salt)
      @rest = sack.shape()
    }
  }
}

// Carries each node on for a step, under gravity.
pub fn Body.fall(edit self) {
  for edit node in @nodes {
    travel = (node.at - node.was).limited_to(longest_step)
    node.was = node.at
    node.at += travel + xy(0.0, gravity * step_seconds * step_seconds)
  }
}

// Carries it along `way` and turns it by `turn` about its middle, a little in each step. Its goal
// itself moved by `carried` in this one.
pub fn Body.glide(edit self, way: Vector, turn: F64, carried: Vector = Vector {}) {
  center = @center()
  for edit node in @nodes {
    wanted = (way + (node.at - center).across() * turn) * glide_share
    node.at += (wanted.limited_to(1.5) + carried - (node.at - node.was)) * 0.2
  }
}

// Pulls each part toward its rest shape, turned to fit. A wet sponge is limp, so it sags.
pub fn Body.spring_back(edit self) {
  firmness = 0.26 * (0.085).pow(@wetness().pow(0.7))
  stiffness = if @kind is :sponge(sponge) { blend(firmness, 0.5, sponge.pinch()) } else { firmness }
  axis = @axis()
  for part in 0..part_count {
    (a, b, c, d) = nodes_of(part)
    center = @part_center(part)
    rest_center = (@rest[a] + @rest[b] + @rest[c] + @rest[d]) / 4.0
    var fit = Vector {}
    for node in [a, b, c, d] {
      (rest, now) = (@rest[node] - rest_center, @nodes[node].at - center)
      fit += xy(rest.dot(now), rest.cross(now))
    }

    turn = limit_bend(fit.unit(), axis)
    for node in [a, b, c, d] {
      goal = center + (@rest[node] - rest_center).turned(turn)
      @nodes[node].at = @nodes[node].at.toward(goal, stiffness)
    }

    @keep_area(part)
  }
}

// If each part could face any way, they could wind right round a node, and hold one another there
// in a knot.
fn limit_bend(turn: Vector, axis: Vector) -> Vector {
  if turn.dot(axis) >= widest_bend.x { return turn }
  axis.turned(xy(widest_bend.x, widest_bend.y.copysign(axis.cross(turn))))
}

// Stops a body from being drawn out like gum when it snags on something. What pulls a corner in
// pulls the rest toward it.
pub fn Body.hold_together(edit self) {
  center = @part_center(part_count / 2)
  for corner in corners {
    arm = @nodes[corner.node].at - center
    if arm.dot(arm) <= longest_fiber * longest_fiber { continue }
    excess = arm - arm.limited_to(longest_fiber)
    @nodes[corner.node].at -= excess
    for edit node in @nodes { node.at += excess / F64(node_count) }
  }
}

// A part resists losing area more than it resists bending, so a limp sponge droops and bulges
// without wringing itself out.
fn Body.keep_area(edit self, part: Int) {
  (a, b, c, d) = nodes_of(part)
  (first, second) = (@nodes[c].at - @nodes[a].at, @nodes[d].at - @nodes[b].at)
  lost = (@rest[c] - @rest[a]).cross(@rest[d] - @rest[b]) - first.cross(second)
  push = 0.1 * lost / (first.dot(first) + second.dot(second) + 1.0)
  @nodes[a].at += second.across() * push
  @nodes[c].at -= second.across() * push
  @nodes[b].at -= first.across() * push
  @nodes[d].at += first.across() * push
}

// Takes out some of its wobble and bounce, and a little of its spin and speed.
pub fn Body.calm(edit self) {
  center = @center()
  var drift = Vector {}, spin = 0.0, inertia = 0.0
  for node in @nodes {
    (arm, travel) = (node.at - center, node.at - node.was)
    drift += travel / F64(node_count)
    spin += arm.cross(travel)
    inertia += arm.dot(arm)
  }

  // The air slows a light sponge more than a heavy one.
  drag = blend(0.008, 0.004, @wetness())
  damping = blend(0.65, 0.2, @wetness())
  (turn, kept) = (0.97 * spin / inertia, 1.0 - drag)
  for edit node in @nodes {
    rigid = drift + (node.at - center).across() * turn
    node.was = node.at - (node.at - node.was).toward(rigid, damping) * kept
  }
}
