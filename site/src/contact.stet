// How sponges and sacks meet the ground and each other.
import ./body { Body, Node, rim, rim_parts }
import ./land
import ./sponge { dry_weight }
import ./vector { Vector, xy }

const usual_friction = 0.9

// An overlap is undone by no more than this in each step.
const longest_slide = 1.0

// Bodies that are this close touch, so water or salt can pass between them.
pub const touching_gap = 3.0

pub data Bounds { low: Vector, high: Vector }

pub fn bounds_of(body: Body) -> Bounds {
  var left = F64.infinity(), top = F64.infinity(), right = -F64.infinity(), bottom = -F64.infinity()
  for node in body.nodes {
    (left, right) = (min(left, node.at.x), max(right, node.at.x))
    (top, bottom) = (min(top, node.at.y), max(bottom, node.at.y))
  }

  Bounds {
    low: xy(left - touching_gap, top - touching_gap),
    high: xy(right + touching_gap, bottom + touching_gap),
  }
}

pub fn Bounds.has(self, point: Vector) -> Bool {
  @low.x <= point.x <= @high.x and @low.y <= point.y <= @high.y
}

pub fn Bounds.overlaps(self, other: Bounds) -> Bool {
  @low.x <= other.high.x
    and other.low.x <= @high.x
    and @low.y <= other.high.y
    and other.low.y <= @high.y
}

fn rim_point(body: Body, side: Int) -> Vector { body.nodes[rim[side % rim.size]].at }

pub fn encloses(body: Body, point: Vector) -> Bool {
  var is_inside = false
  for side in 0..rim.size {
    (a, b) = (rim_point(body, side), rim_point(body, side + 1))
    if (a.y > point.y) == (b.y > point.y) { continue }
    if point.x < a.x + (point.y - a.y) / (b.y - a.y) * (b.x - a.x) { is_inside = not is_inside }
  }

  is_inside
}

// A spot on a body's rim, and the way to it from some point.
data Edge { side: Int, along: F64, way: Vector }

// Only edges that face against `facing` count, so a corner that sinks into the top of a body is
// pushed back up, and not out through the side.
fn nearest_edge(body: Body, point: Vector, facing: Vector) -> Edge {
  var best = Edge { side: 0, along: 0.0, way: xy(0.0, -1000.0) }
  for side in 0..rim.size {
    (a, b) = (rim_point(body, side), rim_point(body, side + 1))
    if (a - b).across().dot(facing) > 0.0 { continue }
    along = point.along(a, b)
    way = a.toward(b, along) - point
    if way.dot(way) < best.way.dot(best.way) { best = Edge { side, along, way } }
  }

  best
}

// How far a point is from a body, which is 0 if it's inside.
pub fn distance_to(body: Body, point: Vector) -> F64 {
  if encloses(body, point) { 0.0 } else { nearest_edge(body, point, Vector {}).way.length() }
}

fn outward(body: Body, side: Int) -> Vector {
  (rim_point(body, side + rim.size - 1) - rim_point(body, side + 1)).across()
}

// What it takes to end an overlap. `brake` stops the approach and the slipping, and `slide` makes
// up the rest. Only the brake changes a node's speed, or an overlap would fling things apart.
data Push { brake: Vector, slide: Vector }

fn push_along(way: Vector, slip: Vector, friction: F64) -> Push {
  (depth, normal) = (way.length(), way.unit())
  stop = (-slip.dot(normal)).clamp(0.0, depth)
  grip = (slip - normal * slip.dot(normal)).limited_to(friction * min(depth, stop + 0.05))
  Push { brake: normal * stop - grip, slide: normal * min(depth - stop, longest_slide) }
}

fn apply(edit node: Node, push: Push, share: F64) {
  node.at += (push.brake + push.slide) * share
  node.was += push.slide * share
}

// Moves a node out of something solid, which itself moved by `carried` in this step. A body
// that's in front slips freely, or the hand could wedge it against a bank.
pub fn push_out(edit body: Body, node: Int, way: Vector, carried: Vector = Vector {}) {
  friction = if body.is_in_front { 0.0 } else { usual_friction }
  edit pushed = body.nodes[node]
  push = push_along(way, pushed.at - pushed.was - carried, friction)
  apply(edit pushed, push, 1.0)
}

pub fn meet_ground(edit body: Body) {
  for node in 0..body.nodes.size {
    if land.way_out(body.nodes[node].at) is some(way) { push_out(edit body, node, way) }
  }

  // A pool's rim, or the wall between two, can slip in between two nodes.
  for side in 0..rim.size {
    (a, b) = (rim[side], rim[(side + 1) % rim.size])
    if min(body.nodes[a].at.x, body.nodes[b].at.x) > land.Pool.bowl.right { continue }
    if body.nodes[a].at.y <= land.ground and body.nodes[b].at.y <= land.ground { continue }
    way = land.way_out(body.nodes[a].at.toward(body.nodes[b].at, 0.5)) else continue
    push_out(edit body, a, way)
    push_out(edit body, b, way)
  }
}

// How hard it is to push aside. If an empty sack went by its weight, a full one would sink into it
// and creep off.
fn heft(body: Body) -> Int {
  if body.is_sack() { max(body.weight(), 3 * dry_weight) } else { body.weight() }
}

// Pushes the rim of `body` out of `other`. The lighter of the two gives way more.
fn press(edit body: Body, edit other: Body, other_bounds: Bounds) {
  share = F64(heft(other)) / F64(heft(body) + heft(other))
  for side, index in rim {
    point = body.nodes[index].at
    if not other_bounds.has(point) or not encloses(other, point) { continue }
    Edge { side: hit, along, way } = nearest_edge(other, point, outward(body, side))
    (a, b) = (rim[hit], rim[(hit + 1) % rim.size])
    carried =
      (other.nodes[a].at - other.nodes[a].was).toward(other.nodes[b].at - other.nodes[b].was, along)
    push = push_along(way, point - body.nodes[index].was - carried, usual_friction)
    apply(edit body.nodes[index], push, share)
    apply(edit other.nodes[a], push, (share - 1.0) * (1.0 - along))
    apply(edit other.nodes[b], push, (share - 1.0) * along)
  }
}

// Its middle is inside the other, or a corner has been hooked in. One that's gripped is so thin
// that any bump would look like a hook.
fn is_stuck_in(body: Body, other: Body, other_bounds: Bounds) -> Bool {
  if encloses(other, body.center()) { return true }
  if body.is_gripped() or other.is_gripped() { return false }
  rim_parts.any(part => {
    point = body.part_center(part)
    other_bounds.has(point) and encloses(other, point)
  })
}

pub fn are_hooked(first: Body, second: Body) -> Bool {
  is_stuck_in(first, second, bounds_of(second)) or is_stuck_in(second, first, bounds_of(first))
}

// Two bodies that have been forced through each other can't be parted by their rims alone.
fn untangle(edit first: Body, edit second: Body) {
  apart = (second.center() - first.center()).unit() * 0.5
  for edit node in first.nodes { node = Node { at: node.at - apart, was: node.was - apart } }
  for edit node in second.nodes { node = Node { at: node.at + apart, was: node.was + apart } }
}

fn are_passing(first: Body, second: Body) -> Bool { first.is_in_front or second.is_in_front }

pub fn meet_each_other(edit bodies: [Body]) {
  bounds = bodies.map(body => bounds_of(body))
  for i in 0..bodies.size {
    for j in 0..i {
      if not bounds[i].overlaps(bounds[j]) or are_passing(bodies[i], bodies[j]) { continue }
      bodies.edit_two(i, j, (edit first, edit second) => {
        if is_stuck_in(first, second, bounds[j]) or is_stuck_in(second, first, bounds[i]) {
          untangle(edit first, edit second)
        } else {
          press(edit first, edit second, bounds[j])
          press(edit second, edit first, bounds[i])
        }
      })
    }
  }
}

// A part of one body that lies against a part of another.
pub data Touch { body: Int, part: Int, other: Int, other_part: Int }

// The body that `index` meets here and that body's part, unless `index` is neither of the two.
pub fn Touch.met_by(self, index: Int) -> (Int, Int)? {
  if index == @body { return (@other, @other_part) }
  if index == @other { (@body, @part) } else { none }
}

pub fn find_touches(bodies: [Body]) -> List<Touch> {
  bounds = bodies.map(body => bounds_of(body))
  var touches = List<Touch>()
  for i, body in bodies {
    for j, other in bodies {
      if i == j or not bounds[i].overlaps(bounds[j]) or are_passing(body, other) { continue }
      for side, index in rim {
        point = body.nodes[index].at
        if not bounds[j].has(point) or distance_to(other, point) > touching_gap { continue }
        other_part = other.nearest_part(body.part_center(rim_parts[side]))
        touches.push(Touch { body: i, part: rim_parts[side], other: j, other_part })
      }
    }
  }

  touches
}
