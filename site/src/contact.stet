// How sponges meet the ground and each other.
import ./land
import ./sponge { Node, Sponge, dry_weight, rim, rim_parts }
import ./vector { Vector, xy }

const usual_friction = 0.9

// An overlap is undone by no more than this in each step.
const longest_slide = 1.0

// Sponges that are this close can pass water.
pub const touching_gap = 3.0

pub data Bounds { low: Vector, high: Vector }

pub fn bounds_of(sponge: Sponge) -> Bounds {
  var left = F64.infinity(), top = F64.infinity(), right = -F64.infinity(), bottom = -F64.infinity()
  for node in sponge.nodes {
    (left, right) = (min(left, node.at.x), max(right, node.at.x))
    (top, bottom) = (min(top, node.at.y), max(bottom, node.at.y))
  }

  Bounds {
    low: xy(left - touching_gap, top - touching_gap),
    high: xy(right + touching_gap, bottom + touching_gap),
  }
}

pub fn Bounds.has(self, point: Vector) -> Bool {
  @low.x <= point.x <= @high.x and @low.y <= point.y <= @high.y
}

pub fn Bounds.overlaps(self, other: Bounds) -> Bool {
  @low.x <= other.high.x
    and other.low.x <= @high.x
    and @low.y <= other.high.y
    and other.low.y <= @high.y
}

fn rim_point(sponge: Sponge, side: Int) -> Vector { sponge.nodes[rim[side % rim.size]].at }

pub fn encloses(sponge: Sponge, point: Vector) -> Bool {
  var is_inside = false
  for side in 0..rim.size {
    (a, b) = (rim_point(sponge, side), rim_point(sponge, side + 1))
    if (a.y > point.y) == (b.y > point.y) { continue }
    if point.x < a.x + (point.y - a.y) / (b.y - a.y) * (b.x - a.x) { is_inside = not is_inside }
  }

  is_inside
}

// A spot on a sponge's rim, and the way to it from some point.
data Edge { side: Int, along: F64, way: Vector }

// Only edges that face against `facing` count, so a corner that sinks into the top of a sponge is
// pushed back up, and not out through the side.
fn nearest_edge(sponge: Sponge, point: Vector, facing: Vector) -> Edge {
  var best = Edge { side: 0, along: 0.0, way: xy(0.0, -1000.0) }
  for side in 0..rim.size {
    (a, b) = (rim_point(sponge, side), rim_point(sponge, side + 1))
    if (a - b).across().dot(facing) > 0.0 { continue }
    along = point.along(a, b)
    way = a.toward(b, along) - point
    if way.dot(way) < best.way.dot(best.way) { best = Edge { side, along, way } }
  }

  best
}

// How far a point is from a sponge, which is 0 if it's inside.
pub fn distance_to(sponge: Sponge, point: Vector) -> F64 {
  if encloses(sponge, point) { 0.0 } else { nearest_edge(sponge, point, Vector {}).way.length() }
}

fn outward(sponge: Sponge, side: Int) -> Vector {
  (rim_point(sponge, side + rim.size - 1) - rim_point(sponge, side + 1)).across()
}

// What it takes to end an overlap. `brake` stops the approach and the slipping, and `slide` makes
// up the rest. Only the brake changes a node's speed, or an overlap would fling things apart.
data Push { brake: Vector, slide: Vector }

fn push_along(way: Vector, slip: Vector, friction: F64) -> Push {
  (depth, normal) = (way.length(), way.unit())
  stop = (-slip.dot(normal)).clamp(0.0, depth)
  grip = (slip - normal * slip.dot(normal)).limited_to(friction * min(depth, stop + 0.05))
  Push { brake: normal * stop - grip, slide: normal * min(depth - stop, longest_slide) }
}

fn apply(edit node: Node, push: Push, share: F64) {
  node.at += (push.brake + push.slide) * share
  node.was += push.slide * share
}

// Moves a node out of something solid, which itself moved by `carried` in this step. A sponge
// that's in front slips freely, or the hand could wedge it against a bank.
pub fn push_out(edit sponge: Sponge, node: Int, way: Vector, carried: Vector = Vector {}) {
  friction = if sponge.is_in_front { 0.0 } else { usual_friction }
  edit pushed = sponge.nodes[node]
  push = push_along(way, pushed.at - pushed.was - carried, friction)
  apply(edit pushed, push, 1.0)
}

pub fn meet_ground(edit sponge: Sponge) {
  for node in 0..sponge.nodes.size {
    if land.way_out(sponge.nodes[node].at) is some(way) { push_out(edit sponge, node, way) }
  }

  // A pool's rim, or the wall between two, can slip in between two nodes.
  for side in 0..rim.size {
    (a, b) = (rim[side], rim[(side + 1) % rim.size])
    if min(sponge.nodes[a].at.x, sponge.nodes[b].at.x) > land.Pool.bowl.right { continue }
    if sponge.nodes[a].at.y <= land.ground and sponge.nodes[b].at.y <= land.ground { continue }
    way = land.way_out(sponge.nodes[a].at.toward(sponge.nodes[b].at, 0.5)) else continue
    push_out(edit sponge, a, way)
    push_out(edit sponge, b, way)
  }
}

// How hard it is to push aside. If an empty sack went by its weight, a full one would sink into it
// and creep off.
fn heft(sponge: Sponge) -> Int {
  if sponge.is_sack() { max(sponge.weight(), 3 * dry_weight) } else { sponge.weight() }
}

// Pushes the rim of `sponge` out of `other`. The lighter of the two gives way more.
fn press(edit sponge: Sponge, edit other: Sponge, other_bounds: Bounds) {
  share = F64(heft(other)) / F64(heft(sponge) + heft(other))
  for side, index in rim {
    point = sponge.nodes[index].at
    if not other_bounds.has(point) or not encloses(other, point) { continue }
    Edge { side: hit, along, way } = nearest_edge(other, point, outward(sponge, side))
    (a, b) = (rim[hit], rim[(hit + 1) % rim.size])
    carried =
      (other.nodes[a].at - other.nodes[a].was).toward(other.nodes[b].at - other.nodes[b].was, along)
    push = push_along(way, point - sponge.nodes[index].was - carried, usual_friction)
    apply(edit sponge.nodes[index], push, share)
    apply(edit other.nodes[a], push, (share - 1.0) * (1.0 - along))
    apply(edit other.nodes[b], push, (share - 1.0) * along)
  }
}

// Its middle is inside the other, or a corner has been hooked in. One that's gripped is so thin
// that any bump would look like a hook.
fn is_stuck_in(sponge: Sponge, other: Sponge, other_bounds: Bounds) -> Bool {
  if encloses(other, sponge.center()) { return true }
  if sponge.grip != :loose or other.grip != :loose { return false }
  rim_parts.any(part => {
    point = sponge.part_center(part)
    other_bounds.has(point) and encloses(other, point)
  })
}

pub fn are_hooked(first: Sponge, second: Sponge) -> Bool {
  is_stuck_in(first, second, bounds_of(second)) or is_stuck_in(second, first, bounds_of(first))
}

// Two sponges that have been forced through each other can't be parted by their rims alone.
fn untangle(edit first: Sponge, edit second: Sponge) {
  apart = (second.center() - first.center()).unit() * 0.5
  for edit node in first.nodes { node = Node { at: node.at - apart, was: node.was - apart } }
  for edit node in second.nodes { node = Node { at: node.at + apart, was: node.was + apart } }
}

fn are_passing(first: Sponge, second: Sponge) -> Bool { first.is_in_front or second.is_in_front }

pub fn meet_each_other(edit sponges: [Sponge]) {
  bounds = sponges.map(sponge => bounds_of(sponge))
  for i in 0..sponges.size {
    for j in 0..i {
      if not bounds[i].overlaps(bounds[j]) or are_passing(sponges[i], sponges[j]) { continue }
      sponges.edit_two(i, j, (edit first, edit second) => {
        if is_stuck_in(first, second, bounds[j]) or is_stuck_in(second, first, bounds[i]) {
          untangle(edit first, edit second)
        } else {
          press(edit first, edit second, bounds[j])
          press(edit second, edit first, bounds[i])
        }
      })
    }
  }
}

// A part of one sponge that lies against a part of another.
pub data Touch { sponge: Int, part: Int, other: Int, other_part: Int }

pub fn find_touches(sponges: [Sponge]) -> List<Touch> {
  bounds = sponges.map(sponge => bounds_of(sponge))
  var touches = List<Touch>()
  for i, sponge in sponges {
    for j, other in sponges {
      if i == j or not bounds[i].overlaps(bounds[j]) or are_passing(sponge, other) { continue }
      for side, index in rim {
        point = sponge.nodes[index].at
        if not bounds[j].has(point) or distance_to(other, point) > touching_gap { continue }
        other_part = other.nearest_part(sponge.part_center(rim_parts[side]))
        touches.push(Touch { sponge: i, part: rim_parts[side], other: j, other_part })
      }
    }
  }

  touches
}
