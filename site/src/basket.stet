// How the donkey's basket holds sponges, and which of them he's carrying.
import ./contact
import ./hand
import ./sponge { Sponge }
import ./vector { Vector, xy }
import ./world { World }

// From the basket's middle to the middle of a side.
pub const half_width = 120.0
pub const side_height = 44.0
const half_thickness = 4.0

// The way out of the basket's wicker, for a node of a sponge whose middle is at `center`. All are
// measured from the middle of the floor. A side always pushes toward the sponge's middle, so it
// can't get stuck inside one, and a sponge that's below the basket passes in front of it.
fn way_out(point: Vector, center: Vector, has_sides: Bool) -> Vector? {
  if center.y > 0.0 or point.y < -side_height { return none }
  is_inside = center.x.abs() < half_width
  up = if is_inside and point.x.abs() < half_width + 20.0 { max(point.y, 0.0) } else { 0.0 }
  side = half_width.copysign(center.x)
  away = (1.0).copysign(center.x - side)
  depth = half_thickness - (point.x - side) * away
  if not has_sides or depth <= 0.0 {
    return if up > 0.0 { xy(0.0, -up) } else { none }
  }

  over = point.y + side_height
  if over < depth { xy(0.0, -over) } else { xy(depth * away, -up) }
}

// `carried` is how far the basket moved in this step. The sponge in the hand goes through the
// sides, so that it doesn't snag on the way in.
pub fn hold_sponges(edit world: World, carried: Vector) {
  floor = world.donkey.basket()
  for i in 0..world.sponges.size {
    center = world.sponges[i].center() - floor
    has_sides = world.hold is none or i != world.chosen
    for edit node in world.sponges[i].nodes {
      if way_out(node.at - floor, center, has_sides) is some(way) {
        contact.push_out(edit node, way, carried: carried)
      }
    }
  }
}

fn rests_in_basket(sponge: Sponge, floor: Vector) -> Bool {
  center = sponge.center() - floor
  sponge.nodes.any(
    node => way_out(node.at - floor + xy(0.0, 3.0), center, true) is some(way) and way.y < 0.0
  )
}

// The weight of the sponges that rest in the basket, and of those that are piled on them.
pub fn load(world: World) -> Int {
  floor = world.donkey.basket()
  var aboard = List<Int>()
  for i, sponge in world.sponges {
    if rests_in_basket(sponge, floor) and not hand.is_held_up(world, i) { aboard.push(i) }
  }

  var next = 0
  while next < aboard.size {
    for touch in world.touches {
      if touch.sponge != aboard[next] and touch.other != aboard[next] { continue }
      other = touch.sponge + touch.other - aboard[next]
      is_above_floor = world.sponges[other].center().y < floor.y
      if is_above_floor and not aboard.has(other) and not hand.is_held_up(world, other) {
        aboard.push(other)
      }
    }

    next += 1
  }

  aboard.sum(i => world.sponges[i].weight())
}
