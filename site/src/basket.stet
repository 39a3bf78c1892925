// How the donkey's basket holds sponges and sacks, and which of them he's carrying.
import ./contact { touching_gap }
import ./land
import ./liquid { water_per_gram }
import ./ride { Sighting }
import ./vector { Vector, xy }
import ./world { World }

// From the basket's middle to the middle of a side.
pub const half_width = 120.0
pub const side_height = 44.0
const half_thickness = 4.0

// A pointer that's up to this far under the floor is on his blanket, and still means the basket.
const blanket_depth = 60.0

const worth_wringing = 100 * water_per_gram

// A body can't balance on anything that's further than this to the side of its middle.
const longest_overhang = 30.0

// The way out of the basket's wicker, for a node of a body whose middle is at `center`, above the
// floor. All are measured from the middle of the floor. A side always pushes toward the body's
// middle, so it can't get stuck inside one.
fn way_out(point: Vector, center: Vector, has_sides: Bool) -> Vector? {
  if point.y < -side_height { return none }
  is_inside = center.x.abs() < half_width
  up = if is_inside and point.x.abs() < half_width + 20.0 { max(point.y, 0.0) } else { 0.0 }
  side = half_width.copysign(center.x)
  away = (1.0).copysign(center.x - side)
  depth = half_thickness - (point.x - side) * away
  if not has_sides or depth <= 0.0 {
    return if up > 0.0 { xy(0.0, -up) } else { none }
  }

  over = point.y + side_height
  if over < depth { xy(0.0, -over) } else { xy(depth * away, -up) }
}

pub fn is_hand_aimed_under(world: World) -> Bool {
  world.hold is some(hold) and hold.target.y > world.donkey.basket().y + blanket_depth
}

// `carried` is how far the basket moved in this step. The body in the hand goes through the
// sides, so that it doesn't snag on the way in, and through the floor if it's wanted below. One
// that's being packed goes through the sides too.
pub fn hold_bodies(edit world: World, carried: Vector) {
  floor = world.donkey.basket()
  for i in 0..world.bodies.size {
    center = world.bodies[i].center() - floor

    // One that's below the basket passes in front of it.
    if center.y > 0.0 { continue }
    is_in_hand = world.is_in_hand(i)
    has_sides = not is_in_hand and not world.stowage.is_packing(i)
    if is_in_hand and is_hand_aimed_under(world) { continue }
    for node in 0..world.bodies[i].nodes.size {
      if way_out(world.bodies[i].nodes[node].at - floor, center, has_sides) is some(way) {
        contact.push_out(edit world.bodies[i], node, way, carried: carried)
      }
    }
  }
}

// What takes a body's weight. That's `elsewhere` if it's the ground, the hand, a peg or nothing.
type Footing = basket | body(Int) | elsewhere

// Something that could be holding a body up, and how far to the side of its middle that is.
data Support { footing: Footing, offset: F64 }

// Measured as for `way_out`. A body can hang from the rim, which is so thin that only a shallow
// probe finds it.
fn is_on_wicker(point: Vector, center: Vector) -> Bool {
  [0.5, touching_gap].any(depth => {
    way_out(point + xy(0.0, depth), center, true) is some(way) and way.y < 0.0
  })
}

pub fn is_over_basket(world: World, index: Int) -> Bool {
  (world.bodies[index].center().x - world.donkey.x).abs() < half_width
}

// Its middle is in the basket, or anywhere above it.
pub fn is_above_floor(world: World, index: Int) -> Bool {
  is_over_basket(world, index) and world.bodies[index].center().y < world.donkey.basket().y
}

fn supports_of(world: World, index: Int) -> List<Support> {
  (floor, center) = (world.donkey.basket(), world.bodies[index].center())
  var supports = List<Support>()
  for node in world.bodies[index].nodes {
    offset = (node.at.x - center.x).abs()
    if is_on_wicker(node.at - floor, center - floor) {
      supports.push(Support { footing: :basket, offset })
    } else if node.at.y + touching_gap > land.ground_at(node.at.x) {
      supports.push(Support { footing: :elsewhere, offset })
    }
  }

  // Over the basket or against it, a body needs no balance, since it can be wedged. If the rim
  // alone were taken to hold one up, his knees would keep setting it down and picking it up again.
  can_be_wedged =
    is_over_basket(world, index) or supports.any(support => support.footing == :basket)
  for touch in world.touches {
    (other, _) = touch.met_by(index) else continue
    here = world.bodies[touch.body].part_center(touch.part)
    there = world.bodies[touch.other].part_center(touch.other_part)
    offset = (here.toward(there, 0.5).x - center.x).abs()
    is_lower = world.bodies[other].center().y > center.y
    if is_lower and (can_be_wedged or offset < longest_overhang) {
      supports.push(Support { footing: :body(other), offset })
    }
  }

  supports
}

// Of all that a body touches, it rests on whatever is most nearly under its middle.
fn footing_of(world: World, index: Int) -> Footing {
  if world.is_held_up(index) { return :elsewhere }
  if world.stowage.is_packing(index) { return :basket }
  if world.bodies[index].center().y > world.donkey.basket().y { return :elsewhere }
  nearest = supports_of(world, index).min_by(support => support.offset.ordered_bits())
  footing = nearest?.footing else :elsewhere
  if footing is :body(lower) and is_propped_in_basket(world, index, lower) { return :basket }
  footing
}

// A body that stands under him can poke up through the basket's floor. What's on it there is
// still his load, if he'd lift it by standing straight. Going by where the floor is now, the load
// would come and go as his knees gave and recovered.
fn is_propped_in_basket(world: World, index: Int, prop: Int) -> Bool {
  (floor, body) = (world.donkey.basket(), world.bodies[index])
  world.bodies[prop].center().y > floor.y
    and is_over_basket(world, index)
    and contact.bounds_of(body).high.y > floor.y - world.donkey.crouch
}

// The bodies that rest in the basket, and those that are piled on them.
fn aboard(world: World) -> List<Int> {
  footings = List.filled_by(world.bodies.size, i => footing_of(world, i))
  var found = List<Int>()
  for i in 0..footings.size {
    // Each step leads to a lower body, so this ends.
    var footing = footings[i]
    while footing is :body(lower) { footing = footings[lower] }
    if footing == :basket { found.push(i) }
  }

  found
}

fn sightings(world: World) -> List<Sighting> {
  found = aboard(world)
  List.filled_by(world.bodies.size, i => {
    if world.is_held_up(i) { :held_up } else if found.has(i) { :aboard } else { :away }
  })
}

// Takes each body's ride on by a tick, and weighs those that count.
pub fn weigh_load(edit world: World) {
  claim world.donkey.load == world.weight_counted(world.bodies.size)
  claim world.donkey.has_wet_sponge == world.is_load_worth_wringing()
  claim world.has_ridden_on_from(old world.rides)

  now = sightings(world)
  world.rides = List.filled_by(now.size, i => world.rides[i].next(now[i]))
  world.donkey.load = 0
  world.donkey.has_sponge = false
  world.donkey.has_wet_sponge = false
  for i, body in world.bodies {
    if not world.rides[i].is_counted() { continue }
    world.donkey.load += body.weight()
    if body.is_sack() { continue }
    world.donkey.has_sponge = true
    if body.water >= worth_wringing { world.donkey.has_wet_sponge = true }
  }
}
