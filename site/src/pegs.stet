// The pegs on the washing line and the tree, and how a body hangs from one.
import ./body { Body, corners }
import ./contact
import ./land { Pool }
import ./vector { Vector, xy }
import ./world { World }

// A body that hangs by one of its corner nodes.
pub type Hanging {
  pub readonly peg: Int,
  pub readonly body: Int,
  node: Int,

  // How long it's been out of its place under the peg.
  ticks_astray: Int = 0,
}

pub const line_ends = (xy(6.0, 252.0), xy(766.0, 252.0))

pub fn line_at(x: F64) -> Vector {
  along = (x - line_ends.0.x) / (line_ends.1.x - line_ends.0.x)
  xy(x, line_ends.0.y + 150.0 * along * (1.0 - along))
}

// These are high over the river, where no water falls and the donkey's load passes under them.
pub const on_tree = [xy(1514.0, 168.0), xy(1622.0, 168.0)]

// There's a peg over each of the small pools, and then those on the tree.
pub const places = [Pool.red, Pool.yellow, Pool.blue, Pool.bowl].map(pool => {
  line_at(pool.middle()) + xy(0.0, 12.0)
}) + on_tree

// A peg catches what's let go within this distance of it.
const reach = 20.0

// One that's been knocked has this many ticks to swing back by itself.
const patience = 60

// The free peg that would catch the body in the hand, if it were let go now.
pub fn in_reach(world: World) -> Int? {
  if world.hold is none { return none }
  for peg, at in places {
    is_free = not world.hangings.any(hanging => hanging.peg == peg)
    if is_free and contact.distance_to(world.bodies[world.chosen], at) < reach { return peg }
  }

  none
}

pub fn hang(edit world: World, body: Int, peg: Int) {
  nearest = corners.min_by(
    corner => world.bodies[body].nodes[corner.node].at.distance(places[peg]).ordered_bits()
  )
  world.hangings.push(Hanging {
    peg,
    body,
    node: (nearest else panic("a sponge has corners")).node,
  })
}

pub fn take_down(edit world: World, body: Int) {
  world.hangings.retain(hanging => hanging.body != body)
}

// Times how long each has been astray.
pub fn tick(edit world: World) {
  for edit hanging in world.hangings {
    is_astray = hanging.is_astray(world.bodies[hanging.body])
    hanging.ticks_astray = if is_astray { hanging.ticks_astray + 1 } else { 0 }
  }
}

pub fn Hanging.was_astray(self) -> Bool { @ticks_astray > 0 }
pub fn Hanging.is_stuck(self) -> Bool { @ticks_astray >= patience }

// Pulls on whatever hangs, for one step. A peg holds just a corner and lets the rest swing, unless
// the body is in front and astray. Then it brings the whole of it into place.
pub fn pull(edit world: World) {
  for hanging in world.hangings {
    edit body = world.bodies[hanging.body]
    if body.is_in_front and hanging.is_astray(body) {
      bring_under(edit body, hanging)
    } else {
      edit node = body.nodes[hanging.node]
      node.at = node.was + (places[hanging.peg] - node.was).limited_to(1.0)
    }
  }
}

// Its corner isn't at the peg, or its middle isn't under that, or the corner has been folded in.
fn Hanging.is_astray(self, body: Body) -> Bool {
  (corner, center) = (body.nodes[@node].at - places[@peg], body.center() - places[@peg])
  corner.length() > 6.0 or center.x.abs() > 10.0 or center.y < body.rest[@node].length() - 5.0
}

// It's carried down and turned about its own middle, since there may be no room for it to swing.
fn bring_under(edit body: Body, hanging: Hanging) {
  center = body.center()
  arm = body.nodes[hanging.node].at - center
  way = places[hanging.peg] + xy(0.0, arm.length()) - center
  body.glide(way, (-arm.x).atan2(-arm.y))
}
