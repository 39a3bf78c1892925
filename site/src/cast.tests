// The opening scene's sponges and sacks: their numbers in the world, and where to press on them.
import ./hand
import ./opening
import ./vector { Vector, xy }

// It hangs over the bowl.
pub const blue_sponge = 0

// The stack on the grass.
pub const foot_left = 1
pub const foot_right = 2
pub const middle_of_stack = 3
pub const top_of_stack = 4
pub const stack: List<Int> = [foot_left, foot_right, middle_of_stack, top_of_stack]

// His load.
pub const lower_left = 5
pub const lower_right = 6
pub const top_of_load = 7
pub const load: List<Int> = [lower_left, lower_right, top_of_load]

// These hang on the tree.
pub const left_sack = 8
pub const right_sack = 9
pub const sacks: List<Int> = [left_sack, right_sack]

pub const sponges: List<Int> = [blue_sponge] + stack + load

pub const on_peg = xy(662.0, 350.0)
pub const on_stack = xy(860.0, 415.0)
pub const on_lower_left = xy(1028.0, 362.0)
pub const on_lower_right = xy(1142.0, 362.0)
pub const on_load = xy(1085.0, 298.0)
pub const on_tree: List<Vector> = [xy(1514.0, 232.0), xy(1622.0, 232.0)]

test "these name all of the opening scene, and each point is on the one that it's named for" {
  world = opening.world()
  expect sponges + sacks == List.filled_by(world.bodies.size, i => i)
  for i, body in world.bodies { expect body.is_sack() == sacks.has(i) }
  points = [on_peg, on_stack, on_lower_left, on_lower_right, on_load] + on_tree
  expect points.filter_map(at => hand.body_at(world, at))
    == [blue_sponge, top_of_stack] + load + sacks
}
