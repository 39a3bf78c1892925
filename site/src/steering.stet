// Where the hand takes a body, and how it gets there over the pools' rims.
import ./body { Body, half_height, half_length }
import ./hand { Hold }
import ./land { Pool, ground, scene_width }
import ./vector { Vector, xy }

// A body's middle is carried over the pools' rims at this height.
const clearance = ground - half_height - 29.0

// With its middle lower than this, its underside would catch on a rim.
const rim_level = ground - half_height - 3.0

// In a small pool its middle stays this far from each rim, since the walls lean in.
const wall_gap = half_length + 13.0

// The way that the hand pulls the body's middle now.
pub fn way(body: Body, hold: Hold) -> Vector { steer(body.center(), aim(body, hold)) }

// Where its middle would end up, if only the land were in its way.
pub fn destination(body: Body, hold: Hold) -> Vector {
  goal = aim(body, hold)
  x = goal.x.clamp(half_length, scene_width - half_length)
  xy(x, min(goal.y, land.ground_at(x) - half_height))
}

// Where the hand wants a body's middle. Low down, that's in the pool that the pointer is in, or
// else out of the small pools, whichever end of the body is held.
fn aim(body: Body, hold: Hold) -> Vector {
  goal = body.center() + hold.target - body.part_center(hold.part)
  if goal.y < clearance { return goal }
  if land.pool_at(hold.target.x) is some(pool) and pool != :river {
    return xy(goal.x.clamp(pool.left + wall_gap, pool.right - wall_gap), goal.y)
  }

  xy(max(goal.x, Pool.bowl.right + 12.0), goal.y)
}

// Bends a body's way so that it goes over the pools' rims and down between their walls, since
// people drag in straight lines.
fn steer(center: Vector, goal: Vector) -> Vector {
  straight = goal - center
  (here, there) = (land.pool_at(center.x), land.pool_at(goal.x))
  if here != there {
    is_walled_in = here is some(pool) and pool != :river and center.y > rim_level
    return xy(if is_walled_in { 0.0 } else { straight.x }, min(goal.y, clearance) - center.y)
  }

  pool = here else return straight
  if pool == :river or goal.y < clearance { return straight }
  is_over_rim = (center.x - pool.middle()).abs() > 22.0 and center.y < ground - 20.0
  xy(goal.x, if is_over_rim { clearance } else { goal.y }) - center
}
