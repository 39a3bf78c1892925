// The sky, the hills and the ground, none of which take any part in the play.
import browser
import ./brush { Pen, add_oval, fill, line, oval, scatter, stroke, trace, write }
import ../land { Pool, ground, scene_height, scene_width, skyline }
import ../vector { Vector, xy }

// The scenery runs on past the scene's sides, for a very wide window.
pub const far_left = -900.0
pub const far_right = scene_width + 900.0

pub fn paint_distance(pen: Pen, top: F64, seconds: F64) {
  sky = pen.create_linear_gradient(0, min(top, 0.0), 0, ground - 80.0)
  sky.add_color_stop(0, "#a9d6e5")
  sky.add_color_stop(0.6, "#e3efe2")
  sky.add_color_stop(1, "#fdf0cf")
  pen.fill_style = sky
  pen.fill_rect(far_left, top, far_right - far_left, ground - top)
  sun = xy(1290.0, max(top, -150.0) + 120.0)
  oval(pen, "rgb(255 246 205 / 0.45)", sun, 78.0, 78.0)
  oval(pen, "#ffeaa0", sun, 48.0, 48.0)
  for i in 0..5 {
    x = (F64(i) * 430.0 + seconds * (3.0 + 3.0 * scatter(i))).floor_mod(2200.0) - 250.0
    paint_cloud(
      pen,
      xy(x, top + 60.0 + (230.0 - top) * scatter(i + 41) * 0.8),
      0.7 + 0.6 * scatter(i + 9),
    )
  }

  paint_hills(pen, "#c5d8c6", 410.0, 0.7)
  for x in [95.0, 128.0, 470.0, 1395.0, 1425.0, 1452.0] {
    paint_cypress(pen, xy(x, ridge(x, 480.0, 3.1) + 8.0))
  }

  paint_hills(pen, "#b4cd9c", 480.0, 3.1)
  paint_hills(pen, "#a0c281", 545.0, 5.2)
}

fn paint_cloud(pen: Pen, at: Vector, size: F64) {
  pen.begin_path()
  add_oval(pen, at, 92.0 * size, 19.0 * size)
  add_oval(pen, at + xy(-26.0, -17.0) * size, 38.0 * size, 25.0 * size)
  add_oval(pen, at + xy(22.0, -23.0) * size, 42.0 * size, 33.0 * size)
  fill(pen, "rgb(255 255 255 / 0.7)")
}

// Hills that are further off stand higher in the picture, and are taller.
fn ridge(x: F64, level: F64, phase: F64) -> F64 {
  level
    + ((x / 190.0 + phase).sin() + 0.4 * (x / 83.0 + phase * 2.0).sin()) * (ground - level) * 0.24
}

fn paint_hills(pen: Pen, color: Str, level: F64, phase: F64) {
  pen.begin_path()
  for step in 0..=174 {
    x = far_left + F64(step) * 20.0
    pen.line_to(x, ridge(x, level, phase))
  }

  pen.line_to(far_right, ground + 20.0)
  pen.line_to(far_left, ground + 20.0)
  fill(pen, color)
}

fn paint_cypress(pen: Pen, foot: Vector) {
  height = 60.0 + 40.0 * (foot.x * 0.37).sin().abs()
  pen.begin_path()
  pen.move_to(foot.x - 5.0, foot.y)
  pen.quadratic_curve_to(foot.x - 20.0, foot.y - height * 0.3, foot.x, foot.y - height)
  pen.quadratic_curve_to(foot.x + 20.0, foot.y - height * 0.3, foot.x + 5.0, foot.y)
  fill(pen, "#8bb08a")
}

// The far walls of the pools, which show above the water.
pub fn paint_pool_walls(pen: Pen) {
  pen.fill_style = "#8f9a6c"
  pen.fill_rect(Pool.river.left, ground, far_right - Pool.river.left, scene_height - ground)
  for pool in Pool.all.filter(pool => pool != :river) {
    pen.fill_style = if pool == :bowl { "#fbf8f0" } else { "#d9cdb8" }
    pen.fill_rect(pool.left, ground, pool.right - pool.left, pool.floor - ground)
  }
}

pub fn paint_ground(pen: Pen) {
  soil = pen.create_linear_gradient(0, ground, 0, scene_height)
  soil.add_color_stop(0, "#b98a5c")
  soil.add_color_stop(1, "#855b3e")
  trace(
    pen,
    [xy(far_left, ground)]
      + skyline
      + [xy(far_right, land.river_bed), xy(far_right, scene_height), xy(far_left, scene_height)],
  )
  pen.fill_style = soil
  pen.fill()
  paint_pebbles(pen)
  for pool in Pool.all {
    if pool != :river { paint_lining(pen, pool) }
    at = if pool == :river { xy(1530.0, 761.0) } else { xy(pool.middle(), 719.0) }
    write(pen, "#fdf0d8", 21, at, pool.label)
  }

  paint_turf(pen, far_left, Pool.red.left - 8.0)
  paint_turf(pen, Pool.bowl.right + 8.0, Pool.river.left)
}

// The lining is outside the pool, so that it hides none of the water.
fn paint_lining(pen: Pen, pool: Pool) {
  points = pool.outline().map(point => point + xy((3.0).copysign(point.x - pool.middle()), 3.0))
  line(pen, if pool == :bowl { "#cfe3e8" } else { "#efe4cf" }, 7.0, points)
}

fn paint_pebbles(pen: Pen) {
  pen.begin_path()
  for i in 0..130 {
    at = xy(scatter(i) * scene_width, ground + 24.0 + scatter(i + 300) * 175.0)
    size = 2.0 + 6.0 * scatter(i + 600).powi(3)
    if at.y > land.ground_at(at.x) + 48.0 { add_oval(pen, at, size * 1.4, size) }
  }

  fill(pen, "rgb(70 40 20 / 0.16)")
}

fn paint_turf(pen: Pen, from: F64, to: F64) {
  line(pen, "#6fa04e", 12.0, [xy(from, ground + 5.0), xy(to, ground + 5.0)])
  pen.begin_path()
  for tuft in 0..((to - from) / 11.0).to_int_clamped(0, 200) {
    x = from + F64(tuft) * 11.0 + 6.0 * scatter(tuft)
    pen.move_to(x, ground + 2.0)
    pen.line_to(x + 8.0 * scatter(tuft + 50) - 4.0, ground - 2.0 - 6.0 * scatter(tuft + 90))
  }

  stroke(pen, "#6fa04e", 2.5)
}
