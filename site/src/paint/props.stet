// The basket, the washing line, the tree, and the hands that hold the chosen sponge.
import browser
import math { pi }
import ./bodies { spot, trace_outline }
import ./brush { Pen, fill, ink, line, oval, scatter, stroke }
import ../basket { half_width, side_height }
import ../body { columns, rows }
import ../land { ground, scene_width }
import ../pegs { line_ends }
import ../vector { Vector, xy }
import ../world { World }

const wicker = "#d3a05a"
const wood = "#8a6240"

pub fn paint_basket_back(pen: Pen, floor: Vector) {
  pen.fill_style = "#a9763c"
  pen.fill_rect(floor.x - half_width, floor.y - side_height + 6.0, 2.0 * half_width, side_height)
  pen.begin_path()
  for row in 0..4 {
    for stitch in 0..10 - row % 2 {
      at = floor
        + xy(-half_width + 5.0 + 24.0 * F64(stitch) + 12.0 * F64(row % 2), -34.0 + 9.5 * F64(row))
      pen.move_to(at.x, at.y)
      pen.line_to(at.x + 14.0, at.y)
    }
  }

  stroke(pen, wicker, 7.0)
}

pub fn paint_basket_frame(pen: Pen, floor: Vector) {
  top = 4.0 - side_height
  frame = [
    xy(-half_width, top),
    xy(-half_width, 5.0),
    xy(half_width, 5.0),
    xy(half_width, top),
  ].map(point => floor + point)
  line(pen, ink, 13.0, frame)
  line(pen, wicker, 8.5, frame)
}

pub fn paint_washing_line(pen: Pen) {
  for end in [line_ends.0, line_ends.1] {
    line(pen, wood, 8.0, [end - xy(0.0, 14.0), xy(end.x, ground)])
  }

  points = List.filled_by(21, i => pegs.line_at(line_ends.0.toward(line_ends.1, F64(i) / 20.0).x))
  line(pen, wood, 2.5, points)
}

// It stands on the far bank at the scene's edge, and one bough reaches out over the river.
pub fn paint_tree(pen: Pen) {
  (trunk, bough) = (scene_width + 2.0, pegs.on_tree[0].y - 20.0)
  line(pen, wood, 44.0, [xy(trunk + 8.0, ground - 6.0), xy(trunk, bough - 40.0)])
  line(pen, wood, 13.0, [xy(trunk, bough + 4.0), xy(pegs.on_tree[0].x - 50.0, bough - 2.0)])
  for i in 0..12 {
    at = xy(pegs.on_tree[0].x - 30.0 + 30.0 * F64(i), bough - 22.0 - 6.0 * F64(i) * scatter(i + 7))
    size = 22.0 + 3.0 * F64(min(i, 9))
    oval(pen, if i % 2 == 0 { "#7fae63" } else { "#6fa04e" }, at, 1.3 * size, size)
  }
}

// The peg that would catch the body in the hand lights up.
pub fn paint_pegs(pen: Pen, world: World) {
  in_reach = pegs.in_reach(world)
  for peg, at in pegs.places {
    if in_reach == peg {
      oval(pen, "rgb(255 240 130 / 0.75)", at - xy(0.0, 6.0), 28.0, 28.0)
    }

    for side in [-1.0, 1.0] {
      jaw = [at + xy(5.5 * side, -25.0), at + xy(2.8 * side, -8.0), at + xy(3.0 * side, 11.0)]
      line(pen, ink, 8.0, jaw)
      line(pen, "#efc98a", 4.6, jaw)
    }

    line(pen, "#6f7a80", 3.0, [at + xy(-5.0, -8.0), at + xy(5.0, -8.0)])
  }
}

// A halo, which is painted behind the bodies.
pub fn paint_choice(pen: Pen, world: World) {
  trace_outline(pen, world.bodies[world.chosen])
  stroke(pen, "rgb(255 255 255 / 0.95)", 13.0)
}

// Two hands press from above and below for a squeeze, and turn against each other for a wring.
pub fn paint_hands(pen: Pen, world: World) {
  body = world.bodies[world.chosen]
  :sponge(sponge) = body.kind else return
  angle = body.axis().angle()
  (width, height) = (F64(columns), F64(rows))
  match sponge.grip {
    :loose => return
    :squeeze => {
      paint_glove(pen, spot(body, width / 2.0, 0.0), angle)
      paint_glove(pen, spot(body, width / 2.0, height), angle + pi)
    }
    :wring => {
      turn = 0.9 * sponge.twist
      paint_glove(pen, spot(body, 0.2, height / 2.0), angle - pi / 2.0 + turn)
      paint_glove(pen, spot(body, width - 0.2, height / 2.0), angle + pi / 2.0 + turn)
    }
  }
}

// At an angle of 0, its fingers curl down over `at`.
fn paint_glove(pen: Pen, at: Vector, angle: F64) {
  pen.save()
  pen.translate(at.x, at.y)
  pen.rotate(angle)
  pen.scale(0.85, 0.85)
  pen.begin_path()
  pen.round_rect(-13, -40, 26, 14, 4)
  fill(pen, "#b5452f")
  stroke(pen, ink, 2.0)
  strokes = [[xy(-13.0, -16.0), xy(-26.0, -6.0)]]
    + [-13.5, -4.5, 4.5, 13.5].map(x => [xy(x * 0.8, -16.0), xy(x, 5.0 - x.abs() * 0.25)])
  oval(pen, "white", xy(0.0, -18.0), 19.0, 13.0)
  stroke(pen, ink, 3.6)
  for finger in strokes {
    line(pen, ink, 11.5, finger)
    line(pen, "white", 8.0, finger)
  }

  oval(pen, "white", xy(0.0, -18.0), 19.0, 13.0)
  pen.restore()
}
