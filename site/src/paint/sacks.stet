// Sacks of salt, and the specks that show them melting.
import browser
import math { pi }
import ./bodies { spot, trace_outline }
import ./brush { Pen, add_oval, fill, ink, line, scatter, stroke, write }
import ../body { Body, columns, rows }
import ../land
import ../melting { speck_ticks }
import ../vector { heading, xy }
import ../world { World }

const sacking = "#b99b6e"

pub fn paint(pen: Pen, sack: Body) {
  trace_outline(pen, sack)
  fill(pen, sacking)
  stroke(pen, ink, 2.2)
  paint_seams(pen, sack)
  paint_label(pen, sack)
}

fn paint_seams(pen: Pen, sack: Body) {
  pen.set_line_dash([3, 5])
  for across in [0.4, F64(columns) - 0.4] {
    line(pen, "#6d5334", 2.0, [0.25, 1.0, 2.0, 2.75].map(down => spot(sack, across, down)))
  }

  pen.set_line_dash(List<F64>())
}

// It's never upside down, and it's squashed as the sack is.
fn paint_label(pen: Pen, sack: Body) {
  (across, middle) = (F64(columns) / 2.0, sack.center())
  thickness = spot(sack, across, 0.0).distance(spot(sack, across, F64(rows)))
  axis = sack.axis()
  pen.save()
  pen.translate(middle.x, middle.y)
  pen.rotate(axis.angle() + (if axis.x < 0.0 { pi } else { 0.0 }))
  pen.scale(1, 0.2 + thickness / 82.0)
  pen.begin_path()
  pen.round_rect(-35, -19, 70, 38, 8)
  fill(pen, "white")
  write(pen, "#27477d", 29, xy(0.0, 1.0), "Salt")
  pen.restore()
}

// Each drifts away from its sack and dwindles. One that starts under water stays there.
pub fn paint_specks(pen: Pen, world: World) {
  pen.begin_path()
  for speck in world.specks {
    age = F64(world.ticks - speck.tick) / F64(speck_ticks)
    way = speck.way.turned(heading(2.0 * scatter(speck.tick) - 1.0))
    at = speck.at + way * (6.0 + 22.0 * scatter(speck.tick + 1)) * age.sqrt()
    surface = world.surface_at(at.x) else land.scene_height
    y = if speck.at.y > surface { max(at.y, surface) } else { at.y }
    size = 4.0 * (1.0 - age * age)
    add_oval(pen, xy(at.x, min(y, land.ground_at(at.x) - size)), size, size)
  }

  stroke(pen, "rgb(60 80 110 / 0.5)", 1.6)
  fill(pen, "white")
}
