// Sacks of salt.
import browser
import math { pi }
import ./brush { Pen, fill, ink, line, stroke, trace_rounded, write }
import ./sponges { spot, trace_outline }
import ../sponge { Sponge, columns, rows }
import ../vector { Vector, xy }

const sacking = "#b99b6e"

pub fn paint(pen: Pen, sack: Sponge) {
  trace_outline(pen, sack)
  fill(pen, sacking)
  stroke(pen, ink, 2.2)
  paint_seams(pen, sack)
  paint_label(pen, sack)
}

fn paint_seams(pen: Pen, sack: Sponge) {
  pen.set_line_dash([3, 5])
  for across in [0.4, F64(columns) - 0.4] {
    line(pen, "#6d5334", 2.0, [0.25, 1.0, 2.0, 2.75].map(down => spot(sack, across, down)))
  }

  pen.set_line_dash(List<F64>())
}

// It's never upside down, and it's squashed as the sack is.
fn paint_label(pen: Pen, sack: Sponge) {
  (across, middle) = (F64(columns) / 2.0, sack.center())
  thickness = spot(sack, across, 0.0).distance(spot(sack, across, F64(rows)))
  axis = sack.axis()
  pen.save()
  pen.translate(middle.x, middle.y)
  pen.rotate(axis.angle() + (if axis.x < 0.0 { pi } else { 0.0 }))
  pen.scale(1, 0.2 + thickness / 82.0)
  pen.begin_path()
  pen.round_rect(-35, -19, 70, 38, 8)
  fill(pen, "white")
  write(pen, "#27477d", 29, xy(0.0, 1.0), "Salt")
  pen.restore()
}
