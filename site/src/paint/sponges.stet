// Sponges, colored part by part from what the ledger says is in them.
import browser
import ./bodies { spot, trace_outline }
import ./brush { Pen, add_oval, fill, oval, scatter, stroke, trace }
import ../body { Body, columns, corners, part_count, rows }
import ../pore { Grain }
import ../sponge { Sponge }
import ../tint { Color }
import ../vector { xy }
import ../world { World, pore_of }

// Color is laid on in this many bands from top to bottom, each shaded along its length.
const bands = 9

// How many holes are drawn in each part, and how large.
table holes(grain: Grain) -> (Int, F64) {
  :coarse => (1, 6.4)
  :medium => (2, 3.3)
  :fine   => (5, 1.35)
}

pub fn paint(pen: Pen, world: World, index: Int, sponge: Sponge) {
  body = world.bodies[index]
  colors =
    List.filled_by(part_count, part => tint.of_pore(world.ledger.pores[pore_of(index, part)]))
  pen.save()
  trace_outline(pen, body)
  pen.clip()
  for band in 0..bands { paint_band(pen, body, colors, band) }
  paint_holes(pen, body, index, sponge.grain)
  if sponge.twist > 0.05 { paint_creases(pen, body, sponge.twist) }
  trace_outline(pen, body)
  stroke(pen, "rgb(90 50 20 / 0.12)", 11.0)
  pen.restore()
  stroke(pen, colors[part_count / 2].darker(0.62).css(), 2.2)
  paint_beads(pen, world, index, sponge)
}

fn paint_band(pen: Pen, body: Body, colors: [Color], band: Int) {
  depth = F64(rows) / F64(bands)
  (top, middle) = (F64(band) * depth, (F64(band) + 0.5) * depth)
  between = (middle - 0.5).clamp(0.0, F64(rows - 1))
  row = between.to_int_clamped(0, rows - 2)
  (from, to) = (spot(body, 0.0, middle), spot(body, F64(columns), middle))
  shading = pen.create_linear_gradient(from.x, from.y, to.x, to.y)
  for column in 0..columns {
    color = colors[row * columns + column].toward(
      colors[(row + 1) * columns + column],
      between - F64(row),
    )
    shading.add_color_stop((F64(column) + 0.5) / F64(columns), color.css())
  }

  // Each band runs on under the next, so that no seam shows.
  upper = List.filled_by(columns + 1, column => spot(body, F64(column), top))
  lower =
    List.filled_by(columns + 1, column => spot(body, F64(columns - column), top + 1.6 * depth))
  trace(pen, upper + lower)
  pen.fill_style = shading
  pen.fill()
}

// The holes flatten as the pores close.
fn paint_holes(pen: Pen, body: Body, index: Int, grain: Grain) {
  (count, size) = holes(grain)
  angle = body.axis().angle()
  pen.begin_path()
  for part in 0..part_count {
    openness = 0.12 + 0.88 * F64(body.space(part)) / F64(pore.open_space)
    for hole in 0..count {
      seed = index * 500 + part * 21 + hole * 3
      across = F64(part % columns) + 0.2 + 0.6 * scatter(seed)
      down = F64(part / columns) + (F64(hole) + 0.25 + 0.5 * scatter(seed + 1)) / F64(count)
      radius = size * (0.6 + 0.55 * scatter(seed + 2))
      add_oval(pen, spot(body, across, down), radius, radius * 0.85 * openness, angle: angle)
    }
  }

  fill(pen, "rgb(70 35 15 / 0.27)")
}

fn paint_creases(pen: Pen, body: Body, twist: F64) {
  pen.begin_path()
  for crease in 1..=4 {
    lean = 0.75 * twist
    (top, bottom) = (spot(body, F64(crease) + lean, 0.0), spot(body, F64(crease) - lean, F64(rows)))
    (first, second) = (spot(body, F64(crease), 0.2), spot(body, F64(crease), F64(rows) - 0.2))
    pen.move_to(top.x, top.y)
    pen.bezier_curve_to(first.x, first.y, second.x, second.y, bottom.x, bottom.y)
  }

  stroke(pen, "rgb(60 30 15 / {0.55 * twist})", 2.4)
}

fn paint_beads(pen: Pen, world: World, index: Int, sponge: Sponge) {
  body = world.bodies[index]
  for i, corner in corners {
    size = 4.2 * sponge.beads[i].sqrt()
    if size < 1.0 { continue }
    color = tint.of_liquid(world.ledger.pores[pore_of(index, corner.part)].liquid)
    at = body.nodes[corner.node].at.toward(body.center(), 0.05)
    oval(pen, color.css(), at + xy(0.0, size * 0.7), size, size * 1.3)
  }
}
