// What the pictures of sponges and of sacks share.
import ./brush { Pen, trace_rounded }
import ../body { Body, columns, rim, rows }
import ../vector { Vector }

// The point that's `across` columns and `down` rows from the body's first corner.
pub fn spot(body: Body, across: F64, down: F64) -> Vector {
  (column, row) = (across.to_int_clamped(0, columns - 1), down.to_int_clamped(0, rows - 1))
  node = row * (columns + 1) + column
  above = body.nodes[node].at.toward(body.nodes[node + 1].at, across - F64(column))
  below = body.nodes[node + columns + 1].at.toward(
    body.nodes[node + columns + 2].at,
    across - F64(column),
  )
  above.toward(below, down - F64(row))
}

pub fn trace_outline(pen: Pen, body: Body) {
  trace_rounded(pen, rim.map(node => body.nodes[node].at))
}
