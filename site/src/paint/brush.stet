// The few strokes that all the pictures are made of.
import browser
import math { tau }
import ../vector { Vector }

pub type Pen = CanvasRenderingContext2D

pub const ink = "#43302b"

// A number from 0 to 1 that looks random, but is the same in every frame.
pub fn scatter(seed: Int) -> F64 { ((F64(seed) * 12.9898).sin() * 43758.5453).floor_mod(1.0) }

pub fn trace(pen: Pen, points: [Vector]) {
  pen.begin_path()
  for point in points { pen.line_to(point.x, point.y) }
}

// A closed curve that rounds off each of the points.
pub fn trace_rounded(pen: Pen, points: [Vector]) {
  pen.begin_path()
  start = points[points.size - 1].toward(points[0], 0.5)
  pen.move_to(start.x, start.y)
  for i, point in points {
    end = point.toward(points[(i + 1) % points.size], 0.5)
    pen.quadratic_curve_to(point.x, point.y, end.x, end.y)
  }

  pen.close_path()
}

// Adds an oval to the path that's being traced.
pub fn add_oval(pen: Pen, at: Vector, width: F64, height: F64, angle: F64 = 0.0) {
  pen.move_to(at.x + width * angle.cos(), at.y + width * angle.sin())
  pen.ellipse(at.x, at.y, width, height, angle, 0, tau)
}

pub fn fill(pen: Pen, color: Str) {
  pen.fill_style = color
  pen.fill()
}

pub fn stroke(pen: Pen, color: Str, width: F64) {
  pen.stroke_style = color
  pen.line_width = width
  pen.stroke()
}

pub fn oval(pen: Pen, color: Str, at: Vector, width: F64, height: F64, angle: F64 = 0.0) {
  pen.begin_path()
  add_oval(pen, at, width, height, angle: angle)
  fill(pen, color)
}

pub fn line(pen: Pen, color: Str, width: F64, points: [Vector]) {
  trace(pen, points)
  stroke(pen, color, width)
}

pub fn write(pen: Pen, color: Str, size: Int, at: Vector, text: Str) {
  pen.font = "italic 600 {size}px Georgia, 'Liberation Serif', serif"
  pen.text_align = :center
  pen.text_baseline = :middle
  pen.fill_style = color
  pen.fill_text(text, at.x, at.y)
}
