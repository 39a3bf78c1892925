// The donkey. He's drawn facing right, from the middle of his basket's floor, and then mirrored.
import browser
import math { pi }
import ./brush { Pen, fill, ink, line, oval, stroke, trace_rounded, write }
import ../donkey { Donkey, fore_hoof, hind_hoof, knees_under }
import ../vector { Vector, blend, heading, xy }
import ../words

const coat = "#a39a99"
const far_coat = "#857c7d"
const pale = "#f1e9dd"
const mane = "#554847"
const outline = 2.4
const body = xy(26.0, 54.0)
const leg_length = 112.0

const hoof_shape = [
  xy(-10.0, -15.0), xy(10.0, -15.0), xy(15.0, 1.0), xy(10.0, 1.0), xy(-8.0, 1.0), xy(-12.0, 1.0),
]

pub fn paint(pen: Pen, donkey: Donkey, seconds: F64) {
  basket = donkey.basket()
  tilt =
    0.5 * xy(fore_hoof - hind_hoof, donkey.hoof(fore_hoof).y - donkey.hoof(hind_hoof).y).angle()
  strain = min(1.0, F64(donkey.load) / 65_000.0)
  pen.save()
  pen.translate(basket.x, basket.y)
  pen.scale(max(donkey.facing.abs(), 0.12).copysign(donkey.facing), 1)
  paint_legs(pen, donkey, tilt, seconds, is_near: false)
  paint_tail(pen, body + xy(-94.0, -12.0).turned(heading(tilt)), donkey.fold, seconds)
  paint_neck_and_head(pen, donkey, strain, tilt, seconds)
  shape(pen, coat, body, 101.0, 48.0, tilt)
  oval(pen, pale, body + xy(2.0, 31.0).turned(heading(tilt)), 58.0, 15.0, angle: tilt)
  paint_legs(pen, donkey, tilt, seconds, is_near: true)
  paint_blanket(pen)
  pen.restore()
  if donkey.facing.abs() > 0.7 {
    write(pen, "#fff6e0", 23, basket + xy(22.0 * donkey.facing, 35.0), words.kilograms(donkey.load))
  }
}

fn shape(pen: Pen, color: Str, at: Vector, width: F64, height: F64, angle: F64) {
  oval(pen, color, at, width, height, angle: angle)
  stroke(pen, ink, outline)
}

// His far legs are set back a little, and each leg swings with the one across from it diagonally.
fn paint_legs(pen: Pen, donkey: Donkey, tilt: F64, seconds: F64, is_near: Bool = true) {
  (color, setback) = if is_near { (coat, 0.0) } else { (far_coat, 15.0) }
  tremble = if knees_under(donkey.load) == :wobbling { 3.2 } else { 0.0 }
  for forward in [hind_hoof, fore_hoof] {
    is_fore = forward == fore_hoof
    hoof = stride(donkey, forward - setback, if is_fore == is_near { 0.0 } else { pi })
    hip = body + xy((forward - setback - body.x) * 0.92, 16.0).turned(heading(tilt))
    knee = knee_between(hip, hoof - xy(0.0, 4.0), is_fore)
    standing = Leg { knee: knee + xy(tremble * (seconds * 34.0 + forward).sin(), 0.0), hoof }
    paint_leg(pen, color, hip, standing.toward(folded(hip, hoof.y, is_fore), donkey.fold))
  }
}

// `turn` is the hoof's angle, which is 0 when it's flat on the ground.
data Leg { knee: Vector, hoof: Vector, turn: F64 = 0.0 }

fn Leg.toward(self, other: Leg, part: F64) -> Leg {
  Leg {
    knee: @knee.toward(other.knee, part),
    hoof: @hoof.toward(other.hoof, part),
    turn: blend(@turn, other.turn, part),
  }
}

// He lies on his front knees and his hocks, with his hooves tucked toward each other under his
// belly. `bed` is the y of the ground.
fn folded(hip: Vector, bed: F64, is_fore: Bool) -> Leg {
  (reach, inward) = if is_fore { (32.0, -1.0) } else { (-11.0, 1.0) }
  knee = xy(hip.x + reach, bed - 14.0)
  Leg { knee, hoof: xy(knee.x + 58.0 * inward, bed - 13.0), turn: -1.4 * inward }
}

// Where a hoof is in its swing, when it would stand at `forward`.
fn stride(donkey: Donkey, forward: F64, lag: F64) -> Vector {
  phase = donkey.x.copysign(donkey.facing) / 13.0 + lag
  vigor = min(1.0, donkey.speed / 60.0)
  reach = forward + 14.0 * vigor * phase.sin()
  xy(reach, donkey.hoof(reach).y - donkey.basket().y - 9.0 * vigor * max(0.0, phase.cos()))
}

// A foreleg's knee bends forward, and a hind leg's backward.
fn knee_between(hip: Vector, hoof: Vector, is_fore: Bool) -> Vector {
  bend = 3.0 + 0.62 * max(0.0, leg_length - hip.distance(hoof))
  hip.toward(hoof, 0.5) + (hoof - hip).unit().across() * (if is_fore { -bend } else { bend })
}

fn paint_leg(pen: Pen, color: Str, hip: Vector, leg: Leg) {
  (knee, hoof, turn) = (leg.knee, leg.hoof, heading(leg.turn))
  ankle = hoof - xy(0.0, 11.0).turned(turn)
  line(pen, ink, 22.0 + 2.0 * outline, [hip.toward(knee, 0.4), knee])
  line(pen, ink, 15.0 + 2.0 * outline, [knee, ankle])
  line(pen, color, 15.0, [knee, ankle])
  line(pen, color, 22.0, [hip, knee])
  oval(pen, "rgb(241 233 221 / 0.55)", knee, 7.0, 7.0)
  trace_rounded(pen, hoof_shape.map(point => hoof + point.turned(turn)))
  fill(pen, ink)
}

// It floats up as he lies down.
fn paint_tail(pen: Pen, root: Vector, fold: F64, seconds: F64) {
  swish = (seconds * 1.7).sin()
  points = [
    root,
    root + xy(-15.0, 12.0).toward(xy(-13.0, 4.0), fold),
    root + xy(-20.0 + 4.0 * swish, 36.0).toward(xy(-25.0, swish), fold),
    root + xy(-20.0 + 9.0 * swish, 54.0).toward(xy(-33.0, -7.0 + 2.0 * swish), fold),
  ]
  angle = 2.0 * fold - 0.3 * swish * (1.0 - 0.6 * fold)
  line(pen, ink, 6.0 + 2.0 * outline, points)
  line(pen, coat, 6.0, points)
  shape(pen, mane, points[3] + xy(0.0, 8.0).turned(heading(angle)), 8.0, 16.0, angle)
}

// His head and ears sink with the load, but he keeps his nose out of the river and the bank.
fn paint_neck_and_head(pen: Pen, donkey: Donkey, strain: F64, tilt: F64, seconds: F64) {
  lift = max((donkey.basket().y - 550.0) / 70.0, -3.0 * tilt).clamp(0.0, 1.0)
  droop = strain * (1.0 - lift)
  root = body + xy(72.0, -8.0).turned(heading(tilt))
  poll =
    xy(166.0 - 10.0 * donkey.fold, -34.0 + 26.0 * droop - 40.0 * lift + 1.5 * (seconds * 1.3).sin())
  crest = (poll - root).unit().across() * -24.0
  line(pen, mane, 22.0, [root + crest, poll + crest])
  line(pen, ink, 50.0 + 2.0 * outline, [root, poll])
  line(pen, coat, 50.0, [root, poll])
  pen.save()
  pen.translate(poll.x, poll.y)
  pen.rotate(0.5 + 0.22 * droop - 0.55 * lift)
  flick = 0.25 * max(0.0, (seconds * 0.9).sin()).powi(40)
  paint_ear(pen, far_coat, xy(4.0, -20.0), blend(-1.85, -0.8, droop))
  paint_face(pen, donkey, strain, seconds)
  paint_ear(pen, coat, xy(-12.0, -18.0), blend(-2.25, -3.1, droop) - flick)
  oval(pen, mane, xy(3.0, -27.0), 14.0, 8.0, angle: 0.3)
  pen.restore()
}

fn paint_ear(pen: Pen, color: Str, root: Vector, angle: F64) {
  shape(pen, color, root + heading(angle) * 32.0, 36.0, 11.0, angle)
  oval(pen, "#e8b9ae", root + heading(angle) * 35.0, 23.0, 4.5, angle: angle)
}

fn paint_face(pen: Pen, donkey: Donkey, strain: F64, seconds: F64) {
  shape(pen, coat, xy(16.0, 0.0), 46.0, 30.0, 0.0)
  shape(pen, pale, xy(52.0, 4.0), 25.0, 24.0, 0.0)
  oval(pen, ink, xy(63.0, -6.0), 4.0, 2.6, angle: 0.6)
  pen.begin_path()
  pen.move_to(42.0, blend(9.0, 19.0, strain))
  pen.quadratic_curve_to(52.0, blend(24.0, 10.0, strain), 67.0, 17.0)
  stroke(pen, ink, outline)
  eye = xy(15.0, -8.0)
  oval(pen, pale, eye, 11.0, 10.5)
  if donkey.errand == :kneeling or seconds.floor_mod(4.3) > 4.15 {
    line(pen, ink, outline, [eye + xy(-6.0, 1.0), eye + xy(0.0, 3.0), eye + xy(6.0, -1.0)])
  } else {
    oval(pen, ink, eye + xy(1.0, 0.0), 5.2, 5.8)
    oval(pen, "white", eye + xy(2.0, -2.5), 1.8, 1.8)
  }

  line(pen, ink, outline, [
    eye + xy(-10.0, -11.0 + 2.0 * strain),
    eye + xy(4.0, -14.0 - 4.0 * strain),
  ])
}

fn paint_blanket(pen: Pen) {
  pen.begin_path()
  pen.round_rect(-32, 2, 108, 62, [0, 0, 12, 12])
  fill(pen, "#b5452f")
  stroke(pen, ink, outline)
  pen.set_line_dash([1, 8])
  line(pen, "#f6c95b", 4.0, [xy(-22.0, 56.0), xy(68.0, 56.0)])
  pen.set_line_dash(List<F64>())
}

// `left` and `right` are the edges of the view. The bubble stays between them, or isn't shown.
pub fn paint_remark(pen: Pen, donkey: Donkey, left: F64, right: F64) {
  if donkey.facing.abs() < 1.0 { return }
  lines = words.remark(donkey)
  head = donkey.basket() + xy(215.0 * donkey.facing, -70.0 - 0.3 * donkey.crouch)
  if not (left < head.x < right) { return }
  (width, height) = (205.0, 22.0 + 25.0 * F64(lines.size))
  margin = width / 2.0 + 10.0
  x = max(left + margin, min(head.x + 55.0 * donkey.facing, right - margin))
  middle = xy(x, head.y - 72.0 - height / 2.0)
  pen.begin_path()
  pen.round_rect(middle.x - width / 2.0, middle.y - height / 2.0, width, height, 20)
  tip = xy(head.x.clamp(x - 65.0, x + 65.0), head.y - 42.0)
  pen.move_to(tip.x, tip.y)
  pen.line_to(tip.x - 12.0, head.y - 72.0)
  pen.line_to(tip.x + 12.0, head.y - 72.0)
  pen.close_path()
  stroke(pen, ink, 4.0)
  fill(pen, "#fffdf6")
  for i, text in lines {
    write(pen, ink, 20, middle + xy(0.0, 25.0 * (F64(i) - F64(lines.size - 1) / 2.0)), text)
  }
}
