// A booster, drawn in meters from its feet, with y running down.
import browser
import ./camera { Point }
import ./shapes { Pen, glow, line, polygon }

pub const height = 40.0

// `thrust` and `legs` run from 0 to 1, and `tilt` is in degrees.
pub data Pose { feet: Point, scale: F64, tilt: F64 = 0.0, thrust: F64 = 0.0, legs: F64 = 1.0 }

pub fn draw(pen: Pen, pose: Pose) {
  pen.save()
  pen.translate(pose.feet.x, pose.feet.y)
  pen.rotate(pose.tilt.to_radians())
  pen.scale(pose.scale, pose.scale)
  if pose.thrust > 0.0 { draw_flame(pen, pose.thrust) }
  draw_legs(pen, pose.legs)
  draw_body(pen)
  pen.restore()
}

fn draw_body(pen: Pen) {
  pen.fill_style = "#f4f7ff"
  pen.fill_rect(-1.9, -height, 3.8, height - 3.0)
  pen.fill_style = "#aeb8cf"
  pen.fill_rect(-1.9, -height, 1.2, height - 3.0)
  pen.fill_style = "rgb(60 50 50 / 0.3)"
  pen.fill_rect(-1.9, -19.0, 3.8, 7.0)

  // These are the interstage, the grid fins and the engine.
  pen.fill_style = "#39425a"
  pen.fill_rect(-1.9, -height, 3.8, 5.0)
  pen.fill_rect(-4.0, 3.0 - height, 8.0, 0.7)
  polygon(pen, [(-1.9, -4.5), (1.9, -4.5), (1.3, -1.8), (-1.3, -1.8)])
}

fn draw_legs(pen: Pen, opened: F64) {
  angle = (opened * 118.0).to_radians()
  (reach, foot_y) = (1.9 + 7.5 * angle.sin(), -3.7 - 7.5 * angle.cos())
  pen.stroke_style = "#2b3347"
  for side in [-1.0, 1.0] {
    pen.line_width = 0.9
    line(pen, side * 1.9, -3.7, side * reach, foot_y)
    pen.line_width = 0.4
    line(pen, side * 1.9, -9.0, side * reach, foot_y)
  }
}

fn draw_flame(pen: Pen, thrust: F64) {
  length = 8.0 + 34.0 * thrust
  glow(pen, Point { x: 0.0, y: length * 0.25 }, 13.0, length * 0.8, "255 150 60", 0.45)
  plume(pen, 4.2, length, "#ff9d3c")
  plume(pen, 2.0, length * 0.6, "#fff6d8")
}

fn plume(pen: Pen, bulge: F64, length: F64, color: Str) {
  pen.fill_style = color
  pen.begin_path()
  pen.move_to(-1.1, -1.8)
  pen.quadratic_curve_to(-bulge, length * 0.25, 0, length)
  pen.quadratic_curve_to(bulge, length * 0.25, 1.1, -1.8)
  pen.fill()
}
