// The few shapes that the picture is made of.
import browser
import math { tau }
import ./camera { Point }

pub type Pen = CanvasRenderingContext2D

pub fn disc(pen: Pen, x: F64, y: F64, radius: F64) {
  pen.begin_path()
  pen.arc(x, y, radius, 0, tau)
  pen.fill()
}

pub fn line(pen: Pen, x1: F64, y1: F64, x2: F64, y2: F64) {
  pen.begin_path()
  pen.move_to(x1, y1)
  pen.line_to(x2, y2)
  pen.stroke()
}

pub fn polygon(pen: Pen, corners: [(F64, F64)]) {
  pen.begin_path()
  for (x, y) in corners { pen.line_to(x, y) }
  pen.fill()
}

// An oval that fades to nothing at its edge. `rgb` is a color's three numbers, such as "255 200 0".
pub fn glow(pen: Pen, center: Point, radius_x: F64, radius_y: F64, rgb: Str, alpha: F64) {
  pen.save()
  pen.translate(center.x, center.y)
  pen.scale(radius_x, radius_y)
  light = pen.create_radial_gradient(0, 0, 0, 0, 0, 1)
  light.add_color_stop(0, "rgb({rgb} / {alpha})")
  light.add_color_stop(0.4, "rgb({rgb} / {alpha * 0.4})")
  light.add_color_stop(1, "rgb({rgb} / 0)")
  pen.fill_style = light
  pen.fill_rect(-1, -1, 2, 2)
  pen.restore()
}

// A number from 0 to 1 that looks random, but is the same in every frame.
pub fn scatter(index: Int, salt: Int) -> F64 {
  ((F64(index) * 12.9898 + F64(salt) * 78.233).sin() * 43758.5453).floor_mod(1.0)
}
