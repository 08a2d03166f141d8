// What's seen where a booster came down. `age` runs from 0 at the impact to 1 once it has settled.
import browser
import math { pi, tau }
import ../rules/fate { Fate }
import ./camera { Point }
import ./rocket { Pose }
import ./shapes { Pen, disc, glow, scatter }

// The replay runs on for this long after the last touchdown, so that every ending is seen out.
pub const ticks_to_settle = 30

// A ring is this much as tall as it's wide.
const ring_flatness = 0.2
const ring_line = 1.2

// The rings that spread from a splash, in pixels. `radii` are their half widths, innermost first.
pub data Rings { middle: Point, radii: [F64; 2] }

pub fn Rings.new(pose: Pose, age: F64) -> Rings {
  size = size_of(pose)
  Rings {
    middle: Point { x: pose.feet.x, y: pose.feet.y + 4.0 * pose.scale },
    radii: [size * 3.0 * (0.3 + age), size * 7.0 * (0.3 + age)],
  }
}

// Whether a point is within the outer ring, or on its line.
pub fn Rings.contain(self, point: Point) -> Bool {
  across = (point.x - @middle.x) / (@radii[1] + ring_line / 2.0)
  down = (point.y - @middle.y) / (@radii[1] * ring_flatness + ring_line / 2.0)
  across.hypot(down) <= 1.0
}

fn size_of(pose: Pose) -> F64 { max(pose.scale, 1.3) }

pub fn draw(pen: Pen, fate: Fate, pose: Pose, age: F64) {
  match fate {
    :landed => rocket.draw(pen, Pose { ..pose, tilt: pose.tilt * (1.0 - age).powi(4) })
    :splashed => draw_splash(pen, pose, age)
    :too_fast => draw_fire(pen, pose, age)
    :off_the_mark | :skidded | :tipped if age < 0.5 => draw_topple(pen, pose, age * 2.0)
    :off_the_mark | :skidded | :tipped => draw_fire(pen, pose, age * 2.0 - 1.0)
  }
}

fn draw_topple(pen: Pen, pose: Pose, age: F64) {
  rocket.draw(pen, Pose { ..pose, tilt: pose.tilt + (80.0 * age * age).copysign(pose.tilt) })
}

fn draw_splash(pen: Pen, pose: Pose, age: F64) {
  Rings { middle, radii } = Rings(pose, age)
  pen.stroke_style = "#e2f2ff"
  pen.line_width = ring_line
  for radius in radii {
    pen.begin_path()
    pen.ellipse(middle.x, middle.y, radius, radius * ring_flatness, 0, 0, tau)
    pen.stroke()
  }

  pen.fill_style = "#e2f2ff"
  draw_spray(pen, middle, size_of(pose), 12.0, age)
}

fn draw_fire(pen: Pen, pose: Pose, age: F64) {
  size = size_of(pose)
  glow(pen, pose.feet, 5.0 * size, 6.0 * size, "255 110 50", 1.0)
  blast = size * (8.0 + 24.0 * age.sqrt())
  center = Point { x: pose.feet.x, y: pose.feet.y - 12.0 * size * age }
  glow(pen, center, blast, blast, "255 130 40", 1.0 - age)
  glow(pen, center, blast * 0.55, blast * 0.55, "255 245 200", 1.0 - age)
  pen.fill_style = "#ffcf7a"
  draw_spray(pen, pose.feet, size, 40.0, age)
}

fn draw_spray(pen: Pen, from: Point, size: F64, spread: F64, age: F64) {
  if age >= 1.0 { return }
  for drop in 0..22 {
    x = from.x + size * spread * (2.0 * scatter(drop, 11) - 1.0) * age
    y = from.y - size * 36.0 * scatter(drop, 12) * (pi * age).sin()
    disc(pen, x, y, (1.5 + size * 0.5) * (1.0 - age))
  }
}
