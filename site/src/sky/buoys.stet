// A numbered buoy floats below each booster that has come down. Twenty wrecks can lie within a few
// meters, and the buoys let a person pick out any one of them.
import browser
import ../colors
import ../rules/attempt { Booster }
import ../rules/tenths { Tenths }
import ./camera { Point }
import ./fleet { Scene }
import ./shapes { Pen, disc }

pub const radius = 11.0
const least_spacing = 25.0

// The buoys are in the order of the touchdowns from left to right, so that their lines don't cross.
// A narrow canvas has them in two rows.
pub fn buoy_of(scene: Scene, booster: Booster) -> Point {
  boosters = scene.attempt.boosters
  rank = boosters.count(other => order_of(other) < order_of(booster))
  spacing = min((scene.camera.width - 2.0 * radius) / F64(boosters.size), 36.0)
  is_raised = spacing < least_spacing and rank % 2 == 0
  Point {
    x: scene.camera.width / 2.0 + spacing * (F64(rank) - F64(boosters.size - 1) / 2.0),
    y: scene.camera.height - (if is_raised { 47.0 } else { 22.0 }),
  }
}

fn order_of(booster: Booster) -> (Tenths, Int) {
  (booster.flight.touchdown().offset, booster.number)
}

pub fn draw(pen: Pen, scene: Scene) {
  for booster in scene.attempt.boosters {
    if booster.is_down_at(scene.tick()) { draw_tether(pen, scene, booster) }
  }

  for booster in scene.attempt.boosters {
    if booster.is_down_at(scene.tick()) { draw_buoy(pen, scene, booster) }
  }
}

fn color_of(booster: Booster) -> Str {
  if booster.flight.has_landed { colors.landed } else { colors.lost }
}

fn draw_tether(pen: Pen, scene: Scene, booster: Booster) {
  is_selected = scene.selected == booster.number
  buoy = buoy_of(scene, booster)
  spot = scene.camera.place(booster.flight.touchdown())
  waterline = spot.y + 5.0 * scene.camera.sprite_scale()
  bend = (waterline + buoy.y) / 2.0
  pen.global_alpha = if is_selected { 1.0 } else { 0.28 }
  pen.stroke_style = if is_selected { "white" } else { color_of(booster) }
  pen.line_width = 1
  pen.begin_path()
  pen.move_to(spot.x, waterline)
  pen.bezier_curve_to(spot.x, bend, buoy.x, bend - radius, buoy.x, buoy.y - radius)
  pen.stroke()
  pen.global_alpha = 1
}

// A landing's buoy is solid and a loss's is hollow, so they differ by more than their color.
fn draw_buoy(pen: Pen, scene: Scene, booster: Booster) {
  Point { x, y } = buoy_of(scene, booster)
  if scene.selected == booster.number {
    pen.fill_style = "white"
    disc(pen, x, y, radius + 3.0)
  }

  pen.fill_style = color_of(booster)
  disc(pen, x, y, radius)
  pen.fill_style = "#0a0f1d"
  if not booster.flight.has_landed {
    disc(pen, x, y, radius - 2.0)
    pen.fill_style = "#ffd6d6"
  }

  pen.font = "bold 11px Arial, sans-serif"
  pen.text_align = :center
  pen.text_baseline = :middle
  pen.fill_text("{booster.number}", x, y + 0.5)
}
