// The sky, the sea and the scale of altitudes.
import browser
import ../rules/missions { Mission }
import ./camera { Camera, Point }
import ./shapes { Pen, disc, glow, line, scatter }

// No altitude is labeled within this many pixels of the top. That leaves room for the score while
// it's beside the camera's buttons. On a narrow phone it's below them, and a label can touch it.
const unlabeled_top = 96.0

// `light` is the sun's or the moon's color, and `light_height` is its share of the way up the sky.
table Hour | zenith: Str | middle: Str | horizon: Str | water: Str | light: Str | light_height: F64
    | stars: Int {
  dawn   | "#0a1433" | "#37477f" | "#e59a7c" | "#36476f" | "255 222 176" | 0.03 | 50
  day    | "#0c3470" | "#1f62a6" | "#7db7d8" | "#1a6089" | "255 252 236" | 0.72 | 0
  sunset | "#1c1238" | "#68305f" | "#ee7d45" | "#59324f" | "255 196 120" | 0.01 | 25
  dusk   | "#06162b" | "#12465c" | "#6fb5a2" | "#16495a" | "226 246 236" | 0.3  | 70
  night  | "#03060f" | "#0d1730" | "#2b3c5c" | "#131f38" | "186 204 240" | 0.62 | 30
}

table hour_of(mission: Mission) -> Hour {
  :first_light => :dawn
  :crosswind   => :day
  :fumes       => :sunset
  :long_way    => :dusk
  :night_storm => :night
}

pub fn draw(pen: Pen, camera: Camera, mission: Mission, seconds: F64) {
  hour = hour_of(mission)

  // The camera rides with the deck, so it's the horizon that rises and falls.
  heave = mission.swell * camera.scale_y * (1.0 + (seconds * 0.9).sin())
  horizon = camera.deck.y - 12.0 - 3.0 * camera.scale_y - heave
  light = Point { x: camera.width * 0.84, y: horizon * (1.0 - hour.light_height) }
  draw_sky(pen, camera.width, horizon, hour, light)
  draw_clouds(pen, camera, hour)
  draw_sea(pen, camera, horizon, hour, light)
  draw_waves(pen, camera, horizon, hour, mission.swell, seconds)
  if mission == :night_storm { draw_rain(pen, camera, seconds) }
  draw_altitudes(pen, camera)
}

fn draw_sky(pen: Pen, width: F64, horizon: F64, hour: Hour, light: Point) {
  air = pen.create_linear_gradient(0, 0, 0, horizon)
  air.add_color_stop(0, hour.zenith)
  air.add_color_stop(0.68, hour.middle)
  air.add_color_stop(1, hour.horizon)
  pen.fill_style = air
  pen.fill_rect(0, 0, width, horizon + 1.0)
  for star in 0..hour.stars {
    depth = scatter(star, 2)
    pen.fill_style = "rgb(255 255 255 / {0.7 * (1.0 - depth)})"
    disc(pen, width * scatter(star, 1), horizon * 0.6 * depth, 0.5 + 0.6 * scatter(star, 3))
  }

  glow(pen, light, 240.0, 190.0, hour.light, 0.4)
  pen.fill_style = "rgb({hour.light})"
  disc(pen, light.x, light.y, 17.0)
}

// The clouds are fixed in the world, so they slide away as the camera closes in.
fn draw_clouds(pen: Pen, camera: Camera, hour: Hour) {
  for cloud in 0..26 {
    center = camera.project(4200.0 * scatter(cloud, 4) - 2800.0, 260.0 + 1500.0 * scatter(cloud, 5))
    size = 150.0 + 260.0 * scatter(cloud, 6)
    glow(pen, center, size * camera.scale_x, size * camera.scale_x * 0.09, hour.light, 0.2)
  }
}

fn draw_sea(pen: Pen, camera: Camera, horizon: F64, hour: Hour, light: Point) {
  water = pen.create_linear_gradient(0, horizon, 0, camera.height)
  water.add_color_stop(0, hour.water)
  water.add_color_stop(1, "#060d1c")
  pen.fill_style = water
  pen.fill_rect(0, horizon, camera.width, camera.height - horizon)
  glow(pen, Point { x: light.x, y: horizon + 26.0 }, 60.0, 56.0, hour.light, 0.3)
}

fn draw_waves(pen: Pen, camera: Camera, horizon: F64, hour: Hour, swell: F64, seconds: F64) {
  pen.line_width = 1
  for wave in 0..110 {
    nearness = scatter(wave, 7).powi(2)
    crest = (seconds * 1.1 + F64(wave)).sin() * 0.5 + 0.5
    reach = 7.0 + 30.0 * nearness
    x = camera.width * scatter(wave, 8) + reach * 0.5 * (seconds * 0.5 + F64(wave)).sin()
    y = horizon + 3.0 + (camera.height - horizon) * nearness
    pen.stroke_style = "rgb({hour.light} / {0.22 * crest})"
    pen.begin_path()
    pen.move_to(x - reach, y)
    pen.quadratic_curve_to(x, y - crest * swell * (1.0 + 4.0 * nearness), x + reach, y)
    pen.stroke()
  }
}

fn draw_rain(pen: Pen, camera: Camera, seconds: F64) {
  pen.stroke_style = "rgb(190 210 255 / 0.14)"
  for drop in 0..90 {
    y = camera.height * (scatter(drop, 9) + seconds * 0.9).floor_mod(1.0)
    x = (camera.width + camera.height * 0.3) * scatter(drop, 10) - y * 0.3
    line(pen, x, y, x - 6.0, y + 20.0)
  }
}

fn draw_altitudes(pen: Pen, camera: Camera) {
  step =
    [25, 50, 100, 250, 500, 1000].first_where(step => F64(step) * camera.scale_y >= 70.0) else 2500
  pen.font = "11px system-ui, sans-serif"
  pen.text_align = :left
  pen.text_baseline = :middle
  for mark in 1..20 {
    y = camera.project(0.0, F64(mark * step)).y
    if y < unlabeled_top { return }
    pen.fill_style = "rgb(255 255 255 / 0.6)"
    pen.fill_rect(0, y, 8, 1)
    pen.fill_text("{(mark * step).with_commas()} m", 13, y)
  }
}
