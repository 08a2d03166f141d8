// The twenty boosters and their trails, at one moment of a replay.
import browser
import ../colors
import ../rules/attempt { Attempt, Booster }
import ../rules/fate { fate_of }
import ../rules/flight { Flight }
import ./camera { Camera, Point, mix }
import ./endings { Rings, ticks_to_settle }
import ./rocket { Pose }
import ./shapes { Pen, scatter }

// `playhead` is in ticks.
pub data Scene { attempt: read Attempt, camera: Camera, playhead: F64, selected: Int? = none }

pub fn Scene.tick(self) -> Size { @playhead.floor().to_int_clamped(0) }

// The boosters are ghosts, apart from the selected one, which is solid and in front.
pub fn draw(pen: Pen, scene: Scene) {
  pen.global_alpha = if scene.selected is none { 0.62 } else { 0.22 }
  pen.line_width = 1.2
  for booster in scene.attempt.boosters { draw_trail(pen, scene, booster.flight) }
  for booster in scene.attempt.boosters { draw_booster(pen, scene, booster) }

  pen.global_alpha = 1
  number = scene.selected else return
  pen.line_width = 3
  draw_trail(pen, scene, scene.attempt.booster(number).flight)
  draw_booster(pen, scene, scene.attempt.booster(number))
}

// The path that the selected booster would have taken with its handover mended.
pub fn draw_rerun(pen: Pen, camera: Camera, flight: Flight) {
  pen.stroke_style = "white"
  pen.line_width = 1.5
  pen.set_line_dash([6, 5])
  pen.begin_path()
  for sample in reverse flight.samples {
    point = camera.place(sample.readings)
    pen.line_to(point.x, point.y)
  }

  pen.stroke()
  pen.set_line_dash([])
}

// Each stretch of a trail has the color of the card that flew it.
fn draw_trail(pen: Pen, scene: Scene, flight: Flight) {
  for stretch in flight.stretches() {
    pen.stroke_style = colors.of_phase(scene.attempt.cards, stretch.phase)
    pen.begin_path()
    for tick in stretch.from..=min(stretch.to, scene.tick()) {
      point = scene.camera.place(flight.samples[tick].readings)
      pen.line_to(point.x, point.y)
    }

    pen.stroke()
  }
}

fn draw_booster(pen: Pen, scene: Scene, booster: Booster) {
  pose = scene.pose_of(booster)
  if booster.is_down_at(scene.tick()) {
    endings.draw(pen, fate_of(booster.flight), pose, scene.age_of(booster))
    return
  }

  // A flame stops at the deck.
  pen.save()
  pen.begin_path()
  pen.rect(0, 0, scene.camera.width, scene.camera.deck.y)
  pen.clip()
  rocket.draw(pen, pose)
  pen.restore()
}

// How far a booster that's down has settled, from 0 to 1.
fn Scene.age_of(self, booster: Booster) -> F64 {
  min((@playhead - F64(booster.flight.end())) / F64(ticks_to_settle), 1.0)
}

// It's none unless the booster is in the sea by now.
pub fn Scene.rings_of(self, booster: Booster) -> Rings? {
  if not booster.is_down_at(@tick()) or fate_of(booster.flight) != :splashed { return none }
  Rings(@pose_of(booster), @age_of(booster))
}

// A booster glides between one tick's place and the next.
pub fn Scene.pose_of(self, booster: Booster) -> Pose {
  now = booster.flight.at(@tick())
  next = booster.flight.at(@tick() + 1).readings
  share = @playhead - @playhead.floor()
  (from, to) = (@camera.place(now.readings), @camera.place(next))
  flicker = 0.9 + 0.2 * scatter(@tick(), booster.number)
  Pose {
    feet: Point { x: mix(from.x, to.x, share), y: mix(from.y, to.y, share) },
    scale: @camera.sprite_scale(),
    tilt: mix(now.readings.tilt.units(), next.tilt.units(), share),
    thrust: F64(now.throttle()) / 100.0 * flicker,
    legs: ((220.0 - now.readings.altitude.units()) / 120.0).clamp(0.0, 1.0),
  }
}
