// Where things go on the canvas. Each booster is placed by its own readings, so the one barge
// that's drawn stands for all twenty decks.
import ../rules/attempt { Attempt }
import ../rules/instruments { Readings }

// The pixels below the deck, and the meters above the highest booster's feet.
const sea_depth = 104.0
const headroom = 60.0

pub table Shot | label: Str {
  follow       | "Follow"
  whole_sky    | "Whole sky"
  deck         | "Deck"
}

pub data Point { x: F64, y: F64 }

pub fn Point.distance_to(self, other: Point) -> F64 { (@x - other.x).hypot(@y - other.y) }

// The part of the world that has to be in view, in meters. The defaults are a close-up of the deck.
pub data Frame { left: F64 = -70.0, right: F64 = 70.0, top: F64 = 90.0 }

pub fn frame_for(shot: Shot, attempt: Attempt, tick: Size) -> Frame {
  var frame = Frame {}
  for booster in attempt.boosters {
    match shot {
      :follow => frame.include(booster.flight.at(tick).readings)
      :whole_sky => for sample in booster.flight.samples { frame.include(sample.readings) }
      :deck => {}
    }
  }

  frame
}

fn Frame.include(edit self, readings: Readings) {
  x = readings.offset.units()
  altitude = readings.altitude.units()
  margin = 35.0 + 0.12 * x.abs() + 0.06 * altitude
  @left = min(@left, min(x, 0.0) - margin)
  @right = max(@right, max(x, 0.0) + margin)
  @top = max(@top, altitude * 1.22 + headroom)
}

pub fn Frame.toward(self, target: Frame, share: F64) -> Frame {
  Frame {
    left: mix(@left, target.left, share),
    right: mix(@right, target.right, share),
    top: mix(@top, target.top, share),
  }
}

pub fn mix(from: F64, to: F64, share: F64) -> F64 { from + (to - from) * share }

// The scales are in pixels to the meter.
pub data Camera { width: F64, height: F64, deck: Point, scale_x: F64, scale_y: F64 }

// A wide shot is stretched sideways, since the fleet would otherwise be one thin line.
pub fn Camera.new(frame: Frame, width: F64, height: F64) -> Camera {
  deck_y = max(height - sea_depth, 1.0)
  fit_x = max(width, 1.0) / (frame.right - frame.left)
  scale_y = min(deck_y / frame.top, fit_x)
  scale_x = min(fit_x, scale_y * (frame.top / 900.0).clamp(1.0, 3.5))
  deck_x = width / 2.0 - scale_x * (frame.left + frame.right) / 2.0
  Camera { width, height, deck: Point { x: deck_x, y: deck_y }, scale_x, scale_y }
}

pub fn Camera.project(self, x: F64, altitude: F64) -> Point {
  Point { x: @deck.x + x * @scale_x, y: @deck.y - altitude * @scale_y }
}

pub fn Camera.place(self, readings: Readings) -> Point {
  @project(readings.offset.units(), readings.altitude.units())
}

// From far off, boosters are drawn larger than life.
pub fn Camera.sprite_scale(self) -> F64 { max(@scale_x, 0.75) }
