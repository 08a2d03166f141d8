// How a booster moves, in meters, seconds and degrees. It's a toy model in two dimensions, in which
// leaning one way always pushes the booster that way, whether the air or the engine does the work.
import math { tau }
import ./engine { Fuel, Restarts }
import ./instruments { Readings, clock_at, ticks_per_second }
import ./tenths { Tenths, is_reading_of }

pub const gravity = 9.81
const tick_seconds = 1.0 / F64(ticks_per_second)
const dry_mass = 25_000.0
const exhaust_speed = 2800.0
const turn_per_tick = 2.0

// These are newtons for each square of the airspeed.
const drag = 10.0
const lift = 40.0

// Everything that differs between one booster's descent and another's.
pub data Descent {
  fuel: Fuel,
  restarts: Restarts,
  start: Body,
  // The wind at sea level. It's stronger higher up.
  wind: F64 = 0.0,
  // How far the deck rises above its mean level, and how many seconds each wave takes.
  swell: F64 = 0.0,
  wave_period: F64 = 10.0,
  wave_phase: F64 = 0.0,
}

// A position and a velocity. The origin is the middle of the deck on a flat sea, and y is up.
pub data Body { x: F64 = 0.0, y: F64 = 0.0, vx: F64 = 0.0, vy: F64 = 0.0, tilt: F64 = 0.0 }

// The deck heaves with each wave, and sways at half that rate.
pub fn Descent.deck_at(self, seconds: F64) -> Body {
  rate = tau / @wave_period
  angle = rate * seconds + @wave_phase
  Body {
    x: @swell * (angle / 2.0).sin() * 1.5,
    y: @swell * angle.sin(),
    vx: @swell * (angle / 2.0).cos() * 1.5 * rate / 2.0,
    vy: @swell * angle.cos() * rate,
  }
}

pub fn wind_at(sea_level_wind: F64, height: F64) -> F64 {
  sea_level_wind * (1.0 + min(height, 3000.0) / 1500.0)
}

fn mass(fuel: Tenths) -> F64 { dry_mass + fuel.units() }

fn thrust(burned: Tenths) -> F64 { burned.units() / tick_seconds * exhaust_speed }

pub fn full_acceleration(fuel: Tenths) -> F64 { thrust(100 * engine.fuel_per_percent) / mass(fuel) }

pub fn Body.turn_toward(edit self, tilt: F64) {
  @tilt += (tilt - @tilt).clamp(-turn_per_tick, turn_per_tick)
}

// Moves on by one tick.
pub fn Body.advance(edit self, sea_level_wind: F64, fuel: Fuel, burned: Fuel) {
  air_vx = @vx - wind_at(sea_level_wind, @y)
  airspeed = air_vx.hypot(@vy)
  angle = @tilt.to_radians()
  sideways = (thrust(burned) + lift * @vy * @vy) * angle.sin() - drag * airspeed * air_vx
  upward = thrust(burned) * angle.cos() - drag * airspeed * @vy
  @vx += sideways / mass(fuel) * tick_seconds
  @vy += (upward / mass(fuel) - gravity) * tick_seconds
  @x += @vx * tick_seconds
  @y += @vy * tick_seconds
}

pub fn read_instruments(descent: Descent, body: Body, tick: Int, fuel: Fuel) -> Readings {
  claim Int(result.clock) == tick and result.fuel == fuel
  claim are_true_of(result, body, descent.deck_at(F64(tick) * tick_seconds))

  deck = descent.deck_at(F64(tick) * tick_seconds)
  altitude = max(body.y - deck.y, 0.0)
  fall_speed = deck.vy - body.vy
  Readings {
    clock: clock_at(tick),
    altitude: Tenths.measure(altitude),
    fall_speed: Tenths.measure(fall_speed),
    braking_room: Tenths.measure(altitude - braking_distance(fall_speed, fuel)),
    offset: Tenths.measure(body.x - deck.x),
    drift: Tenths.measure(body.vx - deck.vx),
    tilt: Tenths.measure(body.tilt),
    fuel,
  }
}

// The five readings that a landing is judged by are those of this body, seen from this deck.
pub spec fn are_true_of(readings: Readings, body: Body, deck: Body) -> Bool {
  is_reading_of(readings.altitude, max(body.y - deck.y, 0.0))
    and is_reading_of(readings.fall_speed, deck.vy - body.vy)
    and is_reading_of(readings.offset, body.x - deck.x)
    and is_reading_of(readings.drift, body.vx - deck.vx)
    and is_reading_of(readings.tilt, body.tilt)
}

// This allows for drag, but not for the booster getting lighter, so it's a little cautious.
fn braking_distance(fall_speed: F64, fuel: Fuel) -> F64 {
  if fall_speed <= 0.0 { return 0.0 }
  slowing = drag / mass(fuel)
  (slowing * fall_speed * fall_speed / (full_acceleration(fuel) - gravity)).log1p()
    / (2.0 * slowing)
}
