// Turns the card that's in control into a throttle and a tilt, going only by the instruments.
import ./cards { Aim, Card }
import ./engine { Throttle, least_throttle }
import ./instruments { Readings }
import ./physics { full_acceleration, gravity }

// Descend is for fine control. It takes a Burn to stop a booster that's falling fast.
pub const most_descend_throttle = 55
pub const most_powered_tilt = 15

// Steering aims at where the booster will be in this many seconds, so that it eases off in time.
const look_ahead = 4.5
const degrees_per_meter = 0.9
const degrees_per_drift = 3.0

// The defaults are what a booster does once it has run out of cards.
pub data Command { throttle: Throttle = 0, tilt: F64 = 0.0 }

pub fn command(card: Card, readings: Readings) -> Command {
  powered_tilt = steer(card.aim, readings, most_powered_tilt)
  match card.maneuver {
    :coast => Command {}
    :lean => Command { tilt: steer(:barge, readings, card.amount) }
    :burn => Command { throttle: card.amount, tilt: powered_tilt }
    :descend => Command { throttle: throttle_to_hold(card.amount, readings), tilt: powered_tilt }
  }
}

fn steer(aim: Aim, readings: Readings, most_degrees: Int) -> F64 {
  drift = readings.drift.units()
  tilt = match aim {
    :upright => 0.0
    :barge => -(readings.offset.units() + drift * look_ahead) * degrees_per_meter
    :against_drift => -drift * degrees_per_drift
  }

  tilt.clamp(-F64(most_degrees), F64(most_degrees))
}

fn throttle_to_hold(fall_speed: Int, readings: Readings) -> Throttle {
  excess = readings.fall_speed.units() - F64(fall_speed)
  percent = 100.0 * (gravity + 2.0 * excess) / full_acceleration(readings.fuel)
  percent.round().to_int_clamped(least_throttle, most_descend_throttle)
}
