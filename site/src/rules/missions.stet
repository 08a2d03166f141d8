// The missions, and the twenty descents that each is made of.
import math { tau }
import random
import ./cards { Card, at_most, burn, coast, descend, lean, touchdown }
import ./engine { Restarts }
import ./physics { Body, Descent, wind_at }
import ./tenths { Tenths }

pub const fleet_size = 20

// Winds run from `wind` to the left to as much to the right.
pub table Mission | title: Str | wind: F64 | swell: F64 | least_fuel_kg: Int | most_fuel_kg: Int
    | restarts: Restarts {
  first_light | "First light"   | 12.0 | 0.6 | 4800 | 5600 | 3
  crosswind   | "Crosswind"     | 17.0 | 1.2 | 3600 | 6000 | 2
  fumes       | "On fumes"      | 7.0  | 0.9 | 2450 | 2900 | 1
  long_way    | "Long way home" | 8.0  | 0.9 | 6800 | 7600 | 2
  night_storm | "Night storm"   | 18.0 | 3.0 | 3100 | 3900 | 1
}

// The restarts again, as README.md gives them. Every other claim takes its limit from the table.
claim Mission.first_light.restarts == 3
claim Mission.crosswind.restarts == 2 and Mission.long_way.restarts == 2
claim Mission.fumes.restarts == 1 and Mission.night_storm.restarts == 1

pub table briefing(mission: Mission) -> Str {
  :first_light => "A gentle sea, and fuel to spare. The first draft nearly works, but one of its handovers is mistimed."
  :crosswind   => "The wind scatters the fleet, and some boosters are far heavier than others. Steer all the way down, and try the braking room gauge."
  :fumes       => "The payload was heavy, so the tanks are nearly dry. Light the engine late, and don't hang about."
  :long_way    => "The barge is far off, and a glide gets there too low and too fast. Spend one restart on an early push, and keep the other for the landing."
  :night_storm => "A gale, a heaving deck, little fuel and a single restart. A plan that lands all twenty here is worth showing off."
}

// Where the boosters are when the plan takes over, before each gets its own wind and speed.
table entry(mission: Mission) -> Body {
  :first_light or :crosswind => Body { x: -650.0, y: 3000.0, vx: 45.0, vy: -170.0 }
  :fumes                     => Body { x: 750.0, y: 3000.0, vx: -45.0, vy: -170.0 }
  :long_way                  => Body { x: -2300.0, y: 3400.0, vx: 30.0, vy: -120.0 }
  :night_storm               => Body { x: 600.0, y: 2800.0, vx: -55.0, vy: -170.0 }
}

// The plan that a mission opens with. Each has a flaw for the player to find.
pub fn Mission.first_draft(self) -> List<Card> {
  match self {
    :first_light => [
      coast(at_most(:altitude, 1300)),
      lean(20, at_most(:altitude, 660)),
      burn(100, :barge, at_most(:fall_speed, 15)),
      descend(4, :barge, touchdown),
    ]
    :crosswind => [
      coast(at_most(:altitude, 1800)),
      lean(15, at_most(:altitude, 650)),
      burn(100, :barge, at_most(:fall_speed, 15)),
      descend(4, :upright, touchdown),
    ]
    :fumes => [
      lean(15, at_most(:altitude, 560)),
      burn(100, :barge, at_most(:fall_speed, 20)),
      descend(3, :barge, touchdown),
    ]
    :long_way => [
      lean(20, at_most(:braking_room, 20)),
      burn(100, :barge, at_most(:fall_speed, 15)),
      descend(4, :barge, touchdown),
    ]
    :night_storm => [
      coast(at_most(:altitude, 600)),
      burn(100, :barge, at_most(:fall_speed, 5)),
      coast(at_most(:braking_room, 10)),
      descend(3, :upright, touchdown),
    ]
  }
}

// A mission's descents are the same every time, so a better score means a better plan.
pub fn Mission.descents(self) -> List<Descent> {
  claim result.size == fleet_size
  claim every descent in result { descent.restarts == @restarts }

  start = entry(self)
  var rng = random.new(Int(self))
  winds = spread(edit rng, -@wind, @wind)
  loads = spread(edit rng, F64(@least_fuel_kg), F64(@most_fuel_kg))
  swells = spread(edit rng, @swell / 3.0, @swell)
  var descents = List<Descent>()
  for i in 0..fleet_size {
    // A booster has been falling through its wind for a while, and so is already carried by it.
    vx = start.vx + wind_at(winds[i], start.y)
    descents.push(Descent {
      fuel: Tenths.of_whole(loads[i].to_int_clamped(0, 9000)),
      restarts: @restarts,
      start: Body { ..start, vx, vy: start.vy + 30.0 * (rng.float() - 0.5) },
      wind: winds[i],
      swell: swells[i],
      wave_period: 8.0 + 4.0 * rng.float(),
      wave_phase: 2.0 * tau * rng.float(),
    })
  }

  descents
}

// Even steps in a shuffled order, so that both extremes are always flown.
fn spread(edit rng: random.Rng, low: F64, high: F64) -> List<F64> {
  var values = List.filled_by(fleet_size, i => low + (high - low) * F64(i) / F64(fleet_size - 1))
  rng.shuffle(edit values)
  values
}
