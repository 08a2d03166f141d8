// Flies one booster by a list of cards. The page's three rules are claims about the log that
// results, which is all that the page ever draws.
import ./autopilot { Command }
import ./cards { Card, holds }
import ./engine { Engine, Fuel, fuel_per_percent }
import ./instruments { Gauge, Readings, ticks_per_second }
import ./landing { is_landing, is_safe_on, is_safe_touchdown, is_touching, rounding_is_fair }
import ./physics { Body, Descent, are_true_of, read_instruments }
import ./tenths { Tenths }

// A booster runs dry and falls long before this. It's here so that every flight plainly ends.
pub const last_tick = Gauge.clock.most * ticks_per_second

// One tick of a flight: what the instruments read, and what was then done about it.
pub data Sample {
  readings: Readings,
  // The position of the card in control, which is past the end once every card has handed over.
  phase: Size,
  burned: Fuel = 0,
  // Whether the card asked for thrust and got none.
  is_refused: Bool = false,
}

pub fn Sample.throttle(self) -> Int { @burned / fuel_per_percent }

// Only `fly` can make one. It has a sample for each tick, and the last is the touchdown.
pub type Flight { pub readonly samples: List<Sample>, pub readonly has_landed: Bool }
  where samples.size > 0
  claim @samples.size <= last_tick + 1
  claim @has_landed == is_safe_touchdown(@samples[@samples.size - 1].readings)

// A phase ends at the first tick when its condition is true, and its burn ends with it.
pub spec fn keeps_to_its_cards(flight: Flight, cards: [Card]) -> Bool {
  samples = flight.samples
  (every tick in 0..samples.size { is_handed_over_on_time(cards, samples, tick) })
    and (every sample in samples { sample.burned == 0 or is_powered(cards, sample.phase) })
}

// The engine never burns without fuel, or exceeds its restarts.
pub spec fn keeps_to_its_engine(flight: Flight, fuel: Tenths, restarts: Int) -> Bool {
  (every sample in flight.samples { sample.burned <= sample.readings.fuel })
    and flight.samples.sum(sample => sample.burned) == fuel - flight.touchdown().fuel
    and flight.touchdown().fuel >= 0
    and ignitions(flight.samples) <= restarts
}

// A landing meets every limit at once, at the first contact.
pub spec fn is_judged_by_the_limits(flight: Flight) -> Bool {
  flight.has_landed == is_safe_touchdown(flight.touchdown())
    and (every tick in 0..flight.end() { flight.samples[tick].readings.altitude > 0 })
}

pub fn fly(cards: [Card], descent: Descent) -> Flight {
  claim keeps_to_its_cards(result, cards)
  claim keeps_to_its_engine(result, descent.fuel, descent.restarts)
  claim is_judged_by_the_limits(result)

  // A flight that gave up early, or never lit its engine, would keep those rules too.
  claim result.touchdown().altitude <= 0 or result.end() >= 1800
  claim every tick in 0..result.end() { is_obeyed(cards, descent, result.samples, tick) }

  // Every reading is true of a booster whose only thrust came from the fuel that the log burned.
  claim every tick in 0..result.samples.size { is_read_truly(cards, descent, result.samples, tick) }
  claim result.has_landed == ends_safely(cards, descent, result)

  var body = descent.start, engine = Engine(descent.fuel, descent.restarts)
  var samples = List<Sample>(), phase: Size = 0
  loop {
    invariant every tick in 0..samples.size { is_handed_over_on_time(cards, samples, tick) }
    invariant phase == phase_before(samples, samples.size) and phase <= cards.size
    invariant samples.sum(sample => sample.burned) == descent.fuel - engine.fuel
    invariant ignitions(samples) == descent.restarts - engine.restarts_left
    invariant engine.is_lit == ends_lit(samples)
    invariant every tick in 0..samples.size { is_obeyed(cards, descent, samples, tick) }
    invariant identical(body, body_after(cards, descent, samples))
    invariant every tick in 0..samples.size { is_read_truly(cards, descent, samples, tick) }

    readings = read_instruments(descent, body, samples.size, engine.fuel)
    phase = hand_over(cards, phase, readings)
    if is_touching(readings) or samples.size >= last_tick {
      proof rounding_is_fair(readings, body, deck_for(descent, readings))
      samples.push(Sample { readings, phase })
      prove every tick in 0..samples.size { is_handed_over_on_time(cards, samples, tick) }
      return Flight { samples, has_landed: is_landing(readings) }
    }

    command = if phase < cards.size {
      autopilot.command(cards[phase], readings)
    } else {
      Command {}
    }

    burned = engine.run(command.throttle)
    samples.push(Sample {
      readings,
      phase,
      burned,
      is_refused: command.throttle > 0 and burned == 0,
    })

    body.turn_toward(command.tilt)
    body.advance(descent.wind, engine.fuel, burned)
  }
}

// A card whose condition is already true when its turn comes hands over in the same tick.
fn hand_over(cards: [Card], from: Size, readings: Readings) -> Size {
  claim from <= result <= max(from, cards.size)
  claim every ended in from..result { holds(cards[ended].until, readings) }
  claim result >= cards.size or not holds(cards[result].until, readings)

  var phase = from
  while phase < cards.size and cards[phase].until.is_true_of(readings) { phase += 1 }

  phase
}

// Control never goes back, each card that gave it up at this tick had a true condition, and the
// card that holds it has a false one.
spec fn is_handed_over_on_time(cards: [Card], samples: [Sample], tick: Int) -> Bool {
  require 0 <= tick < samples.size

  before = phase_before(samples, tick)
  Sample { readings, phase, .. } = samples[tick]
  before <= phase <= cards.size
    and (every ended in before..phase { holds(cards[ended].until, readings) })
    and (phase == cards.size or not holds(cards[phase].until, readings))
}

spec fn phase_before(samples: [Sample], tick: Int) -> Int {
  require 0 <= tick <= samples.size

  if tick == 0 { 0 } else { samples[tick - 1].phase }
}

spec fn is_powered(cards: [Card], phase: Size) -> Bool {
  phase < cards.size and cards[phase].maneuver is :burn | :descend
}

// A powered card gets thrust unless the fuel or the restarts are spent, and a Burn gets its own
// throttle, or else the last of the fuel.
spec fn is_obeyed(cards: [Card], descent: Descent, samples: [Sample], tick: Int) -> Bool {
  require 0 <= tick < samples.size

  Sample { readings, phase, burned, is_refused } = samples[tick]
  if not is_powered(cards, phase) { return not is_refused }
  can_light = ends_lit(samples[..tick]) or ignitions(samples[..tick]) < descent.restarts
  if readings.fuel == 0 or not can_light { return is_refused and burned == 0 }
  card = cards[phase]
  not is_refused
    and burned > 0
    and (card.maneuver != :burn or Int(burned) == min(3 * card.amount, Int(readings.fuel)))
}

// Counts the ticks that burn fuel when the tick before didn't.
spec fn ignitions(samples: [Sample]) -> Int {
  if samples.is_empty() { return 0 }
  earlier = samples[..samples.size - 1]
  ignitions(earlier) + (if ends_lit(samples) and not ends_lit(earlier) { 1 } else { 0 })
}

spec fn ends_lit(samples: [Sample]) -> Bool {
  samples.size > 0 and samples[samples.size - 1].burned > 0
}

spec fn is_read_truly(cards: [Card], descent: Descent, samples: [Sample], tick: Int) -> Bool {
  require 0 <= tick < samples.size

  readings = samples[tick].readings
  Int(readings.clock) == tick
    and readings.fuel == descent.fuel - samples[..tick].sum(sample => sample.burned)
    and are_true_of(
      readings,
      body_after(cards, descent, samples[..tick]),
      deck_for(descent, readings),
    )
}

spec fn ends_safely(cards: [Card], descent: Descent, flight: Flight) -> Bool {
  body = body_after(cards, descent, flight.samples[..flight.end()])
  is_safe_on(deck_for(descent, flight.touchdown()), body)
}

spec fn deck_for(descent: Descent, readings: Readings) -> Body {
  descent.deck_at(F64(readings.clock) * 0.1)
}

// Where these ticks leave the booster, worked out from the log alone. In each, the card in control
// steers it, the fuel that was burned pushes it, and the fuel that's left weighs it down.
spec fn body_after(cards: [Card], descent: Descent, samples: [Sample]) -> Body {
  Sample { readings, phase, burned, .. } = samples.last() else return descent.start
  var body = body_after(cards, descent, samples[..samples.size - 1])
  body.turn_toward(
    if phase < cards.size { autopilot.command(cards[phase], readings).tilt } else { 0.0 }
  )
  body.advance(descent.wind, max(readings.fuel - burned, 0), burned)
  body
}

// The tick of the touchdown.
pub fn Flight.end(self) -> Size { @samples.size - 1 }

pub fn Flight.touchdown(self) -> Readings { @samples[@end()].readings }

// A flight that's over stays as it was at touchdown.
pub fn Flight.at(self, tick: Size) -> Sample { @samples[min(tick, @end())] }

// The tick at which a card handed over, or none if the flight ended first.
pub fn Flight.handover(self, card: Size) -> Size? {
  claim if result is some(tick) { tick < @samples.size and @samples[tick].phase > card }
  claim every tick in 0..(result else @samples.size) { @samples[tick].phase <= card }

  @samples.find_where(sample => sample.phase > card)
}

// The ticks for which one card was in control. A card that was passed over has none.
pub data Stretch { key phase: Size, from: Size, to: Size }

pub fn Flight.stretches(self) -> List<Stretch> {
  claim result.sum(stretch => stretch.to - stretch.from) == @end()
  claim every i in 1..result.size { result[i - 1].to == result[i].from }
  claim every stretch in result {
    every tick in stretch.from..stretch.to { @at(tick).phase == stretch.phase }
  }

  var stretches = List<Stretch>(), from: Size = 0
  for tick in 1..=@end() {
    if tick == @end() or @samples[tick].phase != @samples[from].phase {
      stretches.push(Stretch { phase: @samples[from].phase, from, to: tick })
      from = tick
    }
  }

  stretches
}
