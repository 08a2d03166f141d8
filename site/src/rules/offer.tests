import ./cards { Comparison, at_least, at_most, burn, coast, lean }
import ./flight { Flight }
import ./missions { Mission }
import ./solutions { solution }
import ./tenths { Tenths }

fn first_light_offer(cards: [Card], tick: Size) -> Offer {
  offer_at(cards, Attempt(:first_light, cards), 1, tick)
}

test "a reading is rounded up for at most and down for at least, on either side of zero" {
  for (tenths, up, down) in [(138, 14, 13), (130, 13, 13), (-1, 0, -1), (-138, -13, -14)] {
    readings = Readings { fall_speed: Tenths(tenths) }
    expect moved_to(at_most(:fall_speed, 99), readings) == at_most(:fall_speed, up)
    expect moved_to(at_least(:fall_speed, 99), readings) == at_least(:fall_speed, down)
  }
}

test "it's the rounded threshold that has to be in the gauge's range" {
  expect moved_to(at_most(:tilt, 0), Readings { tilt: -300 }) == at_most(:tilt, 30)
  expect moved_to(at_most(:tilt, 0), Readings { tilt: -301 }) is none
  expect moved_to(at_least(:tilt, 0), Readings { tilt: -309 }) == at_least(:tilt, 30)
  expect moved_to(at_most(:fall_speed, 0), Readings { fall_speed: -1009 })?.threshold == -100
  expect moved_to(at_least(:fall_speed, 0), Readings { fall_speed: -1001 }) is none
}

test "a moment isn't offered if an earlier reading meets its threshold too" {
  by_clock = [coast(at_least(:clock, 10))]
  at_five = Handover { card: 0, until: at_least(:clock, 5), tick: 50 }
  expect first_light_offer(by_clock, 50) == :ready(at_five)
  expect first_light_offer(by_clock, 53) == :sooner(at_five)

  // The fuel is steady in a Coast, and the altitude moves away from a threshold that's above it.
  for until in [at_most(:fuel, 0), at_least(:altitude, 5000)] {
    expect first_light_offer([coast(until)], 0) is :ready(Handover { tick: 0, .. })
    expect first_light_offer([coast(until)], 50) is :sooner(Handover { tick: 0, .. })
  }
}

test "readings from before a card's turn don't count against it" {
  cards = [coast(at_most(:altitude, 1300)), coast(at_least(:clock, 15))]
  at_once = Handover { card: 1, until: at_least(:clock, 10), tick: 101 }
  expect first_light_offer(cards, 101) == :ready(at_once)
  expect first_light_offer(cards, 102) == :sooner(at_once)
}

test "a climb of over 100 m/s is off the fall speed's gauge" {
  cards = [burn(100, :upright, at_least(:fall_speed, 300))]
  expect first_light_offer(cards, 150) == :out_of_range(0, :fall_speed)
}

test "with no cards, or with others than were flown, nothing is offered" {
  expect first_light_offer([], 0) == :out_of_cards
  expect offer_at([], Attempt(:fumes, solution(:fumes)), 1, 50) == :not_flown
}

// The rule again, from the log alone. It tries every threshold in turn, and flies nothing.
fn plain_offer(cards: [Card], flight: Flight, tick: Size) -> Offer {
  if tick >= flight.end() { return :down }
  card = flight.at(tick).phase
  Condition { gauge, comparison, .. } = cards.get(card)?.until else return :out_of_cards
  reading = Int(flight.at(tick).readings.on(gauge))
  for threshold in gauge.least..=gauge.most {
    spare = if comparison == :at_most { 10 * threshold - reading } else { reading - 10 * threshold }
    if not (0 <= spare < 10) { continue }
    until = Condition { gauge, comparison, threshold }
    first = flight.samples.find_where(it => it.phase == card and until.is_true_of(it.readings))
    handover = Handover { card, until, tick: first else panic("no reading meets it") }
    return if handover.tick < tick { :sooner(handover) } else { :ready(handover) }
  }

  :out_of_range(card, gauge)
}

fn compare_throughout(mission: Mission, cards: [Card], number: Int) {
  attempt = Attempt(mission, cards)
  flight = attempt.booster(number).flight
  for tick in 0..=flight.end() + 1 {
    expect offer_at(cards, attempt, number, tick) == plain_offer(cards, flight, tick)
  }
}

test "the offer is the plain rule's at every tick of a winning flight" {
  mission = each(Mission.all)
  compare_throughout(mission, solution(mission), 7)
}

test "the offer is the plain rule's on every gauge, in a burn that climbs off the scale" {
  (gauge, comparison) = (each(Gauge.all), each(Comparison.all))
  threshold = if comparison == :at_most { gauge.least } else { gauge.most }
  climb = burn(100, :barge, Condition { gauge, comparison, threshold })
  compare_throughout(:long_way, [lean(20, at_most(:altitude, 3000)), climb], 20)
}

type Number = Int where 1 <= it <= 20

test "the offer is the plain rule's for any plan" (
  mission: Mission,
  cards: List<Card>,
  number: Number,
  tick: u8,
) {
  attempt = Attempt(mission, cards)
  expect offer_at(cards, attempt, number, tick)
    == plain_offer(cards, attempt.booster(number).flight, tick)
}
