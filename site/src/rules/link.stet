// A mission and a plan as the text of a link, such as
// "42~fumes~burn.100.barge.fall_speed.at_most.20". The number is the size of the rest. It comes
// first, so that what's left of a cut link can't pass for an older link, which has no number.
import ./cards { Aim, Card, Comparison, Condition, Maneuver }
import ./instruments { Gauge }
import ./missions { Mission }
import ./plan { Cards, most_cards }

pub data Shared { mission: Mission, cards: Cards }

pub fn encode(shared: Shared) -> Text {
  var text: Text = shared.mission.name
  for card in shared.cards {
    text.add("~{card.maneuver.name}.{card.amount}.{card.aim.name}")
    text.add(".{card.until.gauge.name}.{card.until.comparison.name}.{card.until.threshold}")
  }

  "{text.size}~{text}"
}

pub fn decode(text: Str) -> Shared? {
  // A link can come from anyone.
  claim never panics

  (first, rest) = text.cut('~')
  size = first.to_int() else return decode_plan(text)
  if rest is some(plan) and plan.size == size { decode_plan(plan) } else { none }
}

fn decode_plan(text: Str) -> Shared? {
  parts = text.split('~').list()
  mission = try Mission.from_name(try parts.first())
  var cards = List<Card>()
  for part in parts[1..] { cards.push(try decode_card(part)) }

  if cards.size <= most_cards { Shared { mission, cards } } else { none }
}

// However much is lost from its end, a link doesn't open.
pub proof fn cut_link_is_refused(shared: Shared, start: Str) {
  require encode(shared).starts_with(start) and start.size < encode(shared).size
  claim decode(start) is none
}

fn decode_card(text: Str) -> Card? {
  words = text.split('.').list()
  [name, number, aim, gauge, comparison, threshold] = words else return none
  maneuver = try Maneuver.from_name(name)
  amount = try number_within(number, maneuver.least, maneuver.most)
  until = try decode_condition(gauge, comparison, threshold)
  Card { maneuver, amount, aim: try Aim.from_name(aim), until }
}

fn decode_condition(name: Str, comparison: Str, number: Str) -> Condition? {
  gauge = try Gauge.from_name(name)
  threshold = try number_within(number, gauge.least, gauge.most)
  Condition { gauge, comparison: try Comparison.from_name(comparison), threshold }
}

fn number_within(text: Str, least: Int, most: Int) -> Int? {
  number = try text.to_int()
  if least <= number <= most { number } else { none }
}
