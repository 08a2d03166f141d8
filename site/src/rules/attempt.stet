// An attempt is one plan, flown by all of a mission's boosters.
import json { Json }
import ./cards { Card }
import ./flight { Flight, fly }
import ./missions { Mission }
import ./physics { Descent }

// Boosters are numbered from 1.
pub data Booster { key number: Int, descent: Descent, flight: Flight }

pub fn Booster.is_down_at(self, tick: Int) -> Bool { @flight.end() <= tick }

pub type Attempt {
  pub readonly mission: Mission,
  pub readonly cards: List<Card>,
  pub readonly boosters: List<Booster>,
}

pub fn Attempt.new(mission: Mission, cards: [Card]) -> Attempt {
  var boosters = List<Booster>()
  for i, descent in mission.descents() {
    boosters.push(Booster { number: i + 1, descent, flight: fly(cards, descent) })
  }

  Attempt { mission, cards, boosters }
}

pub fn Attempt.booster(self, number: Int) -> read Booster { @boosters[number - 1] }

// The tick at which the last booster comes down.
pub fn Attempt.end(self) -> Int { @boosters.map(booster => booster.flight.end()).max() else 0 }

pub data Tally { landed: Int, lost: Int }

pub fn Attempt.tally_at(self, tick: Int) -> Tally {
  down = @boosters.count(booster => booster.is_down_at(tick))
  landed = @boosters.count(booster => booster.is_down_at(tick) and booster.flight.has_landed)
  Tally { landed, lost: down - landed }
}

// How many boosters are in the air with this card in control.
pub fn Attempt.flying_on(self, card: Size, tick: Size) -> Int {
  @boosters.count(booster => not booster.is_down_at(tick) and booster.flight.at(tick).phase == card)
}

// `spare_fuel` is the mean that the landed boosters have left, in whole kilograms. It breaks ties.
pub data Score { landed: Int, spare_fuel: Int }
pub Score is Ordered
pub Score is Json

pub fn Attempt.score(self) -> Score {
  fuel_left = @boosters.filter_map(booster => {
    if booster.flight.has_landed { some(booster.flight.touchdown().fuel) } else { none }
  })

  Score { landed: fuel_left.size, spare_fuel: fuel_left.sum() / max(fuel_left.size, 1) / 10 }
}
