// An attempt is one plan, flown by all of a mission's boosters.
import json { Json }
import ./cards { Card }
import ./flight { Flight, fly, is_judged_by_the_limits, keeps_to_its_cards, keeps_to_its_engine }
import ./landing { is_safe_touchdown }
import ./missions { Mission }
import ./physics { Descent }

// Boosters are numbered from 1.
pub data Booster { key number: Int, descent: Descent, flight: Flight }

pub fn Booster.is_down_at(self, tick: Int) -> Bool { @flight.end() <= tick }

pub type Attempt {
  pub readonly mission: Mission,
  pub readonly cards: List<Card>,
  pub readonly boosters: List<Booster>,
}
  claim @boosters.size == 20 and every i, booster in @boosters { booster.number == i + 1 }
  // The three rules hold of whatever the page shows and scores.
  claim every booster in @boosters { keeps_to_its_cards(booster.flight, @cards) }
  claim every booster in @boosters {
    keeps_to_its_engine(booster.flight, booster.descent.fuel, @mission.restarts)
  }
  claim every booster in @boosters { is_judged_by_the_limits(booster.flight) }
  // So does all else that `fly` claims, since each booster flew these cards on its own descent.
  claim every i, booster in @boosters { identical(booster.descent, @mission.descents()[i]) }
  claim every booster in @boosters { booster.flight == fly(@cards, booster.descent) }

pub fn Attempt.new(mission: Mission, cards: [Card]) -> Attempt {
  claim result.mission == mission and result.cards == cards

  var boosters = List<Booster>()
  for i, descent in mission.descents() {
    boosters.push(Booster { number: i + 1, descent, flight: fly(cards, descent) })
  }

  Attempt { mission, cards, boosters }
}

pub fn Attempt.booster(self, number: Int) -> read Booster {
  claim result.number == number

  @boosters[number - 1]
}

// The tick at which the last booster comes down.
pub fn Attempt.end(self) -> Int {
  claim every booster in @boosters { booster.flight.end() <= result }
  claim any booster in @boosters { booster.flight.end() == result }

  @boosters.map(booster => booster.flight.end()).max() else 0
}

spec fn is_safe(booster: Booster) -> Bool { is_safe_touchdown(booster.flight.touchdown()) }

pub data Tally { landed: Int, lost: Int }

pub fn Attempt.tally_at(self, tick: Int) -> Tally {
  claim result.landed == @boosters.count(it => it.flight.end() <= tick and is_safe(it))
  claim result.lost == @boosters.count(it => it.flight.end() <= tick and not is_safe(it))

  down = @boosters.count(booster => booster.is_down_at(tick))
  landed = @boosters.count(booster => booster.is_down_at(tick) and booster.flight.has_landed)
  Tally { landed, lost: down - landed }
}

// How many boosters are in the air with this card in control.
pub fn Attempt.flying_on(self, card: Size, tick: Size) -> Int {
  @boosters.count(booster => not booster.is_down_at(tick) and booster.flight.at(tick).phase == card)
}

// `spare_fuel_kg` is the mean that the landed boosters have left, rounded down. It breaks ties.
pub data Score { landed: Int, spare_fuel_kg: Int }
pub Score is Ordered

// This is the name that saved scores have.
pub Score is Json { spare_fuel_kg as "spare_fuel" }

pub fn Attempt.score(self) -> Score {
  spec fuel = @boosters.sum(it => if is_safe(it) { Int(it.flight.touchdown().fuel) } else { 0 })
  claim result.landed == @boosters.count(is_safe)
  claim result.spare_fuel_kg == if result.landed == 0 { 0 } else { fuel / (10 * result.landed) }

  fuel_left = @boosters.filter_map(booster => {
    if booster.flight.has_landed { some(booster.flight.touchdown().fuel) } else { none }
  })

  mean = fuel_left.sum() / max(fuel_left.size, 1)
  Score { landed: fuel_left.size, spare_fuel_kg: mean.whole_down() }
}
