// A survey flies a plan once for each of a setting's values, and its rows make the map.
import fields
import ./attempt { Attempt, Score }
import ./cards { Card }
import ./fate { Fate, fate_of }
import ./missions { Mission }
import ./setting { Setting, Step, is_only_change }

// What came of flying a plan, without the flights. The fates are in the order of the boosters'
// numbers.
pub data Outcome { fates: List<Fate>, score: Score }

// An outcome that has been worked out. It says of which plan, so that one from before an edit can't
// be taken for another's.
pub type Known {
  pub readonly mission: Mission,
  pub readonly cards: List<Card>,
  pub readonly outcome: Outcome,
}
  claim @outcome.fates.size == 20
  claim is_what_flying_gives(@mission, @cards, @outcome.fates, @outcome.score)

spec fn is_what_flying_gives(mission: Mission, cards: [Card], fates: [Fate], score: Score) -> Bool {
  flown = Attempt(mission, cards)
  score == flown.score() and fates == flown.boosters.map(booster => fate_of(booster.flight))
}

pub fn Known.new(mission: Mission, cards: [Card]) -> Known {
  claim result.mission == mission and result.cards == cards

  flown = Attempt(mission, cards)
  fates = flown.boosters.map(booster => fate_of(booster.flight))
  Known { mission, cards, outcome: Outcome { fates, score: flown.score() } }
}

// `position` is that of the card whose setting is varied.
pub data Survey {
  mission: Mission,
  cards: List<Card>,
  position: Size,
  setting: Setting,
  step: Step,
} where position < cards.size

pub fn Survey.card(self) -> Card { @cards[@position] }

pub fn Survey.present(self) -> Int { @setting.value_in(@card()) }

// The plan, with this value for the setting.
pub fn Survey.cards_with(self, value: Int) -> List<Card> {
  require @setting.allows(@card(), value)

  var cards = @cards
  cards[@position] = @setting.with_value(@card(), value)
  cards
}

// One row of the map. It's blank, with no outcome, until the plan has been flown with its value.
pub data Row { value: Int, outcome: Outcome? }
pub Row is fields.Fields

pub fn Row.flown(self) -> read Outcome {
  require @outcome is not none

  @outcome else panic("the row is blank")
}

// Each row takes its outcome from `known`, which may hold those of any other plans too.
pub fn Survey.rows(self, known: [Known]) -> List<Row> {
  claim result.map(row => row.value) == @setting.values_around(@card(), @step)
  claim every row in result { differs_only_by(self, @cards_with(row.value), row.value) }
  claim every row in result {
    if row.outcome is some(it) {
      is_what_flying_gives(@mission, @cards_with(row.value), it.fates, it.score)
    }
  }

  claim every row in result {
    (row.outcome is none)
      == not known.any(it => it.mission == @mission and it.cards == @cards_with(row.value))
  }

  @setting.values_around(@card(), @step).map(value => {
    cards = @cards_with(value)
    Row {
      value,
      outcome: known.first_where(it => it.mission == @mission and it.cards == cards)?.outcome,
    }
  })
}

spec fn differs_only_by(survey: Survey, cards: [Card], value: Int) -> Bool {
  cards.size == survey.cards.size and every i, was in survey.cards {
    if i == survey.position {
      is_only_change(was, cards[i], survey.setting, value)
    } else {
      cards[i] == was
    }
  }
}

// The row to fly next, which is the blank one nearest the present value.
pub fn Survey.next_blank(self, rows: [Row]) -> Row? {
  claim (result is none) == every row in rows { row.outcome is not none }

  rows.filter(row => row.outcome is none).min_by(row => (row.value - @present()).abs())
}

// What the columns can be ordered by.
pub type Order = number | wind | fuel | swell

// The boosters' numbers, lowest first. A wind to the left is lower than one to the right.
pub fn Order.numbers(self, mission: Mission) -> List<Int> {
  descents = mission.descents()
  List.filled_by(descents.size, i => i + 1).sorted_by(number => match self {
    :number => F64(number)
    :wind => descents[number - 1].wind
    :fuel => F64(descents[number - 1].fuel)
    :swell => descents[number - 1].swell
  })
}
