// A plan as it's edited: a short list of cards, each with an id that stays with it when it's moved.
import ./cards { Card, touchdown }

// The brief asks for a few phases.
pub const most_cards = 8

pub type Cards = List<Card> where it.size <= most_cards

pub data Row { id: Int, card: Card }

pub type Plan { pub readonly rows: List<Row>, next_id: Int } where rows.size <= most_cards
  // An id names one card, so an edit can't land on another.
  claim every row in @rows { row.id < @next_id }
  claim every i, a in @rows {
    every j, b in @rows { i == j or a.id != b.id }
  }

pub fn Plan.new(cards: [Card]) -> Plan {
  require cards.size <= most_cards
  claim result.cards() == cards

  Plan { rows: List.filled_by(cards.size, id => Row { id, card: cards[id] }), next_id: cards.size }
}

pub fn Plan.cards(self) -> List<Card> { @rows.map(row => row.card) }

pub fn Plan.is_full(self) -> Bool { @rows.size == most_cards }

pub fn Plan.position(self, id: Int) -> Size? { @rows.find_where(row => row.id == id) }

// A new card goes last, or else before the one that runs to touchdown, so that it gets a turn.
pub fn Plan.add(edit self, card: Card) {
  spec before = old @rows
  claim if before.size == 8 {
    @rows == before
  } else {
    any at in 0..=before.size {
      @rows == before[..at] + [Row { id: old @next_id, card }] + before[at..]
    }
  }

  if @is_full() { return }
  position = @rows.find_where(row => row.card.until == touchdown) else @rows.size
  @rows.insert(position, Row { id: @next_id, card })
  @next_id += 1
}

pub fn Plan.remove(edit self, id: Int) {
  claim @rows == (old @rows).filter(row => row.id != id)

  @rows.retain(row => row.id != id)
}

pub fn Plan.set(edit self, id: Int, card: Card) {
  claim @rows == (old @rows).map(row => if row.id == id { Row { id, card } } else { row })

  position = @position(id) else return
  @rows[position].card = card
}

pub fn Plan.move(edit self, from: Size, to: Size) {
  require from < @rows.size and to < @rows.size
  spec before = old @rows
  claim @rows.size == before.size and @rows[to] == before[from]
  claim @rows[..to] + @rows[to + 1..] == before[..from] + before[from + 1..]

  row = @rows.remove(from)
  @rows.insert(to, row)
}
