// A plan as it's edited: a short list of cards, each with an id that stays with it when it's moved.
import ./cards { Card, touchdown }

// The brief asks for a few phases.
pub const most_cards = 8

pub type Cards = List<Card> where it.size <= most_cards

pub data Row { id: Int, card: Card }

pub type Plan { pub readonly rows: List<Row>, next_id: Int } where rows.size <= most_cards

pub fn Plan.new(cards: [Card]) -> Plan {
  require cards.size <= most_cards

  Plan { rows: List.filled_by(cards.size, id => Row { id, card: cards[id] }), next_id: cards.size }
}

pub fn Plan.cards(self) -> List<Card> { @rows.map(row => row.card) }

pub fn Plan.is_full(self) -> Bool { @rows.size == most_cards }

pub fn Plan.position(self, id: Int) -> Size? { @rows.find_where(row => row.id == id) }

// A new card goes last, or else before the one that runs to touchdown, so that it gets a turn.
pub fn Plan.add(edit self, card: Card) {
  if @is_full() { return }
  position = @rows.find_where(row => row.card.until == touchdown) else @rows.size
  @rows.insert(position, Row { id: @next_id, card })
  @next_id += 1
}

pub fn Plan.remove(edit self, id: Int) { @rows.retain(row => row.id != id) }

pub fn Plan.set(edit self, id: Int, card: Card) {
  position = @position(id) else return
  @rows[position].card = card
}

pub fn Plan.move(edit self, from: Size, to: Size) {
  row = @rows.remove(from)
  @rows.insert(to, row)
}
