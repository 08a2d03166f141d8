// A plan as it's edited: a short list of cards, each with an id that stays with it when it's moved.
import ./cards { Card, touchdown }

// The brief asks for a few phases.
pub const most_cards = 8

pub type Cards = List<Card> where it.size <= most_cards

pub data Slot { id: Int, card: Card }

pub type Plan { pub readonly slots: List<Slot>, next_id: Int } where slots.size <= most_cards
  // An id names one card, so an edit can't land on another.
  claim every slot in @slots { slot.id < @next_id }
  claim every i, a in @slots {
    every j, b in @slots { i == j or a.id != b.id }
  }

pub fn Plan.new(cards: [Card]) -> Plan {
  require cards.size <= most_cards
  claim result.cards() == cards

  Plan {
    slots: List.filled_by(cards.size, id => Slot { id, card: cards[id] }),
    next_id: cards.size,
  }
}

pub fn Plan.cards(self) -> List<Card> { @slots.map(slot => slot.card) }

pub fn Plan.is_full(self) -> Bool { @slots.size == most_cards }

pub fn Plan.position(self, id: Int) -> Size? { @slots.find_where(slot => slot.id == id) }

// A new card goes last, or else before the one that runs to touchdown, so that it gets a turn.
pub fn Plan.add(edit self, card: Card) {
  spec before = old @slots
  claim if before.size == 8 {
    @slots == before
  } else {
    any at in 0..=before.size {
      @slots == before[..at] + [Slot { id: old @next_id, card }] + before[at..]
    }
  }

  if @is_full() { return }
  position = @slots.find_where(slot => slot.card.until == touchdown) else @slots.size
  @slots.insert(position, Slot { id: @next_id, card })
  @next_id += 1
}

pub fn Plan.remove(edit self, id: Int) {
  claim @slots == (old @slots).filter(slot => slot.id != id)

  @slots.retain(slot => slot.id != id)
}

pub fn Plan.set(edit self, id: Int, card: Card) {
  claim @slots == (old @slots).map(slot => if slot.id == id { Slot { id, card } } else { slot })

  position = @position(id) else return
  @slots[position].card = card
}

pub fn Plan.move(edit self, from: Size, to: Size) {
  require from < @slots.size and to < @slots.size
  spec before = old @slots
  claim @slots.size == before.size and @slots[to] == before[from]
  claim @slots[..to] + @slots[to + 1..] == before[..from] + before[from + 1..]

  slot = @slots.remove(from)
  @slots.insert(to, slot)
}
