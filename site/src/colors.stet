// The colors that mean something, which the cards, the trails and the traces share.
import ./rules/cards { Card, Maneuver }

pub const landed: Literal = "#5eeaa0"
pub const lost: Literal = "#ff7a7a"

pub table of_maneuver(maneuver: Maneuver) -> Literal {
  :coast   => "#b4bff0"
  :lean    => "#4fd8f0"
  :burn    => "#ffa63d"
  :descend => "#f58ad8"
}

// A booster that has run out of cards is gray.
pub fn of_phase(cards: [Card], phase: Size) -> Literal {
  if phase < cards.size { of_maneuver(cards[phase].maneuver) } else { "#8a909c" }
}
