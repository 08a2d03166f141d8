import ./cards { Card, at_least, at_most, burn, descend, lean, touchdown }
import ./missions { Mission }

// A plan that lands all twenty.
pub fn solution(mission: Mission) -> List<Card> {
  landing: List<Card> = [
    lean(25, at_most(:braking_room, 0)),
    burn(100, :barge, at_most(:fall_speed, 10)),
    descend(4, if mission == :long_way { :barge } else { :against_drift }, touchdown),
  ]
  if mission == :long_way { [burn(100, :barge, at_least(:drift, 90))] + landing } else { landing }
}
