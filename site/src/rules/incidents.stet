// The things in a flight that its author probably didn't intend.
import ./cards { Card }
import ./flight { Flight }

pub type Incident =
  | ran_dry(tick: Size)
  | no_restart(card: Size)
  | passed_over(card: Size)
  | out_of_cards(tick: Size)

pub fn incidents_of(cards: [Card], flight: Flight) -> List<Incident> {
  in_the_air = flight.samples[..flight.end()]
  var incidents = List<Incident>()
  for card in 0..(in_the_air.last()?.phase else 0) {
    if not in_the_air.any(sample => sample.phase == card) { incidents.push(:passed_over(card)) }
  }

  if in_the_air.first_where(it => it.is_refused and it.readings.fuel > 0) is some(sample) {
    incidents.push(:no_restart(sample.phase))
  }

  if in_the_air.find_where(sample => sample.readings.fuel == 0) is some(tick) {
    incidents.push(:ran_dry(tick))
  }

  if in_the_air.find_where(sample => sample.phase == cards.size) is some(tick) {
    incidents.push(:out_of_cards(tick))
  }

  incidents
}
