// How a flight ended, in words.
import ./flight { Flight }
import ./landing { Limit, deck_reach }
import ./tenths { Tenths }

pub table Fate | label: Str {
  landed       | "Landed"
  splashed     | "In the sea"
  off_the_mark | "Off the mark"
  too_fast     | "Too fast"
  skidded      | "Skidded"
  tipped       | "Tipped over"
}

pub fn fate_of(flight: Flight) -> Fate {
  claim (result == :landed) == flight.has_landed

  // A loss is never named for a limit that it met, and only a miss of the whole deck is a splash.
  spec last = flight.touchdown()
  claim if result == :off_the_mark { not -250 <= last.offset <= 250 }
  claim if result == :too_fast { last.fall_speed > 50 }
  claim if result == :skidded { not -30 <= last.drift <= 30 }
  claim if result == :tipped { not -50 <= last.tilt <= 50 }
  claim if last.altitude <= 0 { (result == :splashed) == (not -450 <= last.offset <= 450) }

  if flight.has_landed { return :landed }
  if flight.touchdown().on(:distance) > Tenths.of_whole(deck_reach) { return :splashed }

  // A flight that breaks no limit and isn't a landing ran out of time, and is given up to the sea.
  broken =
    Limit.all.first_where(limit => not limit.is_met(flight.touchdown())) else return :splashed
  match broken {
    :position => :off_the_mark
    :fall_speed => :too_fast
    :drift => :skidded
    :tilt => :tipped
  }
}
