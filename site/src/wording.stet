// The phrases and sentences of the debrief and the map.
import ./rules/diagnosis { Blame }
import ./rules/fate { fate_of }
import ./rules/findings { Summary }
import ./rules/flight { Flight }
import ./rules/incidents { Incident }
import ./rules/instruments { Gauge, show_time }
import ./rules/missions { fleet_size }
import ./rules/offer { Offer }
import ./rules/survey { Survey }

pub fn wind(speed: F64) -> Text {
  "{if speed < 0.0 { "←" } else { "→" }} {speed.abs().to_fixed(1)}"
}

pub fn safely_down(flight: Flight) -> Text {
  "Down in {show_time(flight.end())}, with {Gauge.fuel.show(flight.touchdown().fuel)} left"
}

pub fn headline(flight: Flight, blame: Blame) -> Text {
  card = blame.rerun.card
  was = flight.handover(card) else return "Card {card + 1} was too late: it never handed over"
  better = blame.rerun.flight.handover(card) else return "Card {card + 1} handed over too early"
  "Card {card + 1} handed over {show_time((Int(was) - Int(better)).abs())} too {blame.timing.name}"
}

pub fn remedy(blame: Blame) -> Text {
  outcome = if blame.rerun.flight.has_landed {
    "lands"
  } else {
    "gets nearer the limits but is still lost"
  }

  "With {blame.rerun.until.describe()}, this booster {outcome}, and the fleet scores {blame.fleet_landed} of {fleet_size}."
}

pub fn incident(flight: Flight, what: Incident) -> Text {
  match what {
    :ran_dry(tick) => "The tank ran dry {height_at(flight, tick)} up."
    :out_of_cards(tick) => "The cards ran out {height_at(flight, tick)} up, and it fell from there."
    :no_restart(card) => "Card {card + 1} called for the engine, but no restart was left."
    :passed_over(card) => "Card {card + 1} never acted, since its condition was already true."
  }
}

fn height_at(flight: Flight, tick: Size) -> Text {
  Gauge.altitude.show(flight.at(tick).readings.altitude)
}

// What to try when moving one threshold isn't enough.
pub fn advice(flight: Flight, incidents: [Incident]) -> Text {
  if incidents.any(it => it is :no_restart(_)) {
    return "Coast and Lean shut the engine down. Put the powered cards next to each other."
  }

  if incidents.any(it => it is :ran_dry(_)) {
    return "Hanging on the engine is costly. Fall faster for longer, and slow down at the last."
  }

  match fate_of(flight) {
    :landed => ""
    :splashed | :off_the_mark =>
      "It needs more steering. Lean sooner, or burn toward the barge while it's still high."
    :too_fast => "It needs a full Burn to stop the fall, and then a slow Descend to the deck."
    :skidded => "Get over the deck sooner, and aim the last few meters against the drift."
    :tipped => "Give the last meter or two to a card that's aimed straight up."
  }
}

// The line beside "Hand over here".
pub fn hand_over(offered: Offer?) -> Text {
  what = offered else return "The replay is playing. Pause it, or drag along a trace."
  match what {
    :ready(it) =>
      "Card {it.card + 1} will hand over at {show_time(it.tick)}, with {it.until.describe()}."
    :not_flown => "The plan in the editor isn't the one that was flown. Fly it first."
    :down => "This booster is down. Go to an earlier moment."
    :out_of_cards => "This booster's cards have run out. Go to an earlier moment."
    :out_of_range(card, gauge) => "Card {card + 1}'s threshold would be outside its range, {gauge.least} to {gauge.show_whole(gauge.most)}."
    :sooner(it) => "Card {it.card + 1} would hand over sooner, at {show_time(it.tick)}, with {it.until.describe()}."
  }
}

pub fn summary(survey: Survey, what: Summary) -> Text {
  (setting, card) = (survey.setting, survey.card())
  match what {
    :all_land_between(from, to) =>
      "All twenty land at every value tried from {from.with_commas()} to {setting.show(card, to)}."
    :all_land_at(value, score) => "The best is {setting.show(card, value)}: all twenty land, with {Gauge.fuel.show_whole(score.spare_fuel_kg)} left on average."
    :no_value_suits_all => {
      advice = if setting == :threshold { " Try another gauge." } else { "" }
      "Each lands at some value, but no value lands them all.{advice}"
    }
    :some_never_land(count) => "{count.with_noun("booster lands", "boosters land")} in no row."
  }
}
