// What the debrief says went wrong.
import ./launch
import ./replay
import ./rules/diagnosis { Blame }
import ./rules/flight { Flight }
import ./rules/incidents { incidents_of }
import ./wording

pub view Verdict(flight: Flight, blame: Blame?) {
  live incidents = incidents_of(replay.attempt.cards, flight)

  <div class="verdict" class.clean={flight.has_landed}>
    if blame is some(found) {
      <h3>{wording.headline(flight, found)}</h3>
    } else if flight.has_landed {
      <h3>{wording.safely_down(flight)}</h3>
    } else {
      <h3>"No one handover was found to blame"</h3>
    }
    for i, incident in @incidents key i {
      <p class="incident">{wording.incident(flight, incident)}</p>
    }
    if blame is some(found) { <p class="remedy">{wording.remedy(found)}</p> }
    if not flight.has_landed and blame?.rerun.flight.has_landed != true {
      <p class="advice">{wording.advice(flight, @incidents)}</p>
    }
    // Once the cards have changed, the diagnosis is no longer about them.
    if blame is some(found) and launch.is_flown {
      <button
        class="small"
        class.primary={found.fleet_landed > replay.attempt.score().landed}
        on.click={launch.fly_with(found.rerun.card, found.rerun.until)}
      >
        "Make that change and fly"
      </button>
    }
  </div>
}
