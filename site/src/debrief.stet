// The panel beside the sky, which shows the whole fleet until a booster is selected.
import ./briefing { Briefing }
import ./replay
import ./report { Report }
import ./roster { Roster }

pub view Debrief() {
  <section class="debrief" id="debrief" aria-label="Debrief" tabindex="-1">
    if replay.selected is some(number) {
      <Report booster={replay.attempt.booster(number)}/>
    } else {
      <Briefing mission={replay.attempt.mission}/>
      <Roster/>
    }
  </section>
}
