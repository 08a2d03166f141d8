// What a mission asks for, and what to do next.
import ./arrivals
import ./launch
import ./logbook
import ./replay
import ./rules/instruments { Gauge }
import ./rules/missions { Mission, briefing, fleet_size }

pub view Briefing(mission: Mission) {
  live best = logbook.best_for(mission)

  <h2>{mission.title}</h2>
  <p>{briefing(mission)}</p>
  <div class="record">
    <p class="facts">
      "The engine has {mission.restarts.with_noun("restart", "restarts")}."
      if @best is some(best) and best.landed > 0 {
        " Your best is {best.landed} landed, with {Gauge.fuel.show_whole(best.spare_fuel_kg)} left on average."
      }
    </p>
    if @best is some(best) and best.landed > 0 and logbook.best_cards_for(mission) is not none {
      <button class="small" on.click={launch.fly_best()}>"Fly my best"</button>
    }
  </div>
  <div class="next" role="status"><NextStep mission={mission}/></div>
}

view NextStep(mission: Mission) {
  if not replay.is_over {
    <p class="muted">
      "Twenty boosters are flying one plan, each with its own wind, fuel and swell."
    </p>
  } else if replay.attempt.boosters.first_where(it => not it.flight.has_landed) is some(lost) {
    <p>"{replay.tally.lost} lost. Select a splash or a red buoy to see why."</p>
    <button class="small primary" on.click={replay.select(lost.number)}>"Show me one"</button>
  } else {
    <p class="good">
      "All twenty landed, with {Gauge.fuel.show_whole(replay.attempt.score().spare_fuel_kg)} left on average!"
    </p>
    if Mission.all.get(Int(mission) + 1) is some(next) {
      <button class="small primary" on.click={arrivals.open_mission(next)}>"Next mission"</button>
    }
  }
}
