// The title, and a tab for each mission.
import icons { Icon }
import widgets/tabs
import ./arrivals
import ./desk
import ./logbook
import ./manual { Manual }
import ./rules/missions { Mission, fleet_size }
import ./sharing

pub view TopBar() {
  var is_reading = false

  <header>
    <h1>"Landing on the " <span>"Barge"</span></h1>
    <tabs.Tabs
      id="missions"
      class="missions"
      aria-label="Missions"
      items={Mission.all}
      selected={desk.mission}
      on.select={arrivals.open_mission(value)}
    >
      view label(mission) {
        {mission.title}
        if logbook.best_for(mission) is some(best) {
          <small class.good={best.landed == fleet_size}>"{best.landed}/{fleet_size}"</small>
        }
      }
    </tabs.Tabs>
    <button class="ghost small" on.click={sharing.copy_link()}>
      <Icon name={icons.link}/>"Share"
    </button>
    <button class="ghost small" on.click={@is_reading = true}>
      <Icon name={icons.book_open}/>"How to play"
    </button>
  </header>
  if @is_reading { <Manual on.close={@is_reading = false}/> }
}
