// The ways in which the desk is loaded afresh: another mission, a link, or another tab's edit.
import ./desk
import ./explorer
import ./launch
import ./logbook
import ./replay
import ./rules/missions { Mission }
import ./rules/plan { Cards, Plan }

pub fn open_mission(chosen: Mission) {
  if chosen != desk.mission { arrive_at(chosen, none) }
}

pub fn open_linked(chosen: Mission, take cards: Cards) { arrive_at(chosen, Plan(cards)) }

fn arrive_at(chosen: Mission, take linked: Plan?) {
  explorer.close()
  desk.load(chosen, linked)
  logbook.save_mission(chosen)
  launch.fly()
  replay.spare_the_motion()
}

// Another tab's edit shows here too, or the next edit here would take it back. A shared plan that's
// being tried out stays on top, with its cards' ids, and so with its map.
task follow_other_tabs {
  restart on logbook.cards_for(desk.mission)

  own = desk.own_cards else return desk.load(desk.mission, desk.plan)
  if own != logbook.cards_for(desk.mission) {
    explorer.close()
    desk.load(desk.mission, none)
  }
}
