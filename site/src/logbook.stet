// What's kept in the browser between visits: each mission's plan and its best score.
import json { Json }
import storage
import ./rules/attempt { Score }
import ./rules/cards { Card }
import ./rules/missions { Mission }
import ./rules/plan { Cards }

data Progress { cards: Cards? = none, best: Score? = none }
Progress is Json

// The keys are the missions' names.
data Logbook { last_mission: Mission = :first_light, missions: Map<Text, Progress> = Map() }
Logbook is Json

live saved = storage.slot("logbook", Logbook {})

pub fn last_mission() -> Mission { @saved.value.last_mission }

pub fn cards_for(mission: Mission) -> Cards {
  @saved.value.missions.get(mission.name)?.cards else mission.first_draft()
}

pub fn best_for(mission: Mission) -> Score? { @saved.value.missions.get(mission.name)?.best }

pub fn save_mission(mission: Mission) { @saved.change(it => it.last_mission = mission) }

pub fn save_cards(mission: Mission, cards: [Card]) {
  @saved.change(it => it.missions.get_or_insert(mission.name, Progress {}).cards = cards)
}

pub fn save_score(mission: Mission, score: Score) {
  @saved.change(it => {
    edit progress = it.missions.get_or_insert(mission.name, Progress {})
    progress.best = max(score, progress.best else score)
  })
}
