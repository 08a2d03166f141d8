// What's kept in the browser between visits: each mission's plans and its best score.
import json { Json }
import storage
import ./rules/attempt { Score }
import ./rules/missions { Mission }
import ./rules/plan { Cards }
import ./rules/progress { Progress }

// The keys are the missions' names.
data Logbook { last_mission: Mission = :first_light, missions: Map<Text, Progress> = Map() }
Logbook is Json

live saved = storage.slot("logbook", Logbook {}, from_text: read_logbook)

fn read_logbook(text: Str) -> Logbook? { json.try_decode<Logbook>(text) }

pub fn last_mission() -> Mission { @saved.value.last_mission }

pub fn cards_for(mission: Mission) -> Cards {
  @saved.value.missions.get(mission.name)?.cards else mission.first_draft()
}

pub fn set_aside_for(mission: Mission) -> List<Cards> {
  @saved.value.missions.get(mission.name)?.set_aside else []
}

pub fn best_for(mission: Mission) -> Score? { @saved.value.missions.get(mission.name)?.best }

pub fn save_mission(mission: Mission) { @saved.change(it => it.last_mission = mission) }

pub fn save_cards(mission: Mission, cards: Cards, edited_from: Cards?) {
  @saved.change(
    it => it.missions.get_or_insert(mission.name, Progress()).save_cards(cards, edited_from)
  )
}

pub fn save_score(mission: Mission, score: Score) {
  @saved.change(it => it.missions.get_or_insert(mission.name, Progress()).save_score(score))
}
