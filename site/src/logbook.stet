// What's kept in the browser between visits: each mission's plans and its best score.
import json { Json }
import storage
import ./rules/attempt { Attempt, Score }
import ./rules/missions { Mission }
import ./rules/plan { Cards }
import ./rules/progress { Progress }
import ./rules/worksheet { Source }

// The keys are the missions' names.
data Logbook { last_mission: Mission = :first_light, missions: Map<Text, Progress> = Map() }
Logbook is Json

live saved = storage.slot("logbook", Logbook {}, from_text: read_logbook)

fn read_logbook(text: Str) -> Logbook? {
  json.decode_saved<Logbook>(text) catch _ { return salvage(text) }
}

// A part that can't be read, such as a card from a later version of the page, costs only that part.
fn salvage(text: Str) -> Logbook? {
  saved_json = json.parse(text) catch _ { return none }
  name = saved_json.at("last_mission").text() catch _ { "" }
  var logbook = Logbook { last_mission: Mission.from_name(name) else :first_light }
  for member in try saved_json.at("missions").as_object() {
    logbook.missions[member.name] = Progress.salvage(member.value)
  }

  logbook
}

pub fn last_mission() -> Mission { @saved.value.last_mission }

pub fn cards_for(mission: Mission) -> Cards {
  @saved.value.missions.get(mission.name)?.cards else mission.first_draft()
}

pub fn set_aside_for(mission: Mission) -> List<Cards> {
  @saved.value.missions.get(mission.name)?.set_aside else []
}

pub fn best_for(mission: Mission) -> Score? { @saved.value.missions.get(mission.name)?.best }

pub fn best_cards_for(mission: Mission) -> Cards? {
  @saved.value.missions.get(mission.name)?.best_cards
}

pub fn save_mission(mission: Mission) { @saved.change(it => it.last_mission = mission) }

pub fn save_cards(mission: Mission, cards: Cards, source: Source) {
  @saved.change(it => it.missions.get_or_insert(mission.name, Progress()).save_cards(cards, source))
}

pub fn save_score(attempt: Attempt) {
  @saved.change(
    it => it.missions.get_or_insert(attempt.mission.name, Progress()).save_score(attempt)
  )
}
