// The map that's open, if there is one. Its rows are derived from the plan in the editor, so they
// can't fall behind it.
import worker
import ./desk
import ./launch
import ./replay
import ./rules/cards { Card }
import ./rules/findings { findings_of }
import ./rules/instruments { Gauge }
import ./rules/missions { Mission }
import ./rules/setting { Setting, Step }
import ./rules/survey { Known, Order, Survey }

// `id` is the card's, which stays with it when it's moved. `gauge` is the one that it last had.
data Topic { id: Int, setting: Setting, step: Step, gauge: Gauge }

var topic: Topic? = none
var known: List<Known> = []
pub var order = Order.number

pub live card_id = @topic?.id

pub live open_survey = if @topic is some(Topic { id, setting, step, .. }) {
  desk.plan.position(id).map(position => Survey {
    mission: desk.mission,
    cards: desk.plan.cards(),
    position,
    setting,
    step,
  })
} else {
  none
}

pub live rows = @open_survey?.rows(@known) else []
pub live found = if @open_survey is some(it) { findings_of(it, @rows) } else { none }
live next_blank = @open_survey?.next_blank(@rows)

pub fn open(id: Int) {
  if id != @card_id { begin(id, :threshold) }
  Window.focus("map")
}

pub fn close() { @topic = none }

// Once its card has gone the map is closed for good, since Undo or a new card can bring the id
// back.
pub fn follow_edit() {
  Topic { id, setting, gauge, .. } = @topic else return
  card = @open_survey?.card() else return close()
  if setting == :threshold and card.until.gauge != gauge { begin(id, setting) }
}

pub fn set_setting(setting: Setting) { begin(@card_id else return, setting) }

pub fn set_step(step: Step) {
  if edit @topic is some(it) { it.step = step }
}

pub fn set_order(chosen: Order) { @order = chosen }

// This is the only thing on the map that acts. A cell has a booster, and a whole row has none.
pub fn choose(value: Int, booster: Int?) {
  survey = @open_survey else return
  desk.set_card(@card_id else return, survey.setting.with_value(survey.card(), value))
  launch.fly()
  replay.select(booster)
}

fn begin(id: Int, setting: Setting) {
  card = desk.plan.slots[desk.plan.position(id) else return].card
  @topic = Topic { id, setting, step: setting.first_step(card), gauge: card.until.gauge }
}

// An edit doesn't restart this, since that would end the worker at each move of a slider. The row
// that was under way just fits no row of the new map, and is dropped.
task fly_the_rows {
  run while @next_blank is not none

  while @open_survey is some(survey) and @next_blank is some(row) {
    flown = await fly_apart(survey.mission, survey.cards_with(row.value))
    @known = known_on_the_map() + [flown]
  }
}

fn known_on_the_map() -> List<Known> {
  survey = @open_survey else return []
  plans = @rows.map(row => survey.cards_with(row.value))
  @known.filter(it => it.mission == survey.mission and plans.has(it.cards))
}

// If the worker's script can't be loaded, as when the network has gone, each row takes a frame.
fn fly_apart(mission: Mission, take cards: List<Card>) -> Known {
  if await worker.run(() => Known(mission, cards)) is some(flown) { return flown }
  _ = await Window.next_frame()
  Known(mission, cards)
}
