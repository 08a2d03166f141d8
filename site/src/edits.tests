// The ways in which a person changes part of a plan, for the tests that try each of them.
import test_tabs { BrowserTab }
import ./helpers { enter, fly_the_plan, fly_to_the_end, move_first_card_down, open_debrief }

pub type Edit =
  | slide(slider: Text, through: List<Text>)
  | enter(field: Text, typed: Text)
  | choose(menu: Text, option: Text)
  | click(button: Text)
  | move_first_card
  | take_remedy
  | hand_over_at(tick: Int)
  | fly_row(card: Int, value: Text)

pub fn make(tab: BrowserTab, change: Edit) {
  match change {
    :slide(slider, values) => for value in values { tab.type(slider, value) }
    :enter(field, typed) => enter(tab, field, typed)
    :choose(menu, option) => tab.type(menu, option)
    :click(button) => tab.click(button)
    :move_first_card => move_first_card_down(tab)
    :take_remedy => {
      _ = fly_to_the_end(tab)
      for button in ["Show me one", "Make that change and fly"] { tab.click(button) }
    }
    :hand_over_at(tick) => {
      fly_the_plan(tab)
      open_debrief(tab, 1, tick: tick)
      tab.click("Hand over here")
    }
    :fly_row(card, value) => for button in ["Explore card {card}", "Fly {value}"] {
      tab.click(button)
    }
  }
}
