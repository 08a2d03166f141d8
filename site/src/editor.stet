// The list of cards, and the buttons that add to it and fly it.
import icons { Icon }
import extra/sortable { Sortable }
import ./card_form { CardForm }
import ./colors
import ./desk
import ./explorer
import ./launch
import ./rules/cards { Maneuver, touchdown }
import ./rules/plan { most_cards }

pub view Editor() {
  <section class="editor" aria-label="Flight plan">
    <Toolbar/>
    <div class="cards" key={desk.mission} tabindex="-1">
      <Sortable
        items={desk.plan.slots}
        id={slot => slot.id}
        name={slot => Text(slot.card.maneuver.label)}
        label="Cards"
        by_handle_only
        on.move={desk.move_card(value.from.index, value.to.index)}
      >
        view row(slot) {
          position = desk.plan.position(slot.id) else return
          <CardForm
            card={slot.card}
            position={position}
            is_explored={slot.id == explorer.card_id}
            on.explore={explorer.open(slot.id)}
            on.edit={desk.set_card(slot.id, value)}
            on.slide={desk.slide_amount(slot.id, value)}
            on.remove={desk.remove_card(slot.id)}
          />
        }
      </Sortable>
      if desk.plan.slots.is_empty() {
        <p class="note">"With no cards, the boosters just fall. Add one below."</p>
      } else if not desk.plan.slots.any(slot => slot.card.until == touchdown) {
        <p class="note">"When the last card hands over, the engine shuts down."</p>
      }
      if desk.plan.is_full() {
        <p class="note">"A plan holds at most {most_cards} cards."</p>
      }
    </div>
    <footer>
      <div class="new-cards" role="group" aria-label="Add a card">
        for maneuver in Maneuver.all {
          <button
            class="small"
            style.color={colors.of_maneuver(maneuver)}
            aria-label="Add {maneuver.label}"
            disabled={desk.plan.is_full()}
            on.click={desk.add_card(maneuver)}
          >
            "+ {maneuver.label}"
          </button>
        }
      </div>
      <button class="fly" class.primary={not launch.is_flown} on.click={launch.fly()}>
        <Icon name={icons.rocket}/>
        if launch.is_flown { "Fly it again" } else { "Fly the new plan" }
      </button>
    </footer>
  </section>
}

view Toolbar() {
  <header>
    <h2>"Flight plan"</h2>
    <button
      class="icon ghost small"
      aria-label="Undo"
      data-tip="Undo"
      disabled={not desk.can_undo}
      on.click={desk.step_back()}
    >
      <Icon name={icons.undo_2}/>
    </button>
    <button
      class="icon ghost small"
      aria-label="Redo"
      data-tip="Redo"
      disabled={not desk.can_redo}
      on.click={desk.step_forward()}
    >
      <Icon name={icons.redo_2}/>
    </button>
    <button class="ghost small" data-tip="Go back to the first draft" on.click={desk.start_over()}>
      "Reset"
    </button>
  </header>
}
