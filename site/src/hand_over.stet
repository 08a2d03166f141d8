// The button that ends a card at the moment on show, and the line that says what it will do.
import ./desk
import ./launch
import ./replay
import ./rules/offer { offer_at }
import ./wording

// What a press would do. It's none while the replay is playing.
live offered = if replay.selected is some(number) and not replay.is_playing {
  offer_at(desk.plan.cards(), replay.attempt, number, replay.tick)
} else {
  none
}

// This doesn't scroll to the sky, since the person is still at work on the traces.
fn hand_over_here() {
  some(:ready(handover)) = @offered else return
  booster = replay.selected
  desk.set_condition(handover.card, handover.until)
  launch.fly_without_scrolling()
  replay.select(booster)
  replay.go_to(handover.tick)
}

// After one press the button is for the next card, so the rest of a double click is ignored.
pub view HandOver() {
  <div class="hand-over">
    <button
      class="small"
      aria-describedby="hand-over-line"
      disabled={@offered is not some(:ready(_))}
      on.click={if event.click_count < 2 { hand_over_here() }}
    >
      "Hand over here"
    </button>
    <p id="hand-over-line">{wording.hand_over(@offered)}</p>
  </div>
}
