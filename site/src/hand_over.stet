// The button that ends a card at the moment on show, and the line that says what it will do.
import ./desk
import ./wording

// After one press the button is for the next card, so the rest of a double click is ignored.
pub view HandOver() {
  <div class="hand-over">
    <button
      class="small"
      aria-describedby="hand-over-line"
      disabled={desk.offered is not some(:ready(_))}
      on.click={if event.click_count < 2 { desk.hand_over_here() }}
    >
      "Hand over here"
    </button>
    <p id="hand-over-line">{wording.hand_over(desk.offered)}</p>
  </div>
}
