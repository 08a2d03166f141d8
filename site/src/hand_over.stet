// The button that ends a card at the moment on show, and the line that says what it will do.
import ./desk
import ./wording

pub view HandOver() {
  <div class="hand-over">
    <button
      class="small"
      aria-describedby="hand-over-line"
      disabled={desk.offered is not some(:ready(_))}
      on.click={desk.hand_over_here()}
    >
      "Hand over here"
    </button>
    <p id="hand-over-line">{wording.hand_over(desk.offered)}</p>
  </div>
}
