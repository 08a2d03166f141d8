// The sky, with its scoreboard and the replay's controls.
import browser
import icons { Icon }
import ./finger { scroll_guard }
import ./replay
import ./rules/instruments { show_time }
import ./rules/missions { fleet_size }
import ./sky/camera { Shot }
import ./sky/sky { Sky }

pub view Stage() {
  var shot = Shot.follow

  <section class="stage" id="stage" aria-label="Replay">
    <div class="window">
      <Sky shot={@shot}/>
      <div class="overlay">
        <Scoreboard/>
        <div class="segmented shots" role="group" aria-label="Camera">
          for choice in Shot.all {
            <button class="small" aria-pressed={choice == @shot} on.click={@shot = choice}>
              {choice.label}
            </button>
          }
        </div>
      </div>
    </div>
    <Transport/>
  </section>
}

view Scoreboard() {
  <div class="scoreboard" class.won={replay.tally.landed == fleet_size}>
    <p class="landed"><strong>{replay.tally.landed}</strong>" of {fleet_size} landed"</p>
    <p class="others">
      "{replay.tally.lost} lost, {fleet_size - replay.tally.landed - replay.tally.lost} in the air"
    </p>
  </div>
}

view Transport() {
  live slider = scroll_guard(on.pick: replay.go_to(value))

  <div class="transport">
    <button
      class="icon ghost"
      aria-label={if replay.is_playing { "Pause" } else { "Play" }}
      on.click={replay.play_or_pause()}
    >
      <Icon name={if replay.is_playing { icons.pause } else { icons.play }}/>
    </button>
    <button
      class="icon ghost"
      aria-label="Skip to the end"
      data-tip="Skip to the end"
      on.click={replay.go_to(replay.length)}
    >
      <Icon name={icons.skip_forward}/>
    </button>
    <input
      type="range"
      aria-label="Flight time"
      aria-valuetext={show_time(replay.clock)}
      min="0"
      max={replay.length}
      value={replay.tick}
      on.mount={@slider.watch(element)}
      on.input={@slider.pick(value)}
    />
    <span class="clock">{show_time(replay.clock)}</span>
    <div class="segmented" role="group" aria-label="Replay speed">
      for speed in replay.speeds {
        <button
          class="small"
          aria-pressed={speed == replay.speed}
          on.click={replay.set_speed(speed)}
        >
          "{speed}×"
        </button>
      }
    </div>
  </div>
}
