// The attempt that's on show, and how far through it the replay is. Every flight is worked out
// before the first frame, so the frame rate and the speed can't change what happens.
import ./logbook
import ./rules/attempt { Attempt }
import ./rules/cards { Card }
import ./rules/diagnosis { diagnose }
import ./rules/instruments { ticks_per_second }
import ./rules/missions { Mission, fleet_size }
import ./sky/endings { ticks_to_settle }

pub const speeds = [1, 3, 8]

pub var attempt = Attempt(logbook.last_mission(), logbook.cards_for(logbook.last_mission()))

// Whether the plan was the person's own when this flight started. Only then can it set a best.
var is_own = true

pub var speed = 3
pub var is_playing = true

// The number of the booster whose debrief is open.
pub var selected: Int? = none

// This is in ticks, and lies between two while the replay is running.
pub var playhead = 0.0

pub live tick: Size = @playhead.floor().to_int_clamped(0, @length)
pub live length = @attempt.end() + ticks_to_settle
pub live clock = min(@tick, @attempt.end())
pub live tally = @attempt.tally_at(@tick)
pub live is_over = @tick >= @attempt.end()

pub live blame = if @selected is some(number) { diagnose(@attempt, number) } else { none }

pub fn start(mission: Mission, cards: [Card], is_own_plan: Bool) {
  @attempt = Attempt(mission, cards)
  @is_own = is_own_plan
  @selected = none
  @playhead = 0.0
  @is_playing = true
}

pub fn select(number: Int?) { @selected = number }

// Steps forward or back through the fleet, and wraps around.
pub fn select_next(step: Int) {
  @selected = if @selected is some(number) {
    (number - 1 + step).floor_mod(fleet_size) + 1
  } else {
    1
  }
}

pub fn set_speed(times: Int) { @speed = times }

pub fn play_or_pause() {
  if @tick >= @length { @playhead = 0.0 }
  @is_playing = not @is_playing
}

pub fn go_to(to: Int) {
  @playhead = F64(to.clamp(0, @length))
  @is_playing = false
}

// Someone who has asked for less motion arrives at the end of the replay, and can play it from
// there.
pub fn spare_the_motion() {
  if prefers_stillness() { go_to(@length) }
}

pub fn prefers_stillness() -> Bool { Window.matches_media("(prefers-reduced-motion: reduce)") }

// A score is only logged once it's been seen, so that the mission's tab doesn't give it away.
task log_score {
  run while @is_over and @is_own
  restart on @attempt.mission, @attempt.cards

  logbook.save_score(@attempt)
}

task play {
  run while @is_playing

  var last_frame = await Window.next_frame()
  while @tick < @length {
    now = await Window.next_frame()

    // A hidden tab gets no frames, so a long gap counts as a short one.
    @playhead += min(now - last_frame, 250.0) / 1000.0 * F64(@speed * ticks_per_second)
    last_frame = now
  }

  go_to(@length)
}
