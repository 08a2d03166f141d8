// The canvas, and the loop that repaints it.
import browser
import ../presses { click_guard }
import ../replay
import ../rules/attempt { Attempt }
import ./barge
import ./buoys
import ./camera { Camera, Frame, Point, Shot, frame_for }
import ./fleet { Scene }
import ./picking
import ./scenery

// The camera closes most of the gap to its target in this many milliseconds.
const camera_lag = 140.0

pub view Sky(shot: Shot) {
  var camera = Camera(Frame {}, 1.0, 1.0)
  var is_pointing = false
  live guard = click_guard(on.pick: replay.select(value))
  live target = frame_for(shot, replay.attempt, replay.tick)

  fn animate(canvas: HTMLCanvasElement) {
    pen = canvas.get_context("2d") else return
    is_still = replay.prefers_stillness()
    var last_frame = await Window.next_frame()
    var frame = @target
    loop {
      now = await Window.next_frame()
      frame = frame.toward(@target, 1.0 - ((last_frame - now) / camera_lag).exp())
      last_frame = now
      fit_to_screen(canvas, pen)
      @camera = Camera(frame, F64(canvas.client_width), F64(canvas.client_height))
      paint(pen, scene_of(replay.attempt, @camera), if is_still { 0.0 } else { now / 1000.0 })
    }
  }

  fn booster_under(event: PointerEvent) -> Int? {
    picking.booster_at(scene_of(replay.attempt, @camera), Point { x: event.x, y: event.y })
  }

  // To a keyboard, the sky is a slider that steps through the boosters.
  <canvas
    role="slider"
    tabindex="0"
    aria-label="Selected booster in the sky"
    aria-valuemax={replay.attempt.boosters.size}
    aria-valuenow={replay.selected else 0}
    class.pointing={@is_pointing}
    on.mount={await animate(element)}
    on.pointermove={@is_pointing = booster_under(event) is not none}
    on.keydown.left={replay.select_next(-1)}
    on.keydown.right={replay.select_next(1)}
    on.mousedown={@guard.note_press(booster_under(event))}
    on.click={@guard.click(booster_under(event))}
  ></canvas>
}

fn scene_of(attempt: Attempt, camera: Camera) -> Scene {
  Scene { attempt, camera, playhead: replay.playhead, selected: replay.selected }
}

fn paint(pen: CanvasRenderingContext2D, scene: Scene, seconds: F64) {
  scenery.draw(pen, scene.camera, scene.attempt.mission, seconds)
  barge.draw(pen, scene.camera)
  if scene.attempt.mission == :night_storm { barge.draw_night_lights(pen, scene.camera) }
  if replay.blame is some(blame) { fleet.draw_rerun(pen, scene.camera, blame.rerun.flight) }
  fleet.draw(pen, scene)
  buoys.draw(pen, scene)
}

// Gives the canvas a pixel for each of the screen's, while the pen goes on using CSS pixels.
fn fit_to_screen(canvas: HTMLCanvasElement, pen: CanvasRenderingContext2D) {
  ratio = min(window.device_pixel_ratio, 2.0)
  width = (F64(canvas.client_width) * ratio).to_int_clamped(1, 8192)
  height = (F64(canvas.client_height) * ratio).to_int_clamped(1, 8192)
  if canvas.width != width { canvas.width = width }
  if canvas.height != height { canvas.height = height }
  pen.set_transform(ratio, 0, 0, ratio, 0, 0)
}
