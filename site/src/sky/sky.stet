// The canvas, and the loop that repaints it.
import browser
import ./barge
import ./camera { Camera, Frame }
import ./scenery

pub view Sky() {
  <canvas role="img" aria-label="The sky over the barge" on.mount={await animate(element)}></canvas>
}

fn animate(canvas: HTMLCanvasElement) {
  pen = canvas.get_context("2d") else return
  loop {
    now = await Window.next_frame()
    fit_to_screen(canvas, pen)
    camera = Camera(Frame {}, F64(canvas.client_width), F64(canvas.client_height))
    scenery.draw(pen, camera, :first_light, now / 1000.0)
    barge.draw(pen, camera)
  }
}

// Gives the canvas a pixel for each of the screen's, while the pen goes on using CSS pixels.
fn fit_to_screen(canvas: HTMLCanvasElement, pen: CanvasRenderingContext2D) {
  ratio = min(window.device_pixel_ratio, 2.0)
  width = (F64(canvas.client_width) * ratio).to_int_clamped(1, 8192)
  height = (F64(canvas.client_height) * ratio).to_int_clamped(1, 8192)
  if canvas.width != width { canvas.width = width }
  if canvas.height != height { canvas.height = height }
  pen.set_transform(ratio, 0, 0, ratio, 0, 0)
}
