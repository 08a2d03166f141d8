// The barge, drawn in meters from the middle of its deck, with y running down.
import browser
import ../rules/landing { Limit, deck_reach }
import ./camera { Camera }
import ./shapes { Pen, disc, glow, polygon }

// The searchlights reach this many pixels into the sky.
const beam_height = 150.0

pub fn draw(pen: Pen, camera: Camera) {
  // The floodlights mark the spot even when the barge is a speck.
  reach = max(60.0 * camera.scale_x, 44.0)
  glow(pen, camera.deck, reach, reach * 0.4, "255 236 190", 0.25)

  pen.save()
  pen.translate(camera.deck.x, camera.deck.y)
  pen.scale(camera.scale_x, camera.sprite_scale())
  draw_hull(pen)
  draw_end(pen, lamp: "#6dffa8")
  pen.scale(-1, 1)
  draw_end(pen, lamp: "#ff6b6b")
  pen.restore()
}

// From far off at night, the hull is as dark as the sea, so it's picked out in light. This fades as
// the camera closes in. It's drawn in pixels, so that it's as easy to see on a phone.
pub fn draw_night_lights(pen: Pen, camera: Camera) {
  reach = max(F64(deck_reach) * camera.scale_x, 9.0)
  depth = max(5.0 * camera.scale_x, 7.0)
  meters_in_view = camera.deck.y / camera.scale_y
  pen.save()
  pen.global_alpha = ((meters_in_view - 300.0) / 300.0).clamp(0.0, 1.0)
  glow(pen, camera.deck, reach + 50.0, 34.0, "255 226 150", 0.55)
  pen.translate(camera.deck.x, camera.deck.y)
  pen.fill_style = "#dfe6f5"
  polygon(pen, [(-reach, 0.0), (reach, 0.0), (reach - 3.0, depth), (3.0 - reach, depth)])
  pen.fill_style = "#ffd23f"
  stripe = F64(Limit.position.most) * camera.scale_x
  pen.fill_rect(-stripe, 0, 2.0 * stripe, 3)

  beam = pen.create_linear_gradient(0, 0, 0, -beam_height)
  beam.add_color_stop(0, "rgb(255 240 200 / 0.7)")
  beam.add_color_stop(1, "rgb(255 240 200 / 0)")
  pen.fill_style = beam
  for side in [-1.0, 1.0] {
    polygon(pen, [
      (side * (reach - 3.0), 0.0),
      (side * reach, 0.0),
      (side * (reach + 44.0), -beam_height),
      (side * (reach + 14.0), -beam_height),
    ])
  }

  pen.restore()
}

fn draw_hull(pen: Pen) {
  reach = F64(deck_reach)
  pen.fill_style = "rgb(2 6 16 / 0.35)"
  polygon(pen, [(-reach, 5.0), (reach, 5.0), (reach - 6.0, 8.0), (6.0 - reach, 8.0)])
  pen.fill_style = "#121826"
  polygon(pen, [(-reach, 0.0), (reach, 0.0), (reach - 2.5, 5.0), (2.5 - reach, 5.0)])
  pen.fill_style = "#263044"
  for rib in -6..=6 { pen.fill_rect(F64(rib) * 6.5 - 0.2, 1.0, 0.4, 3.8) }
  pen.fill_style = "rgb(220 235 255 / 0.4)"
  pen.fill_rect(1.0 - reach, 4.8, 2.0 * reach - 2.0, 0.35)
  pen.fill_style = "#59657c"
  pen.fill_rect(-reach, 0, 2.0 * reach, 1.2)

  // The yellow stripe is exactly the stretch in which a landing counts.
  pen.fill_style = "#ffd23f"
  pen.fill_rect(-Limit.position.most, 0, 2 * Limit.position.most, 1.2)
}

fn draw_end(pen: Pen, lamp: Str) {
  reach = F64(deck_reach)
  pen.fill_style = "#1d2638"
  pen.fill_rect(reach - 8.0, -2.8, 7.0, 2.8)
  pen.fill_rect(reach - 2.2, -9.0, 0.4, 7.0)
  polygon(pen, [(reach - 10.5, 0.0), (reach - 8.6, -4.0), (reach - 8.6, 0.0)])
  pen.fill_style = "#ffe9b0"
  for window in 0..3 {
    pen.fill_rect(reach - 7.0 + 1.9 * F64(window), -2.0, 1.0, 0.7)
  }

  pen.fill_style = lamp
  disc(pen, reach - 2.0, -9.2, 0.6)
}
