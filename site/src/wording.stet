// The debrief's phrases and sentences.

pub fn wind(speed: F64) -> Text {
  "{if speed < 0.0 { "←" } else { "→" }} {speed.abs().to_fixed(1)}"
}
