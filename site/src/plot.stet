// Where an instrument trace goes in its strip.
import ./rules/flight { Flight, Sample }
import ./rules/instruments { Gauge }

pub const width = 240.0
pub const height = 40.0
const margin = 4.0

pub type Channel = gauge(Gauge) | throttle

pub fn Channel.label(self) -> Str {
  match self {
    :gauge(gauge) => gauge.label
    :throttle => "throttle"
  }
}

pub fn Channel.read_from(self, sample: Sample) -> Int {
  match self {
    :gauge(gauge) => sample.readings.on(gauge)
    :throttle => sample.throttle()
  }
}

pub fn Channel.show(self, reading: Int) -> Text {
  match self {
    :gauge(gauge) => gauge.show(reading)
    :throttle => "{reading}%"
  }
}

// A strip spans `ticks` from left to right, and `low` to `high` from bottom to top.
pub type Plot { channel: Channel, ticks: Int, pub readonly low: Int, pub readonly high: Int }

// The scale always includes zero.
pub fn Plot.new(channel: Channel, ticks: Int, flights: [Flight]) -> Plot {
  var plot = Plot { channel, ticks, low: 0, high: if channel == :throttle { 100 } else { 10 } }
  for flight in flights {
    for sample in flight.samples {
      plot.low = min(plot.low, channel.read_from(sample))
      plot.high = max(plot.high, channel.read_from(sample))
    }
  }

  plot
}

pub fn Plot.x(self, tick: Int) -> F64 { (width * F64(tick) / F64(@ticks)).round_to(1) }

pub fn Plot.y(self, sample: Sample) -> F64 {
  share = F64(@channel.read_from(sample) - @low) / F64(@high - @low)
  (height - margin - share * (height - 2.0 * margin)).round_to(1)
}

// The `points` of an SVG polyline.
pub fn Plot.points(self, samples: [Sample]) -> Text {
  samples.map(sample => "{@x(sample.readings.clock)},{@y(sample)}").join(" ")
}
