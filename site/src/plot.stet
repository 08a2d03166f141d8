// Where an instrument trace goes in its strip.
import ./rules/flight { Flight, Sample }
import ./rules/instruments { Gauge, ticks_per_second }
import ./rules/landing { Limit }
import ./rules/tenths { Tenths }

pub const width = 240.0
pub const height = 40.0
const margin = 4.0

pub type Channel = gauge(Gauge) | throttle

pub fn Channel.label(self) -> Str {
  match self {
    :gauge(gauge) => gauge.label
    :throttle => "throttle"
  }
}

pub fn Channel.read_from(self, sample: Sample) -> Tenths {
  match self {
    :gauge(gauge) => sample.readings.on(gauge)
    :throttle => Tenths.of_whole(sample.throttle())
  }
}

pub fn Channel.show(self, reading: Tenths) -> Text {
  match self {
    :gauge(gauge) => gauge.show(reading)
    :throttle => "{reading.whole_down()}%"
  }
}

pub fn Channel.limit(self) -> Limit? { Limit.all.first_where(limit => self == :gauge(limit.gauge)) }

// The ticks at the left and right edges of the strips.
pub data Span { from: Size, to: Size }

pub const ending_seconds = 5

pub fn ending_of(flight: Flight) -> Span {
  Span { from: max(flight.end() - ending_seconds * ticks_per_second, 0), to: flight.end() }
}

// How far across a tick is, from 0 at the left edge to 1 at the right.
pub fn Span.share(self, tick: Int) -> F64 { F64(tick - @from) / F64(@to - @from) }

pub fn Span.tick_at(self, share: F64) -> Int {
  (F64(@from) + share * F64(@to - @from)).round().to_int_clamped(@from, @to)
}

// A strip runs from `low` at the bottom to `high` at the top, and may have a line at a limit.
pub type Plot {
  channel: Channel,
  span: Span,
  pub readonly low: Tenths,
  pub readonly high: Tenths,
  pub readonly limit: Limit?,
}

// The scale always includes zero and the limit, and all that these flights read within the span.
pub fn Plot.new(channel: Channel, span: Span, flights: [Flight], limit: Limit?) -> Plot {
  high = Tenths.of_whole(if channel == :throttle { 100 } else { limit?.most else 1 })
  var plot = Plot { channel, span, low: 0, high, limit }
  for flight in flights {
    for tick in span.from..=span.to {
      reading = channel.read_from(flight.at(tick))
      plot.low = min(plot.low, reading)
      plot.high = max(plot.high, reading)
    }
  }

  plot
}

pub fn Plot.x(self, tick: Int) -> F64 { (width * @span.share(tick)).round_to(1) }

pub fn Plot.y(self, reading: Tenths) -> F64 {
  share = F64(reading - @low) / F64(@high - @low)
  (height - margin - share * (height - 2.0 * margin)).round_to(1)
}

// The `points` of an SVG polyline.
pub fn Plot.points(self, samples: [Sample]) -> Text {
  samples
    .filter(sample => @span.from <= sample.readings.tick() <= @span.to)
    .map(sample => "{@x(sample.readings.tick())},{@y(@channel.read_from(sample))}")
    .join(" ")
}
