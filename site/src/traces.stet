// A booster's instrument traces, colored by the card that was in control.
import ./colors
import ./plot { Channel, Plot }
import ./replay
import ./rules/cards { Card }
import ./rules/diagnosis { Rerun }
import ./rules/flight { Flight }
import ./rules/instruments { Gauge }

// The clock needs no strip, since it's what they're all drawn against.
const channels: List<Channel> =
  Gauge.all.filter(it => it != :clock).map(it => Channel.gauge(it)) + [Channel.throttle]

pub view Traces(cards: [Card], flight: Flight, rerun: Rerun?) {
  live ticks = max(flight.end(), rerun?.flight.end() else 1)

  <div class="traces">
    <span class="label">"card"</span>
    <div class="bands">
      for stretch in flight.stretches() {
        <span
          style.width="{100.0 * F64(stretch.to - stretch.from) / F64(@ticks)}%"
          style.background-color={colors.of_phase(cards, stretch.phase)}
        >
          if stretch.phase < cards.size {
            <b>"{stretch.phase + 1}"</b>
          } else {
            <b class="word">"none"</b>
          }
        </span>
      }
    </div>
    for channel in channels key channel.label() {
      <p class="label">
        {channel.label()}<strong>{channel.show(channel.read_from(flight.at(replay.tick)))}</strong>
      </p>
      <Strip cards={cards} flight={flight} rerun={rerun} channel={channel} ticks={@ticks}/>
    }
    <span class="label now">"at {Gauge.clock.show(min(replay.tick, flight.end()))}"</span>
    <p class="axis">
      <span>"0 s"</span><span>"drag to replay"</span><span>{Gauge.clock.show(@ticks)}</span>
    </p>
  </div>
  if rerun is not none {
    <p class="legend">
      "The red band runs between the real handover and the better one. Dashed lines are the flight with that change."
    </p>
  }
}

view Strip(cards: [Card], flight: Flight, rerun: Rerun?, channel: Channel, ticks: Int) {
  var is_dragging = false
  live scale = Plot(channel, ticks, [flight, rerun?.flight else flight])

  fn scrub(event: PointerEvent) {
    replay.go_to((F64(ticks) * event.x / event.width).round().to_int_clamped(0, ticks))
  }

  <svg
    viewBox="0 0 {plot.width} {plot.height}"
    role="img"
    aria-label="Trace of {channel.label()}"
    on.pointerdown={
      @is_dragging = event.button == 0
      if @is_dragging { scrub(event) }
    }
    on.pointermove={if @is_dragging { scrub(event) }}
    on.pointerup={@is_dragging = false}
    on.pointercancel={@is_dragging = false}
  >
    if rerun is some(better) {
      was = @scale.x(flight.handover(better.card) else flight.end())
      should_be = @scale.x(better.flight.handover(better.card) else better.flight.end())
      <rect
        class="mistiming"
        x={min(was, should_be) - 1.0}
        width={(was - should_be).abs() + 2.0}
        height={plot.height}
      />
      <polyline class="rerun" points={@scale.points(better.flight.samples)}/>
    }
    for stretch in flight.stretches() {
      x = @scale.x(stretch.to)
      <line class="boundary" x1={x} x2={x} y1="0" y2={plot.height}/>
      <polyline
        class="flown"
        stroke={colors.of_phase(cards, stretch.phase)}
        points={@scale.points(flight.samples[stretch.from..=stretch.to])}
      />
    }
    // A dot marks each handover, on the gauge that caused it.
    for position, card in cards key position {
      if channel == :gauge(card.until.gauge) and flight.handover(position) is some(tick) {
        <circle cx={@scale.x(tick)} cy={@scale.y(flight.at(tick))} r="2.5"/>
      }
    }
    <Cursor scale={@scale} end={flight.end()}/>
  </svg>
  <p class="scale">
    <span>{channel.show(@scale.high)}</span><span>{channel.show(@scale.low)}</span>
  </p>
}

// Only this view reads the replay's tick, so that the lines aren't rebuilt as it plays.
view Cursor(scale: Plot, end: Int) {
  x = scale.x(min(replay.tick, end))

  <line class="cursor" x1={x} x2={x} y1="0" y2={plot.height}/>
}
