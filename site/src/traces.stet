// A booster's instrument traces, colored by the card that was in control.
import browser
import ./colors
import ./finger { scroll_guard }
import ./plot { Channel, Plot, Span }
import ./replay
import ./rules/cards { Card }
import ./rules/diagnosis { Rerun }
import ./rules/flight { Flight }
import ./rules/instruments { Gauge, show_time }
import ./rules/landing { Limit }

// The clock needs no strip, since it's what they're all drawn against.
const channels: List<Channel> =
  Gauge.all.filter(it => it != :clock).map(it => Channel.gauge(it)) + [Channel.throttle]

// This is kept here, so that it lasts from one debrief to the next.
var is_ending_only = false

pub view Traces(cards: [Card], flight: Flight, rerun: Rerun?) {
  live span = if @is_ending_only {
    plot.ending_of(flight)
  } else {
    Span { from: 0, to: max(flight.end(), rerun?.flight.end() else 1) }
  }

  <label class="ending">
    <input type="checkbox" role="switch" checked={edit @is_ending_only}/>
    "Last {plot.ending_seconds} s"
  </label>
  <div class="traces">
    <span class="label">"card"</span>
    <div class="bands">
      for stretch in flight.stretches() {
        if stretch.to <= @span.from { continue }
        share = @span.share(stretch.to) - @span.share(max(stretch.from, @span.from))
        <span
          style.width="{100.0 * share}%"
          style.background-color={colors.of_phase(cards, stretch.phase)}
        >
          if stretch.phase < cards.size {
            <b>"{stretch.phase + 1}"</b>
          } else {
            <b class="word">"none"</b>
          }
        </span>
      }
    </div>
    for channel in channels key channel.label() {
      <p class="label">
        {channel.label()}<strong>{channel.show(channel.read_from(flight.at(replay.tick)))}</strong>
      </p>
      <Strip cards={cards} flight={flight} rerun={rerun} channel={channel} span={@span}/>
    }
    <span class="label now">"at {show_time(min(replay.tick, flight.end()))}"</span>
    <p class="axis">
      <span>
        if @span.from == 0 { "0 s" } else { {show_time(@span.from)} }
      </span>
      <span>"drag to replay"</span>
      <span>{show_time(@span.to)}</span>
    </p>
  </div>
  if @is_ending_only {
    <p class="legend">"A landing ends on or below all four green lines."</p>
  }
  if rerun is not none {
    <p class="legend">
      "The red band runs between the real handover and the better one. Dashed lines are the flight with that change."
    </p>
  }
}

view Strip(cards: [Card], flight: Flight, rerun: Rerun?, channel: Channel, span: Span) {
  var is_dragging = false
  live guard = scroll_guard(on.pick: replay.go_to(value))

  // The rerun may still be high up at this flight's end, and would flatten its last meters.
  live scale = if @is_ending_only {
    Plot(channel, span, [flight], channel.limit())
  } else {
    Plot(channel, span, [flight, rerun?.flight else flight], none)
  }

  fn scrub(event: PointerEvent) { @guard.pick(span.tick_at(event.x / event.width)) }

  <svg
    viewBox="0 0 {plot.width} {plot.height}"
    role="img"
    aria-label="Trace of {channel.label()}"
    on.mount={@guard.watch(element)}
    on.pointerdown={
      @is_dragging = event.button == 0
      if @is_dragging { scrub(event) }
    }
    on.pointermove={if @is_dragging { scrub(event) }}
    on.pointerup={@is_dragging = false}
    on.pointercancel={@is_dragging = false}
  >
    if rerun is some(better) {
      was = @scale.x(flight.handover(better.card) else flight.end())
      should_be = @scale.x(better.flight.handover(better.card) else better.flight.end())
      <rect
        class="mistiming"
        x={min(was, should_be) - 1.0}
        width={(was - should_be).abs() + 2.0}
        height={plot.height}
      />
      <polyline class="rerun" points={@scale.points(better.flight.samples)}/>
    }
    for stretch in flight.stretches() {
      x = @scale.x(stretch.to)
      <line class="boundary" x1={x} x2={x} y1="0" y2={plot.height}/>
      <polyline
        class="flown"
        stroke={colors.of_phase(cards, stretch.phase)}
        points={@scale.points(flight.samples[stretch.from..=stretch.to])}
      />
    }
    // A dot marks each handover, on the gauge that caused it.
    for position, card in cards key position {
      if channel == :gauge(card.until.gauge) and flight.handover(position) is some(tick) {
        <circle cx={@scale.x(tick)} cy={@scale.y(channel.read_from(flight.at(tick)))} r="2.5"/>
      }
    }
    if @scale.limit is some(limit) {
      <LimitLine limit={limit} y={@scale.y(limit.in_tenths())}/>
    }
    <Cursor scale={@scale} end={flight.end()}/>
  </svg>
  <p class="scale">
    <span>{channel.show(@scale.high)}</span><span>{channel.show(@scale.low)}</span>
  </p>
}

// The label goes on whichever side of the line has room for it.
view LimitLine(limit: Limit, y: F64) {
  <line class="limit" x1="0" x2={plot.width} y1={y} y2={y}/>
  <text x="3" y={if y < plot.height / 2.0 { y + 10.0 } else { y - 3.0 }}>
    {limit.gauge.show_whole(limit.most)}
  </text>
}

// Only this view reads the replay's tick, so that the lines aren't rebuilt as it plays.
view Cursor(scale: Plot, end: Int) {
  x = scale.x(min(replay.tick, end))

  <line class="cursor" x1={x} x2={x} y1="0" y2={plot.height}/>
}
