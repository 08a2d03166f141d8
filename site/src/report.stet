// The debrief of one booster.
import icons { Icon }
import ./hand_over { HandOver }
import ./replay
import ./rules/attempt { Booster }
import ./rules/fate { fate_of }
import ./rules/instruments { Gauge, Readings }
import ./rules/landing { Limit }
import ./traces { Traces }
import ./verdict { Verdict }
import ./wording

pub view Report(booster: Booster) {
  descent = booster.descent

  <header id="report" on.mount={Window.scroll_into_view("report")}>
    <button class="icon ghost small" aria-label="Back to the fleet" on.click={replay.select(none)}>
      <Icon name={icons.arrow_left}/>
    </button>
    <h2>
      "Booster {booster.number}: "
      <span class={if booster.flight.has_landed { "good" } else { "bad" }}>
        {fate_of(booster.flight).label}
      </span>
    </h2>
    <button
      class="icon ghost small"
      aria-label="Previous booster"
      on.click={replay.select_next(-1)}
    >
      <Icon name={icons.chevron_left}/>
    </button>
    <button class="icon ghost small" aria-label="Next booster" on.click={replay.select_next(1)}>
      <Icon name={icons.chevron_right}/>
    </button>
  </header>
  <p class="conditions">
    "Wind {wording.wind(descent.wind)} m/s · Fuel {Gauge.fuel.show_whole(descent.fuel.whole_down())} · Swell {descent.swell.to_fixed(1)} m"
  </p>
  <Limits touchdown={booster.flight.touchdown()}/>
  <Verdict flight={booster.flight} blame={replay.blame}/>
  <HandOver/>
  <Traces cards={replay.attempt.cards} flight={booster.flight} rerun={replay.blame?.rerun}/>
}

view Limits(touchdown: Readings) {
  <dl class="limits" aria-label="At touchdown">
    for limit in Limit.all {
      is_met = limit.is_met(touchdown)
      <div class.broken={not is_met}>
        <dt>{limit.gauge.label}</dt>
        <dd class="reading">{limit.gauge.show(touchdown.on(limit.gauge))}</dd>
        <dd>
          if is_met { "within " } else { "over " } {limit.gauge.show_whole(limit.most)}
        </dd>
      </div>
    }
  </dl>
}
