// The flight manual.
import icons { Icon }
import widgets/dialog
import widgets/shortcuts
import ./colors
import ./keys
import ./map_table { Key }
import ./plot
import ./rules/autopilot { most_descend_throttle, most_powered_tilt }
import ./rules/cards { Maneuver }
import ./rules/engine { least_throttle }
import ./rules/instruments { Gauge, ticks_per_second }
import ./rules/landing { Limit }

table about_maneuver(maneuver: Maneuver) -> Text {
  :coast   => "Falls upright with the engine off, and goes where the wind takes it."
  :lean    => "Steers for the barge with the engine off. It's free, but only bites while the booster is falling fast."
  :burn    => "Holds one throttle, and tilts up to {most_powered_tilt}° to steer. Full throttle takes 300 kg of fuel a second."
  :descend => "Holds one fall speed, using {least_throttle}% to {most_descend_throttle}% throttle. That's too gentle to stop a fast fall."
}

table about_gauge(gauge: Gauge) -> Str {
  :altitude     => "Height above the deck. It reads 0 at touchdown."
  :fall_speed   => "How fast the deck is coming up. It's negative in a climb."
  :braking_room => "Roughly the height at which a full burn, begun now, would stop the fall. It allows for each booster's speed and weight."
  :distance     => "How far it is sideways to the middle of the deck."
  :drift        => "Sideways speed over the deck."
  :tilt         => "The angle from upright."
  :fuel         => "What's left in the tank."
  :clock        => "Time since the plan took over."
}

pub view Manual(on.close) {
  limits = Limit.all.map(limit => "{limit.gauge.label} ≤ {limit.gauge.show_whole(limit.most)}")

  <dialog.Dialog class="manual" aria-label="Flight manual" on.close={on.close()}>
    <header>
      <h2>"Flight manual"</h2>
      <button class="icon ghost small" aria-label="Close" on.click={on.close()}>
        <Icon name={icons.x}/>
      </button>
    </header>
    <div class="pages">
      <section>
        <h3>"The rules"</h3>
        <p>
          "The instruments are read {ticks_per_second} times a second. A card hands over to the next at the first reading that makes its condition true."
        </p>
        <p>
          "Every lighting of the engine takes a restart, including the first. With no restart or no fuel, it stays dark."
        </p>
        <p class="landing">
          "A landing needs all of these at touchdown: " <strong>{limits.join(", ")}</strong> "."
        </p>
      </section>
      <section>
        <h3>"The cards"</h3>
        for maneuver in Maneuver.all {
          <p>
            <strong style.color={colors.of_maneuver(maneuver)}>"{maneuver.label}. "</strong>
            {about_maneuver(maneuver)}
          </p>
        }
      </section>
      <section>
        <h3>"The gauges"</h3>
        for gauge in Gauge.all {
          <p><strong>"{gauge.label}. "</strong>{about_gauge(gauge)}</p>
        }
      </section>
      <section class="about-map">
        <h3>"The map"</h3>
        <p>
          <strong>"Explore "</strong>
          "on a card shows how all twenty would fare if just one of its settings were changed. Each row is a value, with how many land and their average fuel left, and each column is a booster."
        </p>
        <Key/>
        <p>
          "Choose a row to set that value and fly it, or a cell to open that booster's debrief as well. Just looking changes nothing, and the map follows your edits."
        </p>
        <p>
          "A longer step looks further. Order the boosters by wind, fuel or swell to see what the lost ones share. The arrow keys move about the map, and Enter chooses."
        </p>
      </section>
      <section>
        <h3>"The traces"</h3>
        <p>
          "In a debrief, " <strong>"Last {plot.ending_seconds} s"</strong>
          " rescales the traces to the end of that flight, and draws the four landing limits."
        </p>
        <p class="about-hand-over">
          "Drag along a trace to the moment when a card should have handed over, and press "
          <strong>"Hand over here"</strong>
          ". It sets the threshold of the card in control to that booster's reading, rounded up for ≤ and down for ≥, and flies the plan for all twenty. Undo takes it back."
        </p>
        <p>
          "The line beside the button says what it will do, or why it can't. A moment can't be used if an earlier reading would meet that threshold first."
        </p>
      </section>
      <section class="wide-only">
        <h3>"The keys"</h3>
        <shortcuts.Sheet commands={keys.commands}/>
      </section>
    </div>
  </dialog.Dialog>
}
