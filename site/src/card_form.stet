// One card, with a field for each thing about it that can be changed.
import browser
import icons { Icon }
import widgets/toasts
import ./colors
import ./finger { scroll_guard }
import ./launch
import ./presses
import ./replay
import ./rules/cards { Aim, Card, Comparison, Condition }
import ./rules/instruments { Gauge }
import ./rules/setting { amount_label }

pub view CardForm(
  card: Card,
  position: Size,
  is_explored: Bool,
  on.explore,
  on.edit: Card,
  on.slide: Int,
  on.remove,
) {
  live name = "Card {position + 1}"
  live slider = scroll_guard(on.pick: on.slide(value))
  live flying = if launch.is_flown { replay.attempt.flying_on(position, replay.tick) } else { 0 }
  live mistiming = if launch.is_flown and replay.blame?.rerun.card == position {
    replay.blame?.timing
  } else {
    none
  }

  <div
    class="phase"
    class.blamed={@mistiming is not none}
    class.active={@flying > 0}
    style.--tint={colors.of_maneuver(card.maneuver)}
  >
    <div class="line">
      <h3>"{position + 1}. {card.maneuver.label}"</h3>
      match card.maneuver {
        :coast => <span class="muted grow">"upright, engine off"</span>
        :lean => <span class="muted grow">"toward the barge, engine off"</span>
        :burn | :descend => <select
          class="grow"
          aria-label="{@name} aim"
          value={card.aim}
          on.change={on.edit(Card { ..card, aim: value })}
        >
          for aim in Aim.all { <option value={aim.name}>{aim.label}</option> }
        </select>
      }
      <button
        class="icon ghost small"
        aria-label="Remove card {position + 1}"
        on.click={on.remove()}
      >
        <Icon name={icons.x}/>
      </button>
    </div>
    if amount_label(card.maneuver) is some(label) {
      <div class="line">
        <span class="muted">{label}</span>
        <input
          class="grow"
          type="range"
          aria-label="{@name} {label}"
          min={card.maneuver.least}
          max={card.maneuver.most}
          value={card.amount}
          on.mount={@slider.watch(element)}
          on.input={@slider.pick(value)}
        />
        <span class="amount">"{card.amount}{card.maneuver.unit}"</span>
      </div>
    }
    <Until name={@name} condition={card.until} on.edit={on.edit(Card { ..card, until: value })}/>
    <button
      class="explore ghost small"
      aria-label="Explore card {position + 1}"
      aria-expanded={is_explored}
      on.click={on.explore()}
    >
      <Icon name={icons.grid_3x3}/>"Explore"
    </button>
    if @mistiming is some(timing) {
      <span class="mistimed">"handed over too {timing.name}"</span>
    } else if @flying > 0 {
      <span class="flying">"{@flying} flying"</span>
    }
  </div>
}

view Until(name: Str, condition: Condition, on.edit: Condition) {
  fn set_threshold(typed: Int) {
    gauge = condition.gauge
    threshold = typed.clamp(gauge.least, gauge.most)
    if threshold != typed {
      toasts.show(
        "The {gauge.label} gauge runs from {gauge.least} to {gauge.show_whole(gauge.most)}."
      )
    }

    presses.note_entry()
    on.edit(Condition { ..condition, threshold })
  }

  <div class="line">
    <span class="muted">"until"</span>
    <select
      class="grow"
      aria-label="{name} gauge"
      value={condition.gauge}
      on.change={on.edit(cards.fresh_condition(value))}
    >
      for gauge in Gauge.all { <option value={gauge.name}>{gauge.label}</option> }
    </select>
    <select
      class="comparison"
      aria-label="{name} comparison"
      value={condition.comparison}
      on.change={on.edit(Condition { ..condition, comparison: value })}
    >
      for comparison in Comparison.all {
        <option value={comparison.name} aria-label={comparison.label}>{comparison.symbol}</option>
      }
    </select>
    <input
      class="threshold"
      type="number"
      aria-label="{name} threshold"
      value={condition.threshold}
      on.change={set_threshold(value)}
    />
    <span class="muted unit">{condition.gauge.unit}</span>
  </div>
}
