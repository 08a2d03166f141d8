// The map itself, with a row for each value and a column for each booster.
import fields
import extra/data_table { column }
import ./explorer
import ./rules/fate { Fate }
import ./rules/survey { Row, Survey }

// Each fate has its own shape, so that its color isn't needed.
table mark(fate: Fate) -> Str {
  :landed       => "✓"
  :splashed     => "≈"
  :off_the_mark => "○"
  :too_fast     => "▼"
  :skidded      => "»"
  :tipped       => "/"
}

// A row that isn't ready has no fates and no score.
data Entry {
  value: Int,
  label: Text,
  fates: List<Fate>,
  score: Text,
  is_present: Bool,
  is_best: Bool,
}

Entry is fields.Fields

fn entry_for(survey: Survey, row: Row, best: Int?) -> Entry {
  Entry {
    value: row.value,
    label: survey.setting.show(survey.card(), row.value),
    fates: row.outcome?.fates else [],
    score: row.outcome.map(it => "{it.score.landed}/{it.score.spare_fuel.with_commas()}") else "",
    is_present: row.value == survey.present(),
    is_best: row.value == best,
  }
}

pub view MapTable(survey: Survey) {
  live entries = explorer.rows.map(row => entry_for(survey, row, explorer.found?.best))
  live numbers = explorer.order.numbers(survey.mission)
  live heading = if survey.setting == :threshold {
    "{survey.card().until.gauge.label} {survey.card().until.comparison.symbol}"
  } else {
    survey.setting.label(survey.card().maneuver) else ""
  }

  // A booster's column is named by its number.
  live columns = [column("label", @heading, sortable: false)]
    + @numbers.map(number => column("{number}", "{number}", sortable: false, has_data: false))
    + [column("score", "landed/kg", sortable: false)]
  live table = data_table.table(@entries, entry => "{entry.value}", @columns)

  <data_table.Table table={@table} label="Fates by value" cards={false} class="fates">
    view cell(entry, field) {
      if field.to_int() is some(number) {
        fate = entry.fates.get(number - 1)
        <button
          class="plain fate"
          data-fate={fate?.name}
          aria-label="{entry.label}, booster {number}: {fate?.label else "not ready"}"
          on.click={explorer.choose(entry.value, number)}
        >
          if fate is some(it) { {mark(it)} }
        </button>
      } else if field == "label" {
        <button
          class="plain value"
          aria-label="Fly {entry.label}"
          aria-current={entry.is_present}
          on.click={explorer.choose(entry.value, none)}
        >
          {entry.label}
        </button>
      } else {
        <button
          class="plain score"
          class.best={entry.is_best}
          aria-label={if entry.score == "" { "{entry.label}: not ready" } else { none }}
          on.click={explorer.choose(entry.value, none)}
        >
          {entry.score} if entry.is_best { <span class="sr-only">" (best)"</span> }
        </button>
      }
    }
  </data_table.Table>
}

pub view Key() {
  <ul class="key" aria-label="Key">
    for fate in Fate.all {
      <li><span class="fate" data-fate={fate.name}>{mark(fate)}</span>{fate.label}</li>
    }
    <li>"▸ Present"</li>
    <li>"★ Best"</li>
  </ul>
}
