// The map itself, with a row for each value and a column for each booster.
import page
import extra/data_table
import ./explorer
import ./map_cursor { Column, Spot, map_cursor }
import ./rules/fate { Fate }
import ./rules/missions { fleet_size }
import ./rules/survey { Row, Survey }

// The table asks for each cell by its column's field.
const by_field =
  Map.of(columns_for(List.filled_by(fleet_size, i => i + 1)), column => (field_of(column), column))

pub view MapTable(survey: Survey) {
  live columns = columns_for(explorer.order.numbers(survey.mission))
  live headers = @columns.map(column => header_for(survey, column))
  live table = data_table.table(explorer.rows, row => "{row.value}", @headers)
  live cursor = map_cursor(explorer.rows.map(row => row.value), survey.present(), @columns)
  live tab_stop = @cursor.tab_stop

  task center {
    restart on survey.present(), survey.setting, survey.step

    await next_draw()
    center_present_row()
  }

  <data_table.Table
    table={@table}
    label="Fates by value"
    cards={false}
    id="fates"
    class="fates"
    tabindex="-1"
    on.keydown={@cursor.press(event)}
  >
    view cell(row, field) {
      column = by_field.get(field) else panic("the map has no such column")
      spot = Spot { value: row.value, column }
      <MapCell
        survey={survey}
        row={row}
        column={column}
        is_tab_stop={@tab_stop == spot}
        on.focus={@cursor.note_focus(spot)}
      />
    }
  </data_table.Table>
}

fn columns_for(boosters: [Int]) -> List<Column> {
  [Column.value] + boosters.map(number => Column.booster(number)) + [Column.score]
}

fn field_of(column: Column) -> Text {
  match column {
    :value => "label"
    :booster(number) => "{number}"
    :score => "score"
  }
}

fn header_for(survey: Survey, column: Column) -> data_table.Column {
  card = survey.card()
  heading: Text = match column {
    :value if survey.setting == :threshold =>
      "{card.until.gauge.label} {card.until.comparison.symbol}"
    :value => survey.setting.label(card.maneuver) else ""
    :booster(number) => "{number}"
    :score => "landed/kg"
  }

  data_table.column(field_of(column), heading, sortable: false, has_data: false)
}

// A low window has room for only some of the rows. This scrolls just their box, so that it doesn't
// take the page away from the card that's being edited.
fn center_present_row() {
  box = page.rect("#fates") else return
  rows = page.rect("#fates table") else return
  row = page.rect("#fates [aria-current=true]") else return
  top = row.y - rows.y - (box.height - row.height) / 2.0
  Window.scroll("fates", 0, top.to_int_clamped(0, Int.max_value()))
}

// Every cell is a button that chooses its row, and a booster's also opens its debrief.
view MapCell(survey: Survey, row: Row, column: Column, is_tab_stop: Bool, on.focus) {
  label = survey.setting.show(survey.card(), row.value)
  booster = if column is :booster(number) { some(number) } else { none }
  fate = if booster is some(number) { row.outcome?.fates.get(number - 1) } else { none }
  is_best = column == :score and row.value == explorer.found?.best

  <button
    class="plain"
    class.value={column == :value}
    class.fate={booster is not none}
    class.score={column == :score}
    class.best={is_best}
    data-fate={fate?.name}
    aria-label={match column {
      :value => some("Fly {label}")
      :booster(number) => some("{label}, booster {number}: {fate?.label else "not ready"}")
      :score => if row.outcome is none { some("{label}: not ready") } else { none }
    }}
    aria-current={if column == :value { some(row.value == survey.present()) } else { none }}
    tabindex={if is_tab_stop { 0 } else { -1 }}
    on.focus={on.focus()}
    on.click={explorer.choose(row.value, booster)}
  >
    match column {
      :value => "{label}"
      :booster(_) => if fate is some(it) { "{mark(it)}" }
      :score => if row.outcome?.score is some(it) { "{it.landed}/{it.spare_fuel_kg.with_commas()}" }
    }
    if is_best { <span class="sr-only">" (best)"</span> }
  </button>
}

// Each fate has its own shape, so that its color isn't needed.
table mark(fate: Fate) -> Str {
  :landed       => "✓"
  :splashed     => "≈"
  :off_the_mark => "○"
  :too_fast     => "▼"
  :skidded      => "»"
  :tipped       => "/"
}

pub view Key() {
  <ul class="key" aria-label="Key">
    for fate in Fate.all {
      <li><span class="fate" data-fate={fate.name}>{mark(fate)}</span>{fate.label}</li>
    }
    <li>"▸ Present"</li>
    <li>"★ Best"</li>
  </ul>
}
